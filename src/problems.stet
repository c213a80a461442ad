// Mistakes in what a member wrote.

// What's wrong with one line. The code that reads a single line fails with this.
pub data Mistake { message: Text }

pub data Problem { line: Int, message: Text }

// Every mistake in a file, so that they can all be mended at once.
pub data Problems { list: List<Problem> }

// Returns the line up to its comment, which starts with #.
pub fn without_comment(line: Str) -> Str { line.cut('#').0 }

// A pair comes before its parts, so that it ends just one line. A form feed that begins a line only
// marks a new page.
const line_breaks = ["\r\n", "\r", "\n\u{c}", "\u{b}", "\u{c}", "\u{85}", "\u{2028}", "\u{2029}"]

// Turns the other line breaks that editors write into LF. Otherwise a comment would run on past
// one, and hide the lines below it.
pub fn with_plain_line_breaks(text: Str) -> Text {
  var plain: Text = text
  for line_break in line_breaks { plain = plain.replace(line_break, "\n") }
  plain
}
