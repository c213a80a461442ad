// Mistakes in what a member wrote.

// What's wrong with one line. The code that reads a single line fails with this.
pub data Mistake { message: Text }

pub data Problem { line: Int, message: Text }

// Every mistake in a file, so that they can all be mended at once.
pub data Problems { list: List<Problem> }

// Returns the line up to its comment, which starts with #.
pub fn without_comment(line: Str) -> Str { line.cut('#').0 }

const form_feed = '\u{c}'
const line_breaks: [Char] = ['\n', '\r', '\u{b}', form_feed, '\u{85}', '\u{2028}', '\u{2029}']
const byte_order_mark = "\u{feff}"

// Turns the other line breaks that editors write into LF. Otherwise a comment would run on past
// one, and hide the lines below it. A form feed that begins a line only marks a new page, and is
// dropped.
pub fn with_plain_line_breaks(text: Str) -> Text {
  var plain = "", is_line_start = true
  for character in text.trim_prefix(byte_order_mark).replace("\r\n", "\n").chars {
    if is_line_start and character == form_feed {
      is_line_start = false
    } else {
      is_line_start = line_breaks.has(character)
      plain.push_char(if is_line_start { '\n' } else { character })
    }
  }

  plain
}
