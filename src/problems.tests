import unicode
import server/scenarios { run_command, write_file }
import ./main { refusal, with_tool }

// These are typed out, so that a break that's lost from the program's own list is noticed.
pub const line_endings = ["\n", "\r\n", "\r", "\u{b}", "\u{c}", "\u{85}", "\u{2028}", "\u{2029}"]

test "all of Unicode's white space ends a line, but for spaces and tabs" {
  for code in 0..=0x10ffff {
    character = Char.of(u32(code)) else continue
    if not character.is_space() { continue }
    is_within_line = character == '\t' or unicode.category(character) is :space_separator
    expect with_plain_line_breaks("a{character}b")
      == if is_within_line { "a{character}b" } else { "a\nb" }
  }
}

test "a new page doesn't shift the numbers of the lines after it" {
  expect with_plain_line_breaks("a{each("\n", "\r\n", "\r")}\u{c}b") == "a\nb"
}

test "lines keep their numbers, however each one ends and whichever begin a page" {
  lines = ["a", each("b", ""), "c"]
  var text: Text = each("", "\u{feff}")
  for at, line in lines {
    // An empty line always begins a page here, so that its end can't merge with the one before.
    page = if line.is_empty() { "\u{c}" } else { each("", "\u{c}") }
    text.add("{page}{line}{if at < 2 { each(line_endings) } else { "" }}")
  }

  expect with_plain_line_breaks(text).lines() == lines
}

test "only the first of two form feeds begins its line" {
  expect with_plain_line_breaks("a\n\u{c}\u{c}b") == "a\n\nb"
}

test "a form feed that begins a line doesn't move a mistake to the next" with scenarios {
  with_tool(() => {
    expect run_command("handout -", input: "\u{c}foo\n") == refusal(`-:1: unknown word "foo"`)
    write_file("sheet.txt", "{each("", "\u{c}")}note: x\u{b}\u{c}foo\n")
    expect run_command("handout sheet.txt") == refusal(`sheet.txt:2: unknown word "foo"`)
  })
}
