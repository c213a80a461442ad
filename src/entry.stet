// Sorts a line of a worksheet by its label, or else takes it for a formula.
import unicode
import ./problems

// One line of a worksheet, before its words have been read.
pub type Entry =
  | blank
  | title(Text)
  | note(Text)
  | units(Text)
  | figure(Text)
  | formula(name: Text?, text: Text)
  | unknown_label(Text)

type Label = title | note | round_to | author

table label_for(lower_case_word: Str) -> Label? {
  "title"    => :title
  "note"     => :note
  "round to" => :round_to
  "author"   => :author
  else       => none
}

pub fn is_label(word: Str) -> Bool { label_for(word.lower_ascii()) is not none }

// Whether the text begins with this label, in either case, and then a colon.
spec fn has_label(text: Str, label: Str) -> Bool {
  text.cut(':') is (first, some(_)) and unicode.trim(first).lower_ascii() == label
}

pub fn entry_of(line: Str) -> Entry {
  spec written = unicode.trim(line.cut('#').0)

  // Unless its label is unknown, a line loses only its comment, its label or "=", and spaces.
  claim match result {
    :blank => written.is_empty()
    :title(text) =>
      has_label(written, "title") and line.cut(':').1 is some(rest) and text == unicode.trim(rest)
    :note(text) =>
      has_label(written, "note") and line.cut(':').1 is some(rest) and text == unicode.trim(rest)
    :units(text) => has_label(written, "round to") and written.cut(':').1 == text
    :figure(text) => has_label(written, "author") and written.cut(':').1 == text
    :formula(none, text) => text == written
    :formula(some(name), text) => written.cut('=') is (left, some(right))
      and name == unicode.nfc(unicode.trim(left))
      and text == unicode.trim(right)
    :unknown_label(label) => written.cut(':') is (first, some(_)) and label == first
  }

  content = unicode.trim(problems.without_comment(line))
  if content.is_empty() { return :blank }

  if content.cut(':') is (label, some(rest)) {
    // Free text may have a # of its own.
    free_text = unicode.trim(line[line.find_or_end(':') + 1..])
    return match label_for(unicode.trim(label).lower_ascii()) {
      some(:title) => :title(free_text)
      some(:note) => :note(free_text)
      some(:round_to) => :units(rest)
      some(:author) => :figure(rest)
      none => :unknown_label(label)
    }
  }

  (name, some(text)) = content.cut('=') else return :formula(none, content)
  :formula(unicode.nfc(unicode.trim(name)), unicode.trim(text))
}
