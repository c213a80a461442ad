// The named parts of a whole, and the words for them.
import unicode
import ./numeral
import ./problems { Mistake, Problem, Problems }

const standard_file: [u8] = embed "vocabulary.txt"

pub type Positive = Int where it >= 1

// `size` counts the vocabulary's smallest parts, so an uncia's is usually 24.
pub data Part { singular: Text, plural: Text, size: Positive }

// A singular stands for one part, and a plural needs a count.
pub data Meaning { size: Positive, is_plural: Bool }

// `parts` runs from the largest to the smallest. Since the smallest divides all the others, taking
// the largest part that fits finds an exact name whenever there is one.
pub type Vocabulary {
  pub readonly parts: List<Part>,
  pub readonly whole_size: Positive,
  meanings: Map<Text, Meaning>,
} where parts.size > 0 and parts[parts.size - 1].size == 1

pub fn Vocabulary.meaning(self, word: Str) -> Meaning? { @meanings.get(key(word)) }

pub fn Vocabulary.singular(self, meaning: Meaning) -> Text {
  @parts.first_where(part => part.size == meaning.size)?.singular else panic("each word has a part")
}

// Ignores case, and the marks of vowel length that school editions print.
fn key(word: Str) -> Text {
  unicode.name_key(unicode.nfd(word).replace("\u{304}", "").replace("\u{306}", ""))
}

// Fails unless a new word or name could be told apart from numbers and signs.
pub fn check_spelling(word: Str) {
  if not is_word(word) {
    fail Mistake { message: "\"{word}\" must be a letter followed by letters, digits or _" }
  }

  if numeral.looks_like_numeral(word) or is_numeral_word(word) {
    fail Mistake { message: "\"{word}\" is kept for numerals" }
  }
}

fn is_word(word: Str) -> Bool {
  characters = unicode.nfc(word).char_list()
  first = characters.first() else return false
  unicode.is_letter(first) and characters.all(c => unicode.is_letter(c) or c.is_digit() or c == '_')
}

fn is_numeral_word(word: Str) -> Bool { is_zero_word(word) or is_thousands_word(word) }
pub fn is_zero_word(word: Str) -> Bool { key(word) == numeral.zero_word }
pub fn is_thousands_word(word: Str) -> Bool { key(word) == numeral.thousands_word }

// One line of a vocabulary file. Its value is in lowest terms.
type Row {
  line: Int,
  numerator: Positive,
  denominator: Positive,
  singulars: List<Text>,
  plurals: List<Text>,
} where numerator < denominator and singulars.size > 0 and plurals.size > 0

fn parse_row(line: Int, text: Str) -> Row {
  [value, for_one, for_several] = text.split('|').list()
    else fail Mistake { message: "expected: value | words for one | words that take a count" }
  (numerator, denominator) = parse_value(unicode.trim(value))
    else fail Mistake { message: "the value must be a fraction between 0 and 1, such as 1/12" }
  Row {
    line,
    numerator,
    denominator,
    singulars: parse_words(for_one),
    plurals: parse_words(for_several),
  }
}

fn parse_value(text: Str) -> (Int, Int)? {
  (above, below) = text.cut('/')
  numerator = try above.to_int()
  denominator = try (try below).to_int()
  if not (0 < numerator < denominator) { return none }
  common = numerator.gcd(denominator)
  (numerator / common, denominator / common)
}

fn parse_words(column: Str) -> List<Text> {
  words = unicode.words(column)
  if words.is_empty() {
    fail Mistake { message: "each column needs at least one word" }
  }

  for word in words { check_spelling(word) }
  words.map(word => "{word}")
}

// Measures a row in parts of which `whole_size` make a whole.
fn Row.size(self, whole_size: Positive) -> Positive {
  if whole_size % @denominator != 0 {
    fail Mistake {
      message: "{@numerator}/{@denominator} isn't a whole number of parts of 1/{whole_size}",
    }
  }

  whole_size / @denominator * @numerator
}

fn define(edit meanings: Map<Text, Meaning>, words: [Text], meaning: Meaning) {
  for word in words {
    if meanings.get_or_insert(key(word), meaning) != meaning {
      fail Mistake { message: "\"{word}\" already has another meaning" }
    }
  }
}

fn parse_rows(text: Str) -> List<Row> {
  var rows = List<Row>(), found = List<Problem>()
  for index, line in text.lines() {
    content = unicode.trim(problems.without_comment(line))
    if content.is_empty() { continue }
    rows.push(parse_row(index + 1, content)) catch e {
      found.push(Problem { line: index + 1, message: e.message })
    }
  }

  if not found.is_empty() { fail Problems { list: found } }
  rows
}

pub fn parse(text: Str) -> Vocabulary {
  rows = parse_rows(problems.with_plain_line_breaks(text))
  whole_size = rows.filter(row => row.numerator == 1).map(row => row.denominator).max()
    else fail Problems {
      list: [Problem { line: 1, message: "expected a smallest part, such as 1/288" }],
    }

  var parts = List<Part>(), meanings = Map<Text, Meaning>(), found = List<Problem>()
  for row in rows {
    {
      size = row.size(whole_size)
      if parts.first_where(part => part.size == size) is some(same) {
        fail Mistake { message: "this is the value of {same.singular}, so add the words there" }
      }

      define(edit meanings, row.singulars, Meaning { size, is_plural: false })
      define(edit meanings, row.plurals, Meaning { size, is_plural: true })
      parts.push(Part { singular: row.singulars[0], plural: row.plurals[0], size })
    } catch e {
      found.push(Problem { line: row.line, message: e.message })
    }
  }

  if not found.is_empty() { fail Problems { list: found } }
  parts.sort_by(part => -part.size)
  Vocabulary { parts, whole_size, meanings }
}

pub fn standard_text() -> Text {
  standard_file.utf8() else panic("the built-in vocabulary is UTF-8")
}

pub fn standard() -> Vocabulary {
  parse(standard_text()) catch _ { panic("the built-in vocabulary is valid") }
}
