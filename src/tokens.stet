// Splits a line into words and signs, and finds out what each one means.
import big { Integer, Nat }
import system
import unicode
import ./calculation { Operand }
import ./numeral
import ./operator { Operator }
import ./vocabulary as lexicon { Meaning, Vocabulary }

pub type Kind =
  | number(Integer)
  | thousands
  | part(Meaning)
  | name
  | operator(Operator)
  | open
  | close

pub data Token { text: Text, kind: Kind }

pub fn Token.is_in_digits(self) -> Bool { @text.bytes.all(byte => byte.is_digit()) }

pub fn join(words: [Token]) -> Text { words.map(word => word.text).join(" ") }

pub data UnknownWords { words: List<Text> }

table sign_kind(character: Char) -> Kind? {
  '+'        => :operator(:plus)
  '-' or '−' => :operator(:minus)
  '*' or '×' => :operator(:times)
  '/' or '÷' => :operator(:divided_by)
  '('        => :open
  ')'        => :close
  else       => none
}

// Punctuation other than a sign stays in its word, which is then unknown.
fn is_in_word(character: Char) -> Bool { not character.is_space() and sign_kind(character) is none }

// Each sign by itself, and each run of characters between spaces and signs.
spec fn words_in(characters: [Char]) -> List<List<Char>> {
  // Only spaces are dropped.
  claim result.flat_map(word => word) == characters.filter(character => not character.is_space())

  latest = characters.last() else return []
  earlier = characters[..characters.size - 1]
  words = words_in(earlier)
  if latest.is_space() { return words }
  if earlier.last() is some(previous)
      and is_in_word(previous)
      and is_in_word(latest)
      and words.last() is some(word) {
    words[..words.size - 1] + [word + [latest]]
  } else {
    words + [[latest]]
  }
}

fn split(line: Str) -> List<Text> {
  claim result.map(word => word.chars.remaining()) == words_in(unicode.nfc(line).char_list())

  characters = unicode.nfc(line).char_list()
  var words = List<Text>()
  for at, character in characters {
    invariant words.map(word => word.chars.remaining()) == words_in(characters[..at])

    if character.is_space() { continue }
    if not (at > 0 and is_in_word(characters[at - 1]) and is_in_word(character)) { words.push("") }
    words[words.size - 1].push_char(character)
  }

  words
}

// Returns none for an unknown word.
fn kind_of(word: Str, vocabulary: Vocabulary, names: Map<Text, Operand>) -> Kind? {
  if word.char_list() is [only] and sign_kind(only) is some(kind) { return kind }
  if numeral.parse(word) is some(n) { return :number(Integer.from_int(n)) }
  if Nat.parse_decimal(word, system.no_limit) is some(n) { return :number(n.to_integer()) }
  if lexicon.is_zero_word(word) { return :number(Integer.from_int(0)) }
  if lexicon.is_thousands_word(word) { return :thousands }
  if vocabulary.meaning(word) is some(meaning) { return :part(meaning) }
  if names.has(word) { :name } else { none }
}

fn identify(words: [Text], vocabulary: Vocabulary, names: Map<Text, Operand>) -> List<Token> {
  spec unknown_words = words.filter(word => kind_of(word, vocabulary, names) is none)

  // Either every word becomes a token, or else every unknown word is reported.
  claim if unknown_words.size == 0 {
    succeeds and result.map(token => token.text) == words
  } else {
    fails UnknownWords { words: reported } and reported == unknown_words
  }

  var found = List<Token>(), unknown = List<Text>()
  for word in words {
    if kind_of(word, vocabulary, names) is some(kind) {
      found.push(Token { text: word, kind })
    } else {
      unknown.push(word)
    }
  }

  if not unknown.is_empty() { fail UnknownWords { words: unknown } }
  found
}

// The words of a text, each with its meaning. `names` has those that earlier lines gave to their
// results.
pub fn of(text: Str, vocabulary: Vocabulary, names: Map<Text, Operand> = Map()) -> List<Token> {
  claim if succeeds { identify(split(text), vocabulary, names) returned result }

  identify(split(text), vocabulary, names)
}

pub fn describe_unknown(word: Str) -> Text {
  hint = if numeral.looks_like_numeral(word) {
    " (it isn't a well-formed numeral)"
  } else if numeral.parse(word.upper_ascii()) is not none {
    " (numerals are written in capitals)"
  } else {
    ""
  }

  "unknown word \"{word}\"{hint}"
}
