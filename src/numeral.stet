// Whole numbers in Roman numerals.
import big { Integer }

// These belong to the numerals, so no vocabulary can change them.
pub const zero_word = "nihil"
pub const thousands_word = "milia"

// The letters for one, five and ten in each decimal place below the thousands.
table Place | value: Int | one: Str | five: Str | ten: Str {
  hundreds  | 100        | "C"      | "D"       | "M"
  tens      | 10         | "X"      | "L"       | "C"
  units     | 1          | "I"      | "V"       | "X"
}

// Removes this place's digit from the front of `rest`, and returns it. Manuscripts write a four or
// a nine by adding (IIII) as often as by subtracting (IV), so both are read.
fn Place.take_digit(self, edit rest: Str) -> Int {
  if take_prefix(edit rest, "{@one}{@ten}") { return 9 }
  if take_prefix(edit rest, "{@one}{@five}") { return 4 }
  fives = if take_prefix(edit rest, @five) { 5 } else { 0 }
  var ones = 0
  while ones < 4 and take_prefix(edit rest, @one) { ones += 1 }
  fives + ones
}

fn take_prefix(edit rest: Str, prefix: Str) -> Bool {
  rest = rest.strip_prefix(prefix) else return false
  true
}

fn Place.spell(self, digit: Int) -> Text {
  match digit {
    9 => "{@one}{@ten}"
    4 => "{@one}{@five}"
    else => @five.repeat(digit / 5) + @one.repeat(digit % 5)
  }
}

const letters = ascii_set("IVXLCDM")

// Whether the word has only the letters of numerals, even if they're out of order.
pub fn looks_like_numeral(word: Str) -> Bool {
  not word.is_empty() and word.bytes.all(letter => letters.has(letter))
}

// Only capitals are read, since "vi", "di" and "dic" are Latin words that mustn't pass for numbers.
pub fn parse(word: Str) -> Int? {
  if word.is_empty() { return none }
  var rest = word, total = 0
  while take_prefix(edit rest, "M") { total += 1000 }
  for place in Place.all { total += place.value * place.take_digit(edit rest) }
  if rest.is_empty() { total } else { none }
}

const largest_plain = 3999
const largest_with_thousands = 3_999_999

// Writes 28,800 as "XXVIII milia DCCC". A number that's too large for that is written in digits.
pub fn write(number: Integer) -> Text {
  require not number.negative

  n = number.to_int() else return "{number}"
  if n > largest_with_thousands { return "{n}" }
  if n == 0 { return zero_word }
  if n <= largest_plain { return plain(n) }
  thousands = "{plain(n / 1000)} {thousands_word}"
  if n % 1000 == 0 { thousands } else { "{thousands} {plain(n % 1000)}" }
}

fn plain(n: Int) -> Text {
  require 1 <= n <= largest_plain

  var text = "M".repeat(n / 1000)
  for place in Place.all { text.add(place.spell(n / place.value % 10)) }
  text
}
