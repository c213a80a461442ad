// Reads a quantity: a whole number followed by named parts, such as "III deunx scripula III".
import big { Integer }
import ./fraction { Fraction }
import ./problems { Mistake }
import ./tokens { Token }
import ./vocabulary { Meaning, Vocabulary }

// `text` is how the member wrote it.
pub data Quantity { text: Text, value: Fraction }

pub fn can_contain(token: Token) -> Bool { token.kind is :number(_) | :thousands | :part(_) }

// Reads the number at `at`, if there is one, as in "XII" or "XXVIII milia DCCC".
fn take_number(words: [Token], edit at: Int) -> Integer? {
  :number(first) = (try words.get(at)).kind else return none
  at += 1
  if words.get(at)?.kind is not some(:thousands) { return first }
  at += 1

  thousands = first.mul_int(1000)
  if words.get(at)?.kind is some(:number(rest)) and rest.compare(Integer.from_int(1000)) < 0 {
    at += 1
    return thousands.add(rest)
  }

  thousands
}

fn plural_at(words: [Token], at: Int) -> Bool {
  words.get(at)?.kind is some(:part(Meaning { is_plural: true, .. }))
}

// Latin puts a count on either side of its noun. If one quantity keeps to one side, then its last
// plural shows which, and there's only one way to read it.
fn counts_come_first(words: [Token]) -> Bool {
  last = words.find_last_where(word => word.kind is :part(Meaning { is_plural: true, .. }))
    else return false
  words.get(last + 1)?.kind is not some(:number(_))
}

// Reads the part at `at`, together with its count if it's a plural.
fn take_part(
  words: [Token],
  edit at: Int,
  is_count_first: Bool,
  vocabulary: Vocabulary,
) -> Fraction {
  first = words[at]
  var count: Integer? = none
  if is_count_first { count = take_number(words, edit at) }
  if count is not none and not plural_at(words, at) { fail misplaced(first) }

  word = words[at]
  :part(meaning) = word.kind else fail misplaced(word)
  at += 1
  part = Fraction.of(meaning.size, vocabulary.whole_size)
  if not meaning.is_plural { return part }

  if not is_count_first { count = take_number(words, edit at) }
  times = count else fail Mistake {
    message: "\"{word.text}\" needs a count, on the same side as the quantity's other counts",
  }

  part.mul(Fraction.whole(times))
}

fn misplaced(word: Token) -> Mistake {
  reason = match word.kind {
    :number(_) => "is neither the whole number, which comes first, nor the count of a plural"
    :thousands => "needs a numeral before it"
    else => "can't be part of a quantity, which has only numerals and named parts"
  }

  Mistake { message: "\"{word.text}\" {reason}" }
}

pub fn parse(words: [Token], vocabulary: Vocabulary) -> Quantity {
  if words.is_empty() { fail Mistake { message: "expected a quantity" } }
  is_count_first = counts_come_first(words)

  var at = 0, value = Fraction.of(0)
  if take_number(words, edit at) is some(number) {
    if is_count_first and plural_at(words, at) {
      at = 0  // The number is that plural's count, so there's no whole number.
    } else {
      value = Fraction.whole(number)
    }
  }

  while at < words.size {
    value = value.add(take_part(words, edit at, is_count_first, vocabulary))
  }

  Quantity { text: words.map(word => word.text).join(" "), value }
}
