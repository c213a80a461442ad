// Reads a quantity: a whole number followed by named parts, such as "III deunx scripula III".
import big { Integer }
import ./fraction { Fraction }
import ./problems { Mistake }
import ./tokens { Token }
import ./vocabulary { Meaning, Vocabulary }

part proofs/quantity

// `text` is how the member wrote it.
pub data Quantity { text: Text, value: Fraction }

// The number that all of these words make, if they make one.
spec fn number_in(words: [Token]) -> Int? {
  match words.map(word => word.kind) {
    [:number(n)] => n.value()
    [:number(n), :thousands] => 1000 * n.value()
    [:number(n), :thousands, :number(rest)] if rest.value() < 1000 =>
      1000 * n.value() + rest.value()
    else => none
  }
}

// The size of a singular, or of a plural with its count on either side, in smallest parts.
spec fn part_in(words: [Token]) -> Int? {
  if words.is_empty() { return none }
  end = words.size - 1
  match (words[0].kind, words[end].kind) {
    (:part(part), _) if not part.is_plural and end == 0 => part.size
    (:part(part), _) if part.is_plural => part.size * try number_in(words[1..])
    (_, :part(part)) if part.is_plural => part.size * try number_in(words[..end])
    else => none
  }
}

// Whether the words can be cut into a whole number and then parts, with none left over, that come
// to `size` smallest parts.
spec fn come_to(words: [Token], size: Int, whole_size: Int) -> Bool {
  decreases words.size

  if words.is_empty() { return size == 0 }
  (number_in(words) is some(whole) and size == whole * whole_size) or any cut in 0..words.size {
    part_in(words[cut..]) is some(part) and come_to(words[..cut], size - part, whole_size)
  }
}

// Whether the words are a quantity, and every one of them counts toward this value.
pub spec fn reads_as(words: [Token], value: Fraction, vocabulary: Vocabulary) -> Bool {
  opaque

  size = value.top() * vocabulary.whole_size / value.bottom()
  not words.is_empty()
    and value.is_ratio(size, vocabulary.whole_size)
    and come_to(words, size, vocabulary.whole_size)
}

pub fn can_contain(token: Token) -> Bool { token.kind is :number(_) | :thousands | :part(_) }

// Whether this number belongs to a "milia" that comes straight before it.
pub fn can_follow_thousands(number: Integer) -> Bool { number.compare(Integer.from_int(1000)) < 0 }

// Reads the number at `at`, if there is one, as in "XII" or "XXVIII milia DCCC".
fn take_number(words: [Token], edit at: Int) -> Integer? {
  proved require 0 <= at <= words.size
  claim old at <= at <= words.size
  claim if result is some(n) { number_in(words[old at..at]) == n.value() } else { at == old at }

  :number(first) = (try words.get(at)).kind else return none
  at += 1
  if words.get(at)?.kind is not some(:thousands) { return first }
  at += 1

  thousands = first.mul_int(1000)
  if words.get(at)?.kind is some(:number(rest)) and can_follow_thousands(rest) {
    at += 1
    return thousands.add(rest)
  }

  thousands
}

pub fn plural_at(words: [Token], at: Int) -> Bool {
  words.get(at)?.kind is some(:part(Meaning { is_plural: true, .. }))
}

// Latin puts a count on either side of its noun. If one quantity keeps to one side, then its last
// plural shows which.
pub fn counts_come_first(words: [Token]) -> Bool {
  last = words.find_last_where(word => word.kind is :part(Meaning { is_plural: true, .. }))
    else return false
  words.get(last + 1)?.kind is not some(:number(_))
}

// Reads the part at `at`, together with its count if it's a plural.
fn take_part(
  words: [Token],
  edit at: Int,
  is_count_first: Bool,
  vocabulary: Vocabulary,
) -> Fraction {
  proved require 0 <= at < words.size
  claim if succeeds {
    old at < at <= words.size
      and part_in(words[old at..at]) is some(size)
      and result.is_ratio(size, vocabulary.whole_size)
  }

  first = words[at]
  var count: Integer? = none
  if is_count_first { count = take_number(words, edit at) }
  if count is not none and not plural_at(words, at) { fail misplaced(first) }

  word = words[at]
  :part(meaning) = word.kind else fail misplaced(word)
  at += 1
  part = Fraction.of(meaning.size, vocabulary.whole_size)
  if not meaning.is_plural { return part }

  if not is_count_first { count = take_number(words, edit at) }
  times = count else fail Mistake {
    message: "\"{word.text}\" needs a count, on the same side as the quantity's other counts",
  }

  product = part.mul(Fraction.whole(times))
  proof sizes_multiply(part, times.value(), product, meaning.size, vocabulary.whole_size)
  product
}

fn misplaced(word: Token) -> Mistake {
  reason = match word.kind {
    :number(_) => "is neither the whole number, which comes first, nor the count of a plural"
    :thousands => "needs a numeral before it"
    else => "can't be part of a quantity, which has only numerals and named parts"
  }

  Mistake { message: "\"{word.text}\" {reason}" }
}

fn add_up(words: [Token], vocabulary: Vocabulary) -> Fraction {
  claim if succeeds { reads_as(words, result, vocabulary) }

  if words.is_empty() { fail Mistake { message: "expected a quantity" } }
  is_count_first = counts_come_first(words)

  var at = 0, value = Fraction.of(0)
  if take_number(words, edit at) is some(number) {
    if is_count_first and plural_at(words, at) {
      at = 0  // The number is that plural's count, so there's no whole number.
    } else {
      value = Fraction.whole(number)
    }
  }

  spec var size = value.top() * vocabulary.whole_size
  while at < words.size {
    // `size` is the value so far in smallest parts, and the words so far come to that.
    invariant value.is_ratio(size, vocabulary.whole_size)
    invariant come_to(words[..at], size, vocabulary.whole_size)

    spec (cut, before) = (at, value)
    part = take_part(words, edit at, is_count_first, vocabulary)
    value = value.add(part)
    spec part_size = part_in(words[cut..at]) else 0
    proof sizes_add(before, part, value, size, part_size, vocabulary.whole_size)
    spec size += part_size
  }

  value
}

// This is only the grammar. What a member wrote is read through refusals.stet.
pub fn parse(words: [Token], vocabulary: Vocabulary) -> Quantity {
  claim if succeeds { reads_as(words, result.value, vocabulary) }
  claim if succeeds { result.text == words.map(word => word.text).join(" ") }

  Quantity { text: tokens.join(words), value: add_up(words, vocabulary) }
}
