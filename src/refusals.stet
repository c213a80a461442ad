// Refuses words that the grammar might read, but perhaps not as their writer meant them.
//
// A formula, a figure or a unit gets one message, from the first of these that applies.
// 1. A formula has a remainder anywhere in it: "3/7 scripulum".
// 2. A unit begins with the number one and a singular: "I uncia".
// Then for each quantity, as it's reached:
// 3. Its "milia" may belong to the whole number or to a count: "IV milia III unciae".
// 4. It has the number one between a plural and a singular: "V unciae I scripulum".
// 5. It breaks the grammar, which is in quantity.stet: "semis II".
// 6. Its parts don't go from largest to smallest: "scripula III S".
import ./fraction { Fraction }
import ./problems { Mistake }
import ./quantity { Quantity, plural_at }
import ./tokens { Token }
import ./vocabulary { Meaning, Vocabulary }

// A handout prints "3/7 scripulum" for three sevenths of a scripulum, but by the grammar that would
// be 3 divided by the quantity "7 scripulum".
pub fn check_formula(words: [Token], vocabulary: Vocabulary) {
  for at, word in words {
    if word.kind is not :part(_) { continue }
    [.., top, sign, bottom] = words[..at] else continue
    if not (top.is_in_digits() and sign.text == "/" and bottom.is_in_digits()) { continue }

    var start = at - 3, end = at
    while start > 0 and quantity.can_contain(words[start - 1]) { start -= 1 }
    while end < words.size and quantity.can_contain(words[end]) { end += 1 }
    remainder = Remainder { lead: words[start..at - 3], top, bottom, parts: words[at..end] }
    fail Mistake { message: remainder.complaint(vocabulary) }
  }
}

// As a unit, "I uncia" is likelier to mean one uncia than 1 1/12.
pub fn checked_unit(words: [Token], vocabulary: Vocabulary) -> Quantity {
  if one_and_singular_at(words, 0) {
    fail Mistake {
      message: "a unit can't begin with \"{words[0].text} {words[1].text}\", "
        + "since a singular takes no count",
    }
  }

  checked_quantity(words, vocabulary)
}

pub fn checked_quantity(words: [Token], vocabulary: Vocabulary) -> Quantity {
  claim if succeeds { quantity.reads_as(words, result.value, vocabulary) }
  claim if succeeds { parts_descend(words) }
  claim if succeeds { result.text == words.map(word => word.text).join(" ") }

  // Only a refusal's advice calls this again, to try its forms.
  claim if succeeds { checked_quantity never failed }

  if has_ambiguous_thousands(words) {
    fail Mistake { message: thousands_complaint(words, vocabulary) }
  }

  checked_apart_from_thousands(words, vocabulary)
}

fn checked_apart_from_thousands(words: [Token], vocabulary: Vocabulary) -> Quantity {
  // This comes before the grammar, which might refuse the one too, but only as a stray number.
  refuse_counted_singulars(words)
  parsed = quantity.parse(words, vocabulary)

  // This comes after it, since putting the parts in order wouldn't mend words that aren't a
  // quantity.
  refuse_disorder(words)
  parsed
}

// "IV milia III unciae" may be 4,000 and three unciae, or 4,003 unciae.
fn has_ambiguous_thousands(words: [Token]) -> Bool {
  [first, second, third, ..] = words else return false
  first.kind is :number(_)
    and second.kind is :thousands
    and third.kind is :number(count)
    and quantity.can_follow_thousands(count)
    and plural_at(words, 3)
    and quantity.counts_come_first(words)
}

// Whether the number one is at `at`, and then a singular, which it would seem to count.
fn one_and_singular_at(words: [Token], at: Int) -> Bool {
  words.get(at)?.kind is some(:number(n))
    and n.to_int() == 1
    and words.get(at + 1)?.kind is some(:part(Meaning { is_plural: false, .. }))
}

// By the grammar, "V unciae I scripulum" would be V, and "unciae I", and a scripulum.
fn refuse_counted_singulars(words: [Token]) {
  for at, word in words {
    if plural_at(words, at - 1) and one_and_singular_at(words, at) {
      fail Mistake {
        message: "\"{word.text}\" can't stand between \"{words[at - 1].text}\" and "
          + "\"{words[at + 1].text}\", since a singular takes no count",
      }
    }
  }
}

// Whether each part that the words name is smaller than all of those before it, whatever its count.
spec fn parts_descend(words: [Token]) -> Bool {
  every later in 0..words.size {
    every at in 0..later {
      if words[at].kind is :part(first) and words[later].kind is :part(second) {
        second.size < first.size
      }
    }
  }
}

// Adding up "scripula III S" would miss its meaning, which may be three and a half scripula.
fn refuse_disorder(words: [Token]) {
  claim succeeds == parts_descend(words)

  var previous: (Str, Int)? = none
  for at, word in words {
    invariant if previous is some((_, size)) {
      any earlier in 0..at { words[earlier].kind is :part(named) and named.size == size }
    }

    :part(part) = word.kind else continue
    if previous is some((text, size)) and part.size >= size {
      fail Mistake {
        message: "\"{word.text}\" can't come after \"{text}\", "
          + "since parts go from largest to smallest, once each",
      }
    }

    previous = (word.text, part.size)
  }
}

// The rest is advice. A form is offered only if the same checks would let it through.

// Returns none if the words would be refused as a quantity.
fn value_of(words: [Token], vocabulary: Vocabulary) -> Fraction? {
  checked_quantity(words, vocabulary).value catch Mistake(_) { return none }
}

// What's wrong with a quantity, if anything is, besides having two readings.
fn other_fault(words: [Token], vocabulary: Vocabulary) -> Text? {
  _ = checked_apart_from_thousands(words, vocabulary) catch Mistake(e) { return e.message }
  none
}

// Lists the forms, leaving out each that's none. Returns none if that's all of them.
fn offer(forms: [Text?]) -> Text? {
  readable = forms.filter_map(form => form)
  if readable.is_empty() { none } else { readable.join(", or ") }
}

// The words have to be just parts, with each count before its plural.
fn with_counts_after(words: [Token]) -> List<Token> {
  var moved = List<Token>(), count_start = 0
  for at, word in words {
    if word.kind is not :part(_) { continue }
    moved.push(word)
    moved.extend(words[count_start..at])
    count_start = at + 1
  }

  moved
}

fn thousands_complaint(words: [Token], vocabulary: Vocabulary) -> Text {
  advice = "\"{tokens.join(words)}\" has two readings, since \"milia\" may belong "
    + "to the whole number or the count, so put the count after the plural"

  // Moving the counts of a faulty quantity could turn it into a different one, so its fault is
  // given in place of forms.
  if other_fault(words, vocabulary) is some(fault) { return "{advice}; also, {fault}" }

  // One form begins with a plural, and the other has one after "milia", so neither leads back here.
  thousands_as_whole = words[..2] + with_counts_after(words[2..])
  thousands_as_count = with_counts_after(words)
  forms = [thousands_as_whole, thousands_as_count].map(
    form => value_of(form, vocabulary).map(_ => tokens.join(form))
  )
  if offer(forms) is some(offered) { "{advice}: {offered}" } else { advice }
}

// Words such as "I semis 3/7 scripulum", which run from one sign or bracket to the next.
type Remainder { lead: [Token], top: Token, bottom: Token, parts: [Token] }

fn Remainder.above(self) -> List<Token> { @lead + [@top] }
fn Remainder.below(self) -> List<Token> { [@bottom] + @parts }

// Writes it as "(3/7 * scripulum)", unless that would be a mistake too.
fn Remainder.as_product(self, vocabulary: Vocabulary) -> Text? {
  // A plural can't stand without its count.
  var factor = copy @parts
  if @parts[0].kind is :part(meaning)
      and meaning.is_plural
      and @parts.get(1)?.kind is not some(:number(_)) {
    singular = Meaning { ..meaning, is_plural: false }
    factor[0] = Token { text: vocabulary.singular(meaning), kind: :part(singular) }
  }

  divisor = try value_of([@bottom], vocabulary)
  if divisor.is_zero() or value_of(factor, vocabulary) is none { return none }
  product = "({@top.text}/{@bottom.text} * {tokens.join(factor)})"
  if @lead.is_empty() { return product }
  if value_of(@lead, vocabulary) is none { return none }
  "({tokens.join(@lead)} + {product})"
}

// Writes it as "3 / (7 scripulum)", unless that would be a mistake too.
fn Remainder.as_quotient(self, vocabulary: Vocabulary) -> Text? {
  divisor = try value_of(@below(), vocabulary)
  if divisor.is_zero() or value_of(@above(), vocabulary) is none { return none }
  "{tokens.join(@above())} / ({tokens.join(@below())})"
}

fn Remainder.complaint(self, vocabulary: Vocabulary) -> Text {
  reason = "\"{tokens.join(@above())}/{tokens.join(@below())}\" has two readings"
  if offer([@as_product(vocabulary), @as_quotient(vocabulary)]) is some(offered) {
    return "{reason}: write {offered}"
  }

  fault = other_fault(@below(), vocabulary) else "each has a mistake"
  "{reason}, and {fault}"
}
