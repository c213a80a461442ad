// Writes an exact value back in named parts.
import big { Integer }
import ./fraction { Fraction }
import ./numeral
import ./vocabulary { Part, Positive, Vocabulary }
import ./wording { Wording }

pub data Counted { part: Part, count: Positive }

// `remainder` is a fraction of the wording's smallest part. The sign applies to all three amounts
// together.
pub data Naming { is_negative: Bool, whole: Integer, parts: List<Counted>, remainder: Fraction }

spec fn size_of(parts: [Counted]) -> Int { parts.sum(counted => counted.count * counted.part.size) }

// How many smallest parts the whole number and the named parts come to.
spec fn Naming.named_size(self, vocabulary: Vocabulary) -> Int {
  @whole.value() * vocabulary.whole_size + size_of(@parts)
}

pub fn name(value: Fraction, wording: Wording) -> Naming {
  // Counted in the vocabulary's smallest parts, the value is `scaled / value.bottom()`, apart from
  // its sign.
  spec scaled = max(value.top(), -value.top()) * wording.vocabulary.whole_size

  // The named parts plus the remainder equal the value.
  claim result.is_negative == (value.top() < 0)
  claim result.remainder.is_ratio(
    scaled - result.named_size(wording.vocabulary) * value.bottom(),
    value.bottom() * wording.smallest().size,
  )
  claim every counted in result.parts { wording.vocabulary.parts.has(counted.part) }

  // The remainder is less than one part, and a value with an exact name has none.
  claim 0 <= result.remainder.top() < result.remainder.bottom()
  claim (result.remainder.top() == 0) == (scaled % value.bottom() == 0)

  // Any part that wasn't chosen is smaller than the chosen ones, and completes an exact name.
  claim every counted in result.parts {
    wording.parts.has(counted.part)
      or (counted.part.size < wording.smallest().size and result.remainder.top() == 0)
  }

  vocabulary = wording.vocabulary
  smallest = divide(value.numerator.abs().mul_int(vocabulary.whole_size), value.denominator)
  proof big.division_is_unique(
    scaled,
    value.bottom(),
    smallest.quotient.value(),
    smallest.remainder.value(),
  )
  wholes = divide(smallest.quotient, Integer.from_int(vocabulary.whole_size))
  var rest = wholes.remainder.to_int() else panic("it's less than the size of a whole")
  var parts = take_parts(edit rest, wording.parts)

  // A remainder would tell the reader that the value has no exact name. So if it has one, the
  // vocabulary's smaller parts finish what the wording's couldn't.
  if rest > 0 and smallest.remainder.is_zero() {
    parts.append(take_parts(edit rest, vocabulary.parts))
  }

  Naming {
    is_negative: value.is_negative(),
    whole: wholes.quotient,
    parts,
    remainder: share_of(wording.smallest(), rest, smallest.remainder, value.denominator),
  }
}

// What fraction of a part is made by `count + top / bottom` of the vocabulary's smallest parts.
fn share_of(part: Part, count: Int, top: Integer, bottom: Integer) -> Fraction {
  proved require 0 <= count < part.size and 0 <= top.value() < bottom.value()
  claim result.is_ratio(count * bottom.value() + top.value(), bottom.value() * part.size)
  claim 0 <= result.top() < result.bottom()
  claim (result.top() == 0) == (count == 0 and top.value() == 0)

  Fraction.reduced(bottom.mul_int(count).add(top), bottom.mul_int(part.size))
}

fn divide(number: Integer, divisor: Integer) -> big.Division {
  number.div_rem_floor(divisor) else panic("the divisor is positive")
}

// Takes as many of the largest part as fit, then of the next, and so on.
fn take_parts(edit rest: Int, available: [Part]) -> List<Counted> {
  require rest >= 0
  claim rest >= 0 and size_of(result) + rest == old rest
  claim every part in available { rest < part.size }
  claim every counted in result {
    available.has(counted.part) and counted.part.size <= old rest
  }

  var parts = List<Counted>()
  for part in available {
    if rest >= part.size { parts.push(Counted { part, count: rest / part.size }) }
    rest %= part.size
  }

  parts
}

// Returns the whole number and the parts, in the form that a member would type them.
fn Naming.words(self) -> Text {
  var words = List<Text>()
  if not @whole.is_zero() or @parts.is_empty() { words.push(numeral.write(@whole)) }
  for Counted { part, count } in @parts {
    words.push(
      if count == 1 {
        part.singular
      } else {
        "{part.plural} {numeral.write(Integer.from_int(count))}"
      }
    )
  }

  words.join(" ")
}

// Writes a value as in "III deunx scripula III, remainder 3/7 scripulum".
pub fn write(value: Fraction, wording: Wording) -> Text {
  naming = name(value, wording)
  var text = naming.words()
  if not naming.remainder.is_zero() {
    text.add(", remainder {naming.remainder} {wording.smallest().singular}")
  }

  if naming.is_negative { "minus ({text})" } else { text }
}

// Writes the size of a difference, without its sign, as in "3/7 scripulum" or "uncia + 1/2
// scripulum".
pub fn write_amount(value: Fraction, wording: Wording) -> Text {
  naming = name(value, wording)
  if naming.remainder.is_zero() { return naming.words() }
  remainder = "{naming.remainder} {wording.smallest().singular}"
  if naming.whole.is_zero() and naming.parts.is_empty() {
    remainder
  } else {
    "{naming.words()} + {remainder}"
  }
}
