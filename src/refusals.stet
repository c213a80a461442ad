// Refuses words that the grammar might read, but perhaps not as their writer meant them.
import ./fraction { Fraction }
import ./problems { Mistake }
import ./quantity
import ./tokens { Token }
import ./vocabulary { Meaning, Vocabulary }

// Returns none if the words aren't a quantity.
fn value_of(words: [Token], vocabulary: Vocabulary) -> Fraction? {
  quantity.parse(words, vocabulary).value catch Mistake(_) { return none }
}

// Words such as "I semis 3/7 scripulum", which run from one sign or bracket to the next.
type Remainder { lead: [Token], top: Token, bottom: Token, parts: [Token] }

fn Remainder.above(self) -> List<Token> { @lead + [@top] }
fn Remainder.below(self) -> List<Token> { [@bottom] + @parts }

// Writes it as "(3/7 * scripulum)", unless that would be a mistake too.
fn Remainder.as_product(self, vocabulary: Vocabulary) -> Text? {
  // A plural can't stand without its count.
  var factor = copy @parts
  if @parts[0].kind is :part(meaning)
      and meaning.is_plural
      and @parts.get(1)?.kind is not some(:number(_)) {
    singular = Meaning { ..meaning, is_plural: false }
    factor[0] = Token { text: vocabulary.singular(meaning), kind: :part(singular) }
  }

  divisor = try value_of([@bottom], vocabulary)
  if divisor.is_zero() or value_of(factor, vocabulary) is none { return none }
  product = "({@top.text}/{@bottom.text} * {tokens.join(factor)})"
  if @lead.is_empty() { return product }
  if value_of(@lead, vocabulary) is none { return none }
  "({tokens.join(@lead)} + {product})"
}

// Writes it as "3 / (7 scripulum)", unless that would be a mistake too.
fn Remainder.as_quotient(self, vocabulary: Vocabulary) -> Text? {
  divisor = try value_of(@below(), vocabulary)
  if divisor.is_zero() or value_of(@above(), vocabulary) is none { return none }
  "{tokens.join(@above())} / ({tokens.join(@below())})"
}

fn Remainder.complaint(self, vocabulary: Vocabulary) -> Text {
  reason = "\"{tokens.join(@above())}/{tokens.join(@below())}\" has two readings"
  forms = [@as_product(vocabulary), @as_quotient(vocabulary)].filter_map(form => form)
  if not forms.is_empty() { return "{reason}: write {forms.join(", or ")}" }

  _ = quantity.parse(@below(), vocabulary) catch e { return "{reason}, and {e.message}" }
  "{reason}, and each has a mistake"
}

// A handout prints "3/7 scripulum" for three sevenths of a scripulum, but by the grammar that would
// be 3 divided by the quantity "7 scripulum".
pub fn check_formula(words: [Token], vocabulary: Vocabulary) {
  for at, word in words {
    if word.kind is not :part(_) { continue }
    [.., top, sign, bottom] = words[..at] else continue
    if not (top.is_in_digits() and sign.text == "/" and bottom.is_in_digits()) { continue }

    var start = at - 3, end = at
    while start > 0 and quantity.can_contain(words[start - 1]) { start -= 1 }
    while end < words.size and quantity.can_contain(words[end]) { end += 1 }
    remainder = Remainder { lead: words[start..at - 3], top, bottom, parts: words[at..end] }
    fail Mistake { message: remainder.complaint(vocabulary) }
  }
}
