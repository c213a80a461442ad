// What's printed can be typed back as a formula, a figure or a unit, and is never misread there.
import ./fraction { Fraction }
import ./naming
import ./problems { Problems }
import ./vocabulary { Vocabulary }
import ./wording { Wording }
import ./worksheet

type Place = formula | figure | unit

// The value that the text has in that place, or none if it's refused.
fn typed_as(place: Place, text: Str, words: Vocabulary) -> Fraction? {
  lines = match place {
    :formula => "{text}"
    :figure => "I\nauthor: {text}"
    :unit => "round to: {text}"
  }

  parsed = worksheet.parse(lines, words) catch Problems { .. } { return none }
  match parsed.items.last() {
    some(:formula(_, _, found)) => found.answer.value(parsed.rows)
    some(:figure(position)) => parsed.figures[position].value
    else => parsed.units[0].size
  }
}

type Count = Int where 1 <= it <= 10_000_000_000

// The last is so fine that its counts need "milia", or digits.
fn vocabularies() -> List<Vocabulary> {
  [
    vocabulary.standard(),
    vocabulary.parse("1/13 | pa\u{308}re | pärettä"),
    vocabulary.parse("1/5000 | a | aa\n1/25000000000 | ūnus2 | bb"),
  ]
}

// All of the parts, or only the largest, or only the smallest.
fn wordings(words: Vocabulary) -> List<Wording> {
  [
    wording.of_all(words),
    wording.of_sizes([words.parts[0].size], words),
    wording.of_sizes([1], words),
  ]
}

test "a remainder that's typed back is never read as another value" (top: Count, bottom: Count) {
  value = Fraction.of(top, bottom)
  for words in vocabularies() {
    for chosen in wordings(words) {
      printed = naming.write(value, chosen)
      var copies: List<(Text, Fraction)> = [
        (printed, value),
        (naming.write_amount(value, chosen), value),
      ]
      if printed.cut_text("remainder ").1 is some(remainder) {
        unit = Fraction.of(chosen.smallest().size, words.whole_size)
        copies.push((remainder, naming.name(value, chosen).remainder.mul(unit)))
      }

      for (text, meant) in copies {
        misread =
          Place.all.filter(place => typed_as(place, text, words) is some(found) and found != meant)
        expect misread == []
      }
    }
  }
}

test "a result with no remainder can be typed back, and has the same value" (drawn: Count) {
  for words in vocabularies() {
    for chosen in wordings(words) {
      for whole in [0, 1, 4000, 4003, Int(drawn)] {
        for smallest in [3, 4003, 4003 * 5_000_000, Int(drawn)] {
          value = Fraction.of(whole).add(Fraction.of(smallest, words.whole_size))
          printed = naming.write(value, chosen)
          expect typed_as(:formula, printed, words) == value
          expect typed_as(:figure, printed, words) == value
          if words.parts.any(part => "{printed} ".starts_with("I {part.singular} ")) {
            expect typed_as(:unit, printed, words) is none
          } else {
            expect typed_as(:unit, printed, words) == value
          }
        }
      }
    }
  }
}

test "a result can be typed back, whichever parts it's written in" (picks: List<u8>, last: u8) {
  latin = vocabulary.standard()
  sizes = (picks + [last]).map(pick => Int(latin.parts[Int(pick) % latin.parts.size].size))
  chosen = wording.of_sizes(sizes, latin)
  for scripula in 0..2 * 288 {
    value = Fraction.of(scripula, 288)
    expect typed_as(:figure, naming.write(value, chosen), latin) == value
  }
}

test "a unit that's meant as one part has that part's size, or is refused" {
  one = each("I", "1", "01")
  for words in vocabularies() {
    for part in words.parts {
      meant = Fraction.of(part.size, words.whole_size)
      for text in [part.singular, "{one} {part.plural}", "{part.plural} {one}"] {
        expect typed_as(:unit, text, words) == meant
      }

      for text in ["{one} {part.singular}", "{part.singular} {one}"] {
        expect typed_as(:unit, text, words) is none
        expect typed_as(:unit, "X, {text}", words) is none
      }
    }
  }
}
