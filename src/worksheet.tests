import ./naming
import ./wording { Wording }

pub fn sheet(text: Str) -> Worksheet { parse(text, vocabulary.standard()) }

fn complaints(text: Str) -> List<Text> {
  _ = sheet(text) catch e {
    return e.list.map(problem => "{problem.line}: {problem.message}")
  }

  []
}

test "later lines use the results of earlier ones" {
  parsed = sheet("# a field\nsäde = V  # feet: five\n\nd = säde * II\r\nd * d\nauthor: C")
  expect parsed.rows.map(row => "{row.number}: {row.kept}") == ["1: 10", "2: 100"]
  expect parsed.items.last() == :figure(Quantity { text: "C", value: Fraction.of(100) }, :step(1))
}

test "a title and notes are free text" {
  parsed = sheet("Title: Pipes: no. #5\nnote: digitos III = about three fingers")
  expect parsed.title == "Pipes: no. #5"
  expect parsed.items == [:note("digitos III = about three fingers")]
}

test "every unknown word on every line is reported, once" {
  expect complaints(
    "a = digitos III et semis\nb = a * xii\nauthor: IIX\nround to: pes, uncia, gradus"
  )
    == [
      "1: unknown word \"digitos\"",
      "1: unknown word \"et\"",
      "2: unknown word \"xii\" (numerals are written in capitals)",
      "3: unknown word \"IIX\" (it isn't a well-formed numeral)",
      "4: unknown word \"pes\"",
      "4: unknown word \"gradus\"",
    ]
  expect complaints("a = a + b\nb = I") == ["1: unknown word \"a\"", "1: unknown word \"b\""]
  expect complaints("I\nauctor: I")
    == ["2: unknown label \"auctor:\" (expected title:, note:, author: or round to:)"]
}

test "a name can't hide another meaning" {
  expect complaints("C = I\nUncia = I\na = I\na = II\nmy share = pes") == [
    "1: \"C\" is kept for numerals",
    "2: \"Uncia\" is in the vocabulary",
    "4: \"a\" already names a result",
    "5: unknown word \"pes\"",
    "5: \"my share\" must be a letter followed by letters, digits or _",
  ]
}

// These come from the program's own list, so that a new label is tested too.
fn labels() -> List<Text> {
  message = complaints("auctor: I")[0]
  listed = message.cut_text("expected ").1 else panic("the message lists the labels")
  listed.trim_suffix(":)").replace(": or ", ":, ").split_text(":, ").map(label => "{label}")
}

test "a label that's given = for its colon is refused, in any mixture of cases" (
  capitals: [Bool; 16],
) {
  for label in labels() {
    var typed = ""
    for at in 0..label.size {
      letter = label[at..at + 1]
      typed.add(if capitals[at] { letter.upper_ascii() } else { letter })
    }

    reason = if label.contains(" ") {
      "must be a letter followed by letters, digits or _"
    } else {
      "can't name a result (did you mean \"{label}:\"?)"
    }

    expect complaints("I\n{typed}: I") == []
    expect complaints("I\n{typed} = I") == ["2: \"{typed}\" {reason}"]
  }
}

test "a figure doesn't make a refused name known" {
  expect complaints("note = I\nauthor: II\nnote * II")
    == ["1: \"note\" can't name a result (did you mean \"note:\"?)", "3: unknown word \"note\""]
}

test "a name may contain a label" {
  expect complaints("authors = I\nsubtitle = authors\nNote_1 = subtitle") == []
}

test "misplaced lines are reported" {
  expect complaints("author: I\ntitle: a\ntitle: b\nround to: nihil\nround to: I") == [
    "1: an author's figure needs a calculation above it",
    "3: a worksheet has only one title",
    "4: a unit can't be zero",
    "5: a worksheet has only one \"round to:\"",
  ]
}

test "a division by zero is reported on its line" {
  expect complaints("a = I + I - II\n\nI / a") == ["3: this divides by zero"]
  expect complaints("a = pes\nI / a") == ["1: unknown word \"pes\""]
}

test "an unknown word is reported wherever it's put" {
  lines: List<Text> = [
    "round to : uncia , II milia",
    "",
    "side = ( I semis + II unciae ) * III",
    "side / VII",
    "author : III milia X scripula II",
  ]
  expect complaints(lines.join("\n")).is_empty()
  for index, line in lines {
    words = line.words().map(word => "{word}")
    for at in 0..=words.size {
      var spoiled = copy lines
      spoiled[index] = "{words[..at].join(" ")} pes {words[at..].join(" ")}"
      expect complaints(spoiled.join("\n"))
        .any(complaint => complaint.starts_with("{index + 1}: ") and complaint.contains("pes"))
    }
  }
}

test "a comment or a note doesn't hide the next line, however its own ends" {
  line_break = each(problems.line_endings)
  expect complaints("{each("I + I  # a sum", "note: a sum")}{line_break}pes")
    == ["2: unknown word \"pes\""]
}

type Place = formula | figure | unit

// The value that the text has in that place, or none if it's refused.
fn typed_as(place: Place, text: Str, words: Vocabulary) -> Fraction? {
  lines = match place {
    :formula => "{text}"
    :figure => "I\nauthor: {text}"
    :unit => "round to: {text}"
  }

  parsed = parse(lines, words) catch Problems { .. } { return none }
  match parsed.items.last() {
    some(:formula(_, _, found)) => found.answer.value(parsed.rows)
    some(:figure(found, _)) => found.value
    else => parsed.units[0].size
  }
}

type Count = Int where 1 <= it <= 10_000_000_000

// The last is so fine that its counts need "milia", or digits.
fn vocabularies() -> List<Vocabulary> {
  [
    vocabulary.standard(),
    vocabulary.parse("1/13 | pa\u{308}re | pärettä"),
    vocabulary.parse("1/5000 | a | aa\n1/25000000000 | ūnus2 | bb"),
  ]
}

// All of the parts, or only the largest, or only the smallest.
fn wordings(words: Vocabulary) -> List<Wording> {
  [
    wording.of_all(words),
    wording.of_sizes([words.parts[0].size], words),
    wording.of_sizes([1], words),
  ]
}

test "a remainder that's typed back is never read as another value" (top: Count, bottom: Count) {
  value = Fraction.of(top, bottom)
  for words in vocabularies() {
    for chosen in wordings(words) {
      printed = naming.write(value, chosen)
      var copies: List<(Text, Fraction)> = [
        (printed, value),
        (naming.write_amount(value, chosen), value),
      ]
      if printed.cut_text("remainder ").1 is some(remainder) {
        unit = Fraction.of(chosen.smallest().size, words.whole_size)
        copies.push((remainder, naming.name(value, chosen).remainder.mul(unit)))
      }

      for (text, meant) in copies {
        misread =
          Place.all.filter(place => typed_as(place, text, words) is some(found) and found != meant)
        expect misread == []
      }
    }
  }
}

test "a result with no remainder can be typed back, and has the same value" (drawn: Count) {
  for words in vocabularies() {
    for chosen in wordings(words) {
      for whole in [0, 1, 4000, 4003, Int(drawn)] {
        for smallest in [3, 4003, 4003 * 5_000_000, Int(drawn)] {
          value = Fraction.of(whole).add(Fraction.of(smallest, words.whole_size))
          printed = naming.write(value, chosen)
          expect typed_as(:formula, printed, words) == value
          expect typed_as(:figure, printed, words) == value
          if words.parts.any(part => "{printed} ".starts_with("I {part.singular} ")) {
            expect typed_as(:unit, printed, words) is none
          } else {
            expect typed_as(:unit, printed, words) == value
          }
        }
      }
    }
  }
}

test "a unit that's meant as one part has that part's size, or is refused" {
  one = each("I", "1", "01")
  for words in vocabularies() {
    for part in words.parts {
      meant = Fraction.of(part.size, words.whole_size)
      for text in [part.singular, "{one} {part.plural}", "{part.plural} {one}"] {
        expect typed_as(:unit, text, words) == meant
      }

      for text in ["{one} {part.singular}", "{part.singular} {one}"] {
        expect typed_as(:unit, text, words) is none
        expect typed_as(:unit, "X, {text}", words) is none
      }
    }
  }
}

test "a result can be typed back, whichever parts it's written in" (picks: List<u8>, last: u8) {
  latin = vocabulary.standard()
  sizes = (picks + [last]).map(pick => Int(latin.parts[Int(pick) % latin.parts.size].size))
  chosen = wording.of_sizes(sizes, latin)
  for scripula in 0..2 * 288 {
    value = Fraction.of(scripula, 288)
    expect typed_as(:figure, naming.write(value, chosen), latin) == value
  }
}
