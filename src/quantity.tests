import ./naming
import ./numeral
import ./refusals
import ./wording

fn value_in(latin: Vocabulary, text: Str) -> Fraction {
  refusals.checked_quantity(tokens.of(text, latin), latin).value
}

fn value(text: Str) -> Text { "{value_in(vocabulary.standard(), text)}" }

fn complaint(text: Str) -> Text {
  _ = value(text) catch Mistake(e) { return e.message }
  "accepted"
}

test "a whole number and its parts are added up" {
  expect value("nihil") == "0"
  expect value("XII S") == "12 1/2"
  expect value("deunce semuncia") == "23/24"
  expect value("III uncia") == "3 1/12"
}

test "a count may follow or precede its plural" {
  expect value(each("unciae III", "III unciae")) == "1/4"
  expect value(each("X unciae III", "X III unciae")) == "10 1/4"
  expect value(each("unciae II scripula III", "II unciae III scripula")) == "17/96"
  expect value(each("III deunx scripula III", "III deunx III scripula")) == "3 89/96"
  expect value("II unciae III") == "2 1/4"
}

test "milia counts thousands" {
  expect value("XXVIII milia DCCC") == "28800"
  expect value("IV milia semis") == "4000 1/2"
  expect value(each("scripula II milia XVI", "nihil II milia XVI scripula")) == "7"
}

test "a quantity that could be misread is refused" {
  stray = "is neither the whole number, which comes first, nor the count of a plural"
  expect complaint(each("X II", "semis II", "V milia II II", "semis II uncia III scripula"))
    == "\"II\" {stray}"
  expect complaint("V milia M") == "\"M\" {stray}"
  expect complaint(each("unciae", "semis unciae", "II scripula unciae", "unciae scripula II"))
    == "\"unciae\" needs a count, on the same side as the quantity's other counts"
  expect complaint(each("milia", "II milia milia")) == "\"milia\" needs a numeral before it"
  expect complaint("I + I")
    == "\"+\" can't be part of a quantity, which has only numerals and named parts"
  expect complaint("") == "expected a quantity"
}

test "whatever is written in named parts reads back as the same value" {
  latin = vocabulary.standard()
  for whole in [0, 1, 3999, 4000, 28_800, 3_999_999, 4_000_000] {
    for scripula in 0..288 {
      exact = Fraction.of(whole * 288 + scripula, 288)
      expect value_in(latin, naming.write(exact, wording.of_all(latin))) == exact
    }
  }
}

test "a number below a thousand after milia belongs to it" {
  expect value("I II milia IV unciae") == "168"
  expect complaint(each("II milia IV unciae", "II milia XVI scripula")).contains("has two readings")
  expect value("II milia CMXCIX") == "2999"
  expect value("II milia MCC unciae") == "2100"
}

test "scripuli, which may be a plural or mean \"of a scripulum\", isn't added as one part" {
  text = each("III scripuli", "sescuncia scripulis III besse scripuli")
  expect value(text) fails tokens.UnknownWords { words: ["scripuli"] }
}

test "thousands and a small count can't come straight before the first plural" {
  start = each("IV milia III", "4 MĪLIA 999", "IV milia nihil")
  expect complaint("{start} unciae{each("", " semis", " II scripula")}")
    .contains("put the count after the plural")
}

test "the forms that are offered for milia move every count, and can be read" {
  for (text, offered) in [
    (
      "IV milia III unciae II scripula",
      ": IV milia unciae III scripula II, or unciae IV milia III scripula II",
    ),
    ("IV milia I unciae scripulum", ": unciae IV milia I scripulum"),
    ("IV milia III unciae I sextulae scripulum", ""),
    ("IV milia III unciae semis", "; also, {complaint("III unciae semis")}"),
    ("IV milia III unciae scripula", "; also, {complaint("III unciae scripula")}"),
  ] {
    expect complaint(text).cut_text("after the plural").1 == offered
  }
}

test "other quantities with milia and a plural are read" {
  expect value(each("IV milia unciae III", "MMMM III unciae")) == "4000 1/4"
  expect value("unciae IV milia III") == "333 7/12"
  expect value("IV milia unciae") == "333 1/3"
  expect value("IV milia III unciae II") == "4003 1/6"
  expect value("IV milia III uncia") == "4003 1/12"
  expect value("IV milia D III unciae") == "4500 1/4"
  expect value("IV milia M unciae") == "4083 1/3"
}

// Some words, and how many scripula their writer meant.
data Phrase { text: Text, size: Int }

// Each phrase as it is, and then followed by each of the endings.
fn with_endings(phrases: [Phrase], endings: [Phrase]) -> List<Phrase> {
  var longer = copy phrases
  for phrase in phrases {
    for Phrase { text, size } in endings {
      longer.push(Phrase { text: "{phrase.text} {text}".trim(), size: phrase.size + size })
    }
  }

  longer
}

// Several counts of something of this size, each worded by `reword`.
fn counts_of(size: Int, reword: fn(Text) -> Text) -> List<Phrase> {
  [3, 999, 1000, 4000, 4003, 4999].map(n => Phrase {
    text: reword(numeral.write(Integer.from_int(n))),
    size: n * size,
  })
}

test "a quantity is read as it was meant, or refused if the same words could mean another" {
  var meanings = Map<Text, List<Text>>()
  for is_count_first in [false, true] {
    var phrases = with_endings([Phrase { text: "", size: 0 }], counts_of(288, n => n))
    for (plural, size) in [("unciae", 24), ("scripula", 1)] {
      counts = counts_of(size, n => if is_count_first { "{n} {plural}" } else { "{plural} {n}" })
      phrases = with_endings(phrases, counts)
    }

    for phrase in phrases[1..] {
      meanings.get_or_insert(phrase.text, []).push_unique("{Fraction.of(phrase.size, 288)}")
    }
  }

  for text, meant in meanings {
    // In the second case the whole number takes the count's IV, and strands its "milia".
    is_refused = meant.size > 1 or text.starts_with("IV milia IV milia")
    found = value(text) catch Mistake(_) { "refused" }
    expect "{text}: {found}" == "{text}: {if is_refused { "refused" } else { meant[0] }}"
  }
}

test "a count of one is read as it was meant, or refused if a singular comes next" {
  one = each("I", "1")
  is_count_first = each(false, true)
  parts = [("uncia", "unciae", 24), ("sextula", "sextulae", 4), ("scripulum", "scripula", 1)]

  var phrases: List<Phrase> = [Phrase { text: "", size: 0 }, Phrase { text: "X", size: 2880 }]
  for (singular, plural, size) in parts {
    phrases = with_endings(phrases, [
      Phrase { text: singular, size },
      Phrase { text: "{one} {singular}", size },
      Phrase { text: if is_count_first { "{one} {plural}" } else { "{plural} {one}" }, size },
      Phrase { text: if is_count_first { "V {plural}" } else { "{plural} V" }, size: 5 * size },
    ])
  }

  latin = vocabulary.standard()
  for Phrase { text, size } in phrases[1..] {
    found = "{value_in(latin, text)}" catch Mistake(_) { "refused" }
    if parts.any(((singular, _, _)) => "{text} ".contains(" {one} {singular} ")) {
      expect "{text}: {found}" == "{text}: refused"
    } else {
      // At the very start, a one before a singular is the whole number, as it is in a result.
      has_whole = parts.any(((singular, _, _)) => "{text} ".starts_with("{one} {singular} "))
      meant = Fraction.of(if has_whole { 288 + size } else { size }, 288)
      expect "{text}: {found}" == "{text}: {meant}"
    }
  }
}

test "two parts are added if the second is the smaller, whatever their counts, or else refused" {
  latin = vocabulary.standard()
  (first_count, second_count) = (each(1, 2, 300), each(1, 2, 300))
  is_count_first = each(false, true)
  for first in latin.parts {
    for second in latin.parts {
      text = [(first, first_count), (second, second_count)]
        .map(((part, count)) => match (count, is_count_first) {
          (1, _) => "{part.singular}"
          (_, true) => "{count} {part.plural}"
          (_, false) => "{part.plural} {count}"
        })
        .join(" ")
      found = "{value_in(latin, text)}" catch Mistake(_) { "refused" }
      sum = Fraction.of(first_count * first.size + second_count * second.size, 288)
      expect "{text}: {found}"
        == if second.size < first.size { "{text}: {sum}" } else { "{text}: refused" }
    }
  }
}
