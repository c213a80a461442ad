import ./naming
import ./refusals
import ./wording

pub fn value_in(latin: Vocabulary, text: Str) -> Fraction {
  refusals.checked_quantity(tokens.of(text, latin), latin).value
}

pub fn value(text: Str) -> Text { "{value_in(vocabulary.standard(), text)}" }

pub fn complaint(text: Str) -> Text {
  _ = value(text) catch Mistake(e) { return e.message }
  "accepted"
}

test "a whole number and its parts are added up" {
  expect value("nihil") == "0"
  expect value("XII S") == "12 1/2"
  expect value("deunce semuncia") == "23/24"
  expect value("III uncia") == "3 1/12"
}

test "a count may follow or precede its plural" {
  expect value(each("unciae III", "III unciae")) == "1/4"
  expect value(each("X unciae III", "X III unciae")) == "10 1/4"
  expect value(each("unciae II scripula III", "II unciae III scripula")) == "17/96"
  expect value(each("III deunx scripula III", "III deunx III scripula")) == "3 89/96"
  expect value("II unciae III") == "2 1/4"
}

test "milia counts thousands" {
  expect value("XXVIII milia DCCC") == "28800"
  expect value("IV milia semis") == "4000 1/2"
  expect value(each("scripula II milia XVI", "nihil II milia XVI scripula")) == "7"
}

test "a quantity that could be misread is refused" {
  stray = "is neither the whole number, which comes first, nor the count of a plural"
  expect complaint(each("X II", "semis II", "V milia II II", "semis II uncia III scripula"))
    == "\"II\" {stray}"
  expect complaint("V milia M") == "\"M\" {stray}"
  expect complaint(each("unciae", "semis unciae", "II scripula unciae", "unciae scripula II"))
    == "\"unciae\" needs a count, on the same side as the quantity's other counts"
  expect complaint(each("milia", "II milia milia")) == "\"milia\" needs a numeral before it"
  expect complaint("I + I")
    == "\"+\" can't be part of a quantity, which has only numerals and named parts"
  expect complaint("") == "expected a quantity"
}

test "whatever is written in named parts reads back as the same value" {
  latin = vocabulary.standard()
  for whole in [0, 1, 3999, 4000, 28_800, 3_999_999, 4_000_000] {
    for scripula in 0..288 {
      exact = Fraction.of(whole * 288 + scripula, 288)
      expect value_in(latin, naming.write(exact, wording.of_all(latin))) == exact
    }
  }
}

test "a number below a thousand after milia belongs to it" {
  expect value("I II milia IV unciae") == "168"
  expect complaint(each("II milia IV unciae", "II milia XVI scripula")).contains("has two readings")
  expect value("II milia CMXCIX") == "2999"
  expect value("II milia MCC unciae") == "2100"
}

test "scripuli, which may be a plural or mean \"of a scripulum\", isn't added as one part" {
  text = each("III scripuli", "sescuncia scripulis III besse scripuli")
  expect value(text) fails tokens.UnknownWords { words: ["scripuli"] }
}
