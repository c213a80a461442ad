fn written(numerator: Int, denominator: Int) -> Text {
  write(Fraction.of(numerator, denominator), vocabulary.standard())
}

test "a value with an exact name has no remainder" {
  expect written(0, 1) == "nihil"
  expect written(7, 1) == "VII"
  expect written(1, 12) == "uncia"
  expect written(5, 4) == "I quadrans"
  expect written(1, 288) == "scripulum"
  expect written(287, 288) == "deunx semuncia duella scripula III"
}

test "what has no name is stated as a remainder" {
  expect written(55, 14) == "III deunx scripula III, remainder 3/7 scripulum"
  expect written(1, 1000) == "nihil, remainder 36/125 scripulum"
}

test "a sign covers the remainder too" {
  expect written(-3, 2) == "minus (I semis)"
  expect written(-1, 7) == "minus (sescuncia sextula scripulum, remainder 1/7 scripulum)"
}

test "the vocabulary decides what has a name" {
  twelfths = vocabulary.parse("1/12 | uncia | unciae")
  expect write(Fraction.of(55, 14), twelfths) == "III unciae XI, remainder 1/7 uncia"
}

type Denominator = Int where 1 <= it <= 100_000

test "the parts and the remainder add up to the value" (top: Int, bottom: Denominator) {
  value = Fraction.of(top, bottom)
  naming = name(value, vocabulary.standard())
  var total = Fraction.whole(naming.whole).add(naming.remainder.mul(Fraction.of(1, 288)))
  for counted in naming.parts {
    total = total.add(Fraction.of(counted.count * counted.part.size, 288))
  }

  expect total.mul(Fraction.of(if naming.is_negative { -1 } else { 1 })) == value
}

test "a difference is written without its sign" {
  latin = vocabulary.standard()
  expect write_amount(Fraction.of(-1, 672), latin) == "3/7 scripulum"
  expect write_amount(Fraction.of(49, 576), latin) == "uncia + 1/2 scripulum"
  expect write_amount(Fraction.of(-3, 2), latin) == "I semis"
}
