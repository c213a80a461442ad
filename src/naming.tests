fn written(numerator: Int, denominator: Int) -> Text {
  write(Fraction.of(numerator, denominator), wording.of_all(vocabulary.standard()))
}

test "a value with an exact name has no remainder" {
  expect written(0, 1) == "nihil"
  expect written(7, 1) == "VII"
  expect written(1, 12) == "uncia"
  expect written(5, 4) == "I quadrans"
  expect written(1, 288) == "scripulum"
  expect written(287, 288) == "deunx semuncia duella scripula III"
}

test "what has no name is stated as a remainder" {
  expect written(55, 14) == "III deunx scripula III, remainder 3/7 scripulum"
  expect written(1, 1000) == "nihil, remainder 36/125 scripulum"
}

test "a sign covers the remainder too" {
  expect written(-3, 2) == "minus (I semis)"
  expect written(-1, 7) == "minus (sescuncia sextula scripulum, remainder 1/7 scripulum)"
}

test "the vocabulary decides what has a name" {
  twelfths = vocabulary.parse("1/12 | uncia | unciae")
  expect write(Fraction.of(55, 14), wording.of_all(twelfths))
    == "III unciae XI, remainder 1/7 uncia"
}

type Denominator = Int where 1 <= it <= 100_000

test "the parts and the remainder add up to the value" (top: Int, bottom: Denominator) {
  value = Fraction.of(top, bottom)
  naming = name(value, wording.of_all(vocabulary.standard()))
  var total = Fraction.whole(naming.whole).add(naming.remainder.mul(Fraction.of(1, 288)))
  for counted in naming.parts {
    total = total.add(Fraction.of(counted.count * counted.part.size, 288))
  }

  expect total.mul(Fraction.of(if naming.is_negative { -1 } else { 1 })) == value
}

test "a difference is written without its sign" {
  words = vocabulary.standard()
  latin = wording.of_all(words)
  expect write_amount(Fraction.of(-1, 672), latin) == "3/7 scripulum"
  expect write_amount(Fraction.of(49, 576), latin) == "uncia + 1/2 scripulum"
  expect write_amount(Fraction.of(-3, 2), latin) == "I semis"
}

// `sizes` are in scripula.
fn written_in(sizes: [Int], numerator: Int, denominator: Int) -> Text {
  write(Fraction.of(numerator, denominator), wording.of_sizes(sizes, vocabulary.standard()))
}

test "a value is written in the chosen parts, from the largest down" {
  expect written_in([1, 24, 120], 415, 288) == "I quincunx scripula VII"
  expect written_in([24, 120], 11, 12) == "quincunces II uncia"
  expect written_in([1], 287, 288) == "scripula CCLXXXVII"
}

test "a remainder is a fraction of the smallest chosen part" {
  expect written_in([24], 10, 7) == "I unciae V, remainder 1/7 uncia"
  expect written_in([24, 144], -20, 7) == "minus (II semis unciae IV, remainder 2/7 uncia)"
  expect written_in([264], 1, 7) == "nihil, remainder 12/77 deunx"
  expect written_in([72, 96], 4, 7) == "triens, remainder 20/21 quadrans"
}

test "an exact name that the chosen parts don't reach is finished in smaller ones" {
  expect written_in([24], 9, 8) == "I uncia semuncia"
  expect written_in([24], -1, 288) == "minus (scripulum)"
  expect written_in([72, 96], 1, 2) == "triens sextans"
}

test "a difference is written in the chosen parts too" {
  latin = vocabulary.standard()
  unciae = wording.of_sizes([24], latin)
  expect write_amount(Fraction.of(-1, 84), unciae) == "1/7 uncia"
  expect write_amount(Fraction.of(3, 7), unciae) == "unciae V + 1/7 uncia"
  expect write_amount(Fraction.of(7, 24), unciae) == "unciae III semuncia"
}
