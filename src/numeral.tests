fn written(n: Int) -> Text { write(Integer.from_int(n)) }

test "numerals are written in their usual form" {
  expect written(0) == "nihil"
  expect written(14) == "XIV"
  expect written(288) == "CCLXXXVIII"
  expect written(1949) == "MCMXLIX"
  expect written(3999) == "MMMCMXCIX"
}

test "large numbers are counted in thousands, and then in digits" {
  expect written(4000) == "IV milia"
  expect written(28_800) == "XXVIII milia DCCC"
  expect written(3_999_999) == "MMMCMXCIX milia CMXCIX"
  expect written(4_000_000) == "4000000"
  expect write(Integer.from_int(10).pow(20)) == "100000000000000000000"
}

test "every plain numeral reads back" {
  for n in 1..=3999 { expect parse(written(n)) == n }
}

test "fours and nines may be written by adding" {
  expect parse("IIII") == 4
  expect parse("VIIII") == 9
  expect parse("DCCCCLXXXXIX") == 999
  expect parse("MMMMCCCCXXXX") == 4440
}

test "a doubtful numeral isn't guessed at" {
  expect parse(each("", "IIX", "IC", "VX", "VV", "IIIII", "IXI", "XCX", "CMM", "vi", "XIIS"))
    is none
}
