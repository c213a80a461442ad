fn written(n: Int) -> Text { write(Integer.from_int(n)) }

test "numerals are written in their usual form" {
  expect written(0) == "nihil"
  expect written(14) == "XIV"
  expect written(288) == "CCLXXXVIII"
  expect written(1949) == "MCMXLIX"
  expect written(3999) == "MMMCMXCIX"
}

test "large numbers are counted in thousands, and then in digits" {
  expect written(4000) == "IV milia"
  expect written(28_800) == "XXVIII milia DCCC"
  expect written(3_999_999) == "MMMCMXCIX milia CMXCIX"
  expect written(4_000_000) == "4000000"
  expect write(Integer.from_int(10).pow(20)) == "100000000000000000000"
}

test "every plain numeral reads back" {
  for n in 1..=3999 { expect parse(written(n)) == n }
}

test "fours and nines may be written by adding" {
  expect parse("IIII") == 4
  expect parse("VIIII") == 9
  expect parse("DCCCCLXXXXIX") == 999
  expect parse("MMMMCCCCXXXX") == 4440
}

test "a doubtful numeral isn't guessed at" {
  expect parse(each("", "IIX", "IC", "VX", "VV", "IIIII", "IXI", "XCX", "CMM", "vi", "XIIS"))
    is none
}

// Every spelling of each digit, for the hundreds, the tens and the units.
const spellings = [
  " C CC CCC CD/CCCC D DC DCC DCCC CM/DCCCC",
  " X XX XXX XL/XXXX L LX LXX LXXX XC/LXXXX",
  " I II III IV/IIII V VI VII VIII IX/VIIII",
]

test "of all words of up to five numeral letters, only the regular ones are read" {
  var regular = Map<Text, Int>()
  for thousands in 0..=5 { regular["M".repeat(thousands)] = thousands }
  for place in spellings {
    for start, value in replace(edit regular, Map()) {
      for digit, forms in place.split(' ').list() {
        for form in forms.split('/') { regular[start + form] = 10 * value + digit }
      }
    }
  }

  var words: List<Text> = [""]
  for _ in 0..5 {
    words = words.flat_map(word => "IVXLCDM".char_list().map(letter => "{word}{letter}"))
    for word in words { expect parse(word) == regular.get(word) }
  }
}
