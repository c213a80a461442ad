import server/scenarios { CommandResult, run_command, write_file }
import ./main { refusal, run_once, with_tool }

fn complaints(text: Str) -> List<Text> {
  _ = parse(text) catch e {
    return e.list.map(problem => "{problem.line}: {problem.message}")
  }

  []
}

test "the standard parts have their traditional sizes in scripula" {
  latin = standard()
  expect latin.whole_size == 288
  expect latin.parts.map(part => "{part.singular} {part.size}").join(", ")
    == "deunx 264, dextans 240, dodrans 216, bes 192, septunx 168, semis 144, quincunx 120, "
      + "triens 96, quadrans 72, sextans 48, sescuncia 36, uncia 24, semuncia 12, duella 8, "
      + "sicilicus 6, sextula 4, scripulum 1"
}

// A word that a grammar also lists as a plural would have its count taken for the whole number.
// Nouns in -um have masculine forms too, as scripulum has scripulus.
test "no plural of the first or second declension is read as one part" {
  latin = standard()
  for part in latin.parts {
    for (ending, plural_endings) in [("a", "ae as is"), ("us", "i os is"), ("um", "a i os is")] {
      stem = part.singular.strip_suffix(ending) else continue
      for word in plural_endings.words().map(plural => stem + plural) {
        if latin.meaning(word) is some(meaning) {
          expect (word, meaning) == (word, Meaning { size: part.size, is_plural: true })
        }
      }
    }
  }
}

test "words are found whatever their case or vowel marks" {
  latin = standard()
  expect latin.meaning(each("uncia", "UNCIA", "ūnciam", "u\u{304}ncĭa"))
    == Meaning { size: 24, is_plural: false }
  expect latin.meaning("scripula") == Meaning { size: 1, is_plural: true }
  expect latin.meaning("digitus") is none
}

test "a vocabulary may be in any order and any language" {
  finnish = parse("1/12 | unssi | unssia  # a twelfth\r\n\n2/8 | neljännes | neljännestä\n")
  expect finnish.whole_size == 12
  expect finnish.parts.map(part => part.size) == [3, 1]
  expect finnish.meaning("Nelja\u{308}nnes") == Meaning { size: 3, is_plural: false }
  expect finnish.meaning("neljannes") is none
}

test "every malformed line is reported" {
  expect complaints("1/2 | a\n1/0 | a | b\n3/2 | a | b\n1/2 | | b\n1/2 | a-b | c\n1/2 | DI | b")
    == [
      "1: expected: value | words for one | words that take a count",
      "2: the value must be a fraction between 0 and 1, such as 1/12",
      "3: the value must be a fraction between 0 and 1, such as 1/12",
      "4: each column needs at least one word",
      "5: \"a-b\" must be a letter followed by letters, digits or _",
      "6: \"DI\" is kept for numerals",
    ]
  expect complaints("1/2 | Milia | b") == ["1: \"Milia\" is kept for numerals"]
}

test "a word has one meaning, and a value has one line" {
  expect complaints("1/2 | a | b\n1/4 | A | c") == ["2: \"A\" already has another meaning"]
  expect complaints("1/2 | a | a") == ["1: \"a\" already has another meaning"]
  expect complaints("1/2 | a | b\n2/4 | c | d")
    == ["2: this is the value of a, so add the words there"]
}

test "the smallest part has to divide the others" {
  expect complaints("1/3 | a | b\n1/4 | c | d") == ["1: 1/3 isn't a whole number of parts of 1/4"]
  expect complaints(each("", "2/3 | a | b")) == ["1: expected a smallest part, such as 1/288"]
}

test "a comment doesn't hide the next line, however its own ends" {
  line_break = each(problems.line_endings)
  expect parse("1/2 | a | b  # a half{line_break}1/4 | c | d").whole_size == 4
}

test "the vocabulary can be printed, edited and used" with scenarios {
  with_tool(() => {
    edited = run_command("vocabulary").stdout + "1/1728 | siliqua | siliquae\n"
    write_file("words", edited)
    expect run_command("calc 'scripulum / II'").stdout.ends_with("nihil, remainder 1/2 scripulum\n")
    expect run_command("--vocabulary words calc 'scripulum / II'").stdout
      .ends_with("  siliquae III\n")
    expect run_command("vocabulary --vocabulary words") == CommandResult { stdout: edited }
  })
}

test "a faulty vocabulary is reported under its own name" with scenarios {
  expect run_once("--vocabulary words calc I", [("words", "1/2 | a | b\n1/4 | a | c\n")])
    == refusal(`words:2: "a" already has another meaning`)

  halves = "1/2 | semis | semisses\n1/4 | semis | quadrantes\n"
  expect run_once("calc I --vocabulary bad.words", [("bad.words", halves)])
    == refusal(`bad.words:2: "semis" already has another meaning`)
}

test "an edited vocabulary is printed as it was written" with scenarios {
  words = "# twelfths only\n2/24 | unssi | unssia\n"
  expect run_once("vocabulary --vocabulary small.words", [("small.words", words)])
    == CommandResult { stdout: words }
}
