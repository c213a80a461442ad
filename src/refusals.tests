import big { Integer }
import server/scenarios { run_command }
import ./calculation
import ./formula
import ./main { printout, refusal, run_once, with_tool }
import ./numeral
import ./operator { Operator }

// A fraction in digits that looks like a remainder.

test "a fraction in digits is refused before a fraction word, whatever is around it" {
  rest = "3{each("/", " / ", "\t/")}7  scripulum{each("", " * II", ")")}"
  expect formula.complaint("{each("", "I + ", "(", "X / ", "1/672 (")}{rest}")
    == `"3/7 scripulum" has two readings: write (3/7 * scripulum), or 3 / (7 scripulum)`
  expect formula.complaint("1 {rest}")
    == `"1 3/7 scripulum" has two readings: write (1 + (3/7 * scripulum))`
}

test "the two readings that are offered cover the whole quantity" {
  for parts in ["S", "unciae III", "semis Uncia"] {
    expect formula.complaint("1/2 {parts} + I")
      == "\"1/2 {parts}\" has two readings: write (1/2 * {parts}), or 1 / (2 {parts})"
    expect formula.complaint(each("(1/2 * {parts})", "1 / (2 {parts})")) == "accepted"
  }
}

test "a reading with a mistake isn't offered, even if that leaves none" {
  expect formula.complaint("unciae 3/7 scripulum")
    == `"unciae 3/7 scripulum" has two readings: write unciae 3 / (7 scripulum)`
  expect formula.complaint("3/0 uncia") == `"3/0 uncia" has two readings: write 3 / (0 uncia)`
  for below in ["7 scripulum semis", "3 unciae I scripulum", "7 uncia II"] {
    expect formula.complaint("2/{below}")
      == "\"2/{below}\" has two readings, and {formula.complaint(below)}"
  }

  for text in ["3/0 unciae", "I II 3/7 uncia"] {
    expect formula.complaint(text) == "\"{text}\" has two readings, and each has a mistake"
  }
}

test "any other division by a quantity is read" {
  expect formula.working("3/7 * scripulum") == "3 ÷ 7 = 3/7; 3/7 × 1/288 = 1/672"
  for text in [
    "3 / (7 scripulum)", "3 ÷ 7 scripulum", "III/7 scripulum", "3/VII scripulum", "(3)/7 scripulum",
  ] {
    expect formula.working(text) == "3 ÷ 7 1/288 = 864/2017"
  }

  expect formula.working("X / VII uncia") == "10 ÷ 7 1/12 = 1 7/17"
  expect formula.working("nihil/7 uncia") == "0 ÷ 7 1/12 = 0"
  expect formula.working("1/3 milia unciae") == "1 ÷ 250 = 1/250"
}

test "a remainder that's copied from a handout is refused" with scenarios {
  with_tool(() => {
    expect run_command("calc '{each("", "III deunx scripula III + ")}3/7 scripulum'")
      == refusal(`"3/7 scripulum" has two readings: write (3/7 * scripulum), or 3 / (7 scripulum)`)
    expect run_command("calc '2 / 3 unciae'")
      == refusal(`"2/3 unciae" has two readings: write (2/3 * uncia), or 2 / (3 unciae)`)
  })
}

test "a remainder is offered in brackets, so that it can be divided by" with scenarios {
  expect run_once("calc 'X ÷ 3/7 scripulum'")
    == refusal(`"3/7 scripulum" has two readings: write (3/7 * scripulum), or 3 / (7 scripulum)`)
}

test "a reading that would be refused too isn't offered" with scenarios {
  expect run_once("calc '100 / 5 unciae 3 scripula'")
    == refusal(`"100/5 unciae 3 scripula" has two readings: write 100 / (5 unciae 3 scripula)`)
}

test "the form that's offered for a remainder has its value, whatever signs are around it" {
  (before, after) = (each(Operator.all).sign, each(Operator.all).sign)
  for (typed, meant) in [
    ("3/7 scripulum", "1/672"),
    ("2/3 unciae", "1/18"),
    ("1/2 unciae III", "1/8"),
    ("1 3/7 scripulum", "673/672"),
    ("III deunx scripula III 3/7 scripulum", "55/14"),
  ] {
    expect answer_to(as_advised("X {before} {typed} {after} V")[0])
      == answer_to("X {before} ({meant}) {after} V")
  }
}

// The two readings of "milia".

test "thousands and a small count can't come straight before the first plural" {
  start = each("IV milia III", "4 MĪLIA 999", "IV milia nihil")
  expect quantity.complaint("{start} unciae{each("", " semis", " II scripula")}")
    .contains("put the count after the plural")
}

test "the forms that are offered for milia move every count, and can be read" {
  for (text, offered) in [
    (
      "IV milia III unciae II scripula",
      ": IV milia unciae III scripula II, or unciae IV milia III scripula II",
    ),
    ("IV milia I unciae scripulum", ": unciae IV milia I scripulum"),
    ("IV milia III unciae I sextulae scripulum", ""),
    ("IV milia III unciae semis", "; also, {quantity.complaint("III unciae semis")}"),
    ("IV milia III unciae scripula", "; also, {quantity.complaint("III unciae scripula")}"),
  ] {
    expect quantity.complaint(text).cut_text("after the plural").1 == offered
  }
}

test "other quantities with milia and a plural are read" {
  expect quantity.value(each("IV milia unciae III", "MMMM III unciae")) == "4000 1/4"
  expect quantity.value("unciae IV milia III") == "333 7/12"
  expect quantity.value("IV milia unciae") == "333 1/3"
  expect quantity.value("IV milia III unciae II") == "4003 1/6"
  expect quantity.value("IV milia III uncia") == "4003 1/12"
  expect quantity.value("IV milia D III unciae") == "4500 1/4"
  expect quantity.value("IV milia M unciae") == "4083 1/3"
}

test "a count that could belong to milia is refused, wherever the quantity is" with scenarios {
  command = each("calc", "calc 'MMMM + quadrans' --author", "calc I --round-to")
  expect run_once("{command} 'IV milia III unciae'") == refusal(
    `"IV milia III unciae" has two readings, since "milia" may belong to the whole number or the count, `
      + "so put the count after the plural: IV milia unciae III, or unciae IV milia III"
  )
}

test "a fault is given along with the two readings of milia" with scenarios {
  expect run_once("calc 'IV milia III unciae semis'") == refusal(
    `"IV milia III unciae semis" has two readings, since "milia" may belong to the whole number `
      + `or the count, so put the count after the plural; also, "semis" can't come after "unciae", `
      + "since parts go from largest to smallest, once each"
  )
}

// Some words, and how many scripula their writer meant.
data Phrase { text: Text, size: Int }

// Each phrase as it is, and then followed by each of the endings.
fn with_endings(phrases: [Phrase], endings: [Phrase]) -> List<Phrase> {
  var longer = copy phrases
  for phrase in phrases {
    for Phrase { text, size } in endings {
      longer.push(Phrase { text: "{phrase.text} {text}".trim(), size: phrase.size + size })
    }
  }

  longer
}

// Several counts of something of this size, each worded by `reword`.
fn counts_of(size: Int, reword: fn(Text) -> Text) -> List<Phrase> {
  [3, 999, 1000, 4000, 4003, 4999].map(n => Phrase {
    text: reword(numeral.write(Integer.from_int(n))),
    size: n * size,
  })
}

test "a quantity is read as it was meant, or refused if the same words could mean another" {
  var meanings = Map<Text, List<Text>>()
  for is_count_first in [false, true] {
    var phrases = with_endings([Phrase { text: "", size: 0 }], counts_of(288, n => n))
    for (plural, size) in [("unciae", 24), ("scripula", 1)] {
      counts = counts_of(size, n => if is_count_first { "{n} {plural}" } else { "{plural} {n}" })
      phrases = with_endings(phrases, counts)
    }

    for phrase in phrases[1..] {
      meanings.get_or_insert(phrase.text, []).push_unique("{Fraction.of(phrase.size, 288)}")
    }
  }

  for text, meant in meanings {
    // In the second case the whole number takes the count's IV, and strands its "milia".
    is_refused = meant.size > 1 or text.starts_with("IV milia IV milia")
    found = quantity.value(text) catch Mistake(_) { "refused" }
    expect "{text}: {found}" == "{text}: {if is_refused { "refused" } else { meant[0] }}"
  }
}

// The number one before a singular.

test "the number one between a plural and a singular is refused" with scenarios {
  command = each("calc", "calc 'CXXI / CCLXXXVIII' --author", "calc I --round-to")
  expect run_once("{command} 'V unciae I scripulum'")
    == refusal(`"I" can't stand between "unciae" and "scripulum", since a singular takes no count`)
}

test "a unit that begins with the number one and a singular is refused" with scenarios {
  expect run_once("calc 'X / VII' --author 'I quincunx' --round-to 'I semuncia'")
    == refusal(`a unit can't begin with "I semuncia", since a singular takes no count`)
}

test "a count of one is read as it was meant, or refused if a singular comes next" {
  one = each("I", "1")
  is_count_first = each(false, true)
  parts = [("uncia", "unciae", 24), ("sextula", "sextulae", 4), ("scripulum", "scripula", 1)]

  var phrases: List<Phrase> = [Phrase { text: "", size: 0 }, Phrase { text: "X", size: 2880 }]
  for (singular, plural, size) in parts {
    phrases = with_endings(phrases, [
      Phrase { text: singular, size },
      Phrase { text: "{one} {singular}", size },
      Phrase { text: if is_count_first { "{one} {plural}" } else { "{plural} {one}" }, size },
      Phrase { text: if is_count_first { "V {plural}" } else { "{plural} V" }, size: 5 * size },
    ])
  }

  latin = vocabulary.standard()
  for Phrase { text, size } in phrases[1..] {
    found = "{quantity.value_in(latin, text)}" catch Mistake(_) { "refused" }
    if parts.any(((singular, _, _)) => "{text} ".contains(" {one} {singular} ")) {
      expect "{text}: {found}" == "{text}: refused"
    } else {
      // At the very start, a one before a singular is the whole number, as it is in a result.
      has_whole = parts.any(((singular, _, _)) => "{text} ".starts_with("{one} {singular} "))
      meant = Fraction.of(if has_whole { 288 + size } else { size }, 288)
      expect "{text}: {found}" == "{text}: {meant}"
    }
  }
}

// Parts out of order.

test "parts that don't go from largest to smallest are refused" with scenarios {
  command = each("calc", "calc I --author", "calc I --round-to")
  rule = "since parts go from largest to smallest, once each"
  with_tool(() => {
    expect run_command("{command} 'scripula III S'")
      == refusal("\"S\" can't come after \"scripula\", {rule}")
    expect run_command("{command} 'III deunx scripula III semis'")
      == refusal("\"semis\" can't come after \"scripula\", {rule}")
  })
}

test "a name of two words isn't counted twice" with scenarios {
  words = "1/9 | nona pars | nonae partes\n"
  expect run_once("calc 'XVIII * nona pars' --vocabulary ninths.words", [("ninths.words", words)])
    == refusal(`"pars" can't come after "nona", since parts go from largest to smallest, once each`)
}

test "two parts are added if the second is the smaller, whatever their counts, or else refused" {
  latin = vocabulary.standard()
  (first_count, second_count) = (each(1, 2, 300), each(1, 2, 300))
  is_count_first = each(false, true)
  for first in latin.parts {
    for second in latin.parts {
      text = [(first, first_count), (second, second_count)]
        .map(((part, count)) => match (count, is_count_first) {
          (1, _) => "{part.singular}"
          (_, true) => "{count} {part.plural}"
          (_, false) => "{part.plural} {count}"
        })
        .join(" ")
      found = "{quantity.value_in(latin, text)}" catch Mistake(_) { "refused" }
      sum = Fraction.of(first_count * first.size + second_count * second.size, 288)
      expect "{text}: {found}"
        == if second.size < first.size { "{text}: {sum}" } else { "{text}: refused" }
    }
  }
}

// All of the refusals together.

// The text with each form that its refusal offers, in place of the words that the refusal quotes.
fn as_advised(text: Str) -> List<Text> {
  (reason, some(advice)) = formula.complaint(text).cut_text(": ") else return []
  quoted = reason.split('"').list()[1]
  advice.trim_prefix("write ").split_text(", or ").map(form => text.replace(quoted, form))
}

fn answer_to(text: Str) -> Text {
  formula = formula.parsed(text) catch Mistake(_) { return "refused" }
  rows = calculation.work_out_exactly(formula.steps) catch _ { return "refused" }
  "{formula.answer.value(rows)}"
}

// Every run of up to `size` words that a quantity may have, each word after a space.
fn endings(size: Int) -> List<Text> {
  var all: List<Text> = [""]
  if size == 0 { return all }
  for rest in endings(size - 1) {
    for word in ["I", "3", "milia", "semis", "sextulae", "scripula", "scripulum"] {
      all.push(" {word}{rest}")
    }
  }

  all
}

test "whatever a refusal offers can be read where it's offered" {
  set_time_limit(120s)
  before = each("", "II ", "II deunx ", "unciae ", "IV milia ")
  number = each("3/7", "3/1", "3/0", "IV milia III", "IV milia I")
  part = each("uncia", "unciae")
  for ending in endings(3) {
    advised = as_advised("X ÷ {before}{number} {part}{ending} + I")
    expect advised.filter(text => answer_to(text) == "refused") == []
  }
}

test "what only resembles a refused line is read" with scenarios {
  sheet = """
    3/7 * scripulum
    3 / (7 scripulum)
    X / VII uncia
    IV milia unciae III
    unciae IV milia III
    IV milia III unciae II
    authors = IV milia D III unciae
    """
  expected = """
    3/7 * scripulum
      Given     scripulum = 1/288
      Step 1    3 ÷ 7 = 3/7
                quincunx scripula III, remainder 3/7 scripulum
      Step 2    3/7 × 1/288 = 1/672
      Exactly   nihil, remainder 3/7 scripulum

    3 / (7 scripulum)
      Given     7 scripulum = 7 1/288
      Step 3    3 ÷ 7 1/288 = 864/2017
      Exactly   quincunx scripula III, remainder 741/2017 scripulum

    X / VII uncia
      Given     X = 10
      Given     VII uncia = 7 1/12
      Step 4    10 ÷ 7 1/12 = 1 7/17
      Exactly   I triens semuncia duella scripula II, remainder 10/17 scripulum

    IV milia unciae III
      Given     IV milia unciae III = 4000 1/4
      Exactly   IV milia quadrans

    unciae IV milia III
      Given     unciae IV milia III = 333 7/12
      Exactly   CCCXXXIII septunx

    IV milia III unciae II
      Given     IV milia III unciae II = 4003 1/6
      Exactly   IV milia III sextans

    authors = IV milia D III unciae
      Given     IV milia D III unciae = 4500 1/4
      Exactly   IV milia D quadrans
    """
  expect run_once("handout -", input: sheet) == printout(expected)
}

test "what only resembles a counted singular or parts out of order is read" with scenarios {
  sheet = """
    V unciae scripulum
    V unciae II scripulum
    V unciae II scripula
    I uncia
    semis trientis
    uncia scripula XXX
    X ÷ (3/7 * scripulum)
    """
  expected = """
    V unciae scripulum
      Given     V unciae scripulum = 121/288
      Exactly   quincunx scripulum

    V unciae II scripulum
      Given     V unciae II scripulum = 5 49/288
      Exactly   V sextans scripulum

    V unciae II scripula
      Given     V unciae II scripula = 61/144
      Exactly   quincunx scripula II

    I uncia
      Given     I uncia = 1 1/12
      Exactly   I uncia

    semis trientis
      Given     semis trientis = 5/6
      Exactly   dextans

    uncia scripula XXX
      Given     uncia scripula XXX = 3/16
      Exactly   sextans sicilicus

    X ÷ (3/7 * scripulum)
      Given     X = 10
      Given     scripulum = 1/288
      Step 1    3 ÷ 7 = 3/7
                quincunx scripula III, remainder 3/7 scripulum
      Step 2    3/7 × 1/288 = 1/672
                nihil, remainder 3/7 scripulum
      Step 3    10 ÷ 1/672 = 6720
      Exactly   VI milia DCCXX
    """
  expect run_once("handout -", input: sheet) == printout(expected)
}
