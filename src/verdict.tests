import server/scenarios
import ./main { printout, run_once }
import ./vocabulary
import ./worksheet

// Judges the figure on the worksheet's last line.
fn verdict(text: Str, work_limit: Int = 100_000) -> Text {
  sheet = worksheet.parse(text, vocabulary.standard())
  figure = sheet.figures.last() else panic("the last line is a figure")
  match judge(sheet.leading_to(figure, :given_quantities), figure.value, sheet.units, work_limit) {
    :exact(_) => "exact"
    :explained(working) => working
      .filter_map(row => row.rounding.map(how => "{row.number} {how.method} {how.unit.name}"))
      .join(", ")
    :not_explained => "not explained"
    :undecided(untried_from) => "undecided from {untried_from}"
  }
}

test "an exact figure needs no explanation" {
  expect verdict("quincunx - uncia\nauthor: triens") == "exact"
  expect verdict("semis\nauthor: unciae VI") == "exact"
}

test "the simplest explanation is given" {
  expect verdict("X / VII\nauthor: I quincunx scripula III") == "1 truncate scripulum"
  expect verdict("V / VII\nauthor: dodrans") == "1 round uncia"
  expect verdict("X / VII * VII\nauthor: IX deunx") == "1 truncate uncia"
  expect verdict("X / VII / VII * C\nauthor: XX") == "3 truncate I"
  expect verdict("X / VII + V / VII\nauthor: I dodrans") == "1 truncate I, 3 round uncia"
}

test "a figure that's merely close isn't explained" {
  expect verdict("X / VII\nauthor: I quincunx scripula IV") == "not explained"
  expect verdict("II * III\nauthor: V deunx") == "not explained"
  expect verdict("I semis\nauthor: I") == "not explained"
}

test "only the worksheet's units are tried" {
  expect verdict("round to: scripulum\nX / VII\nauthor: I") == "not explained"
  expect verdict("round to: C\nXII * XXI\nauthor: CCC") == "1 round C"
}

test "a rounding that leads to a division by zero explains nothing" {
  expect verdict("I / (I / VII)\nauthor: nihil") == "not explained"
  expect verdict("I / (I / VII)\nauthor: XII") == "1 truncate uncia"
}

test "a search that stops early still tries the steady habits" {
  expect verdict("X / VII * XI / III\nauthor: III", work_limit: 3)
    == "1 truncate I, 2 truncate I, 3 truncate I"
  expect verdict("X / VII * XI / III\nauthor: C", work_limit: 3) == "undecided from 1"
}

test "a figure is still explained if the effort runs out while a tie is being settled" {
  var verdicts = List<Text>()
  for limit in 1..=200 {
    verdicts.push(verdict("IV / VII * VII / IX\nauthor: triens", limit))
  }

  verdicts.dedup()
  expect verdicts == [
    "1 truncate uncia, 2 truncate uncia, 3 truncate uncia",  // a habit, before any is found
    "1 truncate scripulum, 2 truncate I",
    "1 truncate uncia, 3 truncate uncia",
  ]
}

test "a tie goes to the later second step, and not to the first step's unit" with scenarios {
  expected = """
    II / V * X / VI
      Given     II = 2
      Given     V = 5
      Given     X = 10
      Given     VI = 6
      Step 1    2 ÷ 5 = 2/5
                triens semuncia sicilicus scripulum, remainder 1/5 scripulum
      Step 2    2/5 × 10 = 4
                IV
      Step 3    4 ÷ 6 = 2/3
      Exactly   bes

      Author    semis = 1/2
                1/6 (sextans) below the exact result
      Compare   At every step             The author is  Result
                truncate to scripulum     47/288 below   septunx semuncia duella scripula III
                round to scripulum        1/6 below      bes
                truncate to uncia         the same       semis
                round to uncia            1/6 below      bes
                truncate to whole number  1/2 above      nihil
                round to whole number     1/2 above      nihil
      Verdict   Explained by 2 roundings:
      Step 1    2 ÷ 5 = 2/5
                truncate to uncia: 1/3, dropping 1/15 (semuncia sicilicus scripulum + 1/5 scripulum)
      Step 2    1/3 × 10 = 3 1/3
      Step 3    3 1/3 ÷ 6 = 5/9
                truncate to uncia: 1/2, dropping 1/18 (semuncia sextula)
      Giving    1/2, which is the author's figure
    """
  expect run_once("calc 'II / V * X / VI' --author semis") == printout(expected)

  sheet = "a = I\nauthor: II\na / V * X / VI\nauthor: semis\n"
  working = expected.cut_text("Explained").1 else panic("it has a verdict")
  expect run_once("handout - --follow", input: sheet).stdout.contains("Follows{working}")
}

test "a small --effort leaves a figure undecided" with scenarios {
  expected = """
    X / VII * III
      Given     X = 10
      Given     VII = 7
      Given     III = 3
      Step 1    10 ÷ 7 = 1 3/7
                I quincunx scripula III, remainder 3/7 scripulum
      Step 2    1 3/7 × 3 = 4 2/7
      Exactly   IV quadrans duella scripula II, remainder 2/7 scripulum

      Author    C = 100
                95 5/7 (XCV bes semuncia scripulum + 5/7 scripulum) above the exact result
      Compare   At every step             The author is  Result
                truncate to whole number  97 above       III
                round to whole number     97 above       III
      Verdict   Undecided: the search stopped among sequences of 1 rounding.
                A larger --effort, or fewer units to round to, may settle it.
    """
  expect run_once("calc 'X / VII * III' --author C --round-to I --effort 2") == printout(expected)
}

test "a steady habit explains a figure that a small --effort doesn't reach" with scenarios {
  expected = """
    X / VII * XI / III
      Given     X = 10
      Given     VII = 7
      Given     XI = 11
      Given     III = 3
      Step 1    10 ÷ 7 = 1 3/7
                I quincunx scripula III, remainder 3/7 scripulum
      Step 2    1 3/7 × 11 = 15 5/7
                XV bes semuncia scripulum, remainder 5/7 scripulum
      Step 3    15 5/7 ÷ 3 = 5 5/21
      Exactly   V sextans semuncia duella, remainder 4/7 scripulum

      Author    III = 3
                2 5/21 (II sextans semuncia duella + 4/7 scripulum) below the exact result
      Compare   At every step             The author is  Result
                truncate to whole number  the same       III
                round to whole number     1 below        IV
      Verdict   Explained by 2 roundings:
      Step 1    10 ÷ 7 = 1 3/7
                truncate to whole number: 1, dropping 3/7 (quincunx scripula III + 3/7 scripulum)
      Step 2    1 × 11 = 11
      Step 3    11 ÷ 3 = 3 2/3
                truncate to whole number: 3, dropping 2/3 (bes)
      Giving    3, which is the author's figure
    """
  expect run_once("calc 'X / VII * XI / III' --author III --round-to I --effort 3")
    == printout(expected)
}
