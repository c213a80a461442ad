import ./vocabulary
import ./worksheet

// Judges the figure on the worksheet's last line.
fn verdict(text: Str, work_limit: Int = 100_000) -> Text {
  sheet = worksheet.parse(text, vocabulary.standard())
  some(:figure(figure, answer)) = sheet.items.last() else panic("the last line is a figure")
  match judge(calculation.leading_to(answer, sheet.steps), figure.value, sheet.units, work_limit) {
    :exact => "exact"
    :explained(working) => working
      .filter_map(row => row.rounding.map(how => "{row.number} {how.method} {how.unit.name}"))
      .join(", ")
    :not_explained => "not explained"
    :undecided(untried_from) => "undecided from {untried_from}"
  }
}

test "an exact figure needs no explanation" {
  expect verdict("quincunx - uncia\nauthor: triens") == "exact"
  expect verdict("semis\nauthor: unciae VI") == "exact"
}

test "the simplest explanation is given" {
  expect verdict("X / VII\nauthor: I quincunx scripula III") == "1 truncate scripulum"
  expect verdict("V / VII\nauthor: dodrans") == "1 round uncia"
  expect verdict("X / VII * VII\nauthor: IX deunx") == "1 truncate uncia"
  expect verdict("X / VII / VII * C\nauthor: XX") == "3 truncate I"
  expect verdict("X / VII + V / VII\nauthor: I dodrans") == "1 truncate I, 3 round uncia"
}

test "a figure that's merely close isn't explained" {
  expect verdict("X / VII\nauthor: I quincunx scripula IV") == "not explained"
  expect verdict("II * III\nauthor: V deunx") == "not explained"
  expect verdict("I semis\nauthor: I") == "not explained"
}

test "only the worksheet's units are tried" {
  expect verdict("round to: scripulum\nX / VII\nauthor: I") == "not explained"
  expect verdict("round to: C\nXII * XXI\nauthor: CCC") == "1 round C"
}

test "a rounding that leads to a division by zero explains nothing" {
  expect verdict("I / (I / VII)\nauthor: nihil") == "not explained"
  expect verdict("I / (I / VII)\nauthor: XII") == "1 truncate uncia"
}

test "a search that stops early still tries the steady habits" {
  expect verdict("X / VII * XI / III\nauthor: III", work_limit: 3)
    == "1 truncate I, 2 truncate I, 3 truncate I"
  expect verdict("X / VII * XI / III\nauthor: C", work_limit: 3) == "undecided from 1"
}

test "a figure is still explained if the effort runs out while a tie is being settled" {
  var verdicts = List<Text>()
  for limit in 1..=200 {
    verdicts.push(verdict("IV / VII * VII / IX\nauthor: triens", limit))
  }

  verdicts.dedup()
  expect verdicts == [
    "1 truncate uncia, 2 truncate uncia, 3 truncate uncia",  // a habit, before any is found
    "1 truncate scripulum, 2 truncate I",
    "1 truncate uncia, 3 truncate uncia",
  ]
}
