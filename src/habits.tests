import ./vocabulary
import ./worksheet

fn habits(text: Str) -> List<Text> {
  latin = vocabulary.standard()
  sheet = worksheet.parse(text, latin)
  best(Passage.of(sheet, latin), sheet.units).map(habit => {
    how = habit.rounding
    "{how.method} {how.unit.name}: {habit.fit_count()} of {habit.counted}, not {habit.missed}"
  })
}

test "only the habits that fit the most are given, in the table's order" {
  expect habits("round to: I, semis\nV / II\nauthor: III\nXXIX / X\nauthor: III")
    == ["round I: 2 of 2, not []"]
  expect habits("round to: I, semis\nV / II\nauthor: III\nXIV / V\nauthor: II semis")
    == ["round I: 1 of 2, not [2]", "truncate semis: 1 of 2, not [1]"]
}

test "a habit works on from the carried figures, and doesn't round them" {
  expect habits("round to: I\na = X / III\nauthor: V semis\na * III\nauthor: XVI")
    == ["truncate I: 1 of 2, not [1]"]
}

test "an exact figure is counted, and a habit may miss it" {
  expect habits("round to: I\nVII / II\nauthor: III\nI / III * III\nauthor: I")
    == ["truncate I: 1 of 2, not [2]"]
}

test "variants, and figures with no remaining step, aren't counted" {
  expect habits("round to: I\na = VII / II\nauthor: III\nauthor: IV\na\nauthor: III\nV\nauthor: V")
    == ["truncate I: 1 of 1, not []"]
}

test "a step behind a name without a figure still remains" {
  expect habits("round to: I\na = VII / II\na\nauthor: IV") == ["round I: 1 of 1, not []"]
}

test "there is no habit if none fits, or nothing is counted" {
  expect habits(
    each("X / VII\nauthor: C", "X\nauthor: X", "round to: I\nI / (I / III)\nauthor: III")
  ) == []
}
