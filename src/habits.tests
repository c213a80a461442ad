import server/scenarios
import ./following { followed }
import ./main { printout, run_once }

fn habits(text: Str) -> List<Text> {
  best(worksheet.sheet(text)).map(habit => {
    how = habit.rounding
    "{how.method} {how.unit.name}: {habit.fit_count()} of {habit.counted}, not {habit.missed}"
  })
}

test "only the habits that fit the most are given, in the table's order" {
  expect habits("round to: I, semis\nV / II\nauthor: III\nXXIX / X\nauthor: III")
    == ["round I: 2 of 2, not []"]
  expect habits("round to: I, semis\nV / II\nauthor: III\nXIV / V\nauthor: II semis")
    == ["round I: 1 of 2, not [2]", "truncate semis: 1 of 2, not [1]"]
}

test "a habit works on from the carried figures, and doesn't round them" {
  expect habits("round to: I\na = X / III\nauthor: V semis\na * III\nauthor: XVI")
    == ["truncate I: 1 of 2, not [1]"]
}

test "an exact figure is counted, and a habit may miss it" {
  expect habits("round to: I\nVII / II\nauthor: III\nI / III * III\nauthor: I")
    == ["truncate I: 1 of 2, not [2]"]
}

test "variants, and figures with no remaining step, aren't counted" {
  expect habits("round to: I\na = VII / II\nauthor: III\nauthor: IV\na\nauthor: III\nV\nauthor: V")
    == ["truncate I: 1 of 1, not []"]
}

test "a step behind a name without a figure still remains" {
  expect habits("round to: I\na = VII / II\na\nauthor: IV") == ["round I: 1 of 1, not []"]
}

test "there is no habit if none fits, or nothing is counted" {
  expect habits(
    each("X / VII\nauthor: C", "X\nauthor: X", "round to: I\nI / (I / III)\nauthor: III")
  ) == []
}

test "a habit's line lists the figures that it misses" {
  expect followed("round to: I\n1 / 3\nauthor: triens\n7 / 2\nauthor: IV\n1 + 1\nauthor: V")
    .ends_with("""
        Slip      figure 3, source unknown
        Habit     round to whole number fits 1 of 3; figures missed: 1, 3
      """)
}

test "one habit fits both of Frontinus's figures" with scenarios {
  sheet = """
    round to: scripulum, uncia
    quinaria = I quadrans
    perimeter = quinaria * XXII / VII
    author: III deunx scripula III
    I semis * XXII / VII
    author: IIII bes semuncia scripula II
    """
  expected = """
    quinaria = I quadrans
      Given     I quadrans = 1 1/4
      Exactly   I quadrans

    perimeter = quinaria * XXII / VII
      Given     XXII = 22
      Given     VII = 7
      Step 1    1 1/4 × 22 = 27 1/2
                XXVII semis
      Step 2    27 1/2 ÷ 7 = 3 13/14
      Exactly   III deunx scripula III, remainder 3/7 scripulum

      Author    III deunx scripula III = 3 89/96
                1/672 (3/7 scripulum) below the exact result
      Compare   At every step          The author is  Result
                truncate to scripulum  the same       III deunx scripula III
                round to scripulum     the same       III deunx scripula III
                truncate to uncia      1/96 above     III deunx
                round to uncia         1/96 above     III deunx
      Verdict   Explained by 1 rounding:
      Step 1    1 1/4 × 22 = 27 1/2
      Step 2    27 1/2 ÷ 7 = 3 13/14
                truncate to scripulum: 3 89/96, dropping 1/672 (3/7 scripulum)
      Giving    3 89/96, which is the author's figure

    I semis * XXII / VII
      Given     I semis = 1 1/2
      Given     XXII = 22
      Given     VII = 7
      Step 3    1 1/2 × 22 = 33
                XXXIII
      Step 4    33 ÷ 7 = 4 5/7
      Exactly   IV bes semuncia scripulum, remainder 5/7 scripulum

      Author    IIII bes semuncia scripula II = 4 103/144
                1/1008 (2/7 scripulum) above the exact result
      Compare   At every step          The author is  Result
                truncate to scripulum  1/288 above    IV bes semuncia scripulum
                round to scripulum     the same       IV bes semuncia scripula II
                truncate to uncia      7/144 above    IV bes
                round to uncia         5/144 below    IV dodrans
      Verdict   Explained by 1 rounding:
      Step 3    1 1/2 × 22 = 33
      Step 4    33 ÷ 7 = 4 5/7
                round to scripulum: 4 103/144, adding 1/1008 (2/7 scripulum)
      Giving    4 103/144, which is the author's figure

    Summary
      1. perimeter: Explained
      2. I semis * XXII / VII: Explained
      Habit     round to scripulum fits 2 of 2
    """
  expect run_once("handout sheet.txt --follow", [("sheet.txt", "{sheet}\n")]) == printout(expected)
}
