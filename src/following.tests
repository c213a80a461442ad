// Which figures are carried, and what --follow adds to each figure of a handout. The lines that end
// the handout are tested in summary.tests and habits.tests.
import server/scenarios
import ./calculation
import ./handout { text_of }
import ./main { printout, refusal, run_once }
import ./worksheet

// What a figure for the last line would carry, its remaining steps, and what they lead to.
fn carrying(text: Str) -> Text {
  whole = worksheet.sheet("{text}\nauthor: I")
  task = whole.leading_to(whole.figures[whole.figures.size - 1], :stated_figures)
  answer = task.answer.value(calculation.work_out_exactly(task.steps))
  "figures {task.carried()}, steps {task.steps.map(step => step.number)}: {answer}"
}

test "a main figure stands for its name, and the steps behind it drop out" {
  expect carrying("a = X / III\nauthor: V\nauthor: VI\na * II") == "figures [1], steps [2]: 10"
}

test "a variant doesn't carry its own main figure" {
  expect carrying("a = X / III\nauthor: V") == "figures [], steps [1]: 3 1/3"
}

test "a name without a figure is worked through" {
  expect carrying("a = X / III\nauthor: V\nb = a + I\nc = b\nc * II")
    == "figures [1], steps [2, 3]: 12"
  expect carrying("a = X / III\nauthor: V\nb = (a)\nb") == "figures [1], steps []: 5"
}

test "carrying stops at the nearest figure" {
  expect carrying("a = X / III\nauthor: V\nb = a + I\nauthor: VII\nb * II")
    == "figures [2], steps [3]: 14"
}

test "carrying goes by name" {
  expect carrying("a = X / III\nb = a\nauthor: V\na * II") == "figures [], steps [1, 2]: 6 2/3"
  expect carrying("a = X / III\nb = a\nauthor: V\na * b") == "figures [1], steps [1, 2]: 16 2/3"
  expect carrying("a = X / III\na\nauthor: V\na * II") == "figures [], steps [1, 2]: 6 2/3"
  expect carrying("a = X\nauthor: X\nX * II") == "figures [], steps [1]: 20"
}

test "each carried figure is listed once, in figure order" {
  expect carrying("a = I\nauthor: II\nb = I\nauthor: III\nb * b + a")
    == "figures [1, 2], steps [1, 2]: 11"
}

pub fn followed(sheet: Str, work_limit: Int = 100_000) -> Text {
  text_of(sheet, work_limit, should_follow: true)
}

test "a carried figure is never rounded" {
  expect followed("a = V / II\nauthor: II semis\n{each("a * II\nauthor: IV", "a\nauthor: II")}")
    .contains("Then      Does not follow.")
}

test "a figure follows by the fewest roundings of the remaining steps" {
  expect followed("round to: I\na = 3 * 3\nauthor: X\n1 + 1\na / 4 * II semis / 2\nauthor: II")
    .contains("""
        Carried   a = 10, from figure 1
        Leads to  III sescuncia
        Then      Follows by 2 roundings:
        Step 3    10 ÷ 4 = 2 1/2
                  truncate to whole number: 2, dropping 1/2 (semis)
        Step 4    2 × 2 1/2 = 5
        Step 5    5 ÷ 2 = 2 1/2
                  truncate to whole number: 2, dropping 1/2 (semis)
        Giving    2, which is the author's figure
      """)
}

test "a figure may follow by a rounding that avoids a division by zero" {
  expect followed("round to: I\na = II\nauthor: I\nI / (a / II - semis)\nauthor: II").contains("""
      Leads to  a division by zero
      Then      Follows by 1 rounding:
      Step 1    1 ÷ 2 = 1/2
                round to whole number: 1, adding 1/2 (semis)
    """)
}

test "a search from the carried figures that was cut short says so" {
  expect followed("a = X\nauthor: X\na / 7 * 3\nauthor: C", work_limit: 2).contains("""
      Then      Undecided: the search stopped among sequences of 1 rounding.
                A larger --effort, or fewer units to round to, may settle it.
    """)
}

test "the search from the carried figures gets as far as the verdict's" {
  lines = followed("a = X\nauthor: X\na / 7 * 7\nauthor: IX", work_limit: each(1..60)).lines()
  [_, judged] =
    lines.filter_map(line => line.strip_prefix("  Verdict   ")) else panic("there are two figures")
  expect lines.has("  Then      {judged.replace("Explained", "Follows")}")
}

test "a variant may follow where the main figure does not" with scenarios {
  sheet = """
    share = dodrans / VII
    author: uncia
    share * XXVIII milia DCCC
    author: III milia
    author: MMCD
    """
  expected = """
    share = dodrans / VII
      Given     dodrans = 3/4
      Given     VII = 7
      Step 1    3/4 ÷ 7 = 3/28
      Exactly   uncia sicilicus, remainder 6/7 scripulum

      Author    uncia = 1/12
                1/42 (sicilicus + 6/7 scripulum) below the exact result
      Compare   At every step             The author is  Result
                truncate to scripulum     1/48 below     uncia sicilicus
                round to scripulum        7/288 below    uncia sicilicus scripulum
                truncate to uncia         the same       uncia
                round to uncia            the same       uncia
                truncate to whole number  1/12 above     nihil
                round to whole number     1/12 above     nihil
      Verdict   Explained by 1 rounding:
      Step 1    3/4 ÷ 7 = 3/28
                truncate to uncia: 1/12, dropping 1/42 (sicilicus + 6/7 scripulum)
      Giving    1/12, which is the author's figure

    share * XXVIII milia DCCC
      Given     XXVIII milia DCCC = 28800
      Step 2    3/28 × 28800 = 3085 5/7
      Exactly   MMMLXXXV bes semuncia scripulum, remainder 5/7 scripulum

      Author    III milia = 3000
                85 5/7 (LXXXV bes semuncia scripulum + 5/7 scripulum) below the exact result
      Compare   At every step             The author is  Result
                truncate to scripulum     the same       MMM
                round to scripulum        100 below      MMMC
                truncate to uncia         600 above      MMCD
                round to uncia            600 above      MMCD
                truncate to whole number  3000 above     nihil
                round to whole number     3000 above     nihil
      Verdict   Explained by 1 rounding:
      Step 1    3/4 ÷ 7 = 3/28
                truncate to scripulum: 5/48, dropping 1/336 (6/7 scripulum)
      Step 2    5/48 × 28800 = 3000
      Giving    3000, which is the author's figure
      Carried   share = 1/12, from figure 1
      Leads to  MMCD
      Then      Does not follow.

      Author    MMCD = 2400
                685 5/7 (DCLXXXV bes semuncia scripulum + 5/7 scripulum) below the exact result
      Compare   At every step             The author is  Result
                truncate to scripulum     600 below      MMM
                round to scripulum        700 below      MMMC
                truncate to uncia         the same       MMCD
                round to uncia            the same       MMCD
                truncate to whole number  2400 above     nihil
                round to whole number     2400 above     nihil
      Verdict   Explained by 1 rounding:
      Step 1    3/4 ÷ 7 = 3/28
                truncate to uncia: 1/12, dropping 1/42 (sicilicus + 6/7 scripulum)
      Step 2    1/12 × 28800 = 2400
      Giving    2400, which is the author's figure
      Carried   share = 1/12, from figure 1
      Leads to  MMCD
      Then      Follows with no rounding:
      Step 2    1/12 × 28800 = 2400
      Giving    2400, which is the author's figure

    Summary
      1. share: Explained
      2. share * XXVIII milia DCCC: Explained; does not follow
      3. share * XXVIII milia DCCC (variant): Explained; follows
      Habit     truncate to uncia fits 1 of 2; figures missed: 2
      Habit     round to uncia fits 1 of 2; figures missed: 2
    """
  expect run_once("handout sheet.txt --follow", [("sheet.txt", "{sheet}\n")]) == printout(expected)
}

test "a main figure is carried through a name that has none" with scenarios {
  sheet = """
    round to: uncia, I
    area = X * X
    author: CX
    author: C
    share = area / VII
    share * III
    author: XLVII
    note: The end.
    """
  expected = """
    area = X * X
      Given     X = 10
      Given     X = 10
      Step 1    10 × 10 = 100
      Exactly   C

      Author    CX = 110
                10 (X) above the exact result
      Compare   At every step             The author is  Result
                truncate to uncia         10 above       C
                round to uncia            10 above       C
                truncate to whole number  10 above       C
                round to whole number     10 above       C
      Verdict   Not explained: no mixture of these roundings gives the figure.

      Author    C = 100
      Verdict   Exact: nothing was dropped.

    share = area / VII
      Given     VII = 7
      Step 2    100 ÷ 7 = 14 2/7
      Exactly   XIV quadrans duella scripula II, remainder 2/7 scripulum

    share * III
      Given     III = 3
      Step 3    14 2/7 × 3 = 42 6/7
      Exactly   XLII dextans sicilicus, remainder 6/7 scripulum

      Author    XLVII = 47
                4 1/7 (IV sescuncia sextula scripulum + 1/7 scripulum) above the exact result
      Compare   At every step             The author is  Result
                truncate to uncia         4 1/4 above    XLII dodrans
                round to uncia            4 1/4 above    XLII dodrans
                truncate to whole number  5 above        XLII
                round to whole number     5 above        XLII
      Verdict   Not explained: no mixture of these roundings gives the figure.
      Carried   area = 110, from figure 1
      Leads to  XLVII sescuncia sextula scripulum, remainder 1/7 scripulum
      Then      Follows by 1 rounding:
      Step 2    110 ÷ 7 = 15 5/7
      Step 3    15 5/7 × 3 = 47 1/7
                truncate to whole number: 47, dropping 1/7 (sescuncia sextula scripulum + 1/7 scripulum)
      Giving    47, which is the author's figure

    The end.

    Summary
      1. area: Not explained
      2. area (variant): Exact
      3. share * III: Not explained; follows
      Slip      figure 1, perhaps the author's
      Habit     truncate to uncia fits 1 of 2; figures missed: 1
    """
  expect run_once("handout sheet.txt --follow", [("sheet.txt", "{sheet}\n")]) == printout(expected)
}

test "a figure may follow with no step at all" with scenarios {
  sheet = """
    round to: I
    side = X
    author: XI
    width = side
    author: XI
    side * width
    author: C
    """
  expected = """
    side = X
      Given     X = 10
      Exactly   X

      Author    XI = 11
                1 (I) above the exact result
      Verdict   Not explained: there is no step to round.

    width = side
      Exactly   X

      Author    XI = 11
                1 (I) above the exact result
      Verdict   Not explained: there is no step to round.
      Carried   side = 11, from figure 1
      Leads to  XI
      Then      Follows with no rounding:
      Giving    11, which is the author's figure

    side * width
      Step 1    10 × 10 = 100
      Exactly   C

      Author    C = 100
      Verdict   Exact: nothing was dropped.
      Carried   side = 11, from figure 1
      Carried   width = 11, from figure 2
      Leads to  CXXI
      Then      Does not follow.

    Summary
      1. side: Not explained
      2. width: Not explained; follows
      3. side * width: Exact; does not follow
      Slip      figure 1, source unknown
      Habit     none fits
    """
  expect run_once("handout sheet.txt --follow", [("sheet.txt", "{sheet}\n")]) == printout(expected)
}

test "a carried figure may lead to a division by zero" with scenarios {
  sheet = """
    round to: I
    part = I / III
    author: nihil
    X / part
    author: XXX
    """
  expected = """
    part = I / III
      Given     I = 1
      Given     III = 3
      Step 1    1 ÷ 3 = 1/3
      Exactly   triens

      Author    nihil = 0
                1/3 (triens) below the exact result
      Compare   At every step             The author is  Result
                truncate to whole number  the same       nihil
                round to whole number     the same       nihil
      Verdict   Explained by 1 rounding:
      Step 1    1 ÷ 3 = 1/3
                truncate to whole number: 0, dropping 1/3 (triens)
      Giving    0, which is the author's figure

    X / part
      Given     X = 10
      Step 2    10 ÷ 1/3 = 30
      Exactly   XXX

      Author    XXX = 30
      Verdict   Exact: nothing was dropped.
      Carried   part = 0, from figure 1
      Leads to  a division by zero
      Then      Does not follow.

    Summary
      1. part: Explained
      2. X / part: Exact; does not follow
      Habit     truncate to whole number fits 1 of 2; figures missed: 2
      Habit     round to whole number fits 1 of 2; figures missed: 2
    """
  expect run_once("handout sheet.txt --follow", [("sheet.txt", "{sheet}\n")]) == printout(expected)
}

test "a figure for b says nothing about a" with scenarios {
  sheet = """
    round to: I
    a = X / III
    b = a
    author: V
    a * II
    author: X
    """
  expected = """
    a = X / III
      Given     X = 10
      Given     III = 3
      Step 1    10 ÷ 3 = 3 1/3
      Exactly   III triens

    b = a
      Exactly   III triens

      Author    V = 5
                1 2/3 (I bes) above the exact result
      Compare   At every step             The author is  Result
                truncate to whole number  2 above        III
                round to whole number     2 above        III
      Verdict   Not explained: no mixture of these roundings gives the figure.

    a * II
      Given     II = 2
      Step 2    3 1/3 × 2 = 6 2/3
      Exactly   VI bes

      Author    X = 10
                3 1/3 (III triens) above the exact result
      Compare   At every step             The author is  Result
                truncate to whole number  4 above        VI
                round to whole number     4 above        VI
      Verdict   Not explained: no mixture of these roundings gives the figure.

    Summary
      1. b: Not explained
      2. a * II: Not explained
      Slip      figure 1, source unknown
      Slip      figure 2, source unknown
      Habit     none fits
    """
  expect run_once("handout sheet.txt --follow", [("sheet.txt", "{sheet}\n")]) == printout(expected)
}

test "a figure is carried once under its own name, and a repeated unit repeats its rows"
    with scenarios {
  sheet = """
    round to: I, I
    a = VII / II
    author: III
    b = (a)
    b * II
    author: VI
    b + a
    author: VIII
    """
  expected = """
    a = VII / II
      Given     VII = 7
      Given     II = 2
      Step 1    7 ÷ 2 = 3 1/2
      Exactly   III semis

      Author    III = 3
                1/2 (semis) below the exact result
      Compare   At every step             The author is  Result
                truncate to whole number  the same       III
                round to whole number     1 below        IV
                truncate to whole number  the same       III
                round to whole number     1 below        IV
      Verdict   Explained by 1 rounding:
      Step 1    7 ÷ 2 = 3 1/2
                truncate to whole number: 3, dropping 1/2 (semis)
      Giving    3, which is the author's figure

    b = (a)
      Exactly   III semis

    b * II
      Given     II = 2
      Step 2    3 1/2 × 2 = 7
      Exactly   VII

      Author    VI = 6
                1 (I) below the exact result
      Compare   At every step             The author is  Result
                truncate to whole number  the same       VI
                round to whole number     2 below        VIII
                truncate to whole number  the same       VI
                round to whole number     2 below        VIII
      Verdict   Explained by 1 rounding:
      Step 1    7 ÷ 2 = 3 1/2
                truncate to whole number: 3, dropping 1/2 (semis)
      Step 2    3 × 2 = 6
      Giving    6, which is the author's figure
      Carried   a = 3, from figure 1
      Leads to  VI
      Then      Follows with no rounding:
      Step 2    3 × 2 = 6
      Giving    6, which is the author's figure

    b + a
      Step 3    3 1/2 + 3 1/2 = 7
      Exactly   VII

      Author    VIII = 8
                1 (I) above the exact result
      Compare   At every step             The author is  Result
                truncate to whole number  2 above        VI
                round to whole number     the same       VIII
                truncate to whole number  2 above        VI
                round to whole number     the same       VIII
      Verdict   Explained by 1 rounding:
      Step 1    7 ÷ 2 = 3 1/2
                round to whole number: 4, adding 1/2 (semis)
      Step 3    4 + 4 = 8
      Giving    8, which is the author's figure
      Carried   a = 3, from figure 1
      Leads to  VI
      Then      Does not follow.

    Summary
      1. a: Explained
      2. b * II: Explained; follows
      3. b + a: Explained; does not follow
      Habit     truncate to whole number fits 2 of 3; figures missed: 3
      Habit     truncate to whole number fits 2 of 3; figures missed: 3
    """
  expect run_once("handout sheet.txt --follow", [("sheet.txt", "{sheet}\n")]) == printout(expected)
}

test "a division by zero in the exact working is a mistake, though a carried figure avoids it"
    with scenarios {
  sheet = "a = I + I - II\nauthor: I\n\nX / a\nauthor: X\n"
  expect run_once("handout sheet.txt --follow", [("sheet.txt", sheet)])
    == refusal("sheet.txt:4: this divides by zero")
}
