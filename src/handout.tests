import ./vocabulary

pub fn text_of(sheet: Str, work_limit: Int = 100_000, should_follow: Bool = false) -> Text {
  latin = vocabulary.standard()
  write(worksheet.parse(sheet, latin), wording.of_all(latin), work_limit, should_follow)
    .trim_suffix("\n")
}

fn followed(sheet: Str, work_limit: Int = 100_000) -> Text {
  text_of(sheet, work_limit, should_follow: true)
}

test "each reading and each step is shown" {
  expect text_of("title: Säde\nnote: one\nnote: two\nd = I quadrans\nd * XXII / 7") == """
    Säde
    ====

    one
    two

    d = I quadrans
      Given     I quadrans = 1 1/4
      Exactly   I quadrans

    d * XXII / 7
      Given     XXII = 22
      Step 1    1 1/4 × 22 = 27 1/2
                XXVII semis
      Step 2    27 1/2 ÷ 7 = 3 13/14
      Exactly   III deunx scripula III, remainder 3/7 scripulum
    """
}

test "a negative result is carried on" {
  expect text_of("1 - (1 - 3)") == """
    1 - (1 - 3)
      Step 1    1 − 3 = -2
                minus (II)
      Step 2    1 − (-2) = 3
      Exactly   III
    """
}

test "a figure is set beside the exact result" {
  expect text_of("1 / 3\nauthor: triens")
    .ends_with("triens = 1/3\n  Verdict   Exact: nothing was dropped.")
  expect text_of("1 / 3\nauthor: quadrans").contains("1/12 (uncia) below the exact result")
  expect text_of("1 / 3\nauthor: semis").contains("1/6 (sextans) above the exact result")
}

test "a note can't send commands to the terminal" {
  expect text_of("note: a\u{1b}[2J\tb") == "a\u{fffd}[2J b"
}

test "an explanation shows every step that leads to the figure, and no others" {
  expect text_of("a = 10 / 7\nb = 1 + 1\na * 3 + 5 / 7\nauthor: III dodrans").ends_with("""
      Exactly   V

      Author    III dodrans = 3 3/4
                1 1/4 (I quadrans) below the exact result
      Compare   At every step             The author is   Result
                truncate to scripulum     1 35/144 below  IV deunx semuncia duella scripula II
                round to scripulum        1 71/288 below  IV deunx semuncia duella scripula III
                truncate to uncia         1 1/6 below     IV deunx
                round to uncia            1 1/4 below     V
                truncate to whole number  3/4 above       III
                round to whole number     1/4 below       IV
      Verdict   Explained by 2 roundings:
      Step 1    10 ÷ 7 = 1 3/7
                truncate to whole number: 1, dropping 3/7 (quincunx scripula III + 3/7 scripulum)
      Step 3    1 × 3 = 3
      Step 4    5 ÷ 7 = 5/7
      Step 5    3 + 5/7 = 3 5/7
                round to uncia: 3 3/4, adding 1/28 (duella scripula II + 2/7 scripulum)
      Giving    3 3/4, which is the author's figure
    """)
}

test "a figure that no rounding gives isn't explained" {
  expect text_of("round to: I\n1 / (2 / 3)\nauthor: V").ends_with("""
      Compare   At every step             The author is  Result
                truncate to whole number                 a division by zero
                round to whole number     4 above        I
      Verdict   Not explained: no mixture of these roundings gives the figure.
    """)
  expect text_of("I semis\nauthor: I")
    .ends_with("result\n  Verdict   Not explained: there is no step to round.")
}

test "a search that was cut short says so" {
  expect text_of("10 / 7 * 3\nauthor: C", work_limit: 2).ends_with("""
      Verdict   Undecided: the search stopped among sequences of 1 rounding.
                A larger --effort, or fewer units to round to, may settle it.
    """)
}

test "a figure follows by the fewest roundings of the remaining steps" {
  expect followed("round to: I\na = 3 * 3\nauthor: X\n1 + 1\na / 4 * II semis / 2\nauthor: II")
    .contains("""
        Carried   a = 10, from figure 1
        Leads to  III sescuncia
        Then      Follows by 2 roundings:
        Step 3    10 ÷ 4 = 2 1/2
                  truncate to whole number: 2, dropping 1/2 (semis)
        Step 4    2 × 2 1/2 = 5
        Step 5    5 ÷ 2 = 2 1/2
                  truncate to whole number: 2, dropping 1/2 (semis)
        Giving    2, which is the author's figure
      """)
}

test "a carried figure is never rounded" {
  expect followed("a = V / II\nauthor: II semis\n{each("a * II\nauthor: IV", "a\nauthor: II")}")
    .contains("Then      Does not follow.")
}

test "a figure may follow by a rounding that avoids a division by zero" {
  expect followed("round to: I\na = II\nauthor: I\nI / (a / II - semis)\nauthor: II").contains("""
      Leads to  a division by zero
      Then      Follows by 1 rounding:
      Step 1    1 ÷ 2 = 1/2
                round to whole number: 1, adding 1/2 (semis)
    """)
}

test "a search from the carried figures that was cut short says so" {
  expect followed("a = X\nauthor: X\na / 7 * 3\nauthor: C", work_limit: 2).contains("""
      Then      Undecided: the search stopped among sequences of 1 rounding.
                A larger --effort, or fewer units to round to, may settle it.
    """)
}

test "the search from the carried figures gets as far as the verdict's" {
  lines = followed("a = X\nauthor: X\na / 7 * 7\nauthor: IX", work_limit: each(1..60)).lines()
  [_, judged] =
    lines.filter_map(line => line.strip_prefix("  Verdict   ")) else panic("there are two figures")
  expect lines.has("  Then      {judged.replace("Explained", "Follows")}")
}

test "the summary says which searches were cut short, and calls neither figure a slip" {
  expect followed("a = 10 / 7\nauthor: X\na / 7 * 3  # c\nauthor: C", work_limit: 2).ends_with("""

    Summary
      1. a: Undecided
      2. a / 7 * 3: Undecided; undecided
      Habit     none fits
    """)
}

test "a slip's line gives the source that its witnesses point to" {
  for (figure, source) in [
    ("XXII", "perhaps the author's"),
    ("XX", "perhaps a copyist's"),
    ("C", "source unknown"),
  ] {
    expect followed("a = X\nauthor: XI\na * II\nauthor: {figure}")
      .lines()
      .has("  Slip      figure 1, {source}")
  }
}

test "without figures there is no summary" {
  text = each("", "title: t", "a = X / VII\na * II")
  expect followed(text) == text_of(text)
}

test "a habit's line lists the figures that it misses" {
  expect followed("round to: I\n1 / 3\nauthor: triens\n7 / 2\nauthor: IV\n1 + 1\nauthor: V")
    .ends_with("""
        Slip      figure 3, source unknown
        Habit     round to whole number fits 1 of 3; figures missed: 1, 3
      """)
}

test "a wrong total of five stated results does not follow, though its verdict is undecided" {
  var text = ""
  for (diameter, area) in [(9, 7), (11, 8), (13, 10), (15, 11), (17, 13)] {
    text.add("a{diameter} = {diameter} * 11 / 14\nauthor: {area}\n")
  }

  total = "a9 + a11 + a13 + a15 + a17"
  expect followed("{text}{total}\nauthor: LX", work_limit: 1000)
    .lines()
    .has("  6. {total}: Undecided; does not follow")
}
