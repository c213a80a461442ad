import server/scenarios
import ./main { printout, run_once }
import ./vocabulary

pub fn text_of(sheet: Str, work_limit: Int = 100_000, should_follow: Bool = false) -> Text {
  latin = vocabulary.standard()
  write(worksheet.parse(sheet, latin), wording.of_all(latin), work_limit, should_follow)
    .trim_suffix("\n")
}

test "each reading and each step is shown" {
  expect text_of("title: Säde\nnote: one\nnote: two\nd = I quadrans\nd * XXII / 7") == """
    Säde
    ====

    one
    two

    d = I quadrans
      Given     I quadrans = 1 1/4
      Exactly   I quadrans

    d * XXII / 7
      Given     XXII = 22
      Step 1    1 1/4 × 22 = 27 1/2
                XXVII semis
      Step 2    27 1/2 ÷ 7 = 3 13/14
      Exactly   III deunx scripula III, remainder 3/7 scripulum
    """
}

test "a negative result is carried on" {
  expect text_of("1 - (1 - 3)") == """
    1 - (1 - 3)
      Step 1    1 − 3 = -2
                minus (II)
      Step 2    1 − (-2) = 3
      Exactly   III
    """
}

test "a figure is set beside the exact result" {
  expect text_of("1 / 3\nauthor: triens")
    .ends_with("triens = 1/3\n  Verdict   Exact: nothing was dropped.")
  expect text_of("1 / 3\nauthor: quadrans").contains("1/12 (uncia) below the exact result")
  expect text_of("1 / 3\nauthor: semis").contains("1/6 (sextans) above the exact result")
}

test "a note can't send commands to the terminal" {
  expect text_of("note: a\u{1b}[2J\tb") == "a\u{fffd}[2J b"
}

test "an explanation shows every step that leads to the figure, and no others" {
  expect text_of("a = 10 / 7\nb = 1 + 1\na * 3 + 5 / 7\nauthor: III dodrans").ends_with("""
      Exactly   V

      Author    III dodrans = 3 3/4
                1 1/4 (I quadrans) below the exact result
      Compare   At every step             The author is   Result
                truncate to scripulum     1 35/144 below  IV deunx semuncia duella scripula II
                round to scripulum        1 71/288 below  IV deunx semuncia duella scripula III
                truncate to uncia         1 1/6 below     IV deunx
                round to uncia            1 1/4 below     V
                truncate to whole number  3/4 above       III
                round to whole number     1/4 below       IV
      Verdict   Explained by 2 roundings:
      Step 1    10 ÷ 7 = 1 3/7
                truncate to whole number: 1, dropping 3/7 (quincunx scripula III + 3/7 scripulum)
      Step 3    1 × 3 = 3
      Step 4    5 ÷ 7 = 5/7
      Step 5    3 + 5/7 = 3 5/7
                round to uncia: 3 3/4, adding 1/28 (duella scripula II + 2/7 scripulum)
      Giving    3 3/4, which is the author's figure
    """)
}

test "a figure that no rounding gives isn't explained" {
  expect text_of("round to: I\n1 / (2 / 3)\nauthor: V").ends_with("""
      Compare   At every step             The author is  Result
                truncate to whole number                 a division by zero
                round to whole number     4 above        I
      Verdict   Not explained: no mixture of these roundings gives the figure.
    """)
  expect text_of("I semis\nauthor: I")
    .ends_with("result\n  Verdict   Not explained: there is no step to round.")
}

test "a search that was cut short says so" {
  expect text_of("10 / 7 * 3\nauthor: C", work_limit: 2).ends_with("""
      Verdict   Undecided: the search stopped among sequences of 1 rounding.
                A larger --effort, or fewer units to round to, may settle it.
    """)
}

test "a negative result is rounded away from zero, and words are shown as they were typed"
    with scenarios {
  sheet = """
    title: Debt #1
    note: one
    note: two
    round to: I  # only wholes
    säde = I SĒMIS - IIII
    X + säde * III
    author: I
    """
  expected = """
    Debt #1
    =======

    one
    two

    säde = I SĒMIS - IIII
      Given     I SĒMIS = 1 1/2
      Given     IIII = 4
      Step 1    1 1/2 − 4 = -2 1/2
      Exactly   minus (II semis)

    X + säde * III
      Given     X = 10
      Given     III = 3
      Step 2    (-2 1/2) × 3 = -7 1/2
                minus (VII semis)
      Step 3    10 + (-7 1/2) = 2 1/2
      Exactly   II semis

      Author    I = 1
                1 1/2 (I semis) below the exact result
      Compare   At every step             The author is  Result
                truncate to whole number  3 below        IV
                round to whole number     the same       I
      Verdict   Explained by 1 rounding:
      Step 1    1 1/2 − 4 = -2 1/2
                round to whole number: -3, adding 1/2 (semis)
      Step 2    (-3) × 3 = -9
      Step 3    10 + (-9) = 1
      Giving    1, which is the author's figure
    """
  expect run_once("handout -", input: "{sheet}\n") == printout(expected)
}
