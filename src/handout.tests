fn handout(text: Str) -> Text {
  latin = vocabulary.standard()
  write(worksheet.parse(text, latin), latin).trim_suffix("\n")
}

test "each reading and each step is shown" {
  expect handout("title: Säde\nnote: one\nnote: two\nd = I quadrans\nd * XXII / 7") == """
    Säde
    ====

    one
    two

    d = I quadrans
      Given     I quadrans = 1 1/4
      Exactly   I quadrans

    d * XXII / 7
      Given     XXII = 22
      Step 1    1 1/4 × 22 = 27 1/2
                XXVII semis
      Step 2    27 1/2 ÷ 7 = 3 13/14
      Exactly   III deunx scripula III, remainder 3/7 scripulum
    """
}

test "a negative result is carried on" {
  expect handout("1 - (1 - 3)") == """
    1 - (1 - 3)
      Step 1    1 − 3 = -2
                minus (II)
      Step 2    1 − (-2) = 3
      Exactly   III
    """
}

test "a figure is set beside the exact result" {
  expect handout("1 / 3\nauthor: triens")
    .ends_with("triens = 1/3\n  Verdict   Exact: nothing was dropped.")
  expect handout("1 / 3\nauthor: quadrans").contains("1/12 (uncia) below the exact result")
  expect handout("1 / 3\nauthor: semis").contains("1/6 (sextans) above the exact result")
}

test "a note can't send commands to the terminal" {
  expect handout("note: a\u{1b}[2J\tb") == "a\u{fffd}[2J b"
}
