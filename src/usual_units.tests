import server/scenarios { write_file }
import ./main { pipes, printout, run_once, verdicts, with_tool }
import ./worksheet { parse, sheet }

test "the units are the usual ones unless the worksheet names others" {
  expect sheet("I").units.map(unit => "{unit.name} {unit.size}")
    == ["scripulum 1/288", "uncia 1/12", "I 1"]
  expect sheet("I\nround to: semis, C").units.map(unit => "{unit.name} {unit.size}")
    == ["semis 1/2", "C 100"]
  expect parse("I", vocabulary.parse("1/12 | a | b")).units.map(unit => unit.name) == ["a", "I"]
  expect parse("I", vocabulary.parse("1/13 | a | b")).units.map(unit => unit.name) == ["a", "I"]
}

test "the usual units go by value, from the smallest up, and none comes twice" {
  for (denominators, expected) in [
    ("12 1728 2 288 576", "p1728 1/1728, p288 1/288, p12 1/12, I 1"),
    ("288 576", "p576 1/576, p288 1/288, I 1"),
    ("12 1728", "p1728 1/1728, p12 1/12, I 1"),
    ("144 288", "p288 1/288, I 1"),
    ("289 578", "p578 1/578, I 1"),
  ] {
    words = vocabulary.parse(denominators.words().map(n => "1/{n} | p{n} | pp{n}").join("\n"))
    expect parse("I", words).units.map(unit => "{unit.name} {unit.size}").join(", ") == expected
  }

  misleading = vocabulary.parse("1/2 | uncia | a\n1/4 | scripulum | b\n1/576 | least | c")
  expect parse("I", misleading).units.map(unit => unit.name) == ["least", "I"]
}

test "adding the siliqua leaves Frontinus's figures explained" with scenarios {
  explained = "Explained by 1 rounding:"
  with_tool(() => {
    write_file("words", vocabulary.standard_text() + "1/1728 | siliqua | siliquae\n")
    expect verdicts("--vocabulary words", pipes) == [explained, explained, explained]
  })
}

const fine_words = """
  11/12  | deunx     | deunces
  1/4    | quadrans  | quadrantes
  1/12   | uncia     | unciae
  1/288  | scripulum | scripula
  1/1728 | siliqua   | siliquae
  """

const perimeter = "calc 'I quadrans * XXII / VII' --author 'III deunx scripula III'"

test "the scripulum is still tried, after a smaller part" with scenarios {
  expected = """
    I quadrans * XXII / VII
      Given     I quadrans = 1 1/4
      Given     XXII = 22
      Given     VII = 7
      Step 1    1 1/4 × 22 = 27 1/2
                XXVII quadrantes II
      Step 2    27 1/2 ÷ 7 = 3 13/14
      Exactly   III deunx scripula III siliquae II, remainder 4/7 siliqua

      Author    III deunx scripula III = 3 89/96
                1/672 (siliquae II + 4/7 siliqua) below the exact result
      Compare   At every step             The author is  Result
                truncate to siliqua       1/864 below    III deunx scripula III siliquae II
                round to siliqua          1/576 below    III deunx scripula III siliquae III
                truncate to scripulum     the same       III deunx scripula III
                round to scripulum        the same       III deunx scripula III
                truncate to uncia         1/96 above     III deunx
                round to uncia            1/96 above     III deunx
                truncate to whole number  89/96 above    III
                round to whole number     7/96 below     IV
      Verdict   Explained by 1 rounding:
      Step 1    1 1/4 × 22 = 27 1/2
      Step 2    27 1/2 ÷ 7 = 3 13/14
                truncate to scripulum: 3 89/96, dropping 1/672 (siliquae II + 4/7 siliqua)
      Giving    3 89/96, which is the author's figure
    """
  expect run_once("{perimeter} --vocabulary words", [("words", fine_words)]) == printout(expected)
}

test "--round-to replaces all of the usual units" with scenarios {
  expected = """
    I quadrans * XXII / VII
      Given     I quadrans = 1 1/4
      Given     XXII = 22
      Given     VII = 7
      Step 1    1 1/4 × 22 = 27 1/2
                XXVII quadrantes II
      Step 2    27 1/2 ÷ 7 = 3 13/14
      Exactly   III deunx scripula III siliquae II, remainder 4/7 siliqua

      Author    III deunx scripula III = 3 89/96
                1/672 (siliquae II + 4/7 siliqua) below the exact result
      Compare   At every step        The author is  Result
                truncate to siliqua  1/864 below    III deunx scripula III siliquae II
                round to siliqua     1/576 below    III deunx scripula III siliquae III
      Verdict   Not explained: no mixture of these roundings gives the figure.
    """
  expect run_once("{perimeter} --vocabulary words --round-to siliqua", [("words", fine_words)])
    == printout(expected)
}

test "the 288th isn't tried if it has no name" with scenarios {
  expected = """
    X / VII
      Given     X = 10
      Given     VII = 7
      Step 1    10 ÷ 7 = 1 3/7
      Exactly   I unciae V siliquae XX, remainder 4/7 siliqua

      Author    I unciae V siliquae XVIII = 1 41/96
                1/672 (siliquae II + 4/7 siliqua) below the exact result
      Compare   At every step             The author is  Result
                truncate to siliqua       1/864 below    I unciae V siliquae XX
                round to siliqua          1/576 below    I unciae V siliquae XXI
                truncate to uncia         1/96 above     I unciae V
                round to uncia            1/96 above     I unciae V
                truncate to whole number  41/96 above    I
                round to whole number     41/96 above    I
      Verdict   Not explained: no mixture of these roundings gives the figure.
    """
  command = "calc 'X / VII' --author 'I unciae V siliquae XVIII' --vocabulary words"
  words = "1/12 | uncia | unciae\n1/1728 | siliqua | siliquae\n"
  expect run_once(command, [("words", words)]) == printout(expected)
}
