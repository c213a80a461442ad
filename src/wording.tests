import server/scenarios { CommandResult, run_command, write_file }
import ./main { printout, refusal, run_once, with_tool }

fn listed(list: Str) -> List<Text> {
  parse(list, vocabulary.standard()).parts.map(part => part.singular)
}

fn complaints(list: Str) -> List<Text> {
  _ = listed(list) catch e { return e.messages }
  []
}

test "any of a part's words lists it, in any order and with any spaces" {
  expect listed(each("semis,uncia", "unciis,S", " ūnciam\t,\u{a0}SEMISSES ")) == ["semis", "uncia"]
}

test "a part that's listed twice counts once" { expect listed("uncia,unciae,uncia") == ["uncia"] }

test "an entry has to be a single fraction word" {
  entry = each("XII", "12", "nihil", "milia", "semis uncia", "unciae III", "1/12", "(uncia)", "+")
  expect complaints("bes, {entry} ") == ["\"{entry}\" in --write-in isn't a single fraction word"]
}

test "an entry can't be empty" {
  expect complaints(each("", " ", "uncia,", ",uncia", "uncia, ,bes"))
    == ["--write-in has an empty entry"]
}

test "every unknown word in a list is reported, among its other mistakes" {
  expect complaints("pes semis digitus,,uncia,xii,IIX") == [
    "unknown word \"pes\"",
    "unknown word \"digitus\"",
    "--write-in has an empty entry",
    "unknown word \"xii\" (numerals are written in capitals)",
    "unknown word \"IIX\" (it isn't a well-formed numeral)",
  ]
}

test "Frontinus's figure and the Compare table can be in the same parts" with scenarios {
  command = "calc '(I semis * I semis) / (I quadrans * I quadrans)'"
    + " --author 'I quincunx scripula VII'"
    + " --write-in semis,quincunx,quadrans,uncia,semuncia,scripulum"
  expected = """
    (I semis * I semis) / (I quadrans * I quadrans)
      Given     I semis = 1 1/2
      Given     I semis = 1 1/2
      Given     I quadrans = 1 1/4
      Given     I quadrans = 1 1/4
      Step 1    1 1/2 × 1 1/2 = 2 1/4
                II quadrans
      Step 2    1 1/4 × 1 1/4 = 1 9/16
                I semis semuncia scripula VI
      Step 3    2 1/4 ÷ 1 9/16 = 1 11/25
      Exactly   I quincunx scripula VI, remainder 18/25 scripulum

      Author    I quincunx scripula VII = 1 127/288
                7/7200 (7/25 scripulum) above the exact result
      Compare   At every step             The author is  Result
                truncate to scripulum     1/288 above    I quincunx scripula VI
                round to scripulum        the same       I quincunx scripula VII
                truncate to uncia         17/288 below   I semis
                round to uncia            7/288 above    I quincunx
                truncate to whole number  161/288 below  II
                round to whole number     127/288 above  I
      Verdict   Explained by 1 rounding:
      Step 1    1 1/2 × 1 1/2 = 2 1/4
      Step 2    1 1/4 × 1 1/4 = 1 9/16
      Step 3    2 1/4 ÷ 1 9/16 = 1 11/25
                round to scripulum: 1 127/288, adding 7/7200 (7/25 scripulum)
      Giving    1 127/288, which is the author's figure
    """
  expect run_once(command) == printout(expected)
}

test "a remainder and an amount are fractions of the smallest listed part" with scenarios {
  command = "calc 'X / VII' --author 'I quincunx' --round-to uncia --write-in uncia"
  expected = """
    X / VII
      Given     X = 10
      Given     VII = 7
      Step 1    10 ÷ 7 = 1 3/7
      Exactly   I unciae V, remainder 1/7 uncia

      Author    I quincunx = 1 5/12
                1/84 (1/7 uncia) below the exact result
      Compare   At every step      The author is  Result
                truncate to uncia  the same       I unciae V
                round to uncia     the same       I unciae V
      Verdict   Explained by 1 rounding:
      Step 1    10 ÷ 7 = 1 3/7
                truncate to uncia: 1 5/12, dropping 1/84 (1/7 uncia)
      Giving    1 5/12, which is the author's figure
    """
  expect run_once(command) == printout(expected)
}

test "the lists of a repeated --write-in are joined" with scenarios {
  command = "calc 'I / VII - III' --write-in 'unciam , SEMISSES' --write-in semis"
  expected = """
    I / VII - III
      Given     I = 1
      Given     VII = 7
      Given     III = 3
      Step 1    1 ÷ 7 = 1/7
                uncia, remainder 5/7 uncia
      Step 2    1/7 − 3 = -2 6/7
      Exactly   minus (II semis unciae IV, remainder 2/7 uncia)
    """
  expect run_once(command) == printout(expected)
}

test "a followed handout is in the listed parts, and its units keep their names" with scenarios {
  command = "handout sheet.txt --follow --write-in scripula,unciae"
  sheet = """
    title: A field and its heirs
    round to: sextula
    field = II sescuncia
    share = field / VII
    author: quadrans semuncia
    share * III
    author: dextans semuncia
    """
  expected = """
    A field and its heirs
    =====================

    field = II sescuncia
      Given     II sescuncia = 2 1/8
      Exactly   II uncia scripula XII

    share = field / VII
      Given     VII = 7
      Step 1    2 1/8 ÷ 7 = 17/56
      Exactly   unciae III scripula XV, remainder 3/7 scripulum

      Author    quadrans semuncia = 7/24
                1/84 (scripula III + 3/7 scripulum) below the exact result
      Compare   At every step        The author is  Result
                truncate to sextula  the same       unciae III scripula XII
                round to sextula     1/72 below     unciae III scripula XVI
      Verdict   Explained by 1 rounding:
      Step 1    2 1/8 ÷ 7 = 17/56
                truncate to sextula: 7/24, dropping 1/84 (scripula III + 3/7 scripulum)
      Giving    7/24, which is the author's figure

    share * III
      Given     III = 3
      Step 2    17/56 × 3 = 51/56
      Exactly   unciae X scripula XXII, remainder 2/7 scripulum

      Author    dextans semuncia = 7/8
                1/28 (scripula X + 2/7 scripulum) below the exact result
      Compare   At every step        The author is  Result
                truncate to sextula  the same       unciae X scripula XII
                round to sextula     1/24 below     unciae XI
      Verdict   Explained by 1 rounding:
      Step 1    2 1/8 ÷ 7 = 17/56
                truncate to sextula: 7/24, dropping 1/84 (scripula III + 3/7 scripulum)
      Step 2    7/24 × 3 = 7/8
      Giving    7/8, which is the author's figure
      Carried   share = 7/24, from figure 1
      Leads to  unciae X scripula XII
      Then      Follows with no rounding:
      Step 2    7/24 × 3 = 7/8
      Giving    7/8, which is the author's figure

    Summary
      1. share: Explained
      2. share * III: Explained; follows
      Habit     truncate to sextula fits 2 of 2
    """
  expect run_once(command, [("sheet.txt", "{sheet}\n")]) == printout(expected)
}

test "the listed parts may come from an edited vocabulary" with scenarios {
  command = "calc 'III milia DCCCL / XXVIII milia DCCC'"
    + " --author 'uncia scripula XIV dimidium' --vocabulary field.words"
    + " --write-in dimidium,uncia"
  words = """
    1/2 | semis | semisses
    1/12 | uncia | unciae
    1/288 | scripulum | scripula
    1/576 | dimidium | dimidia
    """
  expected = """
    III milia DCCCL / XXVIII milia DCCC
      Given     III milia DCCCL = 3850
      Given     XXVIII milia DCCC = 28800
      Step 1    3850 ÷ 28800 = 77/576
      Exactly   uncia dimidia XXIX

      Author    uncia scripula XIV dimidium = 77/576
      Verdict   Exact: nothing was dropped.
    """
  expect run_once(command, [("field.words", "{words}\n")]) == printout(expected)
}

test "a part that isn't listed is still read, and still has its exact name" with scenarios {
  expect run_once("calc 'I sescuncia' --write-in uncia")
    == printout("I sescuncia\n  Given     I sescuncia = 1 1/8\n  Exactly   I uncia semuncia")
}

test "a mistake in --write-in is reported, and no handout is printed" with scenarios {
  with_tool(() => {
    write_file("sheet.txt", "X / VII\n")
    expect run_command("calc 'X / VII' --write-in uncia,siliqua,scripulum")
      == refusal("unknown word \"siliqua\"")
    expect run_command("handout sheet.txt --write-in XII,scripulum")
      == refusal("\"XII\" in --write-in isn't a single fraction word")
    for list in ["uncia,,scripulum", "''", "'' --write-in uncia"] {
      expect run_command("calc 'X / VII' --write-in {list}")
        == refusal("--write-in has an empty entry")
    }
  })
}

test "a mistake in --write-in doesn't hide those in the calculation" with scenarios {
  with_tool(() => {
    write_file("sheet", "I + I\nauthor: II fere\n")
    expect run_command("handout sheet --write-in pes") == CommandResult {
      exit_code: 1,
      stderr: "uncia: unknown word \"pes\"\nuncia: sheet:2: unknown word \"fere\"\n",
    }

    expect run_command("calc fere --write-in pes") == CommandResult {
      exit_code: 1,
      stderr: "uncia: unknown word \"pes\"\nuncia: unknown word \"fere\"\n",
    }
  })
}
