import server/scenarios
import ./following { followed }
import ./handout { text_of }
import ./main { printout, run_once }

fn alone(judged: VerdictKind) -> Finding {
  Finding { is_variant: false, verdict: judged, carrying: none }
}

// These are what a verdict from the carried figures means.
const follows = VerdictKind.explained
const does_not_follow = VerdictKind.not_explained

fn after(figures: List<Int>, judged: VerdictKind, outcome: VerdictKind) -> Finding {
  Finding { ..alone(judged), carrying: Carrying { figures, verdict: outcome } }
}

fn variant(finding: Finding) -> Finding { Finding { ..finding, is_variant: true } }

fn sources(findings: [Finding]) -> Text {
  slips(findings).map(slip => "{slip.figure_number} {slip.source.name}").join(", ")
}

test "a slip is a main figure that's not explained, and carries nothing or does not follow" {
  expect sources(VerdictKind.all.map(alone)) == "3 unknown"
  expect sources([variant(alone(:not_explained))]) == ""

  (judged, outcome) = (each(VerdictKind.all), each(VerdictKind.all))
  expect sources([alone(:exact), after([1], judged, outcome)])
    == if (judged, outcome) == (:not_explained, does_not_follow) { "2 unknown" } else { "" }
}

test "each kind of witness points its own way" {
  for (outcome, expected) in [
    (VerdictKind.exact, "unknown unknown author author"),
    (VerdictKind.explained, "unknown unknown author author"),
    (VerdictKind.not_explained, "copyist copyist unknown unknown"),
    (VerdictKind.undecided, "unknown unknown unknown unknown"),
  ] {
    found = VerdictKind.all.map(
      judged => slips([alone(:not_explained), after([1], judged, outcome)])[0].source
    )
    expect found.map(source => source.name).join(" ") == expected
  }
}

test "one witness the other way leaves the source unknown, and one that says nothing doesn't" {
  for_author = after([1], :not_explained, follows)
  agreeing: List<Finding> = [alone(:not_explained), for_author, for_author]
  expect sources(agreeing + [after([1], :exact, does_not_follow)]) == "1 unknown"
  expect sources(agreeing + [after([1], :exact, follows)]) == "1 author"
}

test "a witness is a main figure that carries just one slip" {
  slip = alone(:not_explained)
  expect sources([slip, variant(after([1], :exact, does_not_follow))]) == "1 unknown"

  of_both = after([1, 2], :exact, does_not_follow)
  expect sources([slip, slip, of_both]) == "1 unknown, 2 unknown"
  expect sources([alone(:undecided), slip, of_both]) == "2 copyist"
}

test "a figure isn't a witness to the slips behind those that it carries" {
  expect sources([
    alone(:not_explained),
    after([1], :not_explained, follows),
    after([2], :exact, does_not_follow),
  ]) == "1 author"
}

test "the summary says which searches were cut short, and calls neither figure a slip" {
  expect followed("a = 10 / 7\nauthor: X\na / 7 * 3  # c\nauthor: C", work_limit: 2).ends_with("""

    Summary
      1. a: Undecided
      2. a / 7 * 3: Undecided; undecided
      Habit     none fits
    """)
}

test "a slip's line gives the source that its witnesses point to" {
  for (figure, source) in [
    ("XXII", "perhaps the author's"),
    ("XX", "perhaps a copyist's"),
    ("C", "source unknown"),
  ] {
    expect followed("a = X\nauthor: XI\na * II\nauthor: {figure}")
      .lines()
      .has("  Slip      figure 1, {source}")
  }
}

test "without figures there is no summary" {
  text = each("", "title: t", "a = X / VII\na * II")
  expect followed(text) == text_of(text)
}

test "a wrong total of five stated results does not follow, though its verdict is undecided" {
  var text = ""
  for (diameter, area) in [(9, 7), (11, 8), (13, 10), (15, 11), (17, 13)] {
    text.add("a{diameter} = {diameter} * 11 / 14\nauthor: {area}\n")
  }

  total = "a9 + a11 + a13 + a15 + a17"
  expect followed("{text}{total}\nauthor: LX", work_limit: 1000)
    .lines()
    .has("  6. {total}: Undecided; does not follow")
}

test "witnesses tell an author's slip from a copyist's" with scenarios {
  sheet = """
    title: Two fields
    round to: I
    north = XV * XV
    author: CCXXX
    north * II
    author: CDLX
    south = XII * XII
    author: CLIV
    south * II
    author: CCLXXXVIII
    north + south
    author: CCCLXXXIV
    """
  expected = """
    Two fields
    ==========

    north = XV * XV
      Given     XV = 15
      Given     XV = 15
      Step 1    15 × 15 = 225
      Exactly   CCXXV

      Author    CCXXX = 230
                5 (V) above the exact result
      Compare   At every step             The author is  Result
                truncate to whole number  5 above        CCXXV
                round to whole number     5 above        CCXXV
      Verdict   Not explained: no mixture of these roundings gives the figure.

    north * II
      Given     II = 2
      Step 2    225 × 2 = 450
      Exactly   CDL

      Author    CDLX = 460
                10 (X) above the exact result
      Compare   At every step             The author is  Result
                truncate to whole number  10 above       CDL
                round to whole number     10 above       CDL
      Verdict   Not explained: no mixture of these roundings gives the figure.
      Carried   north = 230, from figure 1
      Leads to  CDLX
      Then      Follows with no rounding:
      Step 2    230 × 2 = 460
      Giving    460, which is the author's figure

    south = XII * XII
      Given     XII = 12
      Given     XII = 12
      Step 3    12 × 12 = 144
      Exactly   CXLIV

      Author    CLIV = 154
                10 (X) above the exact result
      Compare   At every step             The author is  Result
                truncate to whole number  10 above       CXLIV
                round to whole number     10 above       CXLIV
      Verdict   Not explained: no mixture of these roundings gives the figure.

    south * II
      Given     II = 2
      Step 4    144 × 2 = 288
      Exactly   CCLXXXVIII

      Author    CCLXXXVIII = 288
      Verdict   Exact: nothing was dropped.
      Carried   south = 154, from figure 3
      Leads to  CCCVIII
      Then      Does not follow.

    north + south
      Step 5    225 + 144 = 369
      Exactly   CCCLXIX

      Author    CCCLXXXIV = 384
                15 (XV) above the exact result
      Compare   At every step             The author is  Result
                truncate to whole number  15 above       CCCLXIX
                round to whole number     15 above       CCCLXIX
      Verdict   Not explained: no mixture of these roundings gives the figure.
      Carried   north = 230, from figure 1
      Carried   south = 154, from figure 3
      Leads to  CCCLXXXIV
      Then      Follows with no rounding:
      Step 5    230 + 154 = 384
      Giving    384, which is the author's figure

    Summary
      1. north: Not explained
      2. north * II: Not explained; follows
      3. south: Not explained
      4. south * II: Exact; does not follow
      5. north + south: Not explained; follows
      Slip      figure 1, perhaps the author's
      Slip      figure 3, perhaps a copyist's
      Habit     truncate to whole number fits 2 of 5; figures missed: 1, 3, 4
      Habit     round to whole number fits 2 of 5; figures missed: 1, 3, 4
    """
  expect run_once("handout sheet.txt --follow", [("sheet.txt", "{sheet}\n")]) == printout(expected)
}

test "a worksheet with no figures has no summary" with scenarios {
  sheet = """
    X / VII
    """
  expected = """
    X / VII
      Given     X = 10
      Given     VII = 7
      Step 1    10 ÷ 7 = 1 3/7
      Exactly   I quincunx scripula III, remainder 3/7 scripulum
    """
  expect run_once("handout sheet.txt --follow", [("sheet.txt", "{sheet}\n")]) == printout(expected)
}
