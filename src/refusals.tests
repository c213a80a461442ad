import server/scenarios { run_command }
import ./calculation
import ./formula { complaint, parsed, working }
import ./main { refusal, run_once, with_tool }
import ./operator { Operator }

test "a fraction in digits is refused before a fraction word, whatever is around it" {
  rest = "3{each("/", " / ", "\t/")}7  scripulum{each("", " * II", ")")}"
  expect complaint("{each("", "I + ", "(", "X / ", "1/672 (")}{rest}")
    == `"3/7 scripulum" has two readings: write (3/7 * scripulum), or 3 / (7 scripulum)`
  expect complaint("1 {rest}")
    == `"1 3/7 scripulum" has two readings: write (1 + (3/7 * scripulum))`
}

test "the two readings that are offered cover the whole quantity" {
  for parts in ["S", "unciae III", "semis Uncia"] {
    expect complaint("1/2 {parts} + I")
      == "\"1/2 {parts}\" has two readings: write (1/2 * {parts}), or 1 / (2 {parts})"
    expect complaint(each("(1/2 * {parts})", "1 / (2 {parts})")) == "accepted"
  }
}

test "a reading with a mistake isn't offered, even if that leaves none" {
  expect complaint("unciae 3/7 scripulum")
    == `"unciae 3/7 scripulum" has two readings: write unciae 3 / (7 scripulum)`
  expect complaint("3/0 uncia") == `"3/0 uncia" has two readings: write 3 / (0 uncia)`
  for below in ["7 scripulum semis", "3 unciae I scripulum", "7 uncia II"] {
    expect complaint("2/{below}") == "\"2/{below}\" has two readings, and {complaint(below)}"
  }

  for text in ["3/0 unciae", "I II 3/7 uncia"] {
    expect complaint(text) == "\"{text}\" has two readings, and each has a mistake"
  }
}

test "any other division by a quantity is read" {
  expect working("3/7 * scripulum") == "3 ÷ 7 = 3/7; 3/7 × 1/288 = 1/672"
  for text in [
    "3 / (7 scripulum)", "3 ÷ 7 scripulum", "III/7 scripulum", "3/VII scripulum", "(3)/7 scripulum",
  ] {
    expect working(text) == "3 ÷ 7 1/288 = 864/2017"
  }

  expect working("X / VII uncia") == "10 ÷ 7 1/12 = 1 7/17"
  expect working("nihil/7 uncia") == "0 ÷ 7 1/12 = 0"
  expect working("1/3 milia unciae") == "1 ÷ 250 = 1/250"
}

test "a remainder that's copied from a handout is refused" with scenarios {
  with_tool(() => {
    expect run_command("calc '{each("", "III deunx scripula III + ")}3/7 scripulum'")
      == refusal(`"3/7 scripulum" has two readings: write (3/7 * scripulum), or 3 / (7 scripulum)`)
    expect run_command("calc '2 / 3 unciae'")
      == refusal(`"2/3 unciae" has two readings: write (2/3 * uncia), or 2 / (3 unciae)`)
  })
}

test "a remainder is offered in brackets, so that it can be divided by" with scenarios {
  expect run_once("calc 'X ÷ 3/7 scripulum'")
    == refusal(`"3/7 scripulum" has two readings: write (3/7 * scripulum), or 3 / (7 scripulum)`)
}

test "a reading that would be refused too isn't offered" with scenarios {
  expect run_once("calc '100 / 5 unciae 3 scripula'")
    == refusal(`"100/5 unciae 3 scripula" has two readings: write 100 / (5 unciae 3 scripula)`)
}

// The text with each form that its refusal offers, in place of the words that the refusal quotes.
fn as_advised(text: Str) -> List<Text> {
  (reason, some(advice)) = complaint(text).cut_text(": ") else return []
  quoted = reason.split('"').list()[1]
  advice.trim_prefix("write ").split_text(", or ").map(form => text.replace(quoted, form))
}

fn answer_to(text: Str) -> Text {
  formula = parsed(text) catch Mistake(_) { return "refused" }
  rows = calculation.work_out_exactly(formula.steps) catch _ { return "refused" }
  "{formula.answer.value(rows)}"
}

// Every run of up to `size` words that a quantity may have, each word after a space.
fn endings(size: Int) -> List<Text> {
  var all: List<Text> = [""]
  if size == 0 { return all }
  for rest in endings(size - 1) {
    for word in ["I", "3", "milia", "semis", "sextulae", "scripula", "scripulum"] {
      all.push(" {word}{rest}")
    }
  }

  all
}

test "whatever a refusal offers can be read where it's offered" {
  set_time_limit(120s)
  before = each("", "II ", "II deunx ", "unciae ", "IV milia ")
  number = each("3/7", "3/1", "3/0", "IV milia III", "IV milia I")
  part = each("uncia", "unciae")
  for ending in endings(3) {
    advised = as_advised("X ÷ {before}{number} {part}{ending} + I")
    expect advised.filter(text => answer_to(text) == "refused") == []
  }
}

test "the form that's offered for a remainder has its value, whatever signs are around it" {
  (before, after) = (each(Operator.all).sign, each(Operator.all).sign)
  for (typed, meant) in [
    ("3/7 scripulum", "1/672"),
    ("2/3 unciae", "1/18"),
    ("1/2 unciae III", "1/8"),
    ("1 3/7 scripulum", "673/672"),
    ("III deunx scripula III 3/7 scripulum", "55/14"),
  ] {
    expect answer_to(as_advised("X {before} {typed} {after} V")[0])
      == answer_to("X {before} ({meant}) {after} V")
  }
}
