import ./fraction { Fraction }

const latin = vocabulary.standard()

fn parsed(text: Str) -> Formula {
  var names = Map<Text, Operand>()
  names["side"] = :given(Fraction.of(12))
  parse(tokens.of(text, latin, names), latin, names, 0)
}

fn working(text: Str) -> Text {
  rows = calculation.work_out_exactly(parsed(text).steps)
  rows.map(row => "{row.left} {row.operator.sign} {row.right} = {row.exact}").join("; ")
}

fn complaint(text: Str) -> Text {
  _ = parsed(text) catch Mistake(e) { return e.message }
  "accepted"
}

test "multiplying and dividing come first, and equals go from left to right" {
  expect working("I + II * III") == "2 × 3 = 6; 1 + 6 = 7"
  expect working("X - III - II") == "10 − 3 = 7; 7 − 2 = 5"
  expect working("side / IV * II - I") == "12 ÷ 4 = 3; 3 × 2 = 6; 6 − 1 = 5"
}

test "brackets come before everything else" {
  expect working("(I + II) * III") == "1 + 2 = 3; 3 × 3 = 9"
  expect working("X - ((III - II))") == "3 − 2 = 1; 10 − 1 = 9"
}

test "a quantity is one operand, and takes no step" {
  expect working("I quadrans * II semis") == "1 1/4 × 2 1/2 = 3 1/8"
  expect parsed("I quadrans") == Formula {
    quantities: [Quantity { text: "I quadrans", value: Fraction.of(5, 4) }],
    steps: [],
    answer: :given(Fraction.of(5, 4)),
  }
}

test "a malformed formula is refused" {
  expect complaint(each("", "I +", "(")) == "expected a quantity or a name at the end"
  expect complaint(each("- I", "I * - I")) == "expected a quantity or a name before \"-\""
  expect complaint("II side") == "expected +, -, * or / before \"side\""
  expect complaint("side semis") == "expected +, -, * or / before \"semis\""
  expect complaint("II (I)") == "expected +, -, * or / before \"(\""
  expect complaint("(I + II") == "expected \")\" at the end"
  expect complaint("I + II)") == "a \")\" has no \"(\""
}

test "a fraction in digits is refused before a fraction word, whatever is around it" {
  rest = "3{each("/", " / ", "\t/")}7  scripulum{each("", " * II", ")")}"
  expect complaint("{each("", "I + ", "(", "X / ", "1/672 (")}{rest}")
    == `"3/7 scripulum" has two readings: write (3/7 * scripulum), or 3 / (7 scripulum)`
  expect complaint("1 {rest}")
    == `"1 3/7 scripulum" has two readings: write (1 + (3/7 * scripulum))`
}

test "the two readings that are offered cover the whole quantity" {
  for parts in ["S", "unciae III", "semis Uncia"] {
    expect complaint("1/2 {parts} + I")
      == "\"1/2 {parts}\" has two readings: write (1/2 * {parts}), or 1 / (2 {parts})"
    expect complaint(each("(1/2 * {parts})", "1 / (2 {parts})")) == "accepted"
  }
}

test "a reading with a mistake isn't offered, even if that leaves none" {
  expect complaint("unciae 3/7 scripulum")
    == `"unciae 3/7 scripulum" has two readings: write unciae 3 / (7 scripulum)`
  expect complaint("3/0 uncia") == `"3/0 uncia" has two readings: write 3 / (0 uncia)`
  for below in ["7 scripulum semis", "3 unciae I scripulum", "7 uncia II"] {
    expect complaint("2/{below}") == "\"2/{below}\" has two readings, and {complaint(below)}"
  }

  for text in ["3/0 unciae", "I II 3/7 uncia"] {
    expect complaint(text) == "\"{text}\" has two readings, and each has a mistake"
  }
}

test "any other division by a quantity is read" {
  expect working("3/7 * scripulum") == "3 ÷ 7 = 3/7; 3/7 × 1/288 = 1/672"
  for text in [
    "3 / (7 scripulum)", "3 ÷ 7 scripulum", "III/7 scripulum", "3/VII scripulum", "(3)/7 scripulum",
  ] {
    expect working(text) == "3 ÷ 7 1/288 = 864/2017"
  }

  expect working("X / VII uncia") == "10 ÷ 7 1/12 = 1 7/17"
  expect working("nihil/7 uncia") == "0 ÷ 7 1/12 = 0"
  expect working("1/3 milia unciae") == "1 ÷ 250 = 1/250"
}

table Piece | text: Str {
  numeral   | "II"
  singular  | "semis"
  plural    | "unciae"
  thousands | "milia"
  known     | "side"
  plus      | "+"
  times     | "*"
  open      | "("
  close     | ")"
}

test "an accepted formula uses every word and every sign" (pieces: List<Piece>) {
  formula = parsed(pieces.map(piece => piece.text).join(" ")) catch Mistake(_) { return }
  in_quantities = pieces.filter(piece => piece is :numeral | :singular | :plural | :thousands)
  expect formula.quantities.map(given => given.text).join(" ")
    == in_quantities.map(piece => piece.text).join(" ")
  expect formula.steps.size == pieces.count(piece => piece is :plus | :times)
  expect calculation.leading_to(formula.answer, formula.steps).steps == formula.steps
}

// The text with each form that its refusal offers, in place of the words that the refusal quotes.
fn as_advised(text: Str) -> List<Text> {
  (reason, some(advice)) = complaint(text).cut_text(": ") else return []
  quoted = reason.split('"').list()[1]
  advice.trim_prefix("write ").split_text(", or ").map(form => text.replace(quoted, form))
}

fn answer_to(text: Str) -> Text {
  formula = parsed(text) catch Mistake(_) { return "refused" }
  rows = calculation.work_out_exactly(formula.steps) catch _ { return "refused" }
  "{formula.answer.value(rows)}"
}

// Every run of up to `size` words that a quantity may have, each word after a space.
fn endings(size: Int) -> List<Text> {
  var all: List<Text> = [""]
  if size == 0 { return all }
  for rest in endings(size - 1) {
    for word in ["I", "3", "milia", "semis", "sextulae", "scripula", "scripulum"] {
      all.push(" {word}{rest}")
    }
  }

  all
}

test "whatever a refusal offers can be read where it's offered" {
  set_time_limit(120s)
  before = each("", "II ", "II deunx ", "unciae ", "IV milia ")
  number = each("3/7", "3/1", "3/0", "IV milia III", "IV milia I")
  part = each("uncia", "unciae")
  for ending in endings(3) {
    advised = as_advised("X ÷ {before}{number} {part}{ending} + I")
    expect advised.filter(text => answer_to(text) == "refused") == []
  }
}

test "the form that's offered for a remainder has its value, whatever signs are around it" {
  (before, after) = (each(Operator.all).sign, each(Operator.all).sign)
  for (typed, meant) in [
    ("3/7 scripulum", "1/672"),
    ("2/3 unciae", "1/18"),
    ("1/2 unciae III", "1/8"),
    ("1 3/7 scripulum", "673/672"),
    ("III deunx scripula III 3/7 scripulum", "55/14"),
  ] {
    expect answer_to(as_advised("X {before} {typed} {after} V")[0])
      == answer_to("X {before} ({meant}) {after} V")
  }
}
