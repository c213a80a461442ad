import ./fraction { Fraction }

fn parsed(text: Str) -> Formula {
  latin = vocabulary.standard()
  var names = Map<Text, Operand>()
  names["side"] = :given(Fraction.of(12))
  parse(tokens.identify(tokens.split(text), latin, names), latin, names, 0)
}

fn working(text: Str) -> Text {
  rows = calculation.work_out_exactly(parsed(text).steps)
  rows.map(row => "{row.left} {row.operator.sign} {row.right} = {row.exact}").join("; ")
}

fn complaint(text: Str) -> Text {
  _ = parsed(text) catch Mistake(e) { return e.message }
  "accepted"
}

test "multiplying and dividing come first, and equals go from left to right" {
  expect working("I + II * III") == "2 × 3 = 6; 1 + 6 = 7"
  expect working("X - III - II") == "10 − 3 = 7; 7 − 2 = 5"
  expect working("side / IV * II - I") == "12 ÷ 4 = 3; 3 × 2 = 6; 6 − 1 = 5"
}

test "brackets come before everything else" {
  expect working("(I + II) * III") == "1 + 2 = 3; 3 × 3 = 9"
  expect working("X - ((III - II))") == "3 − 2 = 1; 10 − 1 = 9"
}

test "a quantity is one operand, and takes no step" {
  expect working("I quadrans * II semis") == "1 1/4 × 2 1/2 = 3 1/8"
  expect parsed("I quadrans") == Formula {
    quantities: [Quantity { text: "I quadrans", value: Fraction.of(5, 4) }],
    steps: [],
    answer: :given(Fraction.of(5, 4)),
  }
}

test "a malformed formula is refused" {
  expect complaint(each("", "I +", "(")) == "expected a quantity or a name at the end"
  expect complaint(each("- I", "I * - I")) == "expected a quantity or a name before \"-\""
  expect complaint("II side") == "expected +, -, * or / before \"side\""
  expect complaint("side semis") == "expected +, -, * or / before \"semis\""
  expect complaint("II (I)") == "expected +, -, * or / before \"(\""
  expect complaint("(I + II") == "expected \")\" at the end"
  expect complaint("I + II)") == "a \")\" has no \"(\""
}

test "a fraction in digits is refused before a fraction word, whatever is around it" {
  before = each("", "I + ", "(", "X / ", "1 ", "1/672 (")
  expect complaint("{before}3{each("/", " / ", "\t/")}7  scripulum{each("", " * II", ")")}")
    == `"3/7 scripulum" has two readings: write 3/7 * scripulum, or 3 / (7 scripulum)`
}

test "the two readings that are offered cover the whole quantity" {
  for parts in ["S", "unciae III", "semis Uncia"] {
    expect complaint("1/2 {parts} + I")
      == "\"1/2 {parts}\" has two readings: write 1/2 * {parts}, or 1 / (2 {parts})"
    expect complaint(each("1/2 * {parts}", "1 / (2 {parts})")) == "accepted"
  }
}

test "any other division by a quantity is read" {
  expect working("3/7 * scripulum") == "3 ÷ 7 = 3/7; 3/7 × 1/288 = 1/672"
  for text in [
    "3 / (7 scripulum)", "3 ÷ 7 scripulum", "III/7 scripulum", "3/VII scripulum", "(3)/7 scripulum",
  ] {
    expect working(text) == "3 ÷ 7 1/288 = 864/2017"
  }

  expect working("X / VII uncia") == "10 ÷ 7 1/12 = 1 7/17"
  expect working("nihil/7 uncia") == "0 ÷ 7 1/12 = 0"
  expect working("1/3 milia unciae") == "1 ÷ 250 = 1/250"
}

table Piece | text: Str {
  numeral   | "II"
  singular  | "semis"
  plural    | "unciae"
  thousands | "milia"
  known     | "side"
  plus      | "+"
  times     | "*"
  open      | "("
  close     | ")"
}

test "an accepted formula uses every word and every sign" (pieces: List<Piece>) {
  formula = parsed(pieces.map(piece => piece.text).join(" ")) catch Mistake(_) { return }
  in_quantities = pieces.filter(piece => piece is :numeral | :singular | :plural | :thousands)
  expect formula.quantities.map(given => given.text).join(" ")
    == in_quantities.map(piece => piece.text).join(" ")
  expect formula.steps.size == pieces.count(piece => piece is :plus | :times)
  expect calculation.leading_to(formula.answer, formula.steps).steps == formula.steps
}
