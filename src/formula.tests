import ./fraction { Fraction }

const latin = vocabulary.standard()

pub fn parsed(text: Str) -> Formula {
  var names = Map<Text, Operand>()
  names["side"] = Operand.given(Fraction.of(12))
  parse(tokens.of(text, latin, names), latin, names, 0)
}

pub fn working(text: Str) -> Text {
  rows = calculation.work_out_exactly(parsed(text).steps)
  rows.map(row => "{row.left} {row.operator.sign} {row.right} = {row.exact}").join("; ")
}

pub fn complaint(text: Str) -> Text {
  _ = parsed(text) catch Mistake(e) { return e.message }
  "accepted"
}

test "multiplying and dividing come first, and equals go from left to right" {
  expect working("I + II * III") == "2 × 3 = 6; 1 + 6 = 7"
  expect working("X - III - II") == "10 − 3 = 7; 7 − 2 = 5"
  expect working("side / IV * II - I") == "12 ÷ 4 = 3; 3 × 2 = 6; 6 − 1 = 5"
}

test "brackets come before everything else" {
  expect working("(I + II) * III") == "1 + 2 = 3; 3 × 3 = 9"
  expect working("X - ((III - II))") == "3 − 2 = 1; 10 − 1 = 9"
}

test "a quantity is one operand, and takes no step" {
  expect working("I quadrans * II semis") == "1 1/4 × 2 1/2 = 3 1/8"
  expect parsed("I quadrans") == Formula {
    quantities: [Quantity { text: "I quadrans", value: Fraction.of(5, 4) }],
    steps: [],
    answer: Operand.given(Fraction.of(5, 4)),
  }
}

test "a malformed formula is refused" {
  expect complaint(each("", "I +", "(")) == "expected a quantity or a name at the end"
  expect complaint(each("- I", "I * - I")) == "expected a quantity or a name before \"-\""
  expect complaint("II side") == "expected +, -, * or / before \"side\""
  expect complaint("side semis") == "expected +, -, * or / before \"semis\""
  expect complaint("II (I)") == "expected +, -, * or / before \"(\""
  expect complaint("(I + II") == "expected \")\" at the end"
  expect complaint("I + II)") == "a \")\" has no \"(\""
}

table Piece | text: Str {
  numeral   | "II"
  singular  | "semis"
  plural    | "unciae"
  thousands | "milia"
  known     | "side"
  plus      | "+"
  times     | "*"
  open      | "("
  close     | ")"
}

test "an accepted formula uses every word and every sign" (pieces: List<Piece>) {
  formula = parsed(pieces.map(piece => piece.text).join(" ")) catch Mistake(_) { return }
  in_quantities = pieces.filter(piece => piece is :numeral | :singular | :plural | :thousands)
  expect formula.quantities.map(given => given.text).join(" ")
    == in_quantities.map(piece => piece.text).join(" ")
  expect formula.steps.size == pieces.count(piece => piece is :plus | :times)
  expect calculation.leading_to(formula.answer, formula.steps, :given_quantities).steps
    == formula.steps
}
