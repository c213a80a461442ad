import ./rounding { Unit }

fn given(n: Int) -> Operand { Operand.given(Fraction.of(n)) }

// Takes a seventh of ten, adds two and three on the side, and then multiplies the seventh back.
fn sevenths() -> List<Step> {
  [
    Step { number: 1, left: given(10), operator: :divided_by, right: given(7) },
    Step { number: 2, left: given(2), operator: :plus, right: given(3) },
    Step { number: 3, left: Operand.of_step(0), operator: :times, right: given(7) },
  ]
}

fn truncate_to_whole() -> Rounding {
  Rounding { method: :truncate, unit: Unit.of("I", Fraction.of(1)) else panic("one is positive") }
}

test "exact working loses nothing" {
  expect work_out_exactly(sevenths()).map(row => "{row.kept}") == ["1 3/7", "5", "10"]
}

test "later steps use what a rounding kept" {
  rows = work_out(sevenths(), [truncate_to_whole(), none, none])
  expect rows.map(row => "{row.exact} -> {row.kept}") == ["1 3/7 -> 1", "5 -> 5", "7 -> 7"]
}

test "a division by zero names its step, even if a rounding caused it" {
  steps = [
    Step { number: 4, left: given(1), operator: :divided_by, right: given(2) },
    Step { number: 5, left: given(1), operator: :divided_by, right: Operand.of_step(0) },
  ]
  expect work_out_exactly(steps)[1].kept == Fraction.of(2)
  expect work_out(steps, [truncate_to_whole(), none]) fails DivisionByZero { step_number: 5 }
}

test "an answer's calculation has only the steps that lead to it" {
  picked = leading_to(Operand.of_step(2), sevenths(), :given_quantities)
  expect picked.steps.map(step => step.number) == [1, 3]
  expect picked.answer.value(work_out_exactly(picked.steps)) == Fraction.of(10)
  expect leading_to(Operand.of_step(1), sevenths(), :given_quantities)
    == Calculation { steps: [sevenths()[1]], answer: Operand.of_step(0) }
  expect leading_to(given(4), sevenths(), :given_quantities)
    == Calculation { steps: [], answer: given(4) }
}

test "a stated figure replaces the steps behind it, or is ignored" {
  var steps = sevenths()
  steps[2].left.stated = Frozen.of(Stated { figure_number: 4, amount: Fraction.of(2) })
  expect leading_to(Operand.of_step(2), steps, :given_quantities)
    == leading_to(Operand.of_step(2), sevenths(), :given_quantities)

  remaining = leading_to(Operand.of_step(2), steps, :stated_figures)
  expect remaining.carried() == [4]
  expect work_out_exactly(remaining.steps).map(row => "{row.number}: {row.kept}") == ["3: 14"]
}
