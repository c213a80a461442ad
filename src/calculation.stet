// A calculation as a list of steps, and the working that results from carrying them out.
import ./fraction { Fraction }
import ./operator { Operator }
import ./rounding { Rounding }

part proofs/calculation

pub type Origin =
  | given(Fraction)
  | step(Size)  // the position of an earlier step in the same list

// An author's figure for a name.
pub data Stated { figure_number: Int, amount: Fraction }

// `stated` is set if the operand was written as a name that has a figure. It's shared, since a name
// may be used many times. The operand's value always comes from `origin`.
pub data Operand { origin: Origin, stated: Frozen<Stated>? = none }

pub fn Operand.given(take value: Fraction) -> Operand { Operand { origin: :given(value) } }
pub fn Operand.of_step(at: Size) -> Operand { Operand { origin: :step(at) } }

// `number` is the step's label in the handout.
pub data Step { number: Int, left: Operand, operator: Operator, right: Operand }

// One step, worked out. Later steps use `kept`, which is `exact` after any rounding.
pub data Row {
  number: Int,
  left: Fraction,
  operator: Operator,
  right: Fraction,
  exact: Fraction,
  rounding: Rounding?,
  kept: Fraction,
}

pub data DivisionByZero { step_number: Int }

pub fn Operand.value(self, rows: [Row]) -> read Fraction {
  match @origin {
    :given(value) => value
    :step(at) => rows[at].kept
  }
}

// Whether the operand has this value, once the first `done` rows have been worked out.
pub spec fn Operand.stands_for(self, value: Fraction, rows: [Row], done: Int) -> Bool {
  match @origin {
    :given(given) => value == given
    :step(at) => at < done and at < rows.size and value == rows[at].kept
  }
}

// Whether a reader who checks the row by hand would find nothing wrong with it.
spec fn Row.is_right(self) -> Bool {
  @operator.gives(@left, @right, @exact)
    and if @rounding is some(rounding) { rounding.turns(@exact, @kept) } else { @kept == @exact }
}

pub spec fn carries_out(step: Step, rows: [Row], at: Int) -> Bool {
  0 <= at < rows.size
    and rows[at].number == step.number
    and rows[at].operator == step.operator
    and step.left.stands_for(rows[at].left, rows, at)
    and step.right.stands_for(rows[at].right, rows, at)
    and rows[at].is_right()
}

// Whether each row carries out its step correctly, using what the earlier rows kept.
pub spec fn is_working_of(steps: [Step], rows: [Row]) -> Bool {
  rows.size == steps.size and every at in 0..steps.size { carries_out(steps[at], rows, at) }
}

pub spec fn rounds_by(rows: [Row], roundings: [Rounding?]) -> Bool {
  rows.size <= roundings.size and every at in 0..rows.size { rows[at].rounding == roundings[at] }
}

// Carries out the steps, each followed by its rounding, if it has one.
pub fn work_out(steps: [Step], roundings: [Rounding?]) -> List<Row> {
  require roundings.size == steps.size
  claim if succeeds {
    is_working_of(steps, result) and rounds_by(result, roundings)
  }

  // It fails only if there is no such working.
  claim if fails {
    every other: List<Row> {
      not (is_working_of(steps, other) and rounds_by(other, roundings))
    }
  }

  var rows = List<Row>()
  for at, Step { number, operator, .. } in steps {
    invariant rows.size == at and rounds_by(rows, roundings)

    // A row refers only to earlier ones, so adding another leaves it right.
    invariant every done in 0..at { carries_out(steps[done], rows, done) }

    left = steps[at].left.value(rows)
    right = steps[at].right.value(rows)
    exact = operator.apply(left, right) else {
      prove every other: List<Row> {
        not (is_working_of(steps, other) and rounds_by(other, roundings))
      } by {
        workings_agree(steps, rows, other, at)
      }

      fail DivisionByZero { step_number: number }
    }

    kept = if roundings[at] is some(rounding) { rounding.apply(exact) } else { exact }
    rows.push(Row { number, left, operator, right, exact, rounding: roundings[at], kept })
  }

  rows
}

pub fn work_out_exactly(steps: [Step]) -> List<Row> {
  claim if succeeds {
    is_working_of(steps, result)
      and result.all(row => row.rounding is none and row.kept == row.exact)
  }

  work_out(steps, List<Rounding?>.filled(steps.size, none))
}

// Where a calculation starts from. An author's figures are either ignored, or else carried in place
// of the steps behind them.
pub type Basis = given_quantities | stated_figures

// The steps that lead to one answer. An operand has `stated` only if that figure is carried.
pub data Calculation { steps: List<Step>, answer: Operand }

spec fn Operand.carries(self, figure_number: Int) -> Bool {
  @stated is some(figure) and figure.figure_number == figure_number
}

// The numbers of the figures that it carries, in order and once each.
pub fn Calculation.carried(self) -> List<Int> {
  claim every number: Int {
    result.has(number)
      == (@answer.carries(number)
        or any step in @steps { step.left.carries(number) or step.right.carries(number) })
  }

  var numbers = Set<Int>()
  if @answer.stated is some(figure) { numbers.add(figure.figure_number) }
  for step in @steps {
    if step.left.stated is some(figure) { numbers.add(figure.figure_number) }
    if step.right.stated is some(figure) { numbers.add(figure.figure_number) }
  }

  numbers.keys().sorted()
}

// Whether the rows are a correct working of the calculation, and end in the figure.
pub spec fn reproduces(rows: [Row], task: Calculation, figure: Fraction) -> Bool {
  is_working_of(task.steps, rows) and task.answer.stands_for(figure, rows, rows.size)
}

// Whether the steps count on from `earlier` others, as a worksheet's do from none.
pub spec fn is_numbered(steps: [Step], earlier: Int) -> Bool {
  every at in 0..steps.size { steps[at].number == earlier + at + 1 }
}

// Whether this operand of the picked steps is the figure that's carried for a worksheet's
// `original`, or else is the same quantity, or the result of the step with the same number.
spec fn Operand.matches(self, original: Operand, picked: [Step], basis: Basis) -> Bool {
  if basis is :stated_figures and original.stated is some(figure) {
    return @origin == :given(figure.amount) and @stated == original.stated
  }

  @stated is none and match original.origin {
    :given(_) => @origin == original.origin
    :step(was) => @origin is :step(at) and at < picked.size and picked[at].number == was + 1
  }
}

spec fn Step.is_from(self, steps: [Step], picked: [Step], basis: Basis) -> Bool {
  steps.get(@number - 1) is some(original)
    and @operator == original.operator
    and @left.matches(original.left, picked, basis)
    and @right.matches(original.right, picked, basis)
}

// Whether this is the worksheet's own calculation of `answer`, with each step once and in order.
pub spec fn Calculation.is_picked_from(self, answer: Operand, steps: [Step], basis: Basis) -> Bool {
  @answer.matches(answer, @steps, basis)
    and (every step in @steps { step.is_from(steps, @steps, basis) })
    and every later in 0..@steps.size {
      every at in 0..later { @steps[at].number < @steps[later].number }
    }
}

// The position of the step that has to be worked out for this operand, if there is one.
pub fn Operand.needed_step(self, basis: Basis) -> Size? {
  if basis is :stated_figures and @stated is not none { return none }
  if @origin is :step(at) { at } else { none }
}

// Picks out the steps that `answer` depends on. They keep their numbers.
pub fn leading_to(answer: Operand, steps: [Step], basis: Basis) -> Calculation {
  proved require is_numbered(steps, 0)
  claim result.is_picked_from(answer, steps, basis)

  var needed = Set<Size>(), pending: List<Size?> = [answer.needed_step(basis)]
  while pending.pop() is some(position) {
    if position is some(at) and needed.add(at) {
      pending.extend([steps[at].left.needed_step(basis), steps[at].right.needed_step(basis)])
    }
  }

  var picked = List<Step>(), new_positions = Map<Size, Size>()
  positions = needed.keys().sorted()
  for done, at in positions {
    invariant picked.size == done
    invariant every index in 0..done { picked[index].number == positions[index] + 1 }
    invariant every was, now in new_positions { now < done and picked[now].number == was + 1 }
    invariant every index in 0..done { picked[index].is_from(steps, picked, basis) }

    step = steps[at]
    new_positions[at] = picked.size
    picked.push(Step {
      ..step,
      left: step.left.picked(new_positions, basis),
      right: step.right.picked(new_positions, basis),
    })
  }

  Calculation { steps: picked, answer: answer.picked(new_positions, basis) }
}

fn Operand.picked(self, new_positions: Map<Size, Size>, basis: Basis) -> Operand {
  if basis is :stated_figures and @stated is some(figure) {
    return Operand { origin: :given(figure.amount), stated: @stated }
  }

  match @origin {
    :given(value) => Operand.given(value)
    :step(at) => Operand.of_step(new_positions[at])
  }
}
