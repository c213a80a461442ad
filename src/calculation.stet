// A calculation as a list of steps, and the working that results from carrying them out.
import ./fraction { Fraction }
import ./operator { Operator }
import ./rounding { Rounding }

part proofs/calculation

pub type Operand =
  | given(Fraction)
  | carried(Fraction, figure_number: Int)  // an author's figure, which stands for a name
  | step(Size)                             // the position of an earlier step in the same list

// `number` is the step's label in the handout.
pub data Step { number: Int, left: Operand, operator: Operator, right: Operand }

// One step, worked out. Later steps use `kept`, which is `exact` after any rounding.
pub data Row {
  number: Int,
  left: Fraction,
  operator: Operator,
  right: Fraction,
  exact: Fraction,
  rounding: Rounding?,
  kept: Fraction,
}

pub data DivisionByZero { step_number: Int }

pub fn Operand.value(self, rows: [Row]) -> Fraction {
  match self {
    :given(value) | :carried(value, _) => value
    :step(at) => rows[at].kept
  }
}

// Whether the operand has this value, once the first `done` rows have been worked out.
pub spec fn Operand.stands_for(self, value: Fraction, rows: [Row], done: Int) -> Bool {
  match self {
    :given(given) | :carried(given, _) => value == given
    :step(at) => at < done and at < rows.size and value == rows[at].kept
  }
}

// Whether a reader who checks the row by hand would find nothing wrong with it.
spec fn Row.is_right(self) -> Bool {
  @operator.gives(@left, @right, @exact)
    and if @rounding is some(rounding) { rounding.turns(@exact, @kept) } else { @kept == @exact }
}

pub spec fn carries_out(step: Step, rows: [Row], at: Int) -> Bool {
  0 <= at < rows.size
    and rows[at].number == step.number
    and rows[at].operator == step.operator
    and step.left.stands_for(rows[at].left, rows, at)
    and step.right.stands_for(rows[at].right, rows, at)
    and rows[at].is_right()
}

// Whether each row carries out its step correctly, using what the earlier rows kept.
pub spec fn is_working_of(steps: [Step], rows: [Row]) -> Bool {
  rows.size == steps.size and every at in 0..steps.size { carries_out(steps[at], rows, at) }
}

pub spec fn rounds_by(rows: [Row], roundings: [Rounding?]) -> Bool {
  rows.size <= roundings.size and every at in 0..rows.size { rows[at].rounding == roundings[at] }
}

// Carries out the steps, each followed by its rounding, if it has one.
pub fn work_out(steps: [Step], roundings: [Rounding?]) -> List<Row> {
  require roundings.size == steps.size
  claim if succeeds {
    is_working_of(steps, result) and rounds_by(result, roundings)
  }

  // It fails only if there is no such working.
  claim if fails {
    every other: List<Row> {
      not (is_working_of(steps, other) and rounds_by(other, roundings))
    }
  }

  var rows = List<Row>()
  for at, Step { number, operator, .. } in steps {
    invariant rows.size == at and rounds_by(rows, roundings)

    // A row refers only to earlier ones, so adding another leaves it right.
    invariant every done in 0..at { carries_out(steps[done], rows, done) }

    left = steps[at].left.value(rows)
    right = steps[at].right.value(rows)
    exact = operator.apply(left, right) else {
      prove every other: List<Row> {
        not (is_working_of(steps, other) and rounds_by(other, roundings))
      } by {
        workings_agree(steps, rows, other, at)
      }

      fail DivisionByZero { step_number: number }
    }

    kept = if roundings[at] is some(rounding) { rounding.apply(exact) } else { exact }
    rows.push(Row { number, left, operator, right, exact, rounding: roundings[at], kept })
  }

  rows
}

pub fn work_out_exactly(steps: [Step]) -> List<Row> {
  claim if succeeds {
    is_working_of(steps, result)
      and result.all(row => row.rounding is none and row.kept == row.exact)
  }

  work_out(steps, List<Rounding?>.filled(steps.size, none))
}

// The steps that lead to one answer.
pub data Calculation { steps: List<Step>, answer: Operand }

spec fn Operand.carries(self, figure_number: Int) -> Bool {
  self is :carried(_, number) and number == figure_number
}

// The numbers of the figures that it carries, in order and once each.
pub fn Calculation.carried(self) -> List<Int> {
  claim every number: Int {
    result.has(number)
      == (@answer.carries(number)
        or any step in @steps { step.left.carries(number) or step.right.carries(number) })
  }

  var numbers = Set<Int>()
  if @answer is :carried(_, number) { numbers.add(number) }
  for step in @steps {
    if step.left is :carried(_, number) { numbers.add(number) }
    if step.right is :carried(_, number) { numbers.add(number) }
  }

  numbers.keys().sorted()
}

// Whether the rows are a correct working of the calculation, and end in the figure.
pub spec fn reproduces(rows: [Row], task: Calculation, figure: Fraction) -> Bool {
  is_working_of(task.steps, rows) and task.answer.stands_for(figure, rows, rows.size)
}

// Whether the steps count on from `earlier` others, as a worksheet's do from none.
pub spec fn is_numbered(steps: [Step], earlier: Int) -> Bool {
  every at in 0..steps.size { steps[at].number == earlier + at + 1 }
}

// Whether this operand of the picked steps is the same quantity as a worksheet's `original`, or the
// result of the step with the same number.
spec fn Operand.matches(self, original: Operand, picked: [Step]) -> Bool {
  match original {
    :given(_) | :carried(_, _) => self == original
    :step(was) => self is :step(at) and at < picked.size and picked[at].number == was + 1
  }
}

spec fn Step.is_from(self, steps: [Step], picked: [Step]) -> Bool {
  steps.get(@number - 1) is some(original)
    and @operator == original.operator
    and @left.matches(original.left, picked)
    and @right.matches(original.right, picked)
}

// Whether this is the worksheet's own calculation of `answer`, with each step once and in order.
pub spec fn Calculation.is_picked_from(self, answer: Operand, steps: [Step]) -> Bool {
  @answer.matches(answer, @steps)
    and (every step in @steps { step.is_from(steps, @steps) })
    and every later in 0..@steps.size {
      every at in 0..later { @steps[at].number < @steps[later].number }
    }
}

// Picks out the steps that `answer` depends on. They keep their numbers.
pub fn leading_to(answer: Operand, steps: [Step]) -> Calculation {
  proved require is_numbered(steps, 0)
  claim result.is_picked_from(answer, steps)

  var needed = Set<Size>(), pending: List<Operand> = [answer]
  while pending.pop() is some(operand) {
    if operand is :step(at) and needed.add(at) { pending.extend([steps[at].left, steps[at].right]) }
  }

  var picked = List<Step>(), new_positions = Map<Size, Size>()
  positions = needed.keys().sorted()
  for done, at in positions {
    invariant picked.size == done
    invariant every index in 0..done { picked[index].number == positions[index] + 1 }
    invariant every was, now in new_positions { now < done and picked[now].number == was + 1 }
    invariant every index in 0..done { picked[index].is_from(steps, picked) }

    step = steps[at]
    new_positions[at] = picked.size
    picked.push(Step {
      ..step,
      left: step.left.moved(new_positions),
      right: step.right.moved(new_positions),
    })
  }

  Calculation { steps: picked, answer: answer.moved(new_positions) }
}

fn Operand.moved(self, new_positions: Map<Size, Size>) -> Operand {
  if self is :step(at) { :step(new_positions[at]) } else { self }
}
