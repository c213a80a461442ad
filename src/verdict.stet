// Decides whether rounding explains an author's figure.
import ./calculation { Calculation, DivisionByZero, Row, reproduces, rounds_by }
import ./fraction { Fraction }
import ./rounding { Method, Rounding, Unit }
import ./search { rounding_count }

// Where a calculation starts from carried figures, the first two mean that the figure follows from
// them, and the third that it does not.
pub type Verdict =
  | exact(working: List<Row>)
  | explained(working: List<Row>)
  | not_explained
  | undecided(untried_from: Int)  // no sequence with fewer roundings than this gives the figure

// A verdict without its working, which may be long.
pub type VerdictKind = exact | explained | not_explained | undecided

pub fn Verdict.kind(self) -> VerdictKind {
  match self {
    :exact(_) => :exact
    :explained(_) => :explained
    :not_explained => :not_explained
    :undecided(_) => :undecided
  }
}

// Truncating and then rounding, for each unit in turn.
pub fn roundings_to(units: [Unit]) -> List<Rounding> {
  claim every rounding: Rounding { result.has(rounding) == units.has(rounding.unit) }

  var roundings = List<Rounding>()
  for unit in units {
    for method in Method.all { roundings.push(Rounding { method, unit }) }
  }

  roundings
}

fn at_every_step(rounding: Rounding, task: Calculation) -> List<Rounding?> {
  List<Rounding?>.filled(task.steps.size, rounding)
}

// The answer of an author who always rounds in the same way, or none if that divides by zero.
pub fn answer_by_habit(rounding: Rounding, task: Calculation) -> Fraction? {
  claim if result is some(answer) {
    any rows: List<Row> {
      reproduces(rows, task, answer) and rows.all(row => row.rounding == rounding)
    }
  } else {
    every rows: List<Row> {
      not (calculation.is_working_of(task.steps, rows)
        and rows.all(row => row.rounding == rounding))
    }
  }

  // The habit can give no other answer.
  claim every other: List<Row> {
    every figure: Fraction {
      if reproduces(other, task, figure) and other.all(row => row.rounding == rounding) {
        result == figure
      }
    }
  }

  rows = calculation.work_out(
    task.steps,
    at_every_step(rounding, task),
  ) catch DivisionByZero { .. } {
    return none
  }

  prove every other: List<Row> {
    if calculation.is_working_of(task.steps, other) and other.all(row => row.rounding == rounding) {
      every at in 0..rows.size { rows[at].kept == other[at].kept }
    }
  } by {
    calculation.workings_agree(task.steps, rows, other, rows.size)
  }

  task.answer.value(rows)
}

// Returns the working, if these roundings lead to the figure.
fn replay(roundings: [Rounding?], task: Calculation, figure: Fraction) -> List<Row>? {
  claim if result is some(rows) {
    reproduces(rows, task, figure)
      and rounds_by(rows, roundings)
      and rounding_count(rows) <= search.choice_count(roundings)
  } else {
    every rows: List<Row> {
      not (reproduces(rows, task, figure) and rounds_by(rows, roundings))
    }
  }

  rows = calculation.work_out(task.steps, roundings) catch DivisionByZero { .. } { return none }
  prove every other: List<Row> {
    if reproduces(other, task, figure) and rounds_by(other, roundings) {
      reproduces(rows, task, figure)
    }
  } by {
    calculation.workings_agree(task.steps, rows, other, rows.size)
  }

  if task.answer.value(rows) == figure { rows } else { none }
}

// Whether the rows reproduce the figure, and each one is kept, or else truncated or rounded to one
// of the units.
pub spec fn explains(rows: [Row], task: Calculation, figure: Fraction, units: [Unit]) -> Bool {
  reproduces(rows, task, figure) and every row in rows {
    if row.rounding is some(rounding) { units.has(rounding.unit) }
  }
}

spec fn is_habit(rows: [Row]) -> Bool {
  every row in rows { row.rounding == rows[0].rounding }
}

pub fn judge(task: Calculation, figure: Fraction, units: [Unit], work_limit: Int) -> Verdict {
  // A figure is called exact just when the calculation gives it without any rounding.
  claim (result is :exact(_)) == any rows: List<Row> {
    reproduces(rows, task, figure) and rows.all(row => row.rounding is none)
  }

  claim if result is :exact(working) | :explained(working) {
    explains(working, task, figure, units)
  }

  // The explanation has the fewest roundings, unless it rounds in the same way at every step.
  claim if result is :explained(working) and not is_habit(working) {
    every rows: List<Row> {
      if explains(rows, task, figure, units) { rounding_count(rows) >= rounding_count(working) }
    }
  }

  // A figure is called not explained only if there is no explanation.
  claim if result is :not_explained {
    every rows: List<Row> { not explains(rows, task, figure, units) }
  }

  claim if result is :undecided(untried_from) {
    every rows: List<Row> {
      if explains(rows, task, figure, units) { rounding_count(rows) >= untried_from }
    }
  }

  unrounded = List<Rounding?>.filled(task.steps.size, none)
  if replay(unrounded, task, figure) is some(working) { return :exact(working) }

  allowed = roundings_to(units)
  match search.find(task, figure, allowed, work_limit) {
    :found(roundings) => :explained(
      replay(roundings, task, figure) else panic("the search's roundings give the figure")
    )
    :impossible => :not_explained
    :stopped(untried_from) => {
      // A steady habit is the likeliest explanation that a search of a long calculation can't
      // reach.
      for rounding in allowed {
        if replay(at_every_step(rounding, task), task, figure) is some(working) {
          return :explained(working)
        }
      }

      :undecided(untried_from)
    }
  }
}

// However an author works through a whole worksheet, rounding to its units, the figure that results
// is never called not explained. If nothing was rounded, it's the only figure that's called exact.
pub proof fn is_fair_to_author(
  whole: Calculation,
  task: Calculation,
  rows: [Row],
  figure: Fraction,
  other: Fraction,
  units: [Unit],
  work_limit: Int,
) {
  require calculation.is_numbered(whole.steps, 0), explains(rows, whole, figure, units)

  require task.is_picked_from(whole.answer, whole.steps, :given_quantities)
  claim if judge(task, figure, units, work_limit) returns verdict { verdict is not :not_explained }
  claim if rows.all(row => row.rounding is none)
      and judge(task, other, units, work_limit) returns verdict {
    (verdict is :exact(_)) == (other == figure)
  }

  calculation.picking_keeps_working(task, whole, rows, figure)
  picked = task.rows_from(rows)
  if rows.all(row => row.rounding is none) {
    prove every exact: List<Row> {
      if reproduces(exact, task, other) and exact.all(row => row.rounding is none) {
        other == figure
      }
    } by {
      calculation.workings_agree(task.steps, picked, exact, picked.size)
    }
  }
}
