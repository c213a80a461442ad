// Finds out all that a handout says about one of the author's figures.
import ./calculation { Calculation, DivisionByZero }
import ./fraction { Fraction }
import ./rounding { Rounding }
import ./verdict { Verdict, answer_by_habit, judge, roundings_to }
import ./worksheet { Figure, Worksheet }

// What comes of one rounding at every step. `answer` is none if that divides by zero.
pub data Comparison { rounding: Rounding, answer: Fraction? }

// A figure, judged from the given quantities. `comparisons` is empty if there's nothing to compare,
// since the figure is the exact result or has no step to round.
pub type Judgment {
  pub readonly task: Calculation,
  pub readonly comparisons: List<Comparison>,
  pub readonly verdict: Verdict,
}

// `work_limit` is how many operations the search may spend.
pub fn of(figure: Figure, sheet: Worksheet, work_limit: Int) -> Judgment {
  // The verdict is on this figure, by the worksheet's own calculation and units.
  claim result.task.is_picked_from(figure.answer, sheet.steps, :given_quantities)
  claim judge(result.task, figure.value, sheet.units, work_limit) returned result.verdict
  claim every row in result.comparisons { row.answer == answer_by_habit(row.rounding, result.task) }

  task = sheet.leading_to(figure, :given_quantities)
  exact = figure.answer.value(sheet.rows)
  compared = if figure.value == exact or task.steps.is_empty() {
    []
  } else {
    roundings_to(sheet.units)
  }

  comparisons =
    compared.map(rounding => Comparison { rounding, answer: answer_by_habit(rounding, task) })
  verdict = judge(task, figure.value, sheet.units, work_limit)
  Judgment { task, comparisons, verdict }
}

// A figure, judged from the earlier figures whose numbers are in `carried`. `unrounded` is what
// they lead to, or none if that divides by zero.
pub type Following {
  pub readonly task: Calculation,
  pub readonly carried: List<Int>,
  pub readonly unrounded: Fraction?,
  pub readonly verdict: Verdict,
}

// Returns none if the figure carries no others.
pub fn follow(figure: Figure, sheet: Worksheet, work_limit: Int) -> Following? {
  // The verdict is on this figure, by its remaining steps, with the same units and all the effort.
  claim if result is some(found) {
    found.task.is_picked_from(figure.answer, sheet.steps, :stated_figures)
      and found.carried == found.task.carried()
      and judge(found.task, figure.value, sheet.units, work_limit) returned found.verdict
  }

  task = sheet.leading_to(figure, :stated_figures)
  carried = task.carried()
  if carried.is_empty() { return none }

  unrounded = unrounded_answer(task)
  verdict = judge(task, figure.value, sheet.units, work_limit)
  Following { task, carried, unrounded, verdict }
}

fn unrounded_answer(task: Calculation) -> Fraction? {
  rows = calculation.work_out_exactly(task.steps) catch DivisionByZero { .. } { return none }
  task.answer.value(rows)
}
