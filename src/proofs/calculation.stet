part of calculation

// Two workings that round in the same way have the same values.
pub proof fn workings_agree(steps: [Step], rows: [Row], other: [Row], done: Int) {
  require 0 <= done <= steps.size, done <= rows.size, is_working_of(steps, other)
  require every at in 0..done { carries_out(steps[at], rows, at) }
  require every at in 0..done { rows[at].rounding == other[at].rounding }
  decreases done
  claim every at in 0..done { rows[at].kept == other[at].kept }

  if done > 0 {
    at = done - 1
    workings_agree(steps, rows, other, at)
    row = rows[at]
    row.operator.has_one_answer(row.left, row.right, row.exact, other[at].exact)
    if row.rounding is some(how) { how.has_one_result(row.exact, row.kept, other[at].kept) }
  }
}

// The rows of a worksheet's working that belong to the picked steps.
pub spec fn Calculation.rows_from(self, rows: [Row]) -> [Row] {
  require every step in @steps { 1 <= step.number <= rows.size }

  @steps.map(step => rows[step.number - 1])
}

// However a whole worksheet is worked, the picked steps can be worked in that way to the same
// answer.
pub proof fn picking_keeps_working(
  task: Calculation,
  whole: Calculation,
  rows: [Row],
  figure: Fraction,
) {
  require is_numbered(whole.steps, 0),
    task.is_picked_from(whole.answer, whole.steps, :given_quantities)
  require reproduces(rows, whole, figure)
  claim reproduces(task.rows_from(rows), task, figure)
}
