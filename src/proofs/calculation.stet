part of calculation

// Two workings that round in the same way have the same values.
pub proof fn workings_agree(steps: [Step], rows: [Row], other: [Row], done: Int) {
  require 0 <= done <= steps.size, done <= rows.size, is_working_of(steps, other)
  require every at in 0..done { carries_out(steps[at], rows, at) }
  require every at in 0..done { rows[at].rounding == other[at].rounding }
  decreases done
  claim every at in 0..done { rows[at].kept == other[at].kept }

  if done > 0 {
    at = done - 1
    workings_agree(steps, rows, other, at)
    prove carries_out(steps[at], rows, at) and carries_out(steps[at], other, at)
    row = rows[at]
    prove row.left == other[at].left and row.right == other[at].right
    row.operator.has_one_answer(row.left, row.right, row.exact, other[at].exact)
    if row.rounding is some(how) { how.has_one_result(row.exact, row.kept, other[at].kept) }
  }
}
