import ./vocabulary
import ./worksheet

fn passage(text: Str) -> Passage {
  latin = vocabulary.standard()
  Passage.of(worksheet.parse(text, latin), latin)
}

// What a figure for the last line would carry, its remaining steps, and what they lead to.
fn carrying(text: Str) -> Text {
  whole = passage("{text}\nauthor: I")
  task = whole.leading_to(whole.figures[whole.figures.size - 1])
  answer = task.answer.value(calculation.work_out_exactly(task.steps))
  "figures {task.carried()}, steps {task.steps.map(step => step.number)}: {answer}"
}

test "figures are numbered in order, and all but a calculation's first are variants" {
  figures =
    passage("a = I\nnote: n\nauthor: I\nnote: n\nauthor: II\nb = I\na  *II # c\nauthor: V").figures
  expect figures.map(figure => (figure.number, figure.subject, figure.is_variant))
    == [(1, "a", false), (2, "a", true), (3, "a  *II", false)]
}

test "a main figure stands for its name, and the steps behind it drop out" {
  expect carrying("a = X / III\nauthor: V\nauthor: VI\na * II") == "figures [1], steps [2]: 10"
}

test "a variant doesn't carry its own main figure" {
  expect carrying("a = X / III\nauthor: V") == "figures [], steps [1]: 3 1/3"
}

test "a name without a figure is worked through" {
  expect carrying("a = X / III\nauthor: V\nb = a + I\nc = b\nc * II")
    == "figures [1], steps [2, 3]: 12"
  expect carrying("a = X / III\nauthor: V\nb = (a)\nb") == "figures [1], steps []: 5"
}

test "carrying stops at the nearest figure" {
  expect carrying("a = X / III\nauthor: V\nb = a + I\nauthor: VII\nb * II")
    == "figures [2], steps [3]: 14"
}

test "carrying goes by name" {
  expect carrying("a = X / III\nb = a\nauthor: V\na * II") == "figures [], steps [1, 2]: 6 2/3"
  expect carrying("a = X / III\nb = a\nauthor: V\na * b") == "figures [1], steps [1, 2]: 16 2/3"
  expect carrying("a = X / III\na\nauthor: V\na * II") == "figures [], steps [1, 2]: 6 2/3"
  expect carrying("a = X\nauthor: X\nX * II") == "figures [], steps [1]: 20"
}

test "each carried figure is listed once, in figure order" {
  expect carrying("a = I\nauthor: II\nb = I\nauthor: III\nb * b + a")
    == "figures [1, 2], steps [1, 2]: 11"
}
