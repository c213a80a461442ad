// Lays out the working of a worksheet as plain text.
import printf
import unicode
import ./calculation { Operand, Row }
import ./formula { Formula }
import ./fraction { Fraction }
import ./naming
import ./quantity { Quantity }
import ./vocabulary { Vocabulary }
import ./worksheet { Worksheet }

const label_width = 9

type Page { sheet: read Worksheet, vocabulary: read Vocabulary, text: Text = "" }

fn Page.line(edit self, text: Str) {
  @text.add("{printf.replace_control_chars(text.replace("\t", " "))}\n")
}

fn Page.gap(edit self) {
  if not @text.is_empty() { @line("") }
}

fn Page.labeled(edit self, label: Str, text: Str) { @line("  {label.pad_end(label_width)} {text}") }

fn Page.roman(self, value: Fraction) -> Text { naming.write(value, @vocabulary) }

// Brackets keep a minus sign from being taken for the operation.
fn operand_text(value: Fraction) -> Text {
  if value.is_negative() { "({value})" } else { "{value}" }
}

fn Page.add_step(edit self, row: Row) {
  @labeled(
    "Step {row.number}",
    "{operand_text(row.left)} {row.operator.sign} {operand_text(row.right)} = {row.exact}",
  )
}

fn Page.add_formula(edit self, heading: Str, formula: Formula) {
  @gap()
  @line(heading)
  for given in formula.quantities {
    if given.text != "{given.value}" { @labeled("Given", "{given.text} = {given.value}") }
  }

  for step in formula.steps {
    row = @sheet.rows[step.number - 1]
    @add_step(row)
    if formula.answer != :step(step.number - 1) { @labeled("", @roman(row.exact)) }
  }

  @labeled("Exactly", @roman(formula.answer.value(@sheet.rows)))
}

// Says how far a value is from another, as in "1/672 (3/7 scripulum) below".
fn Page.distance(self, value: Fraction, from: Fraction) -> Text {
  difference = value.sub(from)
  side = if difference.is_negative() { "below" } else { "above" }
  "{@amount(difference)} {side}"
}

fn Page.amount(self, difference: Fraction) -> Text {
  "{difference.abs()} ({naming.write_amount(difference, @vocabulary)})"
}

fn Page.add_figure(edit self, figure: Quantity, answer: Operand) {
  @gap()
  @labeled("Author", "{figure.text} = {figure.value}")
  exact = answer.value(@sheet.rows)
  if figure.value == exact { return @labeled("Verdict", "Exact: nothing was dropped.") }
  @labeled("", "{@distance(figure.value, exact)} the exact result")
}

pub fn write(sheet: Worksheet, vocabulary: Vocabulary) -> Text {
  var page = Page { sheet, vocabulary }
  if sheet.title is some(title) {
    page.line(title)
    page.line("=".repeat(unicode.display_width(title)))
  }

  for at, item in sheet.items {
    match item {
      :note(note) => {
        if at == 0 or sheet.items[at - 1] is not :note(_) { page.gap() }
        page.line(note)
      }
      :formula(heading, formula) => page.add_formula(heading, formula)
      :figure(figure, answer) => page.add_figure(figure, answer)
    }
  }

  page.text
}
