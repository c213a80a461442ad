// Lays out the working of a worksheet as plain text.
import printf
import unicode
import ./calculation { Calculation, DivisionByZero, Operand, Row }
import ./formula { Formula }
import ./fraction { Fraction }
import ./habits
import ./naming
import ./rounding { Rounding }
import ./summary { Carrying, Finding }
import ./verdict { VerdictKind }
import ./wording { Wording }
import ./worksheet { Figure, Worksheet }

const label_width = 9

type Page { sheet: read Worksheet, wording: read Wording, work_limit: Int, text: Text = "" }

fn Page.line(edit self, text: Str) {
  @text.add("{printf.replace_control_chars(text.replace("\t", " "))}\n")
}

fn Page.gap(edit self) {
  if not @text.is_empty() { @line("") }
}

fn Page.labeled(edit self, label: Str, text: Str) { @line("  {label.pad_end(label_width)} {text}") }

fn Page.roman(self, value: Fraction) -> Text { naming.write(value, @wording) }

// Brackets keep a minus sign from being taken for the operation.
fn operand_text(value: Fraction) -> Text {
  if value.is_negative() { "({value})" } else { "{value}" }
}

fn Page.add_step(edit self, row: Row) {
  @labeled(
    "Step {row.number}",
    "{operand_text(row.left)} {row.operator.sign} {operand_text(row.right)} = {row.exact}",
  )
}

fn Page.add_formula(edit self, name: Text?, text: Str, formula: Formula) {
  @gap()
  @line(if name is some(named) { "{named} = {text}" } else { text })
  for given in formula.quantities {
    if given.text != "{given.value}" { @labeled("Given", "{given.text} = {given.value}") }
  }

  for step in formula.steps {
    row = @sheet.rows[step.number - 1]
    @add_step(row)
    if formula.answer.origin != :step(step.number - 1) { @labeled("", @roman(row.exact)) }
  }

  @labeled("Exactly", @roman(formula.answer.value(@sheet.rows)))
}

fn side(value: Fraction, other: Fraction) -> Str {
  if value.sub(other).is_negative() { "below" } else { "above" }
}

// Gives the size of a difference both ways, as in "1/672 (3/7 scripulum)".
fn Page.amount(self, difference: Fraction) -> Text {
  "{difference.abs()} ({naming.write_amount(difference, @wording)})"
}

fn describe(rounding: Rounding) -> Text {
  unit = if rounding.unit.size == Fraction.of(1) { "whole number" } else { rounding.unit.name }
  "{rounding.method} to {unit}"
}

// A table of what comes of truncating, or of rounding, at every step.
fn Page.add_habits(edit self, task: Calculation, figure: Fraction) {
  var rows: List<List<Text>> = [["At every step", "The author is", "Result"]]
  for rounding in verdict.roundings_to(@sheet.units) {
    rows.push(match verdict.answer_by_habit(rounding, task) {
      none => [describe(rounding), "", "a division by zero"]
      some(answer) if answer == figure => [describe(rounding), "the same", @roman(answer)]
      some(answer) => [
        describe(rounding),
        "{figure.sub(answer).abs()} {side(figure, answer)}",
        @roman(answer),
      ]
    })
  }

  for at, line in unicode.format_table(rows, []).lines() {
    @labeled(if at == 0 { "Compare" } else { "" }, line)
  }
}

fn roundings_in(working: [Row]) -> Int { working.count(row => row.kept != row.exact) }

fn roundings_text(count: Int) -> Text { count.with_noun("rounding", "roundings") }

// Shows every step, so that a reader can follow it from the given quantities to the figure.
fn Page.add_working(edit self, working: [Row], answer: Operand) {
  for row in working {
    @add_step(row)
    if row.rounding is some(rounding) and row.kept != row.exact {
      change = if row.kept.abs().sub(row.exact.abs()).is_negative() { "dropping" } else { "adding" }
      @labeled("", "{describe(rounding)}: {row.kept}, {change} {@amount(row.kept.sub(row.exact))}")
    }
  }

  @labeled("Giving", "{answer.value(working)}, which is the author's figure")
}

fn Page.add_explanation(edit self, working: [Row], answer: Operand) {
  @labeled("Verdict", "Explained by {roundings_text(roundings_in(working))}:")
  @add_working(working, answer)
}

fn Page.add_undecided(edit self, label: Str, untried_from: Int) {
  @labeled(
    label,
    "Undecided: the search stopped among sequences of {roundings_text(untried_from)}.",
  )
  @labeled("", "A larger --effort, or fewer units to round to, may settle it.")
}

fn Page.add_figure(edit self, figure: Figure) -> VerdictKind {
  // What's judged is this figure, by the worksheet's own calculation and units.
  claim before verdict.judge(judged, value, units, _) {
    judged.is_picked_from(figure.answer, old @sheet.steps, :given_quantities)
      and value == figure.value
      and units == old @sheet.units
  }

  // The only explanation that's shown is the one in the verdict.
  claim before Page.add_explanation(_, shown, _) {
    last verdict.judge returned :explained(found) and shown == found
  }

  task = @sheet.leading_to(figure, :given_quantities)
  exact = figure.answer.value(@sheet.rows)

  @gap()
  @labeled("Author", "{figure.text} = {figure.value}")
  if figure.value != exact {
    @labeled("", "{@amount(figure.value.sub(exact))} {side(figure.value, exact)} the exact result")
    if not task.steps.is_empty() { @add_habits(task, figure.value) }
  }

  outcome = verdict.judge(task, figure.value, @sheet.units, @work_limit)
  match outcome {
    :exact(_) => @labeled("Verdict", "Exact: nothing was dropped.")
    :explained(working) => @add_explanation(working, task.answer)
    :not_explained if task.steps.is_empty() =>
      @labeled("Verdict", "Not explained: there is no step to round.")
    :not_explained =>
      @labeled("Verdict", "Not explained: no mixture of these roundings gives the figure.")
    :undecided(untried_from) => @add_undecided("Verdict", untried_from)
  }

  outcome.kind()
}

fn Page.unrounded_result(self, task: Calculation) -> Text {
  rows = calculation.work_out_exactly(task.steps) catch DivisionByZero { .. } {
    return "a division by zero"
  }

  @roman(task.answer.value(rows))
}

// Says whether a figure follows from those that it carries, if there are any.
fn Page.add_following(edit self, figure: Figure) -> Carrying? {
  // What's judged is this figure, by its remaining steps, with the same units and all the effort.
  claim before verdict.judge(judged, value, units, work_limit) {
    judged.is_picked_from(figure.answer, old @sheet.steps, :stated_figures)
      and value == figure.value
      and units == old @sheet.units
      and work_limit == old @work_limit
  }

  // The only working that's shown is the one that the figure follows by.
  claim before Page.add_working(_, shown, _) {
    last verdict.judge returned judged
      and judged is :exact(found) | :explained(found)
      and shown == found
  }

  task = @sheet.leading_to(figure, :stated_figures)
  carried = task.carried()
  if carried.is_empty() { return none }

  for number in carried {
    source = @sheet.figures[number - 1]
    @labeled("Carried", "{source.subject} = {source.value}, from figure {number}")
  }

  @labeled("Leads to", @unrounded_result(task))
  outcome = verdict.judge(task, figure.value, @sheet.units, @work_limit)
  match outcome {
    :exact(working) | :explained(working) => {
      count = roundings_in(working)
      how = if count == 0 { "with no rounding" } else { "by {roundings_text(count)}" }
      @labeled("Then", "Follows {how}:")
      @add_working(working, task.answer)
    }
    :not_explained => @labeled("Then", "Does not follow.")
    :undecided(untried_from) => @add_undecided("Then", untried_from)
  }

  Carrying { figures: carried, verdict: outcome.kind() }
}

table verdict_words(kind: VerdictKind) -> Str {
  :exact         => "Exact"
  :explained     => "Explained"
  :not_explained => "Not explained"
  :undecided     => "Undecided"
}

table following_words(kind: VerdictKind) -> Str {
  :exact or :explained => "follows"
  :not_explained       => "does not follow"
  :undecided           => "undecided"
}

fn Page.add_summary(edit self, findings: [Finding]) {
  @gap()
  @line("Summary")
  for at, figure in @sheet.figures {
    finding = findings[at]
    variant = if figure.is_variant { " (variant)" } else { "" }
    outcome = if finding.carrying is some(carrying) {
      "; {following_words(carrying.verdict)}"
    } else {
      ""
    }

    @line("  {figure.number}. {figure.subject}{variant}: {verdict_words(finding.verdict)}{outcome}")
  }

  for slip in summary.slips(findings) {
    @labeled("Slip", "figure {slip.figure_number}, {slip.source.words}")
  }

  best = habits.best(@sheet)
  if best.is_empty() { @labeled("Habit", "none fits") }
  for habit in best {
    numbers = habit.missed.map(number => "{number}").join(", ")
    missed = if numbers.is_empty() { "" } else { "; figures missed: {numbers}" }
    @labeled(
      "Habit",
      "{describe(habit.rounding)} fits {habit.fit_count()} of {habit.counted}{missed}",
    )
  }
}

// `work_limit` is how many operations each search may spend on one of the author's figures.
pub fn write(
  sheet: Worksheet,
  wording: Wording,
  work_limit: Int,
  should_follow: Bool = false,
) -> Text {
  claim never uses Page.add_explanation except [Page.add_figure]
  claim never uses Page.add_working except [Page.add_explanation, Page.add_following]

  var page = Page { sheet, wording, work_limit }, findings = List<Finding>()
  if sheet.title is some(title) {
    page.line(title)
    page.line("=".repeat(unicode.display_width(title)))
  }

  for at, item in sheet.items {
    match item {
      :note(note) => {
        if at == 0 or sheet.items[at - 1] is not :note(_) { page.gap() }
        page.line(note)
      }
      :formula(name, text, formula) => page.add_formula(name, text, formula)
      :figure(position) => {
        figure = sheet.figures[position]
        judged = page.add_figure(figure)
        if not should_follow { continue }
        carrying = page.add_following(figure)
        findings.push(Finding { is_variant: figure.is_variant, verdict: judged, carrying })
      }
    }
  }

  if not findings.is_empty() { page.add_summary(findings) }

  page.text
}
