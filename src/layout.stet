// Lays out a worksheet, and what was found about its figures, as plain text.
import printf
import unicode
import ./calculation { Operand, Row }
import ./formula { Formula }
import ./fraction { Fraction }
import ./habits { Habit }
import ./judgment { Comparison, Following, Judgment }
import ./naming
import ./rounding { Rounding }
import ./summary { Summary }
import ./verdict { VerdictKind }
import ./wording { Wording }
import ./worksheet { Figure, Worksheet }

const label_width = 9

pub type Page { sheet: read Worksheet, wording: read Wording, pub readonly text: Text = "" }

pub fn Page.new(sheet: Worksheet, wording: Wording) -> Page { Page { sheet, wording } }

fn Page.line(edit self, text: Str) {
  @text.add("{printf.replace_control_chars(text.replace("\t", " "))}\n")
}

fn Page.gap(edit self) {
  if not @text.is_empty() { @line("") }
}

fn Page.labeled(edit self, label: Str, text: Str) { @line("  {label.pad_end(label_width)} {text}") }

fn Page.roman(self, value: Fraction) -> Text { naming.write(value, @wording) }

fn Page.roman_or_undefined(self, answer: Fraction?) -> Text {
  if answer is some(value) { @roman(value) } else { "a division by zero" }
}

pub fn Page.add_title(edit self, title: Str) {
  @line(title)
  @line("=".repeat(unicode.display_width(title)))
}

// Notes that stand together make one paragraph.
pub fn Page.add_note(edit self, note: Str, is_after_note: Bool) {
  if not is_after_note { @gap() }
  @line(note)
}

// Brackets keep a minus sign from being taken for the operation.
fn operand_text(value: Fraction) -> Text {
  if value.is_negative() { "({value})" } else { "{value}" }
}

fn Page.add_step(edit self, row: Row) {
  @labeled(
    "Step {row.number}",
    "{operand_text(row.left)} {row.operator.sign} {operand_text(row.right)} = {row.exact}",
  )
}

pub fn Page.add_formula(edit self, name: Text?, text: Str, formula: Formula) {
  @gap()
  @line(if name is some(named) { "{named} = {text}" } else { text })
  for given in formula.quantities {
    if given.text != "{given.value}" { @labeled("Given", "{given.text} = {given.value}") }
  }

  for step in formula.steps {
    row = @sheet.rows[step.number - 1]
    @add_step(row)
    if formula.answer.origin != :step(step.number - 1) { @labeled("", @roman(row.exact)) }
  }

  @labeled("Exactly", @roman(formula.answer.value(@sheet.rows)))
}

fn side(value: Fraction, other: Fraction) -> Str {
  if value.sub(other).is_negative() { "below" } else { "above" }
}

// Gives the size of a difference both ways, as in "1/672 (3/7 scripulum)".
fn Page.amount(self, difference: Fraction) -> Text {
  "{difference.abs()} ({naming.write_amount(difference, @wording)})"
}

fn describe(rounding: Rounding) -> Text {
  unit = if rounding.unit.size == Fraction.of(1) { "whole number" } else { rounding.unit.name }
  "{rounding.method} to {unit}"
}

// A table of what comes of truncating, or of rounding, at every step.
fn Page.add_comparisons(edit self, comparisons: [Comparison], figure: Fraction) {
  var rows: List<List<Text>> = [["At every step", "The author is", "Result"]]
  for Comparison { rounding, answer } in comparisons {
    difference: Text = match answer {
      none => ""
      some(value) if value == figure => "the same"
      some(value) => "{figure.sub(value).abs()} {side(figure, value)}"
    }

    rows.push([describe(rounding), difference, @roman_or_undefined(answer)])
  }

  for at, line in unicode.format_table(rows, []).lines() {
    @labeled(if at == 0 { "Compare" } else { "" }, line)
  }
}

fn roundings_in(working: [Row]) -> Int { working.count(row => row.kept != row.exact) }

fn roundings_text(count: Int) -> Text { count.with_noun("rounding", "roundings") }

// Shows every step, so that a reader can follow it from the given quantities to the figure.
fn Page.add_working(edit self, working: [Row], answer: Operand) {
  for row in working {
    @add_step(row)
    if row.rounding is some(rounding) and row.kept != row.exact {
      change = if row.kept.abs().sub(row.exact.abs()).is_negative() { "dropping" } else { "adding" }
      @labeled("", "{describe(rounding)}: {row.kept}, {change} {@amount(row.kept.sub(row.exact))}")
    }
  }

  @labeled("Giving", "{answer.value(working)}, which is the author's figure")
}

fn Page.add_undecided(edit self, label: Str, untried_from: Int) {
  @labeled(
    label,
    "Undecided: the search stopped among sequences of {roundings_text(untried_from)}.",
  )
  @labeled("", "A larger --effort, or fewer units to round to, may settle it.")
}

pub fn Page.add_judgment(edit self, figure: Figure, judged: Judgment) {
  // The only explanation that's shown is the one in the verdict.
  claim before Page.add_working(_, shown, _) {
    judged.verdict is :explained(found) and shown == found
  }

  @gap()
  @labeled("Author", "{figure.text} = {figure.value}")
  exact = figure.answer.value(@sheet.rows)
  if figure.value != exact {
    difference = @amount(figure.value.sub(exact))
    @labeled("", "{difference} {side(figure.value, exact)} the exact result")
  }

  if not judged.comparisons.is_empty() { @add_comparisons(judged.comparisons, figure.value) }

  match judged.verdict {
    :exact(_) => @labeled("Verdict", "Exact: nothing was dropped.")
    :explained(working) => {
      @labeled("Verdict", "Explained by {roundings_text(roundings_in(working))}:")
      @add_working(working, judged.task.answer)
    }
    :not_explained if judged.task.steps.is_empty() =>
      @labeled("Verdict", "Not explained: there is no step to round.")
    :not_explained =>
      @labeled("Verdict", "Not explained: no mixture of these roundings gives the figure.")
    :undecided(untried_from) => @add_undecided("Verdict", untried_from)
  }
}

pub fn Page.add_following(edit self, following: Following) {
  // The only working that's shown is the one that the figure follows by.
  claim before Page.add_working(_, shown, _) {
    following.verdict is :exact(found) | :explained(found) and shown == found
  }

  for number in following.carried {
    source = @sheet.figures[number - 1]
    @labeled("Carried", "{source.subject} = {source.value}, from figure {number}")
  }

  @labeled("Leads to", @roman_or_undefined(following.unrounded))
  match following.verdict {
    :exact(working) | :explained(working) => {
      count = roundings_in(working)
      how = if count == 0 { "with no rounding" } else { "by {roundings_text(count)}" }
      @labeled("Then", "Follows {how}:")
      @add_working(working, following.task.answer)
    }
    :not_explained => @labeled("Then", "Does not follow.")
    :undecided(untried_from) => @add_undecided("Then", untried_from)
  }
}

table verdict_words(kind: VerdictKind) -> Str {
  :exact         => "Exact"
  :explained     => "Explained"
  :not_explained => "Not explained"
  :undecided     => "Undecided"
}

table following_words(kind: VerdictKind) -> Str {
  :exact or :explained => "follows"
  :not_explained       => "does not follow"
  :undecided           => "undecided"
}

fn Page.add_habits(edit self, best: [Habit]) {
  if best.is_empty() { @labeled("Habit", "none fits") }
  for habit in best {
    numbers = habit.missed.map(number => "{number}").join(", ")
    missed = if numbers.is_empty() { "" } else { "; figures missed: {numbers}" }
    @labeled(
      "Habit",
      "{describe(habit.rounding)} fits {habit.fit_count()} of {habit.counted}{missed}",
    )
  }
}

pub fn Page.add_summary(edit self, found: Summary) {
  @gap()
  @line("Summary")
  for figure in @sheet.figures {
    finding = found.findings[figure.number - 1]
    variant = if figure.is_variant { " (variant)" } else { "" }
    outcome = if finding.carrying is some(carrying) {
      "; {following_words(carrying.verdict)}"
    } else {
      ""
    }

    @line("  {figure.number}. {figure.subject}{variant}: {verdict_words(finding.verdict)}{outcome}")
  }

  for slip in found.slips {
    @labeled("Slip", "figure {slip.figure_number}, {slip.source.words}")
  }

  @add_habits(found.habits)
}
