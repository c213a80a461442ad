// Finds the ways of rounding at every step that reproduce the most of an author's figures.
import ./calculation { Calculation, Operand, Row }
import ./fraction { Fraction }
import ./rounding { Rounding }
import ./verdict
import ./worksheet { Figure, Worksheet }

// `missed` has the numbers of the counted figures that the habit doesn't fit.
pub data Habit { rounding: Rounding, counted: Size, missed: List<Int> }

pub fn Habit.fit_count(self) -> Int { @counted - @missed.size }

// Only main figures with a remaining step count.
fn is_counted(figure: Figure) -> Bool {
  claim result
    == (not figure.is_variant and figure.answer is Operand { origin: :step(_), stated: none })

  not figure.is_variant and figure.answer.needed_step(:stated_figures) is not none
}

spec fn reproduces(rounding: Rounding, task: Calculation, figure: Fraction) -> Bool {
  opaque

  any rows: List<Row> {
    calculation.reproduces(rows, task, figure) and rows.all(row => row.rounding == rounding)
  }
}

fn fits(rounding: Rounding, task: Calculation, figure: Fraction) -> Bool {
  claim result == reproduces(rounding, task, figure)

  verdict.answer_by_habit(rounding, task) == figure
}

fn try_habit(rounding: Rounding, sheet: Worksheet) -> Habit {
  claim result.rounding == rounding
  claim result.counted == sheet.figures.count(is_counted)

  // It misses just those counted figures that it doesn't reproduce.
  claim every figure in sheet.figures {
    result.missed.has(figure.number)
      == (is_counted(figure)
        and not reproduces(rounding, sheet.leading_to(figure, :stated_figures), figure.value))
  }

  claim result.counted - result.missed.size == sheet.figures.count(
    figure => is_counted(figure)
      and reproduces(rounding, sheet.leading_to(figure, :stated_figures), figure.value)
  )

  var missed = List<Int>()
  for done, figure in sheet.figures {
    invariant every number in missed { number <= done }

    // The misses so far are just the counted figures that the habit doesn't reproduce.
    invariant every earlier in sheet.figures[..done] {
      missed.has(earlier.number)
        == (is_counted(earlier)
          and not reproduces(rounding, sheet.leading_to(earlier, :stated_figures), earlier.value))
    }

    invariant sheet.figures[..done].count(is_counted) - missed.size == sheet.figures[..done].count(
      earlier => is_counted(earlier)
        and reproduces(rounding, sheet.leading_to(earlier, :stated_figures), earlier.value)
    )

    if is_counted(figure)
        and not fits(rounding, sheet.leading_to(figure, :stated_figures), figure.value) {
      missed.push(figure.number)
    }
  }

  Habit { rounding, counted: sheet.figures.count(is_counted), missed }
}

// Every habit that fits the most figures, in the Compare table's order, unless none fits any.
pub fn best(sheet: Worksheet) -> List<Habit> {
  claim every habit in result {
    sheet.units.has(habit.rounding.unit) and habit == try_habit(habit.rounding, sheet)
  }

  tried = verdict.roundings_to(sheet.units).map(rounding => try_habit(rounding, sheet))
  most = tried.map(habit => habit.fit_count()).max()
  tried.filter(habit => habit.fit_count() > 0 and habit.fit_count() == most)
}
