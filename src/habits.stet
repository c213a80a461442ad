// Finds the ways of rounding at every step that reproduce the most of an author's figures.
import ./calculation { Calculation, Row }
import ./fraction { Fraction }
import ./passage { Figure, Passage }
import ./rounding { Rounding, Unit }
import ./verdict

// `missed` has the numbers of the counted figures that the habit doesn't fit.
pub data Habit { rounding: Rounding, counted: Size, missed: List<Int> }

pub fn Habit.fit_count(self) -> Int { @counted - @missed.size }

// Only main figures with a remaining step count.
fn is_counted(figure: Figure) -> Bool { not figure.is_variant and figure.answer is :step(_) }

spec fn reproduces(rounding: Rounding, task: Calculation, figure: Fraction) -> Bool {
  any rows: List<Row> {
    calculation.reproduces(rows, task, figure) and rows.all(row => row.rounding == rounding)
  }
}

fn fits(rounding: Rounding, task: Calculation, figure: Fraction) -> Bool {
  claim result == reproduces(rounding, task, figure)

  verdict.answer_by_habit(rounding, task) == figure
}

fn try_habit(rounding: Rounding, followed: Passage) -> Habit {
  claim result.rounding == rounding
  claim result.counted
    == followed.figures.count(figure => not figure.is_variant and figure.answer is :step(_))

  // It misses just those counted figures that it doesn't reproduce.
  claim every figure in followed.figures {
    result.missed.has(figure.number)
      == (not figure.is_variant
        and figure.answer is :step(_)
        and not reproduces(rounding, followed.leading_to(figure), figure.value))
  }

  claim result.counted - result.missed.size == followed.figures.count(
    figure => is_counted(figure) and reproduces(rounding, followed.leading_to(figure), figure.value)
  )

  var missed = List<Int>()
  for figure in followed.figures {
    if is_counted(figure) and not fits(rounding, followed.leading_to(figure), figure.value) {
      missed.push(figure.number)
    }
  }

  Habit { rounding, counted: followed.figures.count(is_counted), missed }
}

// Every habit that fits the most figures, in the Compare table's order, unless none fits any.
pub fn best(followed: Passage, units: [Unit]) -> List<Habit> {
  claim every habit in result {
    units.has(habit.rounding.unit) and habit == try_habit(habit.rounding, followed)
  }

  tried = verdict.roundings_to(units).map(rounding => try_habit(rounding, followed))
  most = tried.map(habit => habit.fit_count()).max()
  tried.filter(habit => habit.fit_count() > 0 and habit.fit_count() == most)
}
