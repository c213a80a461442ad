// The units that figures are judged by, unless a worksheet names its own.
import ./calculation { Calculation }
import ./fraction { Fraction }
import ./rounding { Unit }
import ./verdict { judge }
import ./vocabulary { Positive, Vocabulary }

spec fn is_usual(unit: Unit, vocabulary: Vocabulary) -> Bool {
  whole = vocabulary.whole_size
  (unit.name == "I" and unit.size.is_ratio(1, 1)) or any part in vocabulary.parts {
    unit.name == part.singular
      and unit.size.is_ratio(part.size, whole)
      and (part.size == 1 or part.size * 288 == whole or part.size * 12 == whole)
  }
}

// The smallest part, the 288th and the twelfth if they have names, and the whole number.
pub fn of(vocabulary: Vocabulary) -> List<Unit> {
  claim every unit: Unit { result.has(unit) == is_usual(unit, vocabulary) }

  whole = vocabulary.whole_size
  parts = vocabulary.parts.reversed()
    .filter(part => part.size == 1 or [288, 12].any(n => whole % n == 0 and part.size == whole / n))
  parts.map(part => unit_of(part.singular, part.size, whole)) + [unit_of("I", 1, 1)]
}

fn unit_of(name: Str, top: Positive, bottom: Positive) -> Unit {
  claim every unit: Unit {
    (unit == result) == (unit.name == name and unit.size.is_ratio(top, bottom))
  }

  size = Fraction.of(top, bottom)
  prove every other: Fraction {
    if other.is_ratio(top, bottom) { other == size }
  } by {
    fraction.ratio_is_unique(other, size, top, bottom)
  }

  Unit.of(name, size) else panic("a part's size is positive")
}

// Adding parts to a vocabulary whose smallest is the 288th never turns an explained figure into one
// that's not explained.
pub proof fn more_parts_lose_no_explanation(
  original: Vocabulary,
  extended: Vocabulary,
  task: Calculation,
  figure: Fraction,
  work_limit: Int,
) {
  require original.whole_size == 288
  require every part in original.parts {
    any same in extended.parts {
      same.singular == part.singular and same.size * 288 == part.size * extended.whole_size
    }
  }

  claim if judge(task, figure, of(original), work_limit) returns :explained(_)
      and judge(task, figure, of(extended), work_limit) returns later {
    later is not :not_explained
  }
}
