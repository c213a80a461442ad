// A worksheet as its author worked it, going on from each figure that was stated.
//
// A worksheet's own steps don't say which name an operand came from, and carrying goes by name. So
// the formulas are read again here, with the figures standing for their names.
import ./calculation { Calculation, Operand, Step }
import ./formula
import ./fraction { Fraction }
import ./tokens
import ./vocabulary { Vocabulary }
import ./worksheet { Worksheet }

pub data Figure {
  number: Int,
  subject: Text,  // its calculation's name, or else the formula as it was written
  is_variant: Bool,
  value: Fraction,
  answer: Operand,
}

// The calculation that the next figure would belong to.
type Latest { name: Text?, text: Text, answer: Operand, has_figure: Bool = false }

pub type Passage {
  pub readonly figures: List<Figure> = [],
  pub readonly steps: List<Step> = [],
  names: Map<Text, Operand> = Map(),
  latest: Latest? = none,
}
  claim every at in 0..@figures.size { @figures[at].number == at + 1 }
  claim calculation.is_numbered(@steps, 0)

fn Passage.add_formula(edit self, name: Text?, text: Str, vocabulary: Vocabulary) {
  // The new steps are those of the whole text, and its name stands for their answer.
  claim if succeeds {
    tokens.of(text, vocabulary, old @names) returns words
      and @latest is some(latest)
      and formula.Source {
        words,
        vocabulary,
        names: old @names,
        earlier_steps: old @steps.size,
      }.reads_as(@steps[old @steps.size..], 0, words.size, latest.answer, 0)
      and latest.name == name
      and not latest.has_figure
      and every other: Text {
        @names.get(other) == if name == other { latest.answer } else { (old @names).get(other) }
      }
  }

  words = tokens.of(text, vocabulary, @names)
  parsed = formula.parse(words, vocabulary, @names, @steps.size)
  @steps.extend(parsed.steps)
  if name is some(new_name) { @names[new_name] = parsed.answer }
  @latest = Latest { name, text, answer: parsed.answer }
}

fn Passage.add_figure(edit self, value: Fraction) {
  // The figure belongs to the latest calculation, and is a variant unless it's the first.
  claim old @latest is some(above)
    and @figures.last() is some(added)
    and @figures == old @figures + [added]
    and added.value == value
    and added.answer == above.answer
    and added.is_variant == above.has_figure
    and @latest == Latest { ..above, has_figure: true }

  // A main figure stands for its own name from now on. No other name changes.
  claim every name: Text {
    if old @latest is some(latest) and latest.name == name and not latest.has_figure {
      @names.get(name) == :carried(value, @figures.size)
    } else {
      @names.get(name) == (old @names).get(name)
    }
  }

  edit latest = @latest else panic("a worksheet's figure has a calculation above it")
  number = @figures.size + 1
  is_variant = replace(edit latest.has_figure, true)
  subject = latest.name else latest.text
  @figures.push(Figure { number, subject, is_variant, value, answer: latest.answer })
  if not is_variant and latest.name is some(name) { @names[name] = :carried(value, number) }
}

// `vocabulary` has to be the one that the worksheet was read with.
pub fn Passage.of(sheet: Worksheet, vocabulary: Vocabulary) -> Passage {
  var passage = Passage {}
  for item in sheet.items {
    match item {
      :note(_) => {}
      :formula(name, text, _) => passage.add_formula(name, text, vocabulary) catch _ {
        panic("a worksheet's formulas have no mistakes")
      }
      :figure(figure, _) => passage.add_figure(figure.value)
    }
  }

  passage
}

// The steps that remain between a figure and those that it carries.
pub fn Passage.leading_to(self, figure: Figure) -> Calculation {
  claim result.is_picked_from(figure.answer, @steps)

  calculation.leading_to(figure.answer, @steps)
}
