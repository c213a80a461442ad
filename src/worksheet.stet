// Reads a worksheet: formulas, with the author's figures and the reader's notes between them.
import ./calculation { Basis, Calculation, DivisionByZero, Operand, Row, Stated, Step }
import ./entry { Entry, entry_of, is_label }
import ./formula { Formula }
import ./fraction { Fraction }
import ./problems { Mistake, Problem, Problems }
import ./quantity { Quantity }
import ./refusals
import ./rounding { Unit }
import ./tokens { Token, UnknownWords, describe_unknown }
import ./usual_units
import ./vocabulary { Vocabulary }

pub type Item =
  | note(Text)
  | formula(name: Text?, text: Text, Box<Formula>)  // boxed, to keep the other items small
  | figure(position: Size)                          // where it is in the worksheet's `figures`

// An author's figure for `answer`. All but a calculation's first are variants.
pub data Figure {
  number: Int,
  subject: Text,  // its calculation's name, or else the formula as it was written
  is_variant: Bool,
  text: Text,
  value: Fraction,
  answer: Operand,
}

spec fn are_numbered(figures: [Figure]) -> Bool {
  every at in 0..figures.size { figures[at].number == at + 1 }
}

pub type Worksheet {
  pub readonly title: Text?,
  pub readonly units: List<Unit>,
  pub readonly items: List<Item>,
  pub readonly figures: List<Figure>,
  pub readonly steps: List<Step>,
  pub readonly rows: List<Row>,
}
  claim calculation.is_numbered(@steps, 0) and are_numbered(@figures)
  // The rows are the exact working of the steps.
  claim calculation.is_working_of(@steps, @rows)
  claim @rows.all(row => row.rounding is none and row.kept == row.exact)

// The steps that lead to a figure, from the given quantities or from the figures before it.
pub fn Worksheet.leading_to(self, figure: Figure, basis: Basis) -> Calculation {
  claim result.is_picked_from(figure.answer, @steps, basis)

  calculation.leading_to(figure.answer, @steps, basis)
}

// The calculation that the next figure would belong to. `subject` is its name, if it has one, or
// else its formula.
type Latest { subject: Text, is_named: Bool, answer: Operand, has_figure: Bool = false }

type Reader {
  vocabulary: read Vocabulary,
  line: Int = 0,
  problems: List<Problem> = [],
  title: Text? = none,
  units: List<Unit>? = none,
  items: List<Item> = [],
  figures: List<Figure> = [],
  steps: List<Step> = [],
  step_lines: List<Int> = [],
  names: Map<Text, Operand> = Map(),
  latest: Latest? = none,
}
  claim calculation.is_numbered(@steps, 0) and are_numbered(@figures)

fn Reader.report(edit self, take message: Text) { @problems.push(Problem { line: @line, message }) }

fn Reader.tokens_in(self, text: Str) -> List<Token> { tokens.of(text, @vocabulary, @names) }

// Reads `text` with `parse`. If that can't be done, reports why and returns none.
fn Reader.attempt<T: Owned>(
  edit self,
  text: Str,
  parse: fn(Reader, [Token]) -> T fails Mistake,
) -> T? {
  // Each unknown word is reported, with its line.
  claim if (old self).tokens_in(text) fails UnknownWords { words } {
    result is none
      and @problems
        == old @problems
          + words.map(word => Problem { line: @line, message: describe_unknown(word) })
  }

  parse(self, @tokens_in(text)) catch e {
    match e {
      UnknownWords(unknown) => for word in unknown.words { @report(describe_unknown(word)) }
      Mistake(mistake) => @report(mistake.message)
    }

    return none
  }
}

spec fn was_all_read() -> Bool {
  tokens.identify never failed
    and formula.parse never failed
    and refusals.checked_quantity never failed
}

spec fn Reader.has_more_problems(self, earlier: Reader) -> Bool {
  @problems.size > earlier.problems.size
}

spec fn Reader.reads_as(self, text: Str, value: Fraction) -> Bool {
  @tokens_in(text) returns words and quantity.reads_as(words, value, @vocabulary)
}

// What a quantity outside a formula is for.
type Role = figure | unit

fn Reader.read_quantity(edit self, text: Str, role: Role) -> Quantity? {
  claim if result is some(found) {
    @reads_as(text, found.value) and @problems == old @problems
  } else {
    @has_more_problems(old self)
  }

  @attempt(text, (reader, words) => match role {
    :figure => refusals.checked_quantity(words, reader.vocabulary)
    :unit => refusals.checked_unit(words, reader.vocabulary)
  })
}

fn Reader.add_formula(edit self, name: Text?, text: Str) {
  // Unless a mistake is reported, the new steps and the latest answer are those of the whole text.
  claim @has_more_problems(old self)
    or ((old self).tokens_in(text) returns words
      and @latest is some(found)
      and formula.Source {
        words,
        vocabulary: @vocabulary,
        names: old @names,
        earlier_steps: old @steps.size,
      }.reads_as(@steps[old @steps.size..], 0, words.size, found.answer, 0))

  // Its name stands for that answer, and has no figure yet. No other name changes.
  claim @has_more_problems(old self)
    or (@latest is some(latest)
      and latest.is_named == (name is not none)
      and if name is some(named) { latest.subject == named }
      and not latest.has_figure
      and every other: Text {
        @names.get(other) == if name == other { latest.answer } else { (old @names).get(other) }
      })

  parsed = @attempt(
    text,
    (reader, words) => formula.parse(words, reader.vocabulary, reader.names, reader.steps.size),
  )

  // A worksheet with a mistake is never worked out. The zero only stands in for the faulty line's
  // result, so that the lines which use it aren't blamed as well.
  answer = parsed?.answer else Operand.given(Fraction.of(0))
  var is_named = name is not none
  if name is some(new_name) {
    @define(new_name, answer) catch e {
      @report(e.message)
      is_named = false  // Otherwise its figure would be stated for a name that it doesn't have.
    }
  }

  @latest = Latest { subject: name else text, is_named, answer }
  if parsed is some(found) {
    @steps.extend(found.steps)
    @step_lines.grow_to(@steps.size, @line)
    @items.push(:formula(name, text, Box.of(found)))
  }
}

fn Reader.define(edit self, name: Str, answer: Operand) {
  vocabulary.check_spelling(name)

  // "author = I" is likely to be a slip for "author: I", and its figure would go unjudged.
  if is_label(name) {
    fail Mistake {
      message: "\"{name}\" can't name a result (did you mean \"{name.lower_ascii()}:\"?)",
    }
  }

  if @vocabulary.meaning(name) is not none {
    fail Mistake { message: "\"{name}\" is in the vocabulary" }
  }

  if @names.has(name) {
    fail Mistake { message: "\"{name}\" already names a result" }
  }

  @names[name] = answer
}

fn Reader.add_figure(edit self, text: Str) {
  // Unless a mistake is reported, the whole text becomes a figure for the latest answer, and is a
  // variant unless it's the first.
  claim @has_more_problems(old self)
    or (old @latest is some(above)
      and @figures.last() is some(added)
      and @figures == old @figures + [added]
      and @items.get(old @items.size) == :figure(old @figures.size)
      and (old self).reads_as(text, added.value)
      and added.answer == above.answer
      and added.is_variant == above.has_figure
      and @latest == Latest { ..above, has_figure: true })

  // A main figure is stated for its own name, whose exact value stays. No other name changes.
  claim @has_more_problems(old self) or every name: Text {
    if old @latest is some(above)
        and above.is_named
        and above.subject == name
        and not above.has_figure {
      @names.get(name) is some(Operand { origin, stated: some(stated) })
        and origin == (old @names).get(name)?.origin
        and stated.figure_number == @figures.size
        and stated.amount == @figures.last()?.value
    } else {
      @names.get(name) == (old @names).get(name)
    }
  }

  Quantity { text: words, value } = @read_quantity(text, :figure) else return
  edit latest = @latest else return @report("an author's figure needs a calculation above it")
  number = @figures.size + 1
  is_variant = replace(edit latest.has_figure, true)
  if latest.is_named and not is_variant {
    @names[latest.subject].stated = Frozen.of(Stated { figure_number: number, amount: value })
  }

  @items.push(:figure(@figures.size))
  @figures.push(Figure {
    number,
    subject: latest.subject,
    is_variant,
    text: words,
    value,
    answer: latest.answer,
  })
}

spec fn Reader.are_units(self, texts: [Str], units: [Unit]) -> Bool {
  units.size == texts.size and every at in 0..texts.size { @reads_as(texts[at], units[at].size) }
}

fn Reader.set_units(edit self, list: Str) {
  spec texts = list.split(',').list()
  claim (old @problems).is_prefix_of(@problems)

  // Unless a mistake is reported, each text between the commas becomes a unit.
  claim @has_more_problems(old self)
    or (was_all_read() and @units is some(found) and @are_units(texts, found))

  if @units is not none { @report("a worksheet has only one \"round to:\"") }
  var units = List<Unit>()
  for done, text in list.split(',').list() {
    invariant (old @problems).is_prefix_of(@problems)

    // Unless a mistake has been reported, each text so far has become a unit.
    invariant @has_more_problems(old self) or (was_all_read() and @are_units(texts[..done], units))

    size = @read_quantity(text, :unit) else continue
    if Unit.of(size.text, size.value) is some(unit) {
      units.push(unit)
    } else {
      @report("a unit can't be zero")
    }
  }

  @units = units
}

fn Reader.add(edit self, entry: Entry) {
  // No mistake, item or figure is taken back, and only free text goes unread.
  claim (old @problems).is_prefix_of(@problems) and (old @items).is_prefix_of(@items)
  claim (old @figures).is_prefix_of(@figures)
  claim @has_more_problems(old self) or was_all_read()
  claim match entry {
    :blank | :title(_) | :note(_) => true
    :units(list) => Reader.set_units(_, list) called
    :figure(text) => Reader.add_figure(_, text) called
    :formula(name, text) => Reader.add_formula(_, name, text) called
    :unknown_label(_) => @has_more_problems(old self)
  }

  @line += 1
  match entry {
    :blank => {}
    :title(title) => if @title is none {
      @title = title
    } else {
      @report("a worksheet has only one title")
    }
    :note(note) => @items.push(:note(note))
    :units(list) => @set_units(list)
    :figure(text) => @add_figure(text)
    :formula(name, text) => @add_formula(name, text)
    :unknown_label(label) =>
      @report("unknown label \"{label}:\" (expected title:, note:, author: or round to:)")
  }
}

pub fn from_entries(entries: [Entry], vocabulary: Vocabulary) -> Worksheet {
  // There's no worksheet if a word or a label was unknown, or a formula or a quantity was
  // malformed.
  claim if succeeds {
    was_all_read() and entries.all(entry => entry is not :unknown_label(_))
  }

  claim every entry in entries { Reader.add(_, entry) called }

  var reader = Reader { vocabulary }
  for done, entry in entries {
    invariant if reader.problems.is_empty() {
      was_all_read() and entries[..done].all(earlier => earlier is not :unknown_label(_))
    }

    reader.add(entry)
  }

  if not reader.problems.is_empty() { fail Problems { list: reader.problems } }

  rows = calculation.work_out_exactly(reader.steps) catch DivisionByZero { step_number } {
    line = reader.step_lines[step_number - 1]
    fail Problems { list: [Problem { line, message: "this divides by zero" }] }
  }

  units = reader.units else usual_units.of(vocabulary)
  Worksheet {
    title: reader.title,
    units,
    items: reader.items,
    figures: reader.figures,
    steps: reader.steps,
    rows,
  }
}

pub fn parse(text: Str, vocabulary: Vocabulary) -> Worksheet {
  from_entries(problems.with_plain_line_breaks(text).lines().map(entry_of), vocabulary)
}
