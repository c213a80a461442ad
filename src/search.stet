// Looks for the fewest roundings that turn a calculation's answer into a given figure.
//
// It only proposes. The module verdict works a proposal out again before anything is called
// explained.
import ./calculation { Calculation, Operand }
import ./fraction { Fraction }
import ./rounding { Rounding }

pub type Outcome =
  | found(List<Rounding?>)  // what's done after each step
  | impossible
  | stopped(untried_from: Int)  // every sequence with fewer roundings than this has been tried

type OutOfWork {}

// `values` and `chosen` have an entry for each step, and hold the sequence that's being tried.
type Search {
  calculation: read Calculation,
  figure: read Fraction,
  allowed: [Rounding],
  values: List<Fraction>,
  chosen: List<Rounding?>,
  work_left: Int,
  has_placed_all: Bool = false,
}

fn Search.spend(edit self) {
  if @work_left <= 0 { fail OutOfWork {} }
  @work_left -= 1
}

fn value_of(operand: Operand, values: [Fraction]) -> read Fraction {
  match operand {
    :given(value) => value
    :step(at) => values[at]
  }
}

// Works exactly from step `first` on. Returns how many steps then have a value, which is all of
// them unless one divides by zero.
fn Search.work_from(edit self, first: Int) -> Int {
  for at in first..@values.size {
    @spend()
    step = @calculation.steps[at]
    value = step.operator.apply(value_of(step.left, @values), value_of(step.right, @values))
      else return at
    @values[at] = value
  }

  @values.size
}

// Tries each way to place `count` more roundings, from step `first` on.
fn Search.place(edit self, count: Int, first: Int) -> Bool {
  end = @work_from(first)
  if count == 0 {
    @has_placed_all = true
    return end == @values.size and value_of(@calculation.answer, @values) == @figure
  }

  // Going backward prefers late roundings, which assume the least about the author's working. It
  // also means that the values which a deeper call overwrites are no longer needed.
  for at in reverse first..end {
    exact = @values[at]
    var tried: List<Fraction> = [exact]
    for rounding in @allowed {
      @spend()
      kept = rounding.apply(exact)
      if tried.has(kept) { continue }
      tried.push(kept)
      @values[at] = kept
      @chosen[at] = rounding
      if @place(count - 1, at + 1) { return true }
    }

    @chosen[at] = none
  }

  false
}

// The number of sequences grows exponentially with the steps, so the search stops after
// `work_limit` operations of arithmetic.
pub fn find(
  calculation: Calculation,
  figure: Fraction,
  allowed: [Rounding],
  work_limit: Int,
) -> Outcome {
  size = calculation.steps.size
  var search = Search {
    calculation,
    figure,
    allowed,
    values: List.filled(size, Fraction.of(0)),
    chosen: List<Rounding?>.filled(size, none),
    work_left: work_limit,
  }

  for count in 0..=size {
    search.has_placed_all = false
    is_found = search.place(count, 0) catch OutOfWork {} { return :stopped(count) }
    if is_found { return :found(search.chosen) }

    // If no sequence has this many roundings that change anything, then none has more.
    if not search.has_placed_all { break }
  }

  :impossible
}
