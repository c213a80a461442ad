// Looks for the fewest roundings that turn a calculation's answer into a given figure. A tie goes
// to the later steps, from the first on, and only then to the roundings that are listed first.
//
// It's proved to miss nothing. What it finds is only a proposal, which the module verdict works out
// again before anything is called explained.
import ./calculation { Calculation, Operand, Row }
import ./fraction { Fraction }
import ./rounding { Rounding }

part proofs/search

pub type Outcome =
  | found(List<Rounding?>)  // what's done after each step
  | impossible
  | stopped(untried_from: Int)  // every sequence with fewer roundings than this has been tried

// Whether the rows are a correct working that ends in the figure, and rounds only as allowed.
pub spec fn explains(
  rows: [Row],
  task: Calculation,
  figure: Fraction,
  allowed: [Rounding],
) -> Bool {
  calculation.reproduces(rows, task, figure)
    and every row in rows { is_among(row.rounding, allowed) }
}

pub spec fn is_among(choice: Rounding?, allowed: [Rounding]) -> Bool {
  if choice is some(rounding) { allowed.has(rounding) } else { true }
}

// A rounding that changes nothing doesn't count.
pub spec fn rounding_count(rows: [Row]) -> Int { rows.count(row => row.kept != row.exact) }

pub spec fn choice_count(chosen: [Rounding?]) -> Int { chosen.count(choice => choice is not none) }

type OutOfWork {}

// A sequence that gives the figure. `rounded` has the positions of the steps that it rounds.
type Candidate { chosen: List<Rounding?>, rounded: List<Int> }

// `values` and `chosen` have an entry for each step, and hold the sequence that's being tried.
type Search {
  calculation: read Calculation,
  figure: read Fraction,
  allowed: [Rounding],
  values: List<Fraction>,
  chosen: List<Rounding?>,
  work_left: Int,
  has_placed_all: Bool = false,
  best: Candidate? = none,
}

fn Search.spend(edit self) {
  if @work_left <= 0 { fail OutOfWork {} }
  @work_left -= 1
}

fn value_of(operand: Operand, values: [Fraction]) -> read Fraction {
  match operand.origin {
    :given(value) => value
    :step(at) => values[at]
  }
}

// Works exactly from step `first` on. Returns how many steps then have a value, which is all of
// them unless one divides by zero.
fn Search.work_from(edit self, first: Int) -> Int {
  proved require 0 <= first <= @values.size and @values.size == @calculation.steps.size
  claim if succeeds {
    first <= result <= @values.size and @values[..first] == old @values[..first]
  }

  claim if succeeds {
    every rows: List<Row> {
      if (old self).can_reach(rows, first) {
        @is_on_track(rows, first, result)
          and (result == @values.size or next_rounded(rows, first) < result)
      }
    }
  }

  for at in first..@values.size {
    invariant every rows: List<Row> {
      if (old self).can_reach(rows, first) { @is_on_track(rows, first, at) }
    }

    @spend()
    step = @calculation.steps[at]
    value = step.operator.apply(value_of(step.left, @values), value_of(step.right, @values))
      else return at
    prove every rows: List<Row> {
      if @can_reach(rows, at) { rows[at].exact == value }
    } by {
      step.operator.has_one_answer(rows[at].left, rows[at].right, rows[at].exact, value)
    }

    @values[at] = value
  }

  @values.size
}

// Whether rounding these steps, and `count` more after them, could beat the best sequence so far.
// The same steps can't, since the roundings are tried in the order of preference.
fn Search.can_beat_best(self, rounded: [Int], count: Int) -> Bool {
  best = @best else return true
  last_steps = List.filled_by(count, index => @values.size - count + index)
  rounded + last_steps > best.rounded
}

// Tries each way to place `count` more roundings, from step `first` on, and keeps the best that
// gives the figure. `rounded` has the positions of those that are placed already.
fn Search.place(edit self, count: Int, first: Int, rounded: [Int]) {
  proved require 0 <= first <= @values.size
    and @values.size == @calculation.steps.size
    and @chosen.size == @values.size
    and count >= 0
  proved require every at in first..@chosen.size { @chosen[at] is none }
  claim @has_same_goal(old self) and (@has_placed_all or not old @has_placed_all)
  claim if succeeds { @values[..first] == old @values[..first] }
  claim if succeeds and @best is none {
    every rows: List<Row> {
      if (old self).can_reach(rows, first) { @has_ruled_out(rows, count, first) }
    }
  }

  // A new best adds at most `count` roundings, all of them allowed.
  claim @best == old @best
    or @best is some(best) and adds_at_most(count, old @chosen, best.chosen, @allowed)
  claim if succeeds { @chosen == old @chosen }

  end = @work_from(first)
  if count == 0 {
    @has_placed_all = true
    if end == @values.size and value_of(@calculation.answer, @values) == @figure {
      @best = Candidate { chosen: @chosen, rounded }
    }

    return
  }

  spec unrounded = @values

  // Going backward prefers late roundings, which assume the least about the author's working. It
  // also means that the values which a deeper call overwrites are no longer needed.
  for at in reverse first..end {
    invariant @values[..at] == unrounded[..at]
    invariant every rows: List<Row> {
      if @best is none and (old self).can_reach(rows, first) and next_rounded(rows, first) >= at {
        @has_ruled_out(rows, count, first)
      }
    }

    exact = @values[at]
    now_rounded = rounded + [at]
    var tried: List<Fraction> = [exact]
    for done, rounding in @allowed {
      invariant @chosen == (old @chosen).with_item_at(at, @chosen[at])
      invariant has_results(tried, @allowed[..done], exact)
      invariant every rows: List<Row> {
        if @best is none
            and (old self).can_reach(rows, first)
            and (next_rounded(rows, first) > at
              or next_rounded(rows, first) == at and tried.has(rows[at].kept)) {
          @has_ruled_out(rows, count, first)
        }
      }

      if not @can_beat_best(now_rounded, count - 1) { break }
      @spend()
      kept = rounding.apply(exact)
      prove every other: Fraction {
        if rounding.turns(exact, other) { other == kept }
      } by {
        rounding.has_one_result(exact, kept, other)
      }

      if tried.has(kept) { continue }
      tried.push(kept)
      @values[at] = kept
      @chosen[at] = rounding
      @place(count - 1, at + 1, now_rounded)
    }

    @chosen[at] = none
  }
}

// The number of sequences grows exponentially with the steps, so the search stops after
// `work_limit` operations of arithmetic.
pub fn find(
  calculation: Calculation,
  figure: Fraction,
  allowed: [Rounding],
  work_limit: Int,
) -> Outcome {
  claim if result is :found(chosen) {
    every choice in chosen { is_among(choice, allowed) }
  }

  claim every rows: List<Row> {
    if explains(rows, calculation, figure, allowed) {
      match result {
        :found(chosen) => rounding_count(rows) >= choice_count(chosen)
        :impossible => false
        :stopped(untried_from) => rounding_count(rows) >= untried_from
      }
    }
  }

  size = calculation.steps.size
  var search = Search {
    calculation,
    figure,
    allowed,
    values: List.filled(size, Fraction.of(0)),
    chosen: List<Rounding?>.filled(size, none),
    work_left: work_limit,
  }

  for count in 0..=size {
    // Each count starts afresh, with every smaller one ruled out.
    invariant search.best is none
    invariant search.chosen.size == size and search.chosen.all(choice => choice is none)
    invariant every rows: List<Row> {
      if explains(rows, calculation, figure, allowed) { rounding_count(rows) >= count }
    }

    search.has_placed_all = false
    search.place(count, 0, []) catch OutOfWork {} {
      // If only a tie is left to settle, the best so far still gives the figure.
      if search.best is none { return :stopped(count) }
    }

    if search.best is some(best) { return :found(best.chosen) }

    // If no sequence has this many roundings that change anything, then none has more.
    if not search.has_placed_all { break }
  }

  :impossible
}
