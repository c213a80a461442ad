import big { Integer }
import ./calculation { Step }
import ./operator { Operator }
import ./rounding { Method, Unit }

const twelfth_and_whole = [12, 1]

fn allowed(unit_denominators: [Int] = twelfth_and_whole) -> List<Rounding> {
  var all = List<Rounding>()
  for denominator in unit_denominators {
    unit = Unit.of("1/{denominator}", Fraction.of(1, denominator)) else panic("it's positive")
    for method in Method.all { all.push(Rounding { method, unit }) }
  }

  all
}

fn given(n: Int) -> Operand { Operand.given(Fraction.of(n)) }

// 10 / 7 * 7
fn seventh_and_back() -> Calculation {
  steps: List<Step> = [
    Step { number: 1, left: given(10), operator: :divided_by, right: given(7) },
    Step { number: 2, left: Operand.of_step(0), operator: :times, right: given(7) },
  ]
  Calculation { steps, answer: Operand.of_step(1) }
}

test "finds roundings at the steps where they're needed" {
  [truncate_to_twelfth, _, truncate_to_whole, _] = allowed() else panic("there are four")
  expect find(seventh_and_back(), Fraction.of(7), allowed(), 1000)
    == :found([truncate_to_whole, none])
  expect find(seventh_and_back(), Fraction.of(9), allowed(), 1000)
    == :found([truncate_to_twelfth, truncate_to_whole])
  expect find(seventh_and_back(), Fraction.of(8), allowed(), 1000) == :impossible
}

test "a search that's cut short never says that the figure is impossible" {
  for limit in 0..100 {
    expect find(seventh_and_back(), Fraction.of(9), allowed(), limit) is :stopped(0..=2) | :found(_)
  }

  expect find(seventh_and_back(), Fraction.of(9), allowed(), 2) == :stopped(1)
}

// The model has its own arithmetic, on unreduced pairs with a positive bottom.
data Ratio { top: i128, bottom: i128 }

fn model_apply(operator: Operator, a: Ratio, b: Ratio) -> Ratio? {
  (top, bottom) = match operator {
    :plus => (a.top * b.bottom + b.top * a.bottom, a.bottom * b.bottom)
    :minus => (a.top * b.bottom - b.top * a.bottom, a.bottom * b.bottom)
    :times => (a.top * b.top, a.bottom * b.bottom)
    :divided_by => (a.top * b.bottom, a.bottom * b.top)
  }

  if bottom == 0 { return none }
  if bottom < 0 { Ratio { top: -top, bottom: -bottom } } else { Ratio { top, bottom } }
}

// The value itself, and then each rounding of it.
fn model_choices(value: Ratio, unit_denominators: [Int]) -> List<Ratio> {
  var choices: List<Ratio> = [value]
  half = if value.top < 0 { -value.bottom } else { value.bottom }
  for n in unit_denominators {
    choices.push(Ratio { top: value.top * n / value.bottom, bottom: n })
    choices.push(Ratio { top: (2 * value.top * n + half) / (2 * value.bottom), bottom: n })
  }

  choices
}

type Small = Int where 0 <= it <= 9
type Source = previous | first | constant(Small)
data Move { left: Source, operator: Operator, right: Source }
type Moves = List<Move> where it.size <= 3

// Every calculation begins with this step, so that there's something to round.
const opening = Move { left: :constant(4), operator: :divided_by, right: :constant(7) }

fn Source.ratio(self, done: [Ratio]) -> Ratio {
  match self {
    :previous => done[done.size - 1]
    :first => done[0]
    :constant(n) => Ratio { top: n, bottom: 1 }
  }
}

fn Source.operand(self, at: Int) -> Operand {
  match self {
    :previous => Operand.of_step(at - 1)
    :first => Operand.of_step(0)
    :constant(n) => given(n)
  }
}

// A sequence has a position in `model_choices` for each step. The lowest rank is preferred: the
// fewest roundings, then the latest steps, then the first units and methods.
fn model_rank(sequence: [Int]) -> (Int, List<Int>, List<Int>) {
  var negated_steps = List<Int>()
  for at, choice in sequence {
    if choice > 0 { negated_steps.push(-at) }
  }

  (negated_steps.size, negated_steps, sequence.filter(choice => choice > 0))
}

// Records the preferred sequence for every answer that can be reached.
fn model_reach(
  moves: [Move],
  unit_denominators: [Int],
  done: [Ratio],
  sequence: [Int],
  edit preferred: Map<Fraction, List<Int>>,
) {
  move = moves.get(done.size) else {
    last = done[done.size - 1]
    answer = Fraction.whole(Integer.from_i128(last.top))
        .div(Fraction.whole(Integer.from_i128(last.bottom)))
      else panic("the bottom is positive")
    edit best = preferred.get_or_insert(answer, sequence)
    if model_rank(sequence) < model_rank(best) { best = sequence }
    return
  }

  exact = model_apply(move.operator, move.left.ratio(done), move.right.ratio(done)) else return
  for choice, kept in model_choices(exact, unit_denominators) {
    model_reach(moves, unit_denominators, done + [kept], sequence + [choice], edit preferred)
  }
}

// Searches for every figure that the model can reach, and for one other.
fn expect_as_model(later: [Move], unit_denominators: [Int], other: Fraction) {
  moves = [opening] + later
  var preferred = Map<Fraction, List<Int>>(), steps = List<Step>()
  model_reach(moves, unit_denominators, [], [], edit preferred)
  for at, Move { left, operator, right } in moves {
    steps.push(Step { number: at + 1, left: left.operand(at), operator, right: right.operand(at) })
  }

  whole = Calculation { steps, answer: Operand.of_step(steps.size - 1) }
  roundings = allowed(unit_denominators)
  for figure in preferred.keys() + [other] {
    match find(whole, figure, roundings, 1_000_000) {
      :found(chosen) => {
        sequence = preferred.get(figure) else panic("the model reaches whatever the search does")
        expect chosen == sequence.map(choice => roundings.get(choice - 1))
        expect whole.answer.value(calculation.work_out(steps, chosen)) == figure
      }
      :impossible => expect not preferred.has(figure)
      :stopped(_) => panic("a few steps take little work")
    }
  }
}

test "agrees with trying every choice at every step" (later: Moves, twelfths: i8) {
  expect_as_model(later, twelfth_and_whole, Fraction.of(twelfths, 12))
}

// Drawn moves seldom lead to a tie in which a later unit allows a later step. These often do.
const close_moves = [
  Move { left: :previous, operator: :plus, right: :first },
  Move { left: :previous, operator: :divided_by, right: :constant(9) },
  Move { left: :previous, operator: :times, right: :constant(7) },
  Move { left: :previous, operator: :divided_by, right: :first },
]

// The model ranks steps before it looks at units, so their order can't change which steps it
// rounds.
test "ties go to later steps, in whichever order the units are listed" {
  set_time_limit(120s)
  later: List<Move> = if each(false, true) {
    close_moves[..]
  } else {
    [each(close_moves), each(close_moves), each(close_moves)]
  }

  for unit_denominators in [[288, 12, 1], [12, 288, 1], [1, 12, 288]] {
    expect_as_model(later, unit_denominators, Fraction.of(1))
  }
}
