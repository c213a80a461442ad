// Turns a formula such as "(a + b) * XI / XIV" into steps, with the usual precedence.
import ./calculation { Operand, Step }
import ./operator { Operator }
import ./problems { Mistake }
import ./quantity { Quantity }
import ./refusals
import ./tokens { Token }
import ./vocabulary { Vocabulary }

part proofs/formula

// `quantities` has those that the formula gives, so that the handout can show how they were read.
pub data Formula { quantities: List<Quantity>, steps: List<Step>, answer: Operand }

// A formula's words, with what's needed to make sense of them.
pub spec data Source {
  words: List<Token>,
  vocabulary: Vocabulary,
  names: Map<Text, Operand>,
  earlier_steps: Int,
}

// The grammar of formulas. Says whether the words in `from..to`, with none left over, stand for the
// operand. Any operation outside brackets has to have at least this precedence.
pub spec fn Source.reads_as(
  self,
  steps: [Step],
  from: Int,
  to: Int,
  operand: Operand,
  precedence: Int,
) -> Bool {
  decreases max(to - from, 0)

  if not (0 <= from < to <= @words.size) { return false }
  first = @words[from]
  is_name = to == from + 1 and first.kind is :name and @names.get(first.text) == operand
  is_quantity = operand is Operand { origin: :given(value), stated: none }
    and quantity.reads_as(@words[from..to], value, @vocabulary)
  is_bracketed = first.kind is :open
    and @words[to - 1].kind is :close
    and @reads_as(steps, from + 1, to - 1, operand, 0)
  is_operation = operand is Operand { origin: :step(at), stated: none }
    and steps.get(at - @earlier_steps) is some(step)
    and step.operator.precedence >= precedence
    and any sign in from..to {
      @words[sign].kind == :operator(step.operator)
        and @reads_as(steps, from, sign, step.left, step.operator.precedence)
        and @reads_as(steps, sign + 1, to, step.right, step.operator.precedence + 1)
    }

  is_name or is_quantity or is_bracketed or is_operation
}

// Something to the left of the current operand that isn't finished yet.
type Pending = bracket | operation(left: Operand, operator: Operator)

type Parser {
  words: [Token],
  earlier_steps: Size,
  source: ProofOnly<Source>,
  at: Int = 0,
  pending: List<Pending> = [],
  quantities: List<Quantity> = [],
  steps: List<Step> = [],
}
  claim calculation.is_numbered(@steps, @earlier_steps)
  claim @source.words == @words and @source.earlier_steps == @earlier_steps

fn Parser.next_is(self, kind: tokens.Kind) -> Bool { @words.get(@at)?.kind == kind }

fn Parser.expected(self, what: Str) -> Mistake {
  place = if @words.get(@at) is some(word) { "before \"{word.text}\"" } else { "at the end" }
  Mistake { message: "expected {what} {place}" }
}

// Reads any opening brackets, and then a name or a quantity.
fn Parser.take_operand(edit self, vocabulary: Vocabulary, names: Map<Text, Operand>) -> Operand {
  proved require identical(@source.vocabulary, vocabulary) and identical(@source.names, names)
  proved require @source.leaves(@steps, @at, @pending)
  claim if succeeds { @has_read(result, tightest) }

  while @next_is(:open) {
    @pending.push(:bracket)
    @at += 1
  }

  if @next_is(:name) {
    @at += 1
    return names[@words[@at - 1].text]
  }

  start = @at
  while @at < @words.size and quantity.can_contain(@words[@at]) { @at += 1 }
  if @at == start { fail @expected("a quantity or a name") }
  given = refusals.checked_quantity(@words[start..@at], vocabulary)
  @quantities.push(given)
  Operand.given(given.value)
}

// Makes a step of each pending operation that binds at least this tightly, back to the nearest
// open bracket, and returns their result.
fn Parser.finish_operations(edit self, take last: Operand, precedence: Int = 0) -> Operand {
  proved require @has_read(last, tightest) and 0 <= precedence <= tightest
  claim @has_read(result, precedence) and loosest_after(@pending) <= precedence

  var right = last
  while @pending.last() is some(:operation(left, operator)) and operator.precedence >= precedence {
    spec before = @steps
    position = @earlier_steps + @steps.size
    @steps.push(Step { number: position + 1, left, operator, right })
    right = Operand.of_step(position)
    spec step = @steps[before.size]
    proof @source.finishes_operation(before, step, @at, @pending, position, precedence)
    _ = @pending.pop()
  }

  right
}

// The new steps are numbered to follow `earlier_steps` others, which `names` may refer to.
pub fn parse(
  words: [Token],
  vocabulary: Vocabulary,
  names: Map<Text, Operand>,
  earlier_steps: Size,
) -> Formula {
  spec source = Source { words, vocabulary, names, earlier_steps }

  // Every word is used, and the steps combine the operands just as the formula does.
  claim if succeeds {
    source.reads_as(result.steps, 0, words.size, result.answer, 0)
  }

  claim if succeeds { refusals.checked_quantity never failed }
  claim if succeeds { calculation.is_numbered(result.steps, earlier_steps) }

  refusals.check_formula(words, vocabulary)

  var parser = Parser { words, earlier_steps, source: proof_only(source) }
  loop {
    // Every word so far belongs to an open bracket or an unfinished operation.
    invariant source.leaves(parser.steps, parser.at, parser.pending)

    var operand = parser.take_operand(vocabulary, names)
    while parser.next_is(:close) {
      operand = parser.finish_operations(operand)
      proof source.closes_bracket(parser.steps, parser.at, parser.pending, operand)
      if parser.pending.pop() is none { fail Mistake { message: "a \")\" has no \"(\"" } }
      parser.at += 1
    }

    if parser.at == words.size {
      answer = parser.finish_operations(operand)
      if not parser.pending.is_empty() { fail parser.expected("\")\"") }
      return Formula { quantities: parser.quantities, steps: parser.steps, answer }
    }

    :operator(operator) = words[parser.at].kind else fail parser.expected("+, -, * or /")
    left = parser.finish_operations(operand, operator.precedence)
    parser.pending.push(:operation(left, operator))
    parser.at += 1
  }
}
