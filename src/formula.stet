// Turns a formula such as "(a + b) * XI / XIV" into steps, with the usual precedence.
import ./calculation { Operand, Step }
import ./operator { Operator }
import ./problems { Mistake }
import ./quantity { Quantity }
import ./tokens { Token }
import ./vocabulary { Vocabulary }

// `quantities` has those that the formula gives, so that the handout can show how they were read.
pub data Formula { quantities: List<Quantity>, steps: List<Step>, answer: Operand }

// Something to the left of the current operand that isn't finished yet.
type Pending = bracket | operation(left: Operand, operator: Operator)

type Parser {
  words: [Token],
  earlier_steps: Size,
  at: Int = 0,
  pending: List<Pending> = [],
  quantities: List<Quantity> = [],
  steps: List<Step> = [],
}
  claim calculation.is_numbered(@steps, @earlier_steps)

fn Parser.next_is(self, kind: tokens.Kind) -> Bool { @words.get(@at)?.kind == kind }

fn Parser.expected(self, what: Str) -> Mistake {
  place = if @words.get(@at) is some(word) { "before \"{word.text}\"" } else { "at the end" }
  Mistake { message: "expected {what} {place}" }
}

// Reads any opening brackets, and then a name or a quantity.
fn Parser.take_operand(edit self, vocabulary: Vocabulary, names: Map<Text, Operand>) -> Operand {
  while @next_is(:open) {
    @pending.push(:bracket)
    @at += 1
  }

  if @next_is(:name) {
    @at += 1
    return names[@words[@at - 1].text]
  }

  start = @at
  while @at < @words.size and quantity.can_contain(@words[@at]) { @at += 1 }
  if @at == start { fail @expected("a quantity or a name") }
  given = quantity.parse(@words[start..@at], vocabulary)
  @quantities.push(given)
  :given(given.value)
}

// Makes a step of each pending operation that binds at least this tightly, back to the nearest
// open bracket, and returns their result.
fn Parser.finish_operations(edit self, take last: Operand, precedence: Int = 0) -> Operand {
  var right = last
  while @pending.last() is some(:operation(left, operator)) and operator.precedence >= precedence {
    position = @earlier_steps + @steps.size
    @steps.push(Step { number: position + 1, left, operator, right })
    right = :step(position)
    _ = @pending.pop()
  }

  right
}

// The new steps are numbered to follow `earlier_steps` others, which `names` may refer to.
pub fn parse(
  words: [Token],
  vocabulary: Vocabulary,
  names: Map<Text, Operand>,
  earlier_steps: Size,
) -> Formula {
  claim if succeeds { calculation.is_numbered(result.steps, earlier_steps) }

  var parser = Parser { words, earlier_steps }
  loop {
    var operand = parser.take_operand(vocabulary, names)
    while parser.next_is(:close) {
      operand = parser.finish_operations(operand)
      if parser.pending.pop() is none { fail Mistake { message: "a \")\" has no \"(\"" } }
      parser.at += 1
    }

    if parser.at == words.size {
      answer = parser.finish_operations(operand)
      if not parser.pending.is_empty() { fail parser.expected("\")\"") }
      return Formula { quantities: parser.quantities, steps: parser.steps, answer }
    }

    :operator(operator) = words[parser.at].kind else fail parser.expected("+, -, * or /")
    left = parser.finish_operations(operand, operator.precedence)
    parser.pending.push(:operation(left, operator))
    parser.at += 1
  }
}
