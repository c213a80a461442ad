// Why the parser follows the grammar: each word that it has passed belongs either to something
// that's pending, or to the current operand.
part of formula

// No operator binds as tightly as a single operand does.
const tightest = 3

// The lowest precedence that the next operand may have outside brackets.
spec fn loosest_after(pending: [Pending]) -> Int {
  if pending.last() is some(:operation(_, operator)) { operator.precedence + 1 } else { 0 }
}

// Whether the words before `to` are just these open brackets and unfinished operations.
spec fn Source.leaves(self, steps: [Step], to: Int, pending: [Pending]) -> Bool {
  decreases pending.size
  claim if result { 0 <= to <= @words.size }

  latest = pending.last() else return to == 0
  word = @words.get(to - 1) else return false
  earlier = pending[..pending.size - 1]
  match latest {
    :bracket => word.kind is :open and @leaves(steps, to - 1, earlier)
    :operation(left, operator) => word.kind == :operator(operator)
      and loosest_after(earlier) <= operator.precedence
      and any from in 0..to {
        @leaves(steps, from, earlier) and @reads_as(steps, from, to - 1, left, operator.precedence)
      }
  }
}

// Whether the words before `to` are what's pending, and then the operand.
spec fn Source.ends_in(
  self,
  steps: [Step],
  to: Int,
  pending: [Pending],
  operand: Operand,
  precedence: Int,
) -> Bool {
  any from in 0..to {
    @leaves(steps, from, pending) and @reads_as(steps, from, to, operand, precedence)
  }
}

spec fn Parser.has_read(self, operand: Operand, precedence: Int) -> Bool {
  @source.ends_in(@steps, @at, @pending, operand, precedence)
}

proof fn Source.new_step_keeps_reading(
  self,
  steps: [Step],
  new: Step,
  from: Int,
  to: Int,
  operand: Operand,
  precedence: Int,
) {
  decreases max(to - from, 0)
  claim if @reads_as(steps, from, to, operand, precedence) {
    @reads_as(steps + [new], from, to, operand, precedence)
  }

  if from >= to { return }
  @new_step_keeps_reading(steps, new, from + 1, to - 1, operand, 0)
  if operand.origin is :step(at) and steps.get(at - @earlier_steps) is some(step) {
    own = step.operator.precedence
    prove every sign in from..to {
      if @reads_as(steps, from, sign, step.left, own)
          and @reads_as(steps, sign + 1, to, step.right, own + 1) {
        @reads_as(steps + [new], from, sign, step.left, own)
          and @reads_as(steps + [new], sign + 1, to, step.right, own + 1)
      }
    } by {
      @new_step_keeps_reading(steps, new, from, sign, step.left, own)
      @new_step_keeps_reading(steps, new, sign + 1, to, step.right, own + 1)
    }
  }
}

proof fn Source.new_step_keeps_pending(
  self,
  steps: [Step],
  new: Step,
  to: Int,
  pending: [Pending],
) {
  decreases pending.size
  claim if @leaves(steps, to, pending) { @leaves(steps + [new], to, pending) }

  if pending.is_empty() { return }
  earlier = pending[..pending.size - 1]
  @new_step_keeps_pending(steps, new, to - 1, earlier)
  if pending.last() is some(:operation(left, operator)) {
    prove every from in 0..to {
      if @leaves(steps, from, earlier)
          and @reads_as(steps, from, to - 1, left, operator.precedence) {
        @leaves(steps + [new], from, earlier)
          and @reads_as(steps + [new], from, to - 1, left, operator.precedence)
      }
    } by {
      @new_step_keeps_pending(steps, new, from, earlier)
      @new_step_keeps_reading(steps, new, from, to - 1, left, operator.precedence)
    }
  }
}

// The latest pending operation and the operand after it become one operand, which is the new step.
proof fn Source.finishes_operation(
  self,
  steps: [Step],
  new: Step,
  to: Int,
  pending: [Pending],
  position: Size,
  precedence: Int,
) {
  require pending.last() == :operation(new.left, new.operator),
    new.operator.precedence >= precedence
  require @ends_in(steps, to, pending, new.right, new.operator.precedence + 1)
  require position == @earlier_steps + steps.size

  spec earlier = pending[..pending.size - 1]
  spec loosest = max(precedence, loosest_after(earlier))
  claim @ends_in(steps + [new], to, earlier, Operand.of_step(position), loosest)

  own = new.operator.precedence
  if range_list(0, to).first_where(
    at => @leaves(steps, at, pending) and @reads_as(steps, at, to, new.right, own + 1)
  ) is some(middle)
      and range_list(0, middle).first_where(
        at => @leaves(steps, at, earlier) and @reads_as(steps, at, middle - 1, new.left, own)
      ) is some(from) {
    @new_step_keeps_pending(steps, new, from, earlier)
    @new_step_keeps_reading(steps, new, from, middle - 1, new.left, own)
    @new_step_keeps_reading(steps, new, middle, to, new.right, own + 1)
  }
}

proof fn Source.closes_bracket(self, steps: [Step], to: Int, pending: [Pending], operand: Operand) {
  require @ends_in(steps, to, pending, operand, 0), @words.get(to)?.kind is some(:close)
  claim if pending.last() is some(:bracket) {
    @ends_in(steps, to + 1, pending[..pending.size - 1], operand, tightest)
  }
}
