// The four operations of arithmetic.
import ./fraction { Fraction }

pub table Operator | sign: Str | precedence: Int {
  plus             | "+"       | 1
  minus            | "−"       | 1
  times            | "×"       | 2
  divided_by       | "÷"       | 2
}

// Whether `answer` is exactly what the operation makes of `a` and `b`.
pub spec fn Operator.gives(self, a: Fraction, b: Fraction, answer: Fraction) -> Bool {
  match self {
    :plus => answer.is_ratio(a.top() * b.bottom() + b.top() * a.bottom(), a.bottom() * b.bottom())
    :minus => answer.is_ratio(a.top() * b.bottom() - b.top() * a.bottom(), a.bottom() * b.bottom())
    :times => answer.is_ratio(a.top() * b.top(), a.bottom() * b.bottom())
    :divided_by => answer.is_ratio(a.top() * b.bottom(), a.bottom() * b.top())
  }
}

pub proof fn Operator.has_one_answer(self, a: Fraction, b: Fraction, x: Fraction, y: Fraction) {
  require @gives(a, b, x), @gives(a, b, y)
  claim x == y

  (left, right) = (a.top() * b.bottom(), b.top() * a.bottom())
  bottom = a.bottom() * b.bottom()
  if self is :plus { fraction.ratio_is_unique(x, y, left + right, bottom) }
  if self is :minus { fraction.ratio_is_unique(x, y, left - right, bottom) }
  if self is :times { fraction.ratio_is_unique(x, y, a.top() * b.top(), bottom) }
  if self is :divided_by { fraction.ratio_is_unique(x, y, left, right) }
}

pub fn Operator.apply(self, a: Fraction, b: Fraction) -> Fraction? {
  claim (result is none) == (self is :divided_by and b.top() == 0)
  claim if result is some(answer) { @gives(a, b, answer) }

  match self {
    :plus => a.add(b)
    :minus => a.sub(b)
    :times => a.mul(b)
    :divided_by => a.div(b)
  }
}
