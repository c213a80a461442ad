// The four operations of arithmetic.
import ./fraction { Fraction }

pub table Operator | sign: Str | precedence: Int {
  plus             | "+"       | 1
  minus            | "−"       | 1
  times            | "×"       | 2
  divided_by       | "÷"       | 2
}

// Whether `answer` is exactly what the operation makes of `a` and `b`.
pub spec fn Operator.gives(self, a: Fraction, b: Fraction, answer: Fraction) -> Bool {
  match self {
    :plus => answer.is_ratio(a.top() * b.bottom() + b.top() * a.bottom(), a.bottom() * b.bottom())
    :minus => answer.is_ratio(a.top() * b.bottom() - b.top() * a.bottom(), a.bottom() * b.bottom())
    :times => answer.is_ratio(a.top() * b.top(), a.bottom() * b.bottom())
    :divided_by => answer.is_ratio(a.top() * b.bottom(), a.bottom() * b.top())
  }
}

pub fn Operator.apply(self, a: Fraction, b: Fraction) -> Fraction? {
  claim (result is none) == (self is :divided_by and b.top() == 0)
  claim if result is some(answer) { @gives(a, b, answer) }

  match self {
    :plus => a.add(b)
    :minus => a.sub(b)
    :times => a.mul(b)
    :divided_by => a.div(b)
  }
}
