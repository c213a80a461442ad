// Exact fractions of any size.
//
// Claims can't divide exactly, so they compare two fractions by multiplying across.
import big { Integer, Nat }
import ./divisors { gcd }

pub type Fraction { pub readonly numerator: Integer, pub readonly denominator: Integer }
  // It's always in lowest terms, with the sign on top.
  claim @denominator.value() > 0
  claim gcd(@numerator.value(), @denominator.value()) == 1

pub spec fn Fraction.top(self) -> Int { @numerator.value() }
pub spec fn Fraction.bottom(self) -> Int { @denominator.value() }

// Whether this fraction's value is `top / bottom`.
pub spec fn Fraction.is_ratio(self, top: Int, bottom: Int) -> Bool {
  bottom != 0 and @top() * bottom == top * @bottom()
}

// Two fractions are `==` exactly when they have the same value.
pub proof fn equals_by_value(a: Fraction, b: Fraction) {
  claim (a == b) == a.is_ratio(b.top(), b.bottom())

  divisors.gcd_scales(a.top(), a.bottom(), b.bottom())
  divisors.gcd_scales(b.top(), b.bottom(), a.bottom())
  a.numerator.equals_by_value(b.numerator)
  a.denominator.equals_by_value(b.denominator)
}

pub proof fn ratio_is_unique(a: Fraction, b: Fraction, top: Int, bottom: Int) {
  require a.is_ratio(top, bottom), b.is_ratio(top, bottom)
  claim a == b

  prove a.top() * b.bottom() * bottom == b.top() * a.bottom() * bottom

  equals_by_value(a, b)
}

pub fn Fraction.whole(take number: Integer) -> Fraction {
  claim result.top() == number.value() and result.bottom() == 1

  Fraction { numerator: number, denominator: Integer.from_int(1) }
}

pub fn Fraction.of(numerator: Int, denominator: Int = 1) -> Fraction {
  require denominator != 0
  claim result.is_ratio(numerator, denominator)

  Fraction.reduced(Integer.from_int(numerator), Integer.from_int(denominator))
}

pub fn Fraction.reduced(numerator: Integer, denominator: Integer) -> Fraction {
  proved require denominator.value() != 0
  claim result.is_ratio(numerator.value(), denominator.value())

  common = divisors.greatest_common(numerator.magnitude, denominator.magnitude)
  proof divisors.gcd_divides(numerator.magnitude.value(), denominator.magnitude.value())
  top = exact_quotient(numerator.magnitude, common)
  bottom = exact_quotient(denominator.magnitude, common)
  proof divisors.gcd_scales(top.value(), bottom.value(), common.value())
  prove gcd(top.value(), bottom.value()) == 1
  Fraction {
    numerator: Integer.from_sign_and_magnitude(numerator.negative != denominator.negative, top),
    denominator: bottom.to_integer(),
  }
}

fn exact_quotient(number: Nat, divisor: Nat) -> Nat {
  proved require divisor.value() > 0 and number.value() % divisor.value() == 0
  claim result.value() * divisor.value() == number.value()

  (number.div_rem(divisor) else panic("a common divisor isn't zero")).quotient
}

pub fn Fraction.is_zero(self) -> Bool { @numerator.is_zero() }
pub fn Fraction.is_negative(self) -> Bool { @numerator.compare(Integer.from_int(0)) < 0 }
pub fn Fraction.is_whole(self) -> Bool { @denominator.to_int() == 1 }

pub fn Fraction.abs(self) -> Fraction {
  Fraction { numerator: @numerator.abs(), denominator: @denominator }
}

pub fn Fraction.add(self, other: Fraction) -> Fraction {
  claim result.is_ratio(
    @top() * other.bottom() + other.top() * @bottom(),
    @bottom() * other.bottom(),
  )

  sum = @numerator.mul(other.denominator).add(other.numerator.mul(@denominator))
  Fraction.reduced(sum, @denominator.mul(other.denominator))
}

pub fn Fraction.sub(self, other: Fraction) -> Fraction {
  claim result.is_ratio(
    @top() * other.bottom() - other.top() * @bottom(),
    @bottom() * other.bottom(),
  )

  difference = @numerator.mul(other.denominator).sub(other.numerator.mul(@denominator))
  Fraction.reduced(difference, @denominator.mul(other.denominator))
}

pub fn Fraction.mul(self, other: Fraction) -> Fraction {
  claim result.is_ratio(@top() * other.top(), @bottom() * other.bottom())

  Fraction.reduced(@numerator.mul(other.numerator), @denominator.mul(other.denominator))
}

// Returns none if `other` is zero.
pub fn Fraction.div(self, other: Fraction) -> Fraction? {
  claim (result is none) == (other.top() == 0)
  claim if result is some(quotient) {
    quotient.is_ratio(@top() * other.bottom(), @bottom() * other.top())
  }

  if other.is_zero() { return none }
  Fraction.reduced(@numerator.mul(other.denominator), @denominator.mul(other.numerator))
}

// Shows a mixed number, such as "3 13/14".
pub Fraction is Shown {
  fn text(self) -> Text {
    if @is_whole() { return "{@numerator}" }
    sign = if @is_negative() { "-" } else { "" }
    split = @numerator.abs().div_rem_floor(@denominator) else panic("a denominator isn't zero")
    whole = if split.quotient.is_zero() { "" } else { "{split.quotient} " }
    "{sign}{whole}{split.remainder}/{@denominator}"
  }
}
