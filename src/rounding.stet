// The ways in which an author may have disposed of an awkward remainder.
import big
import ./fraction { Fraction }

// What a result is rounded to a multiple of.
pub type Unit { pub readonly name: Text, pub readonly size: Fraction }
  claim @size.top() > 0

// Returns none unless `size` is positive.
pub fn Unit.of(take name: Text, take size: Fraction) -> Unit? {
  if size.is_zero() or size.is_negative() { none } else { Unit { name, size } }
}

// Truncating goes toward zero. Rounding goes to the nearest multiple, and a half goes away from
// zero.
pub type Method = truncate | round

pub data Rounding { method: Method, unit: Unit }

// How many whole units a rounding leaves of a value.
pub spec fn Rounding.units_kept(self, value: Fraction) -> Int {
  // Truncating never adds anything or drops a whole unit, and rounding is off by half a unit at
  // most.
  claim big.is_rounded_quotient(
    result,
    value.top() * @unit.size.bottom(),
    value.bottom() * @unit.size.top(),
    if @method is :truncate { :down } else { :half_up },
  )

  dividend = max(value.top(), -value.top()) * @unit.size.bottom()
  divisor = value.bottom() * @unit.size.top()
  is_rounded_up = @method is :round and 2 * (dividend % divisor) >= divisor
  count = dividend / divisor + if is_rounded_up { 1 } else { 0 }
  if value.top() < 0 { -count } else { count }
}

pub spec fn Rounding.turns(self, value: Fraction, kept: Fraction) -> Bool {
  kept.is_ratio(@units_kept(value) * @unit.size.top(), @unit.size.bottom())
}

pub proof fn Rounding.has_one_result(self, value: Fraction, a: Fraction, b: Fraction) {
  require @turns(value, a), @turns(value, b)
  claim a == b

  fraction.ratio_is_unique(a, b, @units_kept(value) * @unit.size.top(), @unit.size.bottom())
}

pub fn Rounding.apply(self, value: Fraction) -> Fraction {
  claim @turns(value, result)

  size = @unit.size
  dividend = value.numerator.abs().mul(size.denominator)
  divisor = value.denominator.mul(size.numerator)
  division = dividend.div_rem_floor(divisor) else panic("a unit isn't zero")
  proof big.division_is_unique(
    dividend.value(),
    divisor.value(),
    division.quotient.value(),
    division.remainder.value(),
  )

  var count = division.quotient
  if @method is :round and division.remainder.mul_int(2).compare(divisor) >= 0 {
    count = count.add_int(1)
  }

  if value.is_negative() { count = count.neg() }
  Fraction.reduced(count.mul(size.numerator), size.denominator)
}
