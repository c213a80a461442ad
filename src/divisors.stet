// The greatest common divisor. The library has one too, but it isn't proved.
import big { Integer, Nat }

part proofs/divisors

// Euclid's algorithm, which ignores signs.
pub spec fn gcd(a: Int, b: Int) -> Int {
  decreases max(b, -b)
  claim result >= 0 and (result == 0) == (a == 0 and b == 0)

  if b == 0 { max(a, -a) } else { gcd(max(b, -b), max(a, -a) % max(b, -b)) }
}

pub fn greatest_common(a: Nat, b: Nat) -> Nat {
  claim result.value() == gcd(a.value(), b.value())

  if gcd_if_small(a, b) is some(common) { return common }

  var first = copy a, second = copy b
  while first.div_rem(second) is some(division) {
    invariant gcd(first.value(), second.value()) == gcd(a.value(), b.value())

    if gcd_if_small(second, division.remainder) is some(common) { return common }
    (first, second) = skip_ahead(second, division.remainder)
  }

  first
}

// Returns none unless both numbers fit in a machine word.
fn gcd_if_small(a: Nat, b: Nat) -> Nat? {
  claim if result is some(common) { common.value() == gcd(a.value(), b.value()) }

  var first = try a.to_u64(), second = try b.to_u64()
  while second != 0 { (first, second) = (second, first % second) }

  Nat.from_u64(first)
}

const leading_bits = 62

// Lehmer's shortcut, for speed: runs Euclid's algorithm on the leading bits until half of them are
// used up, and then applies all of those steps to the whole numbers at once.
fn skip_ahead(take larger: Nat, take smaller: Nat) -> (Nat, Nat) {
  claim gcd(result.0.value(), result.1.value()) == gcd(larger.value(), smaller.value())

  shift = max(larger.bit_length() - leading_bits, 0)
  (a, b) = (larger.to_integer(), smaller.to_integer())
  var first = Mix { of_a: 1, of_b: 0, estimate: leading(a, shift) }
  var second = Mix { of_a: 0, of_b: 1, estimate: leading(b, shift) }
  while second.estimate >= 1 << (leading_bits / 2) {
    invariant gcd(first.value(a, b), second.value(a, b)) == gcd(a.value(), b.value())

    times = first.estimate / second.estimate
    proof subtracting_keeps_gcd(first.value(a, b), second.value(a, b), times)
    (first, second) = (second, first.minus(times, second))
  }

  (first.magnitude(a, b), second.magnitude(a, b))
}

fn leading(number: Integer, shift: Size) -> Int {
  number.shr(shift).to_int() else panic("the leading bits fit in an Int")
}

// A sum of multiples of two numbers. `estimate` is the same sum of just their leading bits.
data Mix { of_a: Int, of_b: Int, estimate: Int }

spec fn Mix.value(self, a: Integer, b: Integer) -> Int { a.value() * @of_a + b.value() * @of_b }

fn Mix.magnitude(self, a: Integer, b: Integer) -> Nat {
  claim result.value() == max(@value(a, b), -@value(a, b))

  a.mul_int(@of_a).add(b.mul_int(@of_b)).magnitude
}

fn Mix.minus(self, times: Int, other: Mix) -> Mix {
  Mix {
    of_a: @of_a - times * other.of_a,
    of_b: @of_b - times * other.of_b,
    estimate: @estimate - times * other.estimate,
  }
}
