part of divisors

proof fn signs_are_ignored(a: Int, b: Int) { claim gcd(a, b) == gcd(max(a, -a), max(b, -b)) }

proof fn adding_keeps_gcd(a: Int, b: Int) {
  require a >= 0, b >= 0
  claim gcd(a + b, b) == gcd(a, b)

  if b > 0 { division_is_unique(a + b, b, a / b + 1, a % b) }
}

proof fn difference_keeps_gcd(a: Int, b: Int) {
  require a >= 0, b >= 0
  claim gcd(a - b, b) == gcd(a, b)

  if a < b { adding_keeps_gcd(a, b - a) }
}

proof fn subtracting_once_keeps_gcd(a: Int, b: Int) {
  claim gcd(a - b, b) == gcd(a, b)

  signs_are_ignored(a, b)
  signs_are_ignored(a - b, b)
  difference_keeps_gcd(max(a, -a), max(b, -b))
}

// A step of Euclid's algorithm is sound even if its quotient is a wrong guess.
proof fn subtracting_keeps_gcd(a: Int, b: Int, times: Int) {
  decreases max(times, -times)
  claim gcd(b, a - times * b) == gcd(a, b)

  // Either way, `b` is taken off or put back once at a time.
  if times > 0 {
    subtracting_once_keeps_gcd(a, b)
    subtracting_keeps_gcd(a - b, b, times - 1)
  }

  if times < 0 {
    subtracting_once_keeps_gcd(a + b, b)
    subtracting_keeps_gcd(a + b, b, times + 1)
  }
}

pub proof fn gcd_scales(a: Int, b: Int, factor: Int) {
  require factor > 0
  decreases max(b, -b)
  claim gcd(a * factor, b * factor) == gcd(a, b) * factor

  x = max(a, -a)
  y = max(b, -b)
  if b != 0 {
    division_is_unique(x * factor, y * factor, x / y, x % y * factor)
    gcd_scales(y, x % y, factor)
  }
}

pub proof fn gcd_divides(a: Int, b: Int) {
  require a >= 0, b >= 0, a + b > 0
  decreases b
  claim a % gcd(a, b) == 0 and b % gcd(a, b) == 0

  if b > 0 { gcd_divides(b, a % b) }
}
