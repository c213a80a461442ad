part of divisors

pub proof fn signs_are_ignored(a: Int, b: Int) { claim gcd(a, b) == gcd(max(a, -a), max(b, -b)) }

pub proof fn order_is_ignored(a: Int, b: Int) {
  claim gcd(a, b) == gcd(b, a)

  signs_are_ignored(a, b)
  signs_are_ignored(b, a)
}

proof fn adding_keeps_gcd(a: Int, b: Int) {
  require a >= 0, b >= 0
  claim gcd(a + b, b) == gcd(a, b)

  if b > 0 { division_is_unique(a + b, b, a / b + 1, a % b) }
}

proof fn difference_keeps_gcd(a: Int, b: Int) {
  require a >= 0, b >= 0
  claim gcd(a - b, b) == gcd(a, b)

  if a >= b {
    adding_keeps_gcd(a - b, b)
  } else {
    signs_are_ignored(a - b, b)
    order_is_ignored(b - a, b)
    adding_keeps_gcd(a, b - a)
    order_is_ignored(a, b - a)
    adding_keeps_gcd(b - a, a)
    order_is_ignored(a, b)
  }
}

proof fn subtracting_once_keeps_gcd(a: Int, b: Int) {
  claim gcd(a - b, b) == gcd(a, b)

  signs_are_ignored(a, b)
  signs_are_ignored(a - b, b)
  adding_keeps_gcd(max(a, -a), max(b, -b))
  difference_keeps_gcd(max(a, -a), max(b, -b))
  signs_are_ignored(max(a, -a) - max(b, -b), max(b, -b))
}

// A step of Euclid's algorithm is sound even if its quotient is a wrong guess.
proof fn subtracting_keeps_gcd(a: Int, b: Int, times: Int) {
  decreases max(times, -times)
  claim gcd(b, a - times * b) == gcd(a, b)

  order_is_ignored(a, b)
  if times > 0 {
    subtracting_once_keeps_gcd(a, b)
    subtracting_keeps_gcd(a - b, b, times - 1)
  }

  if times < 0 {
    subtracting_once_keeps_gcd(a + b, b)
    subtracting_keeps_gcd(a + b, b, times + 1)
  }
}

pub proof fn gcd_scales(a: Int, b: Int, factor: Int) {
  require factor > 0
  decreases max(b, -b)
  claim gcd(a * factor, b * factor) == gcd(a, b) * factor

  x = max(a, -a)
  y = max(b, -b)
  prove max(a * factor, -(a * factor)) == x * factor
  prove max(b * factor, -(b * factor)) == y * factor
  if b != 0 {
    division_is_unique(x * factor, y * factor, x / y, x % y * factor)
    gcd_scales(y, x % y, factor)
  }
}

pub proof fn gcd_divides(a: Int, b: Int) {
  require a >= 0, b >= 0, a + b > 0
  decreases b
  claim a % gcd(a, b) == 0 and b % gcd(a, b) == 0

  if b > 0 {
    common = gcd(a, b)
    gcd_divides(b, a % b)
    prove b == b / common * common and a % b == a % b / common * common
    division_is_unique(a, common, a / b * (b / common) + a % b / common, 0)
  }
}
