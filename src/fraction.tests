type Denominator = Int where 1 <= it <= 600

test "fractions are kept in lowest terms, with the sign on top" {
  expect Fraction.of(24, 288) == Fraction.of(1, 12)
  expect Fraction.of(3, -6) == Fraction.of(-1, 2)
  expect Fraction.of(0, -7) == Fraction.of(0)
}

test "arithmetic agrees with the schoolbook rules" (
  a: i16,
  b: Denominator,
  c: i16,
  d: Denominator,
) {
  left = Fraction.of(a, b)
  right = Fraction.of(c, d)
  expect left.add(right) == Fraction.of(a * d + c * b, b * d)
  expect left.sub(right) == Fraction.of(a * d - c * b, b * d)
  expect left.mul(right) == Fraction.of(Int(a) * c, b * d)
  expect left.div(right) == if c == 0 { none } else { Fraction.of(a * d, b * c) }
}

test "numbers may outgrow a machine word" {
  var power = Fraction.of(1)
  for _ in 0..10 { power = power.mul(Fraction.of(1, 288)) }
  expect "{power}" == "1/3925770232266214525108224"
}

test "fractions are shown as mixed numbers" {
  expect "{Fraction.of(55, 14)}" == "3 13/14"
  expect "{Fraction.of(-55, 14)}" == "-3 13/14"
  expect "{Fraction.of(-1, 2)}" == "-1/2"
  expect "{Fraction.of(12, 4)}" == "3"
  expect "{Fraction.of(0)}" == "0"
}
