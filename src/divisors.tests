test "agrees with the library" (a: List<u64>, b: List<u64>, shared: List<u64>) {
  factor = Nat.from_limbs(shared).add(Nat.from_u64(1))
  (first, second) = (Nat.from_limbs(a).mul(factor), Nat.from_limbs(b).mul(factor))
  expect greatest_common(first, second) == first.gcd(second)
}

test "neighboring Fibonacci numbers, which take the most steps, share no factor" {
  var first = Nat.zero(), second = Nat.from_u64(1)
  for _ in 0..500 {
    expect greatest_common(first, second) == Nat.from_u64(1)
    (first, second) = (second, first.add(second))
  }
}
