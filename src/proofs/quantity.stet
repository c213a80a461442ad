// Fractions can be added and multiplied by way of their sizes, of which `whole` make one.
part of quantity

proof fn sizes_add(a: Fraction, b: Fraction, sum: Fraction, a_size: Int, b_size: Int, whole: Int) {
  require a.is_ratio(a_size, whole), b.is_ratio(b_size, whole)
  require sum.is_ratio(a.top() * b.bottom() + b.top() * a.bottom(), a.bottom() * b.bottom())
  claim sum.is_ratio(a_size + b_size, whole)
}

proof fn sizes_multiply(part: Fraction, count: Int, product: Fraction, size: Int, whole: Int) {
  require part.is_ratio(size, whole), product.is_ratio(part.top() * count, part.bottom())
  claim product.is_ratio(size * count, whole)
}
