fn to_uncia(method: Method, numerator: Int, denominator: Int) -> Text {
  unit = Unit.of("uncia", Fraction.of(1, 12)) else panic("a twelfth is positive")
  "{Rounding { method, unit }.apply(Fraction.of(numerator, denominator))}"
}

test "a multiple of the unit is left alone" {
  expect to_uncia(each(Method.all), 5, 4) == "1 1/4"
  expect to_uncia(each(Method.all), 0, 1) == "0"
}

test "truncating goes toward zero" {
  expect to_uncia(:truncate, 99, 100) == "11/12"
  expect to_uncia(:truncate, -99, 100) == "-11/12"
}

test "rounding goes to the nearest, and a half goes away from zero" {
  expect to_uncia(:round, 99, 100) == "1"
  expect to_uncia(:round, 1, 25) == "0"
  expect to_uncia(:round, 1, 24) == "1/12"
  expect to_uncia(:round, 5, 24) == "1/4"
  expect to_uncia(:round, -1, 24) == "-1/12"
}

test "a unit has to be positive" { expect Unit.of("nothing", Fraction.of(each(0, -1))) is none }
