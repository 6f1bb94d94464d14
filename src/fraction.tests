type Denominator = Int where 1 <= it <= 1000

test "sums and differences agree with whole numbers" (
  a: i16,
  b: Denominator,
  c: i16,
  d: Denominator,
) {
  left = Fraction(a, b)
  right = Fraction(c, d)
  expect left.plus(right).times(b * d).rounded(:floor) == a * d + c * b
  expect left.minus(right).times(b * d).rounded(:ceiling) == a * d - c * b
  expect left.compare(right) == (a * d - c * b).sign()
  expect left.abs().divided_by(d).compare(Fraction(Int(a).abs(), b * d)) == 0
}

test "fractions that a float can't tell apart" {
  most = Int.max_value()
  expect Fraction(most - 1, most).compare(Fraction(most - 2, most - 1)) == 1
}

test "rounding" {
  expect Fraction(5, 2).rounded(:half_up) == 3
  expect Fraction(7, 3).rounded(:floor) == 2
  expect Fraction(7, 3).rounded(:ceiling) == 3
}
