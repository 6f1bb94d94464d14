test "rates are rounded to the nearest tenth of a point" {
  expect percent(Fraction(9235, 10_000)) == "92.4%"
  expect percent(Fraction(92_349, 100_000)) == "92.3%"
  expect percent(Fraction(1, 1)) == "100.0%"
  expect percent(Fraction(0, 1)) == "0.0%"
}

test "a change keeps its direction, however small it is" {
  expect signed_points(Fraction(-72, 1000)) == "−7.2"
  expect signed_points(Fraction(1, 2000)) == "+0.1"
  expect signed_points(Fraction(-1, 1_000_000)) == "−<0.1"
  expect signed_points(Fraction(0, 1)) == "0.0"
}
