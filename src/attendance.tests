import ./samples { grade, is_exactly }

test "a large grade counts for more than a small one" {
  // The average of 100% and 50% would be 75%.
  grades = [grade("1", (900, 900), (1, 1)), grade("2", (50, 100), (0, 3))]
  expect is_exactly(overall_rate(grades, :before), 95, 100)
  expect is_exactly(overall_rate(grades, :after), 25, 100)
}

test "a year with nobody enrolled has no rate, which isn't the same as nobody attending" {
  grades = [grade("1", (0, 0), (0, 10))]
  expect overall_rate(grades, :before) is none
  expect is_exactly(overall_rate(grades, :after), 0, 1)
  expect overall_rate([], :after) is none
}
