const whole_scale = Scale { low: 0, high: 1000, step: 100, height: 1000 }

test "labels move and line ends don't" {
  rates = [Fraction(899, 1000), Fraction(1, 2), Fraction(9, 10), Fraction(901, 1000)]
  expect arrange(rates, whole_scale) == [
    Place { source: 3, end_y: 99, text_y: 83 },
    Place { source: 2, end_y: 100, text_y: 100 },
    Place { source: 0, end_y: 101, text_y: 117 },
    Place { source: 1, end_y: 500, text_y: 500 },
  ]
}

test "rates that share a pixel are still in order, and ties stay as they came" {
  rates = [Fraction(1, 2), Fraction(500_000_001, 1_000_000_000), Fraction(2, 4)]
  expect arrange(rates, whole_scale).map(place => place.source) == [1, 0, 2]
}
