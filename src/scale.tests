fn ends_and_step(lowest: Int, highest: Int) -> (Int, Int, Int) {
  scale = Scale.covering([Fraction(lowest, 10_000), Fraction(highest, 10_000)], 500)
  (scale.low, scale.high, scale.step)
}

test ends_and_step {
  8734, 9612     => (870, 970, 10)
  8434, 9612     => (840, 980, 20)
  0, 10_000      => (0, 1000, 100)
  9300, 9300     => (925, 935, 1)
  0, 0           => (0, 10, 1)
  10_000, 10_000 => (990, 1000, 1)
}

test "rates are placed in proportion, from the top" {
  scale = Scale { low: 800, high: 1000, step: 100, height: 500 }
  expect scale.ticks().map(tick => scale.y(tick)) == [500, 250, 0]
  expect scale.y(Fraction(5, 6)) == 416.7
}

type Rate = Int where 0 <= it <= 10_000
type Distance = Int where 0 <= it <= 200

test "every rate is on the scale, which stays within 0% to 100%" (
  a: Rate,
  b: Rate,
  near: Distance,
) {
  for other in [Int(b), min(a + near, 10_000)] {
    rates = [Fraction(a, 10_000), Fraction(other, 10_000)]
    scale = Scale.covering(rates, 500)
    expect 0 <= scale.low and scale.high <= 1000
    expect rates.all(rate => 0 <= scale.y(rate) <= 500)
  }
}
