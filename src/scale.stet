// The vertical scale, which both years share.
part proofs/scale

import ./fraction { Fraction }

pub type Pixels = Decimal(1)

// `low`, `high` and `step` are in tenths of a percentage point. `high` is at y = 0, and y grows
// downward.
pub data Scale { low: Int, high: Int, step: Int, height: Pixels } where low < high, step > 0

type Percent = Int where 0 <= it <= 100

// The ends that a user asks a scale to have.
pub data Span { low: Percent, high: Percent } where low < high

pub Span is Shown {
  fn text(self) -> Text { "{@low}-{@high}" }
}

pub Span is FromText {
  misfit = "should be two whole percentages from 0 to 100, the lower first, such as 85-100"

  fn read(text: Str) -> Span? {
    (before, after) = text.cut('-')
    low = try read_percent(before)
    high = try read_percent(try after)
    if low < high { Span { low, high } } else { none }
  }
}

fn read_percent(digits: Str) -> Percent? { Percent.of(try digits.parse_digits(10)) }

// Each divides 100%, so a scale that ends on a tick never goes past it.
const steps = [1, 2, 5, 10, 20, 50, 100]
const max_intervals = 10

spec fn is_between(rate: Fraction, low: Int, high: Int) -> Bool {
  low * rate.denominator() <= 1000 * rate.numerator() <= high * rate.denominator()
}

pub spec fn Scale.covers(self, rate: Fraction) -> Bool { is_between(rate, @low, @high) }

// Returns the tightest scale with round ends that holds all of `rates`, which are from 0 to 1.
pub fn Scale.covering(rates: [Fraction], height: Pixels) -> Scale {
  require rates.size > 0
  claim result.height == height
  claim if every rate in rates { rate.is_rate() } {
    0 <= result.low and result.high <= 1000 and every rate in rates { result.covers(rate) }
  }

  var lowest = 1000, highest = 0
  spec are_rates = every rate in rates { rate.is_rate() }
  for done, rate in rates {
    invariant if are_rates {
      0 <= lowest and highest <= 1000 and (done == 0 or lowest <= highest)
    }

    invariant every each in rates[..done] { is_between(each, lowest, highest) }

    lowest = min(lowest, rate.times(1000).rounded(:floor))
    highest = max(highest, rate.times(1000).rounded(:ceiling))
  }

  // A scale of less than a point would make a trivial change look steep.
  if highest - lowest < 10 {
    lowest = ((lowest + highest) / 2 - 5).clamp(0, 990)
    highest = lowest + 10
  }

  step = step_for(lowest, highest)

  // 100% is a multiple of every step, so rounding up can't pass it.
  prove if highest <= 1000 { highest.round_up(step) <= 1000 } by { cases step }
  Scale { low: lowest / step * step, high: highest.round_up(step), step, height }
}

// Whether this holds all of `rates`, and each of its ends is either the one that was asked for, or
// the first whole percentage beyond that which would do.
pub spec fn Scale.answers(self, asked: Span, rates: [Fraction]) -> Bool {
  (every rate in rates { @covers(rate) })
    and @low % 10 == 0
    and @high % 10 == 0
    and @low <= asked.low * 10
    and @high >= asked.high * 10
    and (@low == asked.low * 10 or any rate in rates { not is_between(rate, @low + 10, @high) })
    and (@high == asked.high * 10 or any rate in rates { not is_between(rate, @low, @high - 10) })
}

// Returns the scale that's asked for. If one of `rates` is beyond an end, that end moves out to the
// first whole percentage that holds them all, since a line has to end on the scale.
pub fn Scale.spanning(asked: Span, rates: [Fraction], height: Pixels) -> Scale {
  claim result.height == height and result.answers(asked, rates)

  var low: Int = asked.low, high: Int = asked.high
  for done, rate in rates {
    invariant low <= asked.low and high >= asked.high
    invariant every each in rates[..done] { is_between(each, low * 10, high * 10) }
    invariant low == asked.low
      or any each in rates[..done] { 100 * each.numerator() < (low + 1) * each.denominator() }
    invariant high == asked.high
      or any each in rates[..done] { 100 * each.numerator() > (high - 1) * each.denominator() }

    low = min(low, rate.times(100).rounded(:floor))
    high = max(high, rate.times(100).rounded(:ceiling))
  }

  Scale { low: low * 10, high: high * 10, step: step_for(low * 10, high * 10), height }
}

// The ends of a scale that `spanning` made, which are whole percentages.
pub fn Scale.span(self) -> Span {
  require @low % 10 == 0 and @high % 10 == 0

  Span { low: @low / 10, high: @high / 10 }
}

fn step_for(low: Int, high: Int) -> Int {
  claim steps.has(result)

  steps.first_where(each => high.ceil_div(each) - low / each <= max_intervals)
    else panic("the last step covers every rate")
}

// Whether `y` is the nearest tenth of a pixel to where `rate` is on the scale.
pub spec fn Scale.is_position_of(self, rate: Fraction, y: Pixels) -> Bool {
  span = (@high - @low) * rate.denominator()
  from_top = (@high * rate.denominator() - 1000 * rate.numerator()) * @height.units
  -span <= 2 * (y.units * span - from_top) <= span
}

// The same for a rate of `share` in `whole`, where a tie has to go to the position further down.
pub spec fn Scale.rounds_to(self, share: Int, whole: Int, y: Pixels) -> Bool {
  span = (@high - @low) * whole
  -span < 2 * (y.units * span - (@high * whole - 1000 * share) * @height.units) <= span
}

pub fn Scale.y(self, rate: Fraction) -> Pixels {
  claim @is_position_of(rate, result)
  claim if @covers(rate) and @height >= 0 { 0 <= result <= @height }
  claim if @covers(rate) and @height >= 0 {
    @rounds_to(rate.numerator(), rate.denominator(), result)
  }

  from_top = Fraction(@high, 1).minus(rate.times(1000))
  Pixels.units(from_top.times(@height.units).divided_by(@high - @low).rounded(:half_up))
}

// Whether two lines, each from one rate to another, climb the same distance to within a tenth of a
// pixel. It's only here for its claim, that lines with equal changes do.
pub fn Scale.climbs_equally(self, one: (Fraction, Fraction), other: (Fraction, Fraction)) -> Bool {
  proved require @height >= 0
  proved require @covers(one.0), @covers(one.1), @covers(other.0), @covers(other.1)
  proved require one.1.exact().minus(one.0.exact()).equals(other.1.exact().minus(other.0.exact()))
  claim result

  (a, b, c, d) = (@y(one.0), @y(one.1), @y(other.0), @y(other.1))
  proof equal_changes_round_alike(self, (one.0, a), (one.1, b), (other.0, c), (other.1, d))
  ((a - b) - (c - d)).abs() <= 0.1
}

// Both ends, and the multiples of the step between them, except any that would crowd an end.
pub fn Scale.ticks(self) -> List<Fraction> {
  var ticks: List<Fraction> = [Fraction(@low, 1000)]
  for tick in @low.round_up(@step)..@high by @step {
    if 2 * min(tick - @low, @high - tick) >= @step { ticks.push(Fraction(tick, 1000)) }
  }

  ticks.push(Fraction(@high, 1000))
  ticks
}
