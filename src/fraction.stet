// Exact fractions. Whether a rate rose or fell decides a flag, so it mustn't depend on rounding.
import big
import ./ratio { Ratio }

// Fractions aren't reduced, so compare them with `compare` and not with `==`.
pub type Fraction { top: big.Integer, bottom: big.Integer }
  claim @bottom.value() > 0

pub spec fn Fraction.numerator(self) -> Int { @top.value() }

pub spec fn Fraction.denominator(self) -> Int { @bottom.value() }

pub spec fn Fraction.exact(self) -> Ratio { Ratio { top: @numerator(), bottom: @denominator() } }

// Whether this is from 0% to 100%.
pub spec fn Fraction.is_rate(self) -> Bool { 0 <= @numerator() <= @denominator() }

pub spec fn Fraction.is_below(self, other: Fraction) -> Bool {
  @numerator() * other.denominator() < other.numerator() * @denominator()
}

pub spec fn Fraction.equals(self, other: Fraction) -> Bool {
  @numerator() * other.denominator() == other.numerator() * @denominator()
}

pub fn Fraction.new(numerator: Int, denominator: Int) -> Fraction {
  require denominator > 0
  claim result.numerator() == numerator and result.denominator() == denominator

  Fraction { top: big.Integer.from_int(numerator), bottom: big.Integer.from_int(denominator) }
}

pub fn Fraction.plus(self, other: Fraction) -> Fraction {
  claim result.numerator()
    == @numerator() * other.denominator() + other.numerator() * @denominator()
  claim result.denominator() == @denominator() * other.denominator()
  claim if other.numerator() > 0 { @is_below(result) }
  claim if other.numerator() < 0 { result.is_below(self) }

  Fraction {
    top: @top.mul(other.bottom).add(other.top.mul(@bottom)),
    bottom: @bottom.mul(other.bottom),
  }
}

pub fn Fraction.minus(self, other: Fraction) -> Fraction {
  claim result.numerator()
    == @numerator() * other.denominator() - other.numerator() * @denominator()
  claim result.denominator() == @denominator() * other.denominator()

  @plus(Fraction { top: other.top.neg(), bottom: other.bottom })
}

pub fn Fraction.times(self, factor: Int) -> Fraction {
  claim result.numerator() == @numerator() * factor and result.denominator() == @denominator()

  Fraction { top: @top.mul_int(factor), bottom: @bottom }
}

pub fn Fraction.divided_by(self, divisor: Int) -> Fraction {
  require divisor > 0
  claim result.numerator() == @numerator() and result.denominator() == @denominator() * divisor

  Fraction { top: @top, bottom: @bottom.mul_int(divisor) }
}

pub fn Fraction.abs(self) -> Fraction {
  claim result.exact() == @exact().abs()

  Fraction { top: @top.abs(), bottom: @bottom }
}

// Returns -1, 0 or 1.
pub fn Fraction.sign(self) -> Int {
  claim result == if @numerator() < 0 { -1 } else if @numerator() > 0 { 1 } else { 0 }

  @top.sign()
}

// Returns -1, 0 or 1, as this is less than, equal to or greater than `other`.
pub fn Fraction.compare(self, other: Fraction) -> Int {
  claim (result < 0) == @is_below(other)
  claim (result > 0) == other.is_below(self)

  @top.mul(other.bottom).compare(other.top.mul(@bottom))
}

// The result has to fit in an Int.
pub fn Fraction.rounded(self, rounding: Round) -> Int {
  claim if rounding is :floor { 0 <= @numerator() - result * @denominator() < @denominator() }
  claim if rounding is :ceiling { 0 <= result * @denominator() - @numerator() < @denominator() }
  claim if rounding is :half_up {
    -@denominator() <= 2 * (result * @denominator() - @numerator()) <= @denominator()
  }

  claim if rounding is :half_up and @numerator() >= 0 {
    -@denominator() < 2 * (result * @denominator() - @numerator())
  }

  whole = @top.div_rounded(@bottom, rounding) else panic("a denominator is never zero")
  whole.to_int() else panic("only small fractions are rounded")
}
