// Helpers for the other tests.
import ./attendance { Days, Grade }
import ./fraction { Fraction }

// Each year is (days attended, days enrolled).
pub fn grade(name: Str, before: (Int, Int), after: (Int, Int)) -> Grade {
  Grade {
    name,
    before: Days { attended: before.0, enrolled: before.1 },
    after: Days { attended: after.0, enrolled: after.1 },
  }
}

pub fn is_exactly(rate: Fraction?, numerator: Int, denominator: Int) -> Bool {
  rate is some(value) and value.compare(Fraction(numerator, denominator)) == 0
}
