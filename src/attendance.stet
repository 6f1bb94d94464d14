// Counts of days, and the rates that come from them.
import ./fraction { Fraction }

pub type Year = before | after

// Pupil-days: one pupil on the roll for one school day is one day enrolled.
pub data Days { attended: Int = 0, enrolled: Int = 0 } where 0 <= attended <= enrolled

// A grade that wasn't taught in a year has no days in it.
pub data Grade { name: Text, before: Days = Days {}, after: Days = Days {} }

pub fn Days.plus(self, other: Days) -> Days {
  claim result.attended == @attended + other.attended
  claim result.enrolled == @enrolled + other.enrolled

  Days { attended: @attended + other.attended, enrolled: @enrolled + other.enrolled }
}

pub fn Grade.days(self, year: Year) -> Days {
  claim result == if year is :before { @before } else { @after }

  match year {
    :before => @before
    :after => @after
  }
}

pub fn Grade.plus(self, other: Grade) -> Grade {
  Grade { name: @name, before: @before.plus(other.before), after: @after.plus(other.after) }
}

pub fn Grade.is_in_both_years(self) -> Bool { @before.enrolled > 0 and @after.enrolled > 0 }

pub spec fn days_attended(grades: [Grade], year: Year) -> Int {
  grades.sum(grade => if year is :before { grade.before.attended } else { grade.after.attended })
}

pub spec fn days_enrolled(grades: [Grade], year: Year) -> Int {
  grades.sum(grade => if year is :before { grade.before.enrolled } else { grade.after.enrolled })
}

pub fn total(grades: [Grade], year: Year) -> Days {
  claim result.attended == days_attended(grades, year)
  claim result.enrolled == days_enrolled(grades, year)

  var sum = Days {}
  for grade in grades { sum = sum.plus(grade.days(year)) }
  sum
}

// A year with nobody enrolled has no rate.
pub spec fn is_overall_rate(rate: Fraction?, grades: [Grade], year: Year) -> Bool {
  value = rate else return days_enrolled(grades, year) == 0
  value.numerator() == days_attended(grades, year)
    and value.denominator() == days_enrolled(grades, year)
}

pub fn overall_rate(grades: [Grade], year: Year) -> Fraction? {
  claim is_overall_rate(result, grades, year)
  claim if result is some(rate) { rate.is_rate() }

  sum = total(grades, year)
  if sum.enrolled == 0 { return none }
  Fraction(sum.attended, sum.enrolled)
}
