// Lemmas for the claims about the same-mix ending.
part of mix

// The total's change is `total_movement` over this.
spec fn total_denominator(grades: [Grade]) -> Int {
  days_enrolled(grades, :before) * days_enrolled(grades, :after)
}

spec fn every_grade_moved_with_total(grades: [Grade]) -> Bool {
  every grade in grades {
    grade_movement(grade) * total_denominator(grades)
      == total_movement(grades) * (grade.before.enrolled * grade.after.enrolled)
  }
}

// A grade can't rise from 100% or fall from 0%, so stopping the ending there leaves it some way to
// go.
proof fn room_to_move(grades: [Grade]) {
  claim every year: Year {
    0 <= days_attended(grades, year) <= days_enrolled(grades, year)
  }

  claim if every_grade_rose(grades) {
    days_attended(grades, :before) < days_enrolled(grades, :before)
  }

  claim if every_grade_fell(grades) { days_attended(grades, :before) > 0 }
}

proof fn shared_rate_is_overall(grades: [Grade], year: Year, attended: Int, enrolled: Int) {
  require every grade in grades {
    attended * grade.days(year).enrolled == grade.days(year).attended * enrolled
  }

  claim attended * days_enrolled(grades, year) == days_attended(grades, year) * enrolled
}

proof fn alike_grades_move_as_one(grades: [Grade]) {
  claim if is_mix_irrelevant(grades) { every_grade_moved_with_total(grades) }

  if is_mix_irrelevant(grades) {
    prove every grade in grades {
      grade_movement(grade) * total_denominator(grades)
        == total_movement(grades) * (grade.before.enrolled * grade.after.enrolled)
    } by {
      shared_rate_is_overall(grades, :before, grade.before.attended, grade.before.enrolled)
      shared_rate_is_overall(grades, :after, grade.after.attended, grade.after.enrolled)
    }
  }
}

proof fn equal_endings_move_equally(start: Fraction, end: Fraction, other: Fraction) {
  require other.equals(end)
  claim start.is_below(end) == start.is_below(other)
  claim end.is_below(start) == other.is_below(start)
  claim (end.numerator() * start.denominator() - start.numerator() * end.denominator())
      * (other.denominator() * start.denominator())
    == (other.numerator() * start.denominator() - start.numerator() * other.denominator())
      * (end.denominator() * start.denominator())
}

// If every grade grew by `later` over `earlier`, its weight cancels its own days enrolled.
proof fn scaled_changes(grades: [Grade], earlier: Int, later: Int) {
  require earlier > 0, later > 0
  require every grade in grades {
    grade.before.enrolled * later == grade.after.enrolled * earlier
  }

  claim total_weight(grades) == days_enrolled(grades, :before)
  claim weighted_changes(grades).top * later
    == (days_attended(grades, :after) * earlier - days_attended(grades, :before) * later)
      * weighted_changes(grades).bottom

  if grades.size > 0 { scaled_changes(grades[..grades.size - 1], earlier, later) }
}

proof fn unchanged_mix_moves_with_total(grades: [Grade]) {
  spec average = weighted_changes(grades).divided_by(total_weight(grades))
  claim if is_mix_unchanged(grades) {
    average.top * total_denominator(grades) == total_movement(grades) * average.bottom
  }

  if is_mix_unchanged(grades) {
    scaled_changes(grades, days_enrolled(grades, :before), days_enrolled(grades, :after))
  }
}
