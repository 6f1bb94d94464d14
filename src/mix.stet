// Works out where a line would end if the mix of grades had stayed the same, and whether that
// changes the story.
part proofs/mix

import ./attendance { Days, Grade, Year, days_attended, days_enrolled }
import ./fraction { Fraction }
import ./ratio { Ratio }

pub type Flag =
  | fell_while_grades_rose
  | rose_while_grades_fell
  | reversed   // with the same mix, the total would have gone the other way
  | explained  // it would have moved at most half as far
  | masked     // it would have moved at least twice as far

// A rate is none in a year with nobody enrolled, and `same_mix` is none if no grade was taught in
// both years.
pub type Outcome {
  pub readonly before: Fraction?,
  pub readonly after: Fraction?,
  pub readonly same_mix: Fraction?,
  pub readonly is_stopped: Bool,  // `same_mix` would have been above 100% or below 0%
  pub readonly flag: Flag?,
}
  claim if @before is some(rate) { rate.is_rate() }
  claim if @after is some(rate) { rate.is_rate() }
  claim if @same_mix is some(rate) { rate.is_rate() }
  // A flag always has a second ending to show.
  claim if @flag is not none {
    @before is not none and @after is not none and @same_mix is not none
  }

// Positive if the rate rose, and negative if it fell.
pub spec fn movement(
  attended: Int,
  enrolled: Int,
  later_attended: Int,
  later_enrolled: Int,
) -> Int {
  later_attended * enrolled - attended * later_enrolled
}

pub spec fn total_movement(grades: [Grade]) -> Int {
  movement(
    days_attended(grades, :before),
    days_enrolled(grades, :before),
    days_attended(grades, :after),
    days_enrolled(grades, :after),
  )
}

pub spec fn grade_movement(grade: Grade) -> Int {
  movement(grade.before.attended, grade.before.enrolled, grade.after.attended, grade.after.enrolled)
}

pub spec fn is_comparable(grade: Grade) -> Bool {
  grade.before.enrolled > 0 and grade.after.enrolled > 0
}

pub spec fn every_grade_rose(grades: [Grade]) -> Bool {
  (any grade in grades { is_comparable(grade) }) and every grade in grades {
    if is_comparable(grade) { grade_movement(grade) > 0 }
  }
}

pub spec fn every_grade_fell(grades: [Grade]) -> Bool {
  (any grade in grades { is_comparable(grade) }) and every grade in grades {
    if is_comparable(grade) { grade_movement(grade) < 0 }
  }
}

// Whether the grades that were taught in `year` all had the same rate in it.
pub spec fn has_one_rate(grades: [Grade], year: Year) -> Bool {
  every one in grades {
    every other in grades {
      one.days(year).attended * other.days(year).enrolled
        == other.days(year).attended * one.days(year).enrolled
    }
  }
}

// If the grades are alike within each year, every mix of them gives the same totals.
pub spec fn is_mix_irrelevant(grades: [Grade]) -> Bool {
  (any grade in grades { is_comparable(grade) })
    and has_one_rate(grades, :before)
    and has_one_rate(grades, :after)
}

// Whether each grade had the same share of the days enrolled in both years.
pub spec fn is_mix_unchanged(grades: [Grade]) -> Bool {
  (any grade in grades { is_comparable(grade) }) and every grade in grades {
    grade.before.enrolled * days_enrolled(grades, :after)
      == grade.after.enrolled * days_enrolled(grades, :before)
  }
}

spec fn rate_of(days: Days) -> Ratio { Ratio { top: days.attended, bottom: days.enrolled } }

// The sum of each comparable grade's change in rate, times its earlier days enrolled.
pub spec fn weighted_changes(grades: [Grade]) -> Ratio {
  grade = grades.last() else return ratio.whole(0)
  others = weighted_changes(grades[..grades.size - 1])
  if not is_comparable(grade) { return others }
  others.plus(rate_of(grade.after).minus(rate_of(grade.before)).times(grade.before.enrolled))
}

pub spec fn total_weight(grades: [Grade]) -> Int {
  grades.sum(grade => if is_comparable(grade) { grade.before.enrolled } else { 0 })
}

// Whether `end` is the earlier overall rate plus the grades' weighted average change, stopped at 0%
// and 100%, and `is_stopped` says if it had to be.
pub spec fn is_same_mix_ending(end: Fraction, is_stopped: Bool, grades: [Grade]) -> Bool {
  start = Ratio { top: days_attended(grades, :before), bottom: days_enrolled(grades, :before) }
  moved = start.plus(weighted_changes(grades).divided_by(total_weight(grades)))
  if moved.top < 0 { return is_stopped and end.exact().equals(ratio.whole(0)) }
  if moved.top > moved.bottom { return is_stopped and end.exact().equals(ratio.whole(1)) }
  not is_stopped and end.exact().equals(moved)
}

// Whether `flag` is the right one of the last three, or rightly none, for a total that moved by
// `actual` and would have moved by `supposed` with the same mix.
pub spec fn is_lesser_flag(flag: Flag?, actual: Ratio, supposed: Ratio, min_gap: Ratio) -> Bool {
  is_apart = not actual.equals(supposed) and min_gap.is_at_most(actual.minus(supposed).abs())
  is_opposite = (actual.top < 0 and supposed.top > 0) or (actual.top > 0 and supposed.top < 0)
  (flag == :reversed) == (is_apart and is_opposite)
    and (flag == :explained)
      == (is_apart and not is_opposite and supposed.abs().is_at_most(actual.abs().divided_by(2)))
    and (flag == :masked)
      == (is_apart and not is_opposite and actual.abs().times(2).is_at_most(supposed.abs()))
}

// `min_gap` is how far apart the two endings have to be for a flag, unless the total went against
// every grade.
pub fn outcome(grades: [Grade], min_gap: Fraction) -> Outcome {
  claim attendance.is_overall_rate(result.before, grades, :before)
  claim attendance.is_overall_rate(result.after, grades, :after)
  claim (result.flag == :fell_while_grades_rose)
    == (total_movement(grades) < 0 and every_grade_rose(grades))
  claim (result.flag == :rose_while_grades_fell)
    == (total_movement(grades) > 0 and every_grade_fell(grades))

  // A line that has neither of those gets each of the other flags exactly when it should.
  claim if (result.before, result.after, result.same_mix) is (some(start), some(end), some(other)) {
    result.flag is :fell_while_grades_rose | :rose_while_grades_fell
      or is_lesser_flag(
        result.flag,
        end.exact().minus(start.exact()),
        other.exact().minus(start.exact()),
        min_gap.exact(),
      )
  }

  claim (result.same_mix is not none) == any grade in grades { is_comparable(grade) }
  claim if result.same_mix is some(end) { is_same_mix_ending(end, result.is_stopped, grades) }

  // The second ending never contradicts the grades.
  claim if every_grade_rose(grades) {
    result.before is some(start) and result.same_mix is some(end) and start.is_below(end)
  }

  claim if every_grade_fell(grades) {
    result.before is some(start) and result.same_mix is some(end) and end.is_below(start)
  }

  // The mix is never given credit or blame where it can't have made a difference.
  claim if is_mix_irrelevant(grades) or is_mix_unchanged(grades) {
    result.after is some(end) and result.same_mix is some(other) and other.equals(end)
  }

  claim if is_mix_irrelevant(grades) or is_mix_unchanged(grades) { result.flag is none }

  before = attendance.overall_rate(grades, :before)
  after = attendance.overall_rate(grades, :after)
  if not grades.any(grade => grade.is_in_both_years()) {
    return Outcome { before, after, same_mix: none, is_stopped: false, flag: none }
  }

  start = before else panic("a grade was taught in the earlier year")
  end = after else panic("a grade was taught in the later year")
  change = end.minus(start)
  Ending { rate: same_mix, is_stopped } = same_mix_ending(grades, start)
  same_mix_change = same_mix.minus(start)
  prove if is_mix_irrelevant(grades) or is_mix_unchanged(grades) {
    change.equals(same_mix_change)
  } by {
    equal_endings_move_equally(start, end, same_mix)
  }

  flag: Flag? = if change.sign() < 0 and all_moved(grades, 1) {
    :fell_while_grades_rose
  } else if change.sign() > 0 and all_moved(grades, -1) {
    :rose_while_grades_fell
  } else {
    flag_for_gap(change, same_mix_change, min_gap)
  }

  Outcome { before, after, same_mix, is_stopped, flag }
}

// The grades that were lost or are new, in the order that they're given.
pub fn not_compared(grades: [Grade]) -> List<Grade> {
  // A grade with any days is either compared or listed, and never both. Nothing else is listed.
  claim every grade in grades {
    if grade.before.enrolled + grade.after.enrolled > 0 {
      is_comparable(grade) != result.has(grade)
    }
  }

  claim every grade in result {
    grades.has(grade) and grade.before.enrolled + grade.after.enrolled > 0
  }

  grades.filter(grade => (grade.before.enrolled == 0) != (grade.after.enrolled == 0))
}

data Ending { rate: Fraction, is_stopped: Bool }

// `start` is the earlier year's overall rate.
fn same_mix_ending(grades: [Grade], start: Fraction) -> Ending {
  require grades.any(grade => grade.is_in_both_years())
  proved require attendance.is_overall_rate(start, grades, :before)
  claim is_same_mix_ending(result.rate, result.is_stopped, grades)
  claim 0 <= result.rate.numerator() <= result.rate.denominator()
  claim if every_grade_rose(grades) { start.is_below(result.rate) }
  claim if every_grade_fell(grades) { result.rate.is_below(start) }
  claim if is_mix_irrelevant(grades) or is_mix_unchanged(grades) {
    result.rate.numerator() * days_enrolled(grades, :after)
      == days_attended(grades, :after) * result.rate.denominator()
  }

  proof room_to_move(grades)
  proof alike_grades_move_as_one(grades)
  proof unchanged_mix_moves_with_total(grades)
  ending = start.plus(average_change(grades))

  // In both of these cases, the grades' average change is the total's.
  prove if is_mix_irrelevant(grades) or is_mix_unchanged(grades) {
    ending.numerator() * days_enrolled(grades, :after)
      == days_attended(grades, :after) * ending.denominator()
  }

  nearest_rate(ending)
}

// A lost grade may have had no room to move as far as the others did.
fn nearest_rate(value: Fraction) -> Ending {
  if value.sign() < 0 { return Ending { rate: Fraction(0, 1), is_stopped: true } }
  if value.compare(Fraction(1, 1)) > 0 { return Ending { rate: Fraction(1, 1), is_stopped: true } }
  Ending { rate: value, is_stopped: false }
}

fn grade_change(grade: Grade) -> Fraction {
  require grade.is_in_both_years()
  claim result.numerator() == grade_movement(grade)
  claim result.denominator() == grade.before.enrolled * grade.after.enrolled

  Fraction(grade.after.attended, grade.after.enrolled)
    .minus(Fraction(grade.before.attended, grade.before.enrolled))
}

fn all_moved(grades: [Grade], sign: Int) -> Bool {
  grades.all(grade => not grade.is_in_both_years() or grade_change(grade).sign() == sign)
}

// The average change of the grades that were taught in both years, each weighted by its earlier
// days enrolled. A lost grade is taken to have moved by this much too.
fn average_change(grades: [Grade]) -> Fraction {
  require grades.any(grade => grade.is_in_both_years())
  claim result.exact() == weighted_changes(grades).divided_by(total_weight(grades))
  claim if every_grade_rose(grades) { result.numerator() > 0 }
  claim if every_grade_fell(grades) { result.numerator() < 0 }
  claim if every_grade_moved_with_total(grades) {
    result.numerator() * total_denominator(grades) == total_movement(grades) * result.denominator()
  }

  var gained = Fraction(0, 1), enrolled = 0
  for at, grade in grades {
    invariant enrolled >= 0
    invariant enrolled == total_weight(grades[..at])
    invariant gained.exact() == weighted_changes(grades[..at])
    invariant if enrolled == 0 { gained.numerator() == 0 }
    invariant if enrolled > 0 and every_grade_rose(grades) { gained.numerator() > 0 }
    invariant if enrolled > 0 and every_grade_fell(grades) { gained.numerator() < 0 }
    invariant if every_grade_moved_with_total(grades) {
      gained.numerator() * total_denominator(grades)
        == total_movement(grades) * enrolled * gained.denominator()
    }

    if grade.is_in_both_years() {
      gained = gained.plus(grade_change(grade).times(grade.before.enrolled))
      enrolled += grade.before.enrolled
    }
  }

  gained.divided_by(enrolled)
}

fn flag_for_gap(change: Fraction, same_mix_change: Fraction, min_gap: Fraction) -> Flag? {
  claim result != :fell_while_grades_rose and result != :rose_while_grades_fell
  claim if change.equals(same_mix_change) { result is none }
  claim is_lesser_flag(result, change.exact(), same_mix_change.exact(), min_gap.exact())

  gap = change.minus(same_mix_change).abs()
  if gap.sign() == 0 or gap.compare(min_gap) < 0 { return none }
  if change.sign() * same_mix_change.sign() < 0 { return :reversed }
  if same_mix_change.abs().times(2).compare(change.abs()) <= 0 { return :explained }
  if change.abs().times(2).compare(same_mix_change.abs()) <= 0 { return :masked }
  none
}
