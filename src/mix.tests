import ./samples { grade, is_exactly, usual_gap }

fn usual_outcome(grades: [Grade]) -> Outcome { outcome(grades, usual_gap) }

test "a total can fall while every grade improves" {
  result = usual_outcome([grade("6", (760, 800), (192, 200)), grade("9", (160, 200), (656, 800))])
  expect is_exactly(result.before, 920, 1000)
  expect is_exactly(result.after, 848, 1000)
  expect is_exactly(result.same_mix, 932, 1000)
  expect result.flag == :fell_while_grades_rose
}

test "that's flagged however small the fall, and however large the gap that's asked for" {
  n = 1_000_000_000_000_000
  grades = [
    grade("6", (9 * n, 10 * n), (9 * n - 899, 10 * n - 1000)),
    grade("9", (5 * n, 10 * n), (5 * n + 501, 10 * n + 1000)),
  ]
  expect outcome(grades, Fraction(1, 1)).flag == :fell_while_grades_rose
}

test "a new grade is left out of the same mix, and a lost one moves as the others did" {
  result = usual_outcome([
    grade("5", (100, 100), (0, 0)),
    grade("6", (80, 100), (90, 100)),
    grade("7", (0, 0), (10, 100)),
  ])
  expect is_exactly(result.same_mix, 100, 100)
  expect result.flag == :fell_while_grades_rose
}

test "the flag goes by the ending that's shown, when that stops at 100% or 0%" {
  // The grade that's left moves 12 points and the total 5, but the ending can only move 7.
  high = usual_outcome([grade("1", (86, 100), (98, 100)), grade("2", (100, 100), (0, 0))])
  expect is_exactly(high.same_mix, 1, 1) and high.flag is none
  low = usual_outcome([grade("1", (14, 100), (2, 100)), grade("2", (0, 100), (0, 0))])
  expect is_exactly(low.same_mix, 0, 1) and low.flag is none
}

test "with no grade in both years, there's nothing to compare" {
  result = usual_outcome([grade("5", (99, 100), (0, 0)), grade("6", (0, 0), (50, 100))])
  expect result.same_mix is none and result.flag is none
}

// The changes are in tenths of a point, and the gap has to be five of those.
fn flag_at(change: Int, same_mix_change: Int) -> Flag? {
  flag_for_gap(Fraction(change, 1000), Fraction(same_mix_change, 1000), usual_gap)
}

test flag_at {
  -3, 2    => :reversed
  3, -2    => :reversed
  -2, 2    => none
  -20, -10 => :explained
  -20, -11 => none
  20, 0    => :explained
  0, 5     => :masked
  10, 20   => :masked
  11, 20   => none
}

// The model's counts are so small that every rate is a whole number of 2520ths.
const whole = 2520

type Few = Int where 0 <= it <= 5
data SmallYear { present: Few, absent: Few }
data SmallGrade { before: SmallYear, after: SmallYear }
type SmallSchool = List<SmallGrade> where it.size <= 6

fn SmallYear.size(self) -> Int { @present + @absent }

fn SmallYear.rate(self) -> Int { @present * whole / @size() }

test "agrees with adding the grades' average change to the earlier rate" (school: SmallSchool) {
  grades = school.map(
    small => grade(
      "any",
      (small.before.present, small.before.size()),
      (small.after.present, small.after.size()),
    )
  )
  result = outcome(grades, Fraction(1, 10))
  both = school.filter(small => small.before.size() > 0 and small.after.size() > 0)
  if both.is_empty() {
    expect result.same_mix is none and result.flag is none
    return
  }

  earlier_size = school.sum(small => small.before.size())
  later_size = school.sum(small => small.after.size())
  compared_size = both.sum(small => small.before.size())
  moved = both.sum(small => small.before.size() * (small.after.rate() - small.before.rate()))

  // These are all parts of `one`.
  one = earlier_size * later_size * compared_size * whole
  start = school.sum(small => small.before.present) * one / earlier_size
  change = school.sum(small => small.after.present) * one / later_size - start
  ending = (start + moved * one / (compared_size * whole)).clamp(0, one)
  expect is_exactly(result.same_mix, ending, one)

  other = ending - start
  expected: Flag? = if change < 0 and both.all(small => small.after.rate() > small.before.rate()) {
    :fell_while_grades_rose
  } else if change > 0 and both.all(small => small.after.rate() < small.before.rate()) {
    :rose_while_grades_fell
  } else if (change - other).abs() * 10 < one {
    none
  } else if change * other < 0 {
    :reversed
  } else if 2 * other.abs() <= change.abs() {
    :explained
  } else if other.abs() >= 2 * change.abs() {
    :masked
  } else {
    none
  }

  expect result.flag == expected
}

// Each grade has a size in each year, which is 0 if it wasn't taught.
type Sizes = List<(Few, Few)> where it.size <= 6
type Percent = Int where 0 <= it <= 100

test "if the grades share one rate in each year, no change of mix explains anything" (
  sizes: Sizes,
  earlier: Percent,
  later: Percent,
) {
  grades = sizes.map(((before, after)) => {
    grade("any", (earlier * before, 100 * before), (later * after, 100 * after))
  })

  result = outcome(grades, Fraction(0, 1))
  expect result.flag is none
  if sizes.any(((before, after)) => before > 0 and after > 0) {
    expect is_exactly(result.same_mix, later, 100)
  }
}
