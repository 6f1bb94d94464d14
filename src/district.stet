// Turns a report into one slope for each school, and one for the whole district.
part proofs/district

import ./attendance { Grade, Year, days_attended, days_enrolled }
import ./fraction { Fraction }
import ./mix { Outcome }
import ./names { grade_key }
import ./report { Report }
import ./school { School, are_mergers_sound }

// A school as it was before a merger, with its own rate in the earlier year.
pub type Predecessor { pub readonly name: Text, pub readonly rate: Fraction }
  claim @rate.is_rate()

// A merged school's `grades` include its predecessors' days. Any other school has no predecessors.
pub data Slope {
  name: Text,
  grades: List<Grade>,
  outcome: Outcome,
  predecessors: List<Predecessor> = [],
  group: Text? = none,
}

// `overall` is none if it would only repeat the one school's slope.
pub data District { before: Text, after: Text, schools: List<Slope>, overall: Slope? }

// The positions of the schools that didn't merge into another.
pub spec fn survivors(schools: [School]) -> [Int] {
  range_list(0, schools.size).filter(at => schools[at].successor is none)
}

pub spec fn merged_into(schools: [School], at: Int) -> [School] {
  schools.filter(school => school.successor == at)
}

pub spec fn grades_of(schools: [School]) -> [Grade] { schools.flat_map(school => school.grades) }

// Whether the outcome is that of the slope's own grades. A proof can't use the claims of a call
// that's made here, so those that later steps need are repeated.
pub spec fn Slope.is_worked_out(self, min_gap: Fraction) -> Bool {
  identical(@outcome, mix.outcome(@grades, min_gap))
    and attendance.is_overall_rate(@outcome.before, @grades, :before)
    and attendance.is_overall_rate(@outcome.after, @grades, :after)
    and (@outcome.flag == :fell_while_grades_rose)
      == (mix.total_movement(@grades) < 0 and mix.every_grade_rose(@grades))
}

// Whether `predecessors` are the `members` that were open in the earlier year, at their own rates.
pub spec fn are_predecessors(predecessors: [Predecessor], members: [School]) -> Bool {
  earlier = members.filter(school => school.is_open(:before))
  predecessors.size == earlier.size and every i, school in earlier {
    predecessors[i].name == school.name
      and attendance.is_overall_rate(predecessors[i].rate, school.grades, :before)
  }
}

// Whether this is the slope of `school` and of just the schools that it has `taken_in`.
pub spec fn Slope.is_for(self, school: School, taken_in: [School], min_gap: Fraction) -> Bool {
  opaque
  members = [school] + taken_in
  @name == school.name
    and @group == (school.later_group else school.earlier_group)
    and @is_worked_out(min_gap)
    and if taken_in.size == 0 {
      @grades == school.grades and @predecessors.size == 0
    } else {
      is_pooled(@grades, grades_of(members)) and are_predecessors(@predecessors, members)
    }
}

// Whether this adds up just these schools, grade by grade, as "All schools" does the district's.
pub spec fn Slope.is_total_of(self, schools: [School], min_gap: Fraction) -> Bool {
  opaque
  is_pooled(@grades, grades_of(schools)) and @is_worked_out(min_gap) and @predecessors.size == 0
}

// Whether `slopes` has one for each school that didn't merge, in the same order.
pub spec fn are_slopes_for(slopes: [Slope], schools: [School], min_gap: Fraction) -> Bool {
  slopes.size == survivors(schools).size and every i, at in survivors(schools) {
    slopes[i].is_for(schools[at], merged_into(schools, at), min_gap)
  }
}

// Whether `school` is on this slope under its own name, in a year that has a rate to show it by.
pub spec fn Slope.shows(self, school: School) -> Bool {
  (@name == school.name and @outcome.after is not none)
    or (@outcome.before is not none
      and if @predecessors.size == 0 {
        @name == school.name
      } else {
        any each in @predecessors { each.name == school.name }
      })
}

pub fn District.new(source: Report, min_gap: Fraction) -> District {
  claim result.before == source.before and result.after == source.after
  claim are_slopes_for(result.schools, source.schools, min_gap)

  claim (result.overall is not none) == (result.schools.size > 1)
  claim if result.overall is some(all) {
    is_pooled(all.grades, grades_of(source.schools))
      and all.is_worked_out(min_gap)
      and all.predecessors.size == 0
  }

  // No day is lost or counted twice, and no school is left out.
  claim every year: Year {
    result.schools.sum(slope => days_attended(slope.grades, year))
        == source.schools.sum(school => days_attended(school.grades, year))
      and result.schools.sum(slope => days_enrolled(slope.grades, year))
        == source.schools.sum(school => days_enrolled(school.grades, year))
  }

  claim every school in source.schools {
    any slope in result.schools { slope.shows(school) }
  }

  var taken_in = List.filled(source.schools.size, List<School>())
  for done, school in source.schools {
    invariant taken_in.size == source.schools.size
    invariant every at, members in taken_in { members == merged_into(source.schools[..done], at) }

    if school.successor is some(at) { taken_in[at].push(school) }
  }

  var schools = List<Slope>()
  for at, school in source.schools {
    spec done = range_list(0, at).filter(each => source.schools[each].successor is none)

    invariant schools.size == done.size and every i, each in done {
      schools[i].is_for(source.schools[each], merged_into(source.schools, each), min_gap)
    }

    if school.successor is not none { continue }
    schools.push(
      if taken_in[at].is_empty() {
        Slope { ..slope(school.name, school.grades, min_gap), group: school.group() }
      } else {
        merged_slope(school, taken_in[at], min_gap)
      }
    )
  }

  proof days_are_kept(source.schools, schools, min_gap, :before)
  proof days_are_kept(source.schools, schools, min_gap, :after)
  prove every at, school in source.schools {
    any slope in schools { slope.shows(school) }
  } by {
    school_is_shown(source.schools, schools, min_gap, at)
  }

  var overall: Slope? = none
  if schools.size > 1 {
    overall = pooled_slope("All schools", source.schools, min_gap)
  }

  District { before: source.before, after: source.after, schools, overall }
}

pub spec fn District.slopes(self) -> [Slope] {
  if @overall is some(all) { @schools + [all] } else { @schools }
}

// Returns none for a school that opened or closed.
pub fn Slope.change(self) -> Fraction? { (try @outcome.after).minus(try @outcome.before) }

// Whether the line has both ends, but no grade in both years to check its mix by.
pub fn Slope.is_mix_unchecked(self) -> Bool {
  @outcome.before is not none and @outcome.after is not none and @outcome.same_mix is none
}

pub data SecondEnding { flag: mix.Flag, rate: Fraction, change: Fraction }

// Where the line would end with the same mix, if that changes the story.
pub fn Slope.second_ending(self) -> SecondEnding? {
  claim (result is none) == (@outcome.flag is none)
  claim if result is some(second) {
    @outcome.flag == second.flag and @outcome.same_mix == second.rate
  }

  flag = try @outcome.flag
  (some(before), some(rate)) = (@outcome.before, @outcome.same_mix)
    else panic("only a school with a grade in both years is flagged")
  SecondEnding { flag, rate, change: rate.minus(before) }
}

fn slope(name: Str, grades: [Grade], min_gap: Fraction) -> Slope {
  claim result.name == name and result.grades == grades and result.predecessors.size == 0
  claim result.is_worked_out(min_gap)

  Slope { name, grades, outcome: mix.outcome(grades, min_gap) }
}

pub fn pooled_slope(name: Str, schools: [School], min_gap: Fraction) -> Slope {
  claim result.name == name and result.is_total_of(schools, min_gap)

  slope(name, pooled(schools.flat_map(school => school.grades)), min_gap)
}

// A successor that was already open in the earlier year is one of its own predecessors.
fn merged_slope(successor: School, taken_in: [School], min_gap: Fraction) -> Slope {
  proved require taken_in.size > 0
  claim result.is_for(successor, taken_in, min_gap)

  var members: List<School> = [successor]
  members.extend(taken_in)
  predecessors = members.filter_map(school => {
    Predecessor { name: school.name, rate: try attendance.overall_rate(school.grades, :before) }
  })

  Slope { ..pooled_slope(successor.name, members, min_gap), predecessors, group: successor.group() }
}

// The days of one grade, however its entries spell it.
spec fn attended_in(grades: [Grade], key: Text, year: Year) -> Int {
  grades.sum(grade => if grade_key(grade.name) == key { grade.days(year).attended } else { 0 })
}

spec fn enrolled_in(grades: [Grade], key: Text, year: Year) -> Int {
  grades.sum(grade => if grade_key(grade.name) == key { grade.days(year).enrolled } else { 0 })
}

spec fn has_same_days_in(grades: [Grade], others: [Grade], key: Text, year: Year) -> Bool {
  attended_in(grades, key, year) == attended_in(others, key, year)
    and enrolled_in(grades, key, year) == enrolled_in(others, key, year)
}

pub spec fn has_same_days(grades: [Grade], others: [Grade]) -> Bool {
  every year: Year {
    days_attended(grades, year) == days_attended(others, year)
      and days_enrolled(grades, year) == days_enrolled(others, year)
  }
}

// Whether `pool` has one entry for each grade, with the days of all of its entries in `grades`.
pub spec fn is_pooled(pool: [Grade], grades: [Grade]) -> Bool {
  has_same_days(pool, grades)
    and pool.all_distinct(grade => grade_key(grade.name))
    and every key: Text {
      every year: Year { has_same_days_in(pool, grades, key, year) }
    }
}

// Adds together the entries that are for the same grade.
fn pooled(grades: [Grade]) -> List<Grade> {
  claim is_pooled(result, grades)

  var pool = List<Grade>(), positions = Map<Text, Int>()
  for done, grade in grades {
    invariant has_same_days(pool, grades[..done])
    invariant every key, at in positions { 0 <= at < pool.size and grade_key(pool[at].name) == key }

    invariant every at, each in pool { positions.get(grade_key(each.name)) == at }
    invariant every key: Text {
      every year: Year { has_same_days_in(pool, grades[..done], key, year) }
    }

    at = positions.get_or_insert(grade_key(grade.name), pool.size)
    if at == pool.size { pool.push(grade) } else { pool[at] = pool[at].plus(grade) }
  }

  pool
}
