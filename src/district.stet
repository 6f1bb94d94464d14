// Turns a report into one slope for each school, and one for the whole district.
import ./attendance { Grade, days_attended, days_enrolled }
import ./fraction { Fraction }
import ./mix { Outcome }
import ./report { Report, School }

// A school as it was before a merger, with its own rate in the earlier year.
pub data Predecessor { name: Text, rate: Fraction }

// A merged school's `grades` include its predecessors' days. Any other school has no predecessors.
pub data Slope {
  name: Text,
  grades: List<Grade>,
  outcome: Outcome,
  predecessors: List<Predecessor> = [],
}

// `overall` is none if it would only repeat the one school's slope.
pub data District { before: Text, after: Text, schools: List<Slope>, overall: Slope? }

pub fn District.new(source: Report, min_gap: Fraction) -> District {
  var taken_in = List.filled(source.schools.size, List<School>())
  for school in source.schools {
    if school.successor is some(at) { taken_in[at].push(school) }
  }

  var schools = List<Slope>()
  for at, school in source.schools {
    if school.successor is not none { continue }
    schools.push(
      if taken_in[at].is_empty() {
        slope(school.name, school.grades, min_gap)
      } else {
        merged_slope(school, taken_in[at], min_gap)
      }
    )
  }

  var overall: Slope? = none
  if schools.size > 1 {
    overall = pooled_slope("All schools", source.schools, min_gap)
  }

  District { before: source.before, after: source.after, schools, overall }
}

// Returns none for a school that opened or closed.
pub fn Slope.change(self) -> Fraction? { (try @outcome.after).minus(try @outcome.before) }

pub data SecondEnding { flag: mix.Flag, rate: Fraction, change: Fraction }

// Where the line would end with the same mix, if that changes the story.
pub fn Slope.second_ending(self) -> SecondEnding? {
  claim (result is none) == (@outcome.flag is none)

  flag = try @outcome.flag
  (some(before), some(rate)) = (@outcome.before, @outcome.same_mix)
    else panic("only a school with a grade in both years is flagged")
  SecondEnding { flag, rate, change: rate.minus(before) }
}

fn slope(name: Str, grades: [Grade], min_gap: Fraction) -> Slope {
  Slope { name, grades, outcome: mix.outcome(grades, min_gap) }
}

fn pooled_slope(name: Str, schools: [School], min_gap: Fraction) -> Slope {
  slope(name, pooled(schools.flat_map(school => school.grades)), min_gap)
}

// A successor that was already open in the earlier year is one of its own predecessors.
fn merged_slope(successor: School, taken_in: [School], min_gap: Fraction) -> Slope {
  var members: List<School> = [successor]
  members.extend(taken_in)
  predecessors = members.filter_map(school => {
    Predecessor { name: school.name, rate: try attendance.overall_rate(school.grades, :before) }
  })

  Slope { ..pooled_slope(successor.name, members, min_gap), predecessors }
}

// Adds together the entries that are for the same grade.
fn pooled(grades: [Grade]) -> List<Grade> {
  claim every year: attendance.Year {
    days_attended(result, year) == days_attended(grades, year)
      and days_enrolled(result, year) == days_enrolled(grades, year)
  }

  var pool = List<Grade>(), positions = Map<Text, Int>()
  for grade in grades {
    at = positions.get_or_insert(report.grade_key(grade.name), pool.size)
    if at == pool.size { pool.push(grade) } else { pool[at] = pool[at].plus(grade) }
  }

  pool
}
