// Turns a report into one slope for each school, and one for the whole district.
import ./attendance { Grade, days_attended, days_enrolled }
import ./fraction { Fraction }
import ./mix { Outcome }
import ./report { Report }

pub data Slope { name: Text, grades: List<Grade>, outcome: Outcome }

// `overall` is none if it would only repeat the one school's slope.
pub data District { before: Text, after: Text, schools: List<Slope>, overall: Slope? }

pub fn District.new(source: Report, min_gap: Fraction) -> District {
  schools = source.schools.map(school => slope(school.name, school.grades, min_gap))
  var overall: Slope? = none
  if schools.size > 1 {
    overall =
      slope("All schools", pooled(source.schools.flat_map(school => school.grades)), min_gap)
  }

  District { before: source.before, after: source.after, schools, overall }
}

// Returns none for a school that opened or closed.
pub fn Slope.change(self) -> Fraction? { (try @outcome.after).minus(try @outcome.before) }

fn slope(name: Str, grades: [Grade], min_gap: Fraction) -> Slope {
  Slope { name, grades, outcome: mix.outcome(grades, min_gap) }
}

// Adds together the entries that are for the same grade.
fn pooled(grades: [Grade]) -> List<Grade> {
  claim every year: attendance.Year {
    days_attended(result, year) == days_attended(grades, year)
      and days_enrolled(result, year) == days_enrolled(grades, year)
  }

  var pool = List<Grade>(), positions = Map<Text, Int>()
  for grade in grades {
    at = positions.get_or_insert(report.grade_key(grade.name), pool.size)
    if at == pool.size { pool.push(grade) } else { pool[at] = pool[at].plus(grade) }
  }

  pool
}
