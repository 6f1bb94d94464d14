// Reads a district's report, which has a row for each school, year and grade.
part proofs/report

import csv
import ./attendance { Days, Grade, Year, days_attended, days_enrolled }
import ./mistake { InvalidReport, at_line }
import ./names { grade_key }
import ./rows { Row, read_rows }
import ./totals
import ./years { two_years }

// `successor` is the position in the report of the school that this one merged into. Its groups
// are those that its rows name in each year, as the file first spells them.
pub data School {
  name: Text,
  grades: List<Grade>,
  successor: Int? = none,
  earlier_group: Text? = none,
  later_group: Text? = none,
}

// The schools are in the order that the file first names them.
pub type Report {
  pub readonly before: Text,
  pub readonly after: Text,
  pub readonly schools: List<School>,
}
  claim every school in @schools { school.is_open(:before) or school.is_open(:after) }
  claim are_mergers_sound(@schools)

pub fn School.group(self) -> Text? { @later_group else @earlier_group }

pub spec fn School.is_open(self, year: Year) -> Bool { days_enrolled(@grades, year) > 0 }

// A school that merged is gone by the later year, and its successor isn't. So there are no chains.
pub spec fn are_mergers_sound(schools: [School]) -> Bool {
  every school in schools {
    if school.successor is some(at) {
      0 <= at < schools.size and schools[at].is_open(:after) and not school.is_open(:after)
    }
  }
}

// Without a `group_column`, no school has a group.
pub fn parse(contents: [u8], group_column: Str? = none) -> Report {
  text = contents.utf8() else fail InvalidReport { message: "the report isn't UTF-8 text" }
  rows = read_rows(text, group_column) catch csv.ParseError(e) {
    fail InvalidReport { message: "{e}" }
  }

  check_total_fits(rows)
  totals.check_no_school_is_a_total(rows)
  (before, after) = two_years(rows)
  Report { before, after, schools: gather_schools(rows, before, after) }
}

fn gather_schools(rows: [Row], earlier_year: Str, later_year: Str) -> List<School> {
  // Every school that a row names is listed once, with just its own rows' days and mergers.
  claim if succeeds { result.all_distinct(school => school.key()) }
  claim if succeeds {
    every row in rows {
      any school in result { school.key() == names.key(row.school) }
    }
  }

  claim if succeeds {
    every school in result { is_gathered(school.name, school.grades, rows, earlier_year) }
  }

  claim if succeeds {
    every school in result { school.is_open(:before) or school.is_open(:after) }
  }

  claim if succeeds { are_mergers_sound(result) and mergers_follow(result, rows) }

  var schools = List<School>(), positions = Map<Text, Int>()
  groups = rows.group_by(row => names.key(row.school))
  for key, school_rows in groups {
    invariant lists_each(positions, schools)
    invariant every each: Text {
      positions.has(each) == (groups.has(each) and not _rest.has(each))
    }

    invariant every school in schools {
      school.successor is none
        and is_gathered(school.name, school.grades, rows, earlier_year)
        and (school.is_open(:before) or school.is_open(:after))
    }

    positions[key] = schools.size
    gathered = gather_school(school_rows, earlier_year)
    prove gathered.key() == key
    proof own_rows_gather(gathered, school_rows, rows, key, earlier_year)
    schools.push(School {
      ..gathered,
      earlier_group: group_in(school_rows, earlier_year),
      later_group: group_in(school_rows, later_year),
    })
  }

  spec unmerged = schools
  for done, row in rows {
    invariant differ_only_in_successors(schools, unmerged)
    invariant lists_each(positions, schools)
    invariant are_mergers_sound(schools)
    invariant mergers_follow(schools, rows[..done])

    if not row.merged_into.is_empty() { record_merger(edit schools, positions, row, later_year) }
  }

  schools
}

// Every later sum of days is part of this one, so none of them can overflow.
fn check_total_fits(rows: [Row]) {
  var total = 0
  for row in rows {
    total = total.checked_add(row.days.enrolled)
      else fail at_line(row.line, "there are too many days to add up")
  }
}

// `rows` are all the rows of one school.
fn gather_school(rows: [Row], earlier_year: Str) -> School {
  claim if succeeds { result.name == rows[0].school and result.successor is none }
  claim if succeeds { hold_just(result.grades, rows, earlier_year) }
  claim if succeeds { result.grades.all_distinct(grade => grade_key(grade.name)) }
  claim if succeeds { result.is_open(:before) or result.is_open(:after) }

  name = rows[0].school
  var grades = Map<Text, Grade>(), seen = Set<(Text, Year)>()
  for done, row in rows {
    invariant every key, grade in grades {
      grade_key(grade.name) == key
        and (seen.has((key, :before)) or grade.before == Days {})
        and (seen.has((key, :after)) or grade.after == Days {})
    }

    invariant every i in 0..done {
      spec each = rows[i]
      seen.has(
        (grade_key(each.grade), if each.year == earlier_year { Year.before } else { Year.after })
      )
        and grades.get(grade_key(each.grade)) is some(grade)
        and each.days == if each.year == earlier_year { grade.before } else { grade.after }
    }

    invariant every year: Year {
      days_attended(grades.values(), year)
          == rows[..done].sum(each => if is_in(each, year, earlier_year) {
            each.days.attended
          } else {
            0
          })
        and days_enrolled(grades.values(), year)
          == rows[..done].sum(each => if is_in(each, year, earlier_year) {
            each.days.enrolled
          } else {
            0
          })
    }

    key = grade_key(row.grade)
    year: Year = if row.year == earlier_year { :before } else { :after }
    if not seen.add((key, year)) {
      fail at_line(row.line, "{name} already has a row for grade {row.grade} in {row.year}")
    }

    edit grade = grades.get_or_insert(key, Grade { name: row.grade })
    if year is :before { grade.before = row.days } else { grade.after = row.days }
  }

  totals.check_no_grade_is_a_total(grades, rows)
  if rows.all(row => row.days.enrolled == 0) {
    fail at_line(rows[0].line, "{name} has no days enrolled in either year")
  }

  School { name, grades: grades.values() }
}

// `rows` are one school's, so those that name a group in this year all name the same one.
fn group_in(rows: [Row], year: Str) -> Text? {
  rows.first_where(row => not row.group.is_empty() and row.year == year)?.group
}

fn School.has_later_days(self) -> Bool {
  claim result == @is_open(:after)

  @grades.any(grade => grade.after.enrolled > 0)
}

fn record_merger(edit schools: [School], positions: Map<Text, Int>, row: Row, later_year: Str) {
  from = positions.get(names.key(row.school)) else panic("every row's school is listed")
  into = positions.get(names.key(row.merged_into))
    else fail at_line(row.line, "{row.school} merged into {row.merged_into}, which has no rows")
  if not schools[into].has_later_days() {
    fail at_line(
      row.line,
      "{row.merged_into} has no days in {later_year}, so can't take in a school",
    )
  }

  // A school that takes others in and keeps its name may be marked along with them.
  if from == into { return }
  if schools[from].has_later_days() {
    fail at_line(row.line, "{row.school} merged, but still has days of its own in {later_year}")
  }

  if schools[from].successor is some(other) and other != into {
    fail at_line(row.line, "{row.school} has already merged into {schools[other].name}")
  }

  schools[from].successor = into
}
