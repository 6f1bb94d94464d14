// Gathers a report's rows into schools, each with its grades, its groups and any successor.
part proofs/gathering

import ./attendance { Days, Grade, Year, days_attended, days_enrolled }
import ./mergers { lists_each, mergers_follow, record_mergers }
import ./mistake { at_line }
import ./names { grade_key }
import ./rows { Row }
import ./school { School, are_mergers_sound }
import ./totals

pub fn gather_schools(rows: [Row], earlier_year: Str, later_year: Str) -> List<School> {
  // Every school that a row names is listed once, with just its own rows' days and mergers.
  claim if succeeds { result.all_distinct(school => school.key()) }
  claim if succeeds {
    every row in rows {
      any school in result { school.key() == names.key(row.school) }
    }
  }

  claim if succeeds {
    every school in result { is_gathered(school.name, school.grades, rows, earlier_year) }
  }

  claim if succeeds {
    every school in result { school.is_open(:before) or school.is_open(:after) }
  }

  claim if succeeds { are_mergers_sound(result) and mergers_follow(result, rows) }

  var schools = List<School>(), positions = Map<Text, Int>()
  indexes_by_school = row_indexes_by_school(rows)
  for key, indexes in indexes_by_school {
    invariant lists_each(positions, schools)
    invariant every each: Text {
      positions.has(each) == (indexes_by_school.has(each) and not _rest.has(each))
    }

    invariant every school in schools {
      school.successor is none
        and is_gathered(school.name, school.grades, rows, earlier_year)
        and (school.is_open(:before) or school.is_open(:after))
    }

    school_rows = indexes.map(at => rows[at])
    positions[key] = schools.size
    gathered = gather_school(school_rows, earlier_year)
    prove gathered.key() == key
    proof own_rows_gather(gathered, school_rows, rows, key, earlier_year)
    schools.push(School {
      ..gathered,
      earlier_group: group_in(school_rows, earlier_year),
      later_group: group_in(school_rows, later_year),
    })
  }

  record_mergers(edit schools, positions, rows, later_year)
  schools
}

// This returns indexes and not rows, since a second copy of all the rows would be slow to make.
fn row_indexes_by_school(rows: [Row]) -> Map<Text, List<Int>> {
  claim every row in rows { result.has(names.key(row.school)) }
  claim every key, indexes in result { are_own_rows(indexes, key, rows) }

  var by_school = Map<Text, List<Int>>()
  for done, row in rows {
    invariant every each in rows[..done] { by_school.has(names.key(each.school)) }
    invariant every key, indexes in by_school { are_own_rows(indexes, key, rows[..done]) }

    by_school.get_or_insert(names.key(row.school), []).push(done)
  }

  by_school
}

// `rows` are all the rows of one school.
fn gather_school(rows: [Row], earlier_year: Str) -> School {
  claim if succeeds { result.name == rows[0].school and result.successor is none }
  claim if succeeds { hold_just(result.grades, rows, earlier_year) }
  claim if succeeds { result.grades.all_distinct(grade => grade_key(grade.name)) }
  claim if succeeds { result.is_open(:before) or result.is_open(:after) }

  name = rows[0].school
  var grades = Map<Text, Grade>(), seen = Set<(Text, Year)>()
  for done, row in rows {
    invariant every key, grade in grades {
      grade_key(grade.name) == key
        and (seen.has((key, :before)) or grade.before == Days {})
        and (seen.has((key, :after)) or grade.after == Days {})
    }

    invariant every i in 0..done {
      spec each = rows[i]
      seen.has(
        (grade_key(each.grade), if each.year == earlier_year { Year.before } else { Year.after })
      )
        and grades.get(grade_key(each.grade)) is some(grade)
        and each.days == if each.year == earlier_year { grade.before } else { grade.after }
    }

    invariant every year: Year {
      days_attended(grades.values(), year)
          == rows[..done].sum(each => if is_in(each, year, earlier_year) {
            each.days.attended
          } else {
            0
          })
        and days_enrolled(grades.values(), year)
          == rows[..done].sum(each => if is_in(each, year, earlier_year) {
            each.days.enrolled
          } else {
            0
          })
    }

    key = grade_key(row.grade)
    year: Year = if row.year == earlier_year { :before } else { :after }
    if not seen.add((key, year)) {
      fail at_line(row.line, "{name} already has a row for grade {row.grade} in {row.year}")
    }

    edit grade = grades.get_or_insert(key, Grade { name: row.grade })
    if year is :before { grade.before = row.days } else { grade.after = row.days }
  }

  totals.check_no_grade_is_a_total(grades, rows)
  if rows.all(row => row.days.enrolled == 0) {
    fail at_line(rows[0].line, "{name} has no days enrolled in either year")
  }

  School { name, grades: grades.values() }
}

// `rows` are one school's, so those that name a group in this year all name the same one.
fn group_in(rows: [Row], year: Str) -> Text? {
  rows.first_where(row => not row.group.is_empty() and row.year == year)?.group
}
