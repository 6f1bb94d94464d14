// What it means for a report's schools to agree with its rows.
part of report

spec fn is_in(row: Row, year: Year, earlier_year: Str) -> Bool {
  (row.year == earlier_year) == (year is :before)
}

// Whether each row's days are in `grades`, under its own grade and year, and no others are.
spec fn hold_just(grades: [Grade], rows: [Row], earlier_year: Str) -> Bool {
  (every row in rows {
    any grade in grades {
      grade_key(grade.name) == grade_key(row.grade)
        and row.days == if row.year == earlier_year { grade.before } else { grade.after }
    }
  })
    and every year: Year {
      days_attended(grades, year)
          == rows.sum(row => if is_in(row, year, earlier_year) { row.days.attended } else { 0 })
        and days_enrolled(grades, year)
          == rows.sum(row => if is_in(row, year, earlier_year) { row.days.enrolled } else { 0 })
    }
}

spec fn School.key(self) -> Text { names.key(@name) }

// Whether `grades` has the days of the rows that name this school, with one entry for each grade.
spec fn is_gathered(name: Text, grades: [Grade], rows: [Row], earlier_year: Str) -> Bool {
  opaque
  hold_just(grades, rows.filter(row => names.key(row.school) == names.key(name)), earlier_year)
    and grades.all_distinct(grade => grade_key(grade.name))
}

proof fn own_rows_gather(school: School, own: [Row], rows: [Row], key: Text, earlier_year: Str) {
  require school.key() == key
  require identical(own, rows.filter(row => names.key(row.school) == key))
  require hold_just(school.grades, own, earlier_year)
  require school.grades.all_distinct(grade => grade_key(grade.name))
  claim is_gathered(school.name, school.grades, rows, earlier_year)
}

// Whether `row` says that `school` merged into `other`.
spec fn merges(row: Row, school: School, other: School) -> Bool {
  not row.merged_into.is_empty()
    and names.key(row.school) == school.key()
    and names.key(row.merged_into) == other.key()
}

// Whether one school is another's successor exactly when a row says so.
spec fn mergers_follow(schools: [School], rows: [Row]) -> Bool {
  every from, school in schools {
    every into, other in schools {
      (school.successor == into)
        == (from != into and any row in rows { merges(row, school, other) })
    }
  }
}

spec fn lists_each(positions: Map<Text, Int>, schools: [School]) -> Bool {
  (every key, at in positions { 0 <= at < schools.size and schools[at].key() == key })
    and every at, school in schools { positions.get(school.key()) == at }
}

spec fn differ_only_in_successors(schools: [School], others: [School]) -> Bool {
  schools.size == others.size and every at, school in schools {
    school.name == others[at].name and identical(school.grades, others[at].grades)
  }
}
