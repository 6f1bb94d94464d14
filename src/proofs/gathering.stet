// What it means for a report's schools to agree with its rows.
part of gathering

spec fn is_in(row: Row, year: Year, earlier_year: Str) -> Bool {
  (row.year == earlier_year) == (year is :before)
}

// Whether each row's days are in `grades`, under its own grade and year, and no others are.
spec fn hold_just(grades: [Grade], rows: [Row], earlier_year: Str) -> Bool {
  (every row in rows {
    any grade in grades {
      grade_key(grade.name) == grade_key(row.grade)
        and row.days == if row.year == earlier_year { grade.before } else { grade.after }
    }
  })
    and every year: Year {
      days_attended(grades, year)
          == rows.sum(row => if is_in(row, year, earlier_year) { row.days.attended } else { 0 })
        and days_enrolled(grades, year)
          == rows.sum(row => if is_in(row, year, earlier_year) { row.days.enrolled } else { 0 })
    }
}

// Whether `grades` has the days of the rows that name this school, with one entry for each grade.
spec fn is_gathered(name: Text, grades: [Grade], rows: [Row], earlier_year: Str) -> Bool {
  opaque
  hold_just(grades, rows.filter(row => names.key(row.school) == names.key(name)), earlier_year)
    and grades.all_distinct(grade => grade_key(grade.name))
}

// Whether `indexes` lead to just the rows that name this school, in their order.
spec fn are_own_rows(indexes: [Int], key: Text, rows: [Row]) -> Bool {
  own = rows.filter(row => names.key(row.school) == key)
  indexes.size > 0
    and indexes.size == own.size
    and every i, at in indexes { 0 <= at < rows.size and identical(rows[at], own[i]) }
}

proof fn own_rows_gather(school: School, own: [Row], rows: [Row], key: Text, earlier_year: Str) {
  require school.key() == key
  require identical(own, rows.filter(row => names.key(row.school) == key))
  require hold_just(school.grades, own, earlier_year)
  require school.grades.all_distinct(grade => grade_key(grade.name))
  claim is_gathered(school.name, school.grades, rows, earlier_year)
}
