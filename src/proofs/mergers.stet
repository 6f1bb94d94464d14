// What it means for schools' successors to agree with the rows.
part of mergers

// Whether `row` says that `school` merged into `other`.
spec fn merges(row: Row, school: School, other: School) -> Bool {
  not row.merged_into.is_empty()
    and names.key(row.school) == school.key()
    and names.key(row.merged_into) == other.key()
}

// Whether one school is another's successor exactly when a row says so.
pub spec fn mergers_follow(schools: [School], rows: [Row]) -> Bool {
  every from, school in schools {
    every into, other in schools {
      (school.successor == into)
        == (from != into and any row in rows { merges(row, school, other) })
    }
  }
}

pub spec fn lists_each(positions: Map<Text, Int>, schools: [School]) -> Bool {
  (every key, at in positions { 0 <= at < schools.size and schools[at].key() == key })
    and every at, school in schools { positions.get(school.key()) == at }
}

pub spec fn differ_only_in_successors(schools: [School], others: [School]) -> Bool {
  schools.size == others.size and every at, school in schools {
    school.name == others[at].name and identical(school.grades, others[at].grades)
  }
}
