// Joins each school that merged to its successor, and refuses a merger that can't be so.
part proofs/mergers

import ./mistake { at_line }
import ./names
import ./rows { Row }
import ./school { School, are_mergers_sound }

// `positions` says where each school is, by its key.
pub fn record_mergers(
  edit schools: [School],
  positions: Map<Text, Int>,
  rows: [Row],
  later_year: Str,
) {
  proved require lists_each(positions, schools)
  proved require every school in schools { school.successor is none }
  claim if succeeds { differ_only_in_successors(schools, old schools) }
  claim if succeeds { are_mergers_sound(schools) and mergers_follow(schools, rows) }

  for done, row in rows {
    invariant mergers_follow(schools, rows[..done])

    if not row.merged_into.is_empty() { record_merger(edit schools, positions, row, later_year) }
  }
}

fn record_merger(edit schools: [School], positions: Map<Text, Int>, row: Row, later_year: Str) {
  from = positions.get(names.key(row.school)) else panic("every row's school is listed")
  into = positions.get(names.key(row.merged_into))
    else fail at_line(row.line, "{row.school} merged into {row.merged_into}, which has no rows")
  if not schools[into].has_later_days() {
    fail at_line(
      row.line,
      "{row.merged_into} has no days in {later_year}, so can't take in a school",
    )
  }

  // A school that takes others in and keeps its name may be marked along with them.
  if from == into { return }
  if schools[from].has_later_days() {
    fail at_line(row.line, "{row.school} merged, but still has days of its own in {later_year}")
  }

  if schools[from].successor is some(other) and other != into {
    fail at_line(row.line, "{row.school} has already merged into {schools[other].name}")
  }

  schools[from].successor = into
}
