// Sorts a district's lines into groups, and gives each group a total.
part proofs/groups

import ./attendance { Year, days_attended, days_enrolled }
import ./district { District, Slope }
import ./fraction { Fraction }
import ./names
import ./report { Report }
import ./school { School, are_mergers_sound }

// `moved` has the name of each of its schools that was in another group, with that group's.
pub data Group { name: Text, lines: List<Slope>, total: Slope, moved: Map<Text, Text> }

// Whether this has just the `lines` that belong in it, unchanged and in their order, and a total of
// just the `schools` that those are made of.
pub spec fn Group.is_for(
  self,
  lines: [Slope],
  schools: [School],
  other: Text,
  min_gap: Fraction,
) -> Bool {
  opaque
  @lines.size > 0
    and identical(@lines, lines.filter(line => (line.group else other) == @name))
    and @total.is_total_of(members_of(@name, schools, other), min_gap)
}

spec fn members_of(name: Text, schools: [School], other: Text) -> [School] {
  schools.filter(school => counted_in(school, schools, other) == name)
}

spec fn counted_in(school: School, schools: [School], other: Text) -> Text {
  owner = if school.successor is some(at) and 0 <= at < schools.size { schools[at] } else { school }
  (owner.later_group else owner.earlier_group) else other
}

// `whole` is the district that `source` reports on.
pub fn groups_of(source: Report, whole: District, min_gap: Fraction) -> List<Group> {
  proved require district.are_slopes_for(whole.schools, source.schools, min_gap)
  claim every group in result {
    group.is_for(whole.schools, source.schools, spelling_of_other(source.schools), min_gap)
  }

  claim result.all_distinct(group => group.name)

  // Every line is in exactly one group, and no day is lost or counted twice.
  claim every line in whole.schools { result.count(group => group.lines.has(line)) == 1 }
  claim every year: Year {
    result.sum(group => days_attended(group.total.grades, year))
        == source.schools.sum(school => days_attended(school.grades, year))
      and result.sum(group => days_enrolled(group.total.grades, year))
        == source.schools.sum(school => days_enrolled(school.grades, year))
  }

  other = spelling_of_other(source.schools)
  var groups = in_order_of_lines(whole.schools, source.schools, other, min_gap)
  spec unsorted = groups
  groups.sort_by(group => group.name == other)
  proof permutation_all(
    groups,
    unsorted,
    group => group.is_for(whole.schools, source.schools, other, min_gap),
  )
  prove every line in whole.schools { groups.count(group => group.lines.has(line)) == 1 } by {
    line_is_in_one_group(line, groups, whole.schools, source.schools, other, min_gap)
  }

  proof totals_add_up(groups, whole.schools, source.schools, other, min_gap, :before)
  proof totals_add_up(groups, whole.schools, source.schools, other, min_gap, :after)
  groups
}

fn in_order_of_lines(
  lines: [Slope],
  schools: [School],
  other: Text,
  min_gap: Fraction,
) -> List<Group> {
  proved require are_mergers_sound(schools)
  claim every group in result { group.is_for(lines, schools, other, min_gap) }
  claim result.all_distinct(group => group.name)
  claim every line in lines {
    any group in result { group.name == (line.group else other) }
  }

  members = members_by_group(schools, other)
  lines_by_group = lines.group_by(line => line.group else other).entry_list()
  spec entries = lines_by_group
  var groups = List<Group>()
  for done, entry in take lines_by_group {
    invariant groups.size == done and every i, group in groups {
      group.name == entries[i].key and group.is_for(lines, schools, other, min_gap)
    }

    own = members.get(entry.key) else panic("a line's school is in its group")
    groups.push(group_of(entry.key, take entry.value, own, min_gap))
  }

  groups
}

fn group_of(name: Text, take lines: List<Slope>, schools: [School], min_gap: Fraction) -> Group {
  claim result.name == name and identical(result.lines, old lines)
  claim result.total.is_total_of(schools, min_gap)

  total = district.pooled_slope("{name} total", schools, min_gap)
  Group { name, lines, total, moved: moves_into(name, schools) }
}

// The report may name the group that takes the lines that have none.
fn spelling_of_other(schools: [School]) -> Text {
  for school in schools {
    for group in [school.earlier_group, school.later_group] {
      if group is some(name) and names.key(name) == "other" { return name }
    }
  }

  "Other"
}

// A school that merged goes with its successor.
fn members_by_group(schools: [School], other: Text) -> Map<Text, List<School>> {
  proved require are_mergers_sound(schools)
  claim every name, members in result { identical(members, members_of(name, schools, other)) }

  schools.group_by(school => {
    group = if school.successor is some(at) { schools[at].group() } else { school.group() }
    group else other
  })
}

fn moves_into(name: Text, schools: [School]) -> Map<Text, Text> {
  var moved = Map<Text, Text>()
  for school in schools {
    if school.earlier_group is some(earlier) and earlier != name { moved[school.name] = earlier }
  }

  moved
}
