// Sorts a district's lines into groups, and gives each group a total.
import unicode
import ./district { District, Slope }
import ./fraction { Fraction }
import ./report { Report, School }

// `moved` has the name of each of its schools that was in another group, with that group's.
pub data Group { name: Text, lines: List<Slope>, total: Slope, moved: Map<Text, Text> }

// Returns none if the total would only repeat the group's one line.
pub fn Group.shown_total(self) -> Slope? {
  if @lines.size > 1 { @total } else { none }
}

// `whole` is the district that `source` reports on.
pub fn groups_of(source: Report, whole: District, min_gap: Fraction) -> List<Group> {
  other = spelling_of_other(source.schools)
  members = source.schools.group_by(school => home_of(school, source.schools, other))
  lines = whole.schools.group_by(line => line.group else other)
  var groups = List<Group>()
  for name, own in lines {
    schools = members.get(name) else panic("a line's school is in its group")
    total = district.pooled_slope("{name} total", schools, min_gap)
    groups.push(Group { name, lines: own, total, moved: moves_into(name, schools) })
  }

  groups.sort_by(group => group.name == other)
  groups
}

// The report may name the group that takes the lines that have none.
fn spelling_of_other(schools: [School]) -> Text {
  for school in schools {
    for group in [school.earlier_group, school.later_group] {
      if group is some(name) and unicode.name_key(name) == "other" { return name }
    }
  }

  "Other"
}

// The group that counts this school's days. A school that merged goes with its successor.
fn home_of(school: School, schools: [School], other: Text) -> Text {
  group = if school.successor is some(at) { schools[at].group() } else { school.group() }
  group else other
}

fn moves_into(name: Text, schools: [School]) -> Map<Text, Text> {
  var moved = Map<Text, Text>()
  for school in schools {
    if school.earlier_group is some(earlier) and earlier != name { moved[school.name] = earlier }
  }

  moved
}
