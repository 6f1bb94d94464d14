import ./attendance { Year }
import ./model { GroupedModel, Plan }
import ./samples { grouped, header_with_levels, usual_gap }

fn groups_in(rows: Str) -> List<Group> { grouped(header_with_levels + rows).groups }

test "the groups are the model's, in its order" (plan: Plan, seed: u64) {
  made_up = GroupedModel(plan, seed)
  groups = grouped(made_up.csv).groups
  expect groups.map(group => group.name) == made_up.groups.map(group => group.name)
  for at, expected in made_up.groups {
    group = groups[at]
    expect group.lines.map(line => (line.name.lower_ascii(), line.outcome))
      == expected.lines.map(line => (line.name, line.outcome))
    expect group.total.grades == expected.total.grades
    expect group.total.outcome == expected.total.outcome
    expect group.moved.map((school, earlier) => (school.lower_ascii(), earlier)) == expected.moved
  }
}

test "grouping changes no line, and counts each day once" (plan: Plan, seed: u64) {
  text = GroupedModel(plan, seed).csv
  plain = District(report.parse(text), usual_gap)
  sorted = grouped(text)
  expect sorted.whole.overall == plain.overall

  lines = sorted.groups.flat_map(group => group.lines).map(line => Slope { ..line, group: none })
  expect lines.sorted_by(line => line.name) == plain.schools.sorted_by(line => line.name)

  for year in Year.all {
    expect attendance.total(sorted.groups.flat_map(group => group.total.grades), year)
      == attendance.total(report.parse(text).schools.flat_map(school => school.grades), year)
  }
}

test "a merged line whose successor names no group is in Other, whatever its predecessors name" {
  groups = groups_in("A,2024,1,1,2,C,High\nB,2024,1,1,2,C,High\nC,2025,1,1,2,,")
  expect groups.map(group => group.name) == ["Other"]
  expect groups[0].moved == Map.of_pairs([("A", "High"), ("B", "High")])
}

test "Other is spelled as the report has it, even if that's only for a school that left" {
  groups = groups_in("A,2024,1,1,2,,\nB,2024,1,1,2,,OTHER\nB,2025,1,1,2,,High")
  expect groups.map(group => group.total.name) == ["High total", "OTHER total"]
}

test "a school that was in Other, and still is for want of a group, hasn't moved" {
  expect groups_in("A,2024,1,1,2,B,other\nB,2025,1,1,2,,")[0].moved.is_empty()
}
