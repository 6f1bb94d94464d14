// Why the groups have every line once, and every day.
part of groups

proof fn one_group_is_called(name: Text, groups: [Group], amount: Int) {
  require groups.all_distinct(group => group.name)
  claim groups.sum(group => if group.name == name { amount } else { 0 })
    == if any group in groups { group.name == name } { amount } else { 0 }

  if groups.size > 0 { one_group_is_called(name, groups[..groups.size - 1], amount) }
}

proof fn line_is_in_one_group(
  line: Slope,
  groups: [Group],
  lines: [Slope],
  schools: [School],
  other: Text,
  min_gap: Fraction,
) {
  require every group in groups { group.is_for(lines, schools, other, min_gap) }
  require groups.all_distinct(group => group.name)
  require lines.has(line), any group in groups { group.name == (line.group else other) }
  claim groups.count(group => group.lines.has(line)) == 1

  one_group_is_called(line.group else other, groups, 1)
}

proof fn adds_up_by_group(
  groups: [Group],
  schools: [School],
  home: fn(School) -> Text,
  amount: fn(School) -> Int,
) {
  require groups.all_distinct(group => group.name)
  require every school in schools {
    any group in groups { group.name == home(school) }
  }

  claim groups.sum(group => schools.filter(school => home(school) == group.name).sum(amount))
    == schools.sum(amount)

  if schools.last() is some(last) {
    rest = schools[..schools.size - 1]
    adds_up_by_group(groups, rest, home, amount)

    // The last school adds its amount to exactly one group.
    one_group_is_called(home(last), groups, amount(last))
    prove every group in groups {
      schools.filter(school => home(school) == group.name).sum(amount)
        == rest.filter(school => home(school) == group.name).sum(amount)
          + if group.name == home(last) { amount(last) } else { 0 }
    }
  }
}

proof fn school_goes_with_a_line(
  at: Int,
  lines: [Slope],
  schools: [School],
  other: Text,
  min_gap: Fraction,
) {
  require are_mergers_sound(schools), district.are_slopes_for(lines, schools, min_gap)
  require 0 <= at < schools.size
  claim any line in lines {
    (line.group else other) == counted_in(schools[at], schools, other)
  }

  home = schools[at].successor else at
  prove range_list(0, schools.size)[home] == home
  if district.survivors(schools).find(home) is some(i) {
    unfold lines[i].is_for(schools[home], district.merged_into(schools, home), min_gap)
  }
}

proof fn totals_add_up(
  groups: [Group],
  lines: [Slope],
  schools: [School],
  other: Text,
  min_gap: Fraction,
  year: Year,
) {
  require are_mergers_sound(schools), district.are_slopes_for(lines, schools, min_gap)
  require every group in groups { group.is_for(lines, schools, other, min_gap) }
  require groups.all_distinct(group => group.name)
  require every line in lines {
    any group in groups { group.name == (line.group else other) }
  }

  claim groups.sum(group => days_attended(group.total.grades, year))
    == schools.sum(school => days_attended(school.grades, year))
  claim groups.sum(group => days_enrolled(group.total.grades, year))
    == schools.sum(school => days_enrolled(school.grades, year))

  prove every at, school in schools {
    any group in groups { group.name == counted_in(school, schools, other) }
  } by {
    school_goes_with_a_line(at, lines, schools, other, min_gap)
  }

  prove every group in groups {
    days_attended(group.total.grades, year)
        == members_of(group.name, schools, other).sum(school => days_attended(school.grades, year))
      and days_enrolled(group.total.grades, year)
        == members_of(group.name, schools, other).sum(school => days_enrolled(school.grades, year))
  } by {
    district.flattening_keeps_days(members_of(group.name, schools, other), year)
  }

  adds_up_by_group(
    groups,
    schools,
    school => counted_in(school, schools, other),
    school => days_attended(school.grades, year),
  )
  adds_up_by_group(
    groups,
    schools,
    school => counted_in(school, schools, other),
    school => days_enrolled(school.grades, year),
  )
}
