// Why a district's slopes have every school and every day.
part of district

pub proof fn flattening_keeps_days(schools: [School], year: Year) {
  claim days_attended(grades_of(schools), year)
    == schools.sum(school => days_attended(school.grades, year))
  claim days_enrolled(grades_of(schools), year)
    == schools.sum(school => days_enrolled(school.grades, year))
}

proof fn slope_has_members_days(
  slope: Slope,
  school: School,
  taken_in: [School],
  min_gap: Fraction,
  year: Year,
) {
  require slope.is_for(school, taken_in, min_gap)
  claim days_attended(slope.grades, year)
    == days_attended(school.grades, year) + taken_in.sum(each => days_attended(each.grades, year))
  claim days_enrolled(slope.grades, year)
    == days_enrolled(school.grades, year) + taken_in.sum(each => days_enrolled(each.grades, year))

  flattening_keeps_days([school] + taken_in, year)
}

// The survivors before `end`, with the schools that they took in, have none twice.
proof fn counted_up_to(schools: [School], end: Int, amount: fn(School) -> Int) {
  require are_mergers_sound(schools), 0 <= end <= schools.size
  claim range_list(0, end)
      .filter(at => schools[at].successor is none)
      .sum(at => amount(schools[at]) + merged_into(schools, at).sum(amount))
    == schools[..end].sum(school => if school.successor is none { amount(school) } else { 0 })
      + schools.sum(school => if school.successor is some(at) and at < end {
        amount(school)
      } else {
        0
      })

  if end > 0 {
    counted_up_to(schools, end - 1, amount)
    prove schools.sum(school => if school.successor is some(at) and at < end {
      amount(school)
    } else {
      0
    })
      == schools.sum(school => if school.successor is some(at) and at < end - 1 {
        amount(school)
      } else {
        0
      }) + merged_into(schools, end - 1).sum(amount)

    if schools[end - 1].successor is not none {
      filter_none(schools, school => school.successor == end - 1)
    }
  }
}

proof fn each_school_counts_once(
  schools: [School],
  slopes: [Slope],
  amount: fn(School) -> Int,
  total: fn(Slope) -> Int,
) {
  require are_mergers_sound(schools), slopes.size == survivors(schools).size
  require every i, at in survivors(schools) {
    total(slopes[i]) == amount(schools[at]) + merged_into(schools, at).sum(amount)
  }

  claim slopes.sum(total) == schools.sum(amount)

  counted_up_to(schools, schools.size, amount)
  prove slopes.sum(total)
    == survivors(schools).sum(at => amount(schools[at]) + merged_into(schools, at).sum(amount))
}

proof fn days_are_kept(schools: [School], slopes: [Slope], min_gap: Fraction, year: Year) {
  require are_mergers_sound(schools), are_slopes_for(slopes, schools, min_gap)
  claim slopes.sum(slope => days_attended(slope.grades, year))
    == schools.sum(school => days_attended(school.grades, year))
  claim slopes.sum(slope => days_enrolled(slope.grades, year))
    == schools.sum(school => days_enrolled(school.grades, year))

  prove every i, at in survivors(schools) {
    days_attended(slopes[i].grades, year)
        == days_attended(schools[at].grades, year)
          + merged_into(schools, at).sum(each => days_attended(each.grades, year))
      and days_enrolled(slopes[i].grades, year)
        == days_enrolled(schools[at].grades, year)
          + merged_into(schools, at).sum(each => days_enrolled(each.grades, year))
  } by {
    slope_has_members_days(slopes[i], schools[at], merged_into(schools, at), min_gap, year)
  }

  each_school_counts_once(
    schools,
    slopes,
    school => days_attended(school.grades, year),
    slope => days_attended(slope.grades, year),
  )
  each_school_counts_once(
    schools,
    slopes,
    school => days_enrolled(school.grades, year),
    slope => days_enrolled(slope.grades, year),
  )
}

proof fn slope_shows_member(
  slope: Slope,
  school: School,
  taken_in: [School],
  min_gap: Fraction,
  member: School,
) {
  require slope.is_for(school, taken_in, min_gap)
  require member == school or (taken_in.has(member) and not member.is_open(:after))
  require member.is_open(:before) or member.is_open(:after)
  claim slope.shows(member)

  unfold slope.is_for(school, taken_in, min_gap)
  slope_has_members_days(slope, school, taken_in, min_gap, :before)
  slope_has_members_days(slope, school, taken_in, min_gap, :after)
  prove every year: Year {
    every each in [school] + taken_in { days_enrolled(each.grades, year) >= 0 }
  }

  prove if member.is_open(:before) { days_enrolled(slope.grades, :before) > 0 }
  prove if member.is_open(:after) { days_enrolled(slope.grades, :after) > 0 }
  prove if member.is_open(:before) {
    ([school] + taken_in).filter(each => each.is_open(:before)).has(member)
  }
}

proof fn school_is_shown(schools: [School], slopes: [Slope], min_gap: Fraction, at: Int) {
  require are_mergers_sound(schools), are_slopes_for(slopes, schools, min_gap)
  require 0 <= at < schools.size, schools[at].is_open(:before) or schools[at].is_open(:after)
  claim any slope in slopes { slope.shows(schools[at]) }

  home = schools[at].successor else at
  prove range_list(0, schools.size)[home] == home
  if survivors(schools).find(home) is some(i) {
    slope_shows_member(slopes[i], schools[home], merged_into(schools, home), min_gap, schools[at])
  }
}
