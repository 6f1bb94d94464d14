import ./samples { district_of, grade, header_with_mergers, is_exactly, mergers, oak_and_elm }

test "the district's slope comes from every school's counts, grade by grade" {
  overall = district_of(oak_and_elm).overall else panic("there are two schools")
  expect overall.grades
    == [grade("6", (3460, 3800), (3042, 3200)), grade("9", (160, 200), (656, 800))]
  expect is_exactly(overall.outcome.before, 3620, 4000)
  expect is_exactly(overall.outcome.after, 3698, 4000)
}

test "one school isn't repeated as the district" {
  expect district_of("A,2024,1,1,2\nA,2025,1,1,2").overall is none
}

test "a merged school starts from its predecessors' summed counts" {
  schools = district_of(mergers, header_with_mergers).schools
  expect schools.map(school => school.name) == ["Grove", "Pine", "Yew", "Larch"]

  // The average of Ash's and Birch's rates is 85%, which would hide Grove's rise.
  grove = schools[0]
  expect is_exactly(grove.outcome.before, 825, 1000) and is_exactly(grove.change(), 25, 1000)
  expect grove.predecessors.map(school => school.name) == ["Ash", "Birch"]
  expect is_exactly(grove.predecessors[1].rate, 80, 100)

  pine = schools[1]
  expect pine.predecessors.map(school => school.name) == ["Pine", "Fir"]
  expect is_exactly(pine.outcome.before, 90, 100) and is_exactly(pine.outcome.same_mix, 91, 100)
}

test "every day is counted once, merged or not" {
  merged = district_of(mergers, header_with_mergers)
  overall = merged.overall else panic("there are several schools")
  for grades in [overall.grades, merged.schools.flat_map(school => school.grades)] {
    expect attendance.total(grades, :before) == attendance.Days { attended: 580, enrolled: 700 }
    expect attendance.total(grades, :after) == attendance.Days { attended: 621, enrolled: 700 }
  }
}
