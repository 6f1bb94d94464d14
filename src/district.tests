import ./samples { district_of, grade, is_exactly, oak_and_elm }

test "the district's slope comes from every school's counts, grade by grade" {
  overall = district_of(oak_and_elm).overall else panic("there are two schools")
  expect overall.grades
    == [grade("6", (3460, 3800), (3042, 3200)), grade("9", (160, 200), (656, 800))]
  expect is_exactly(overall.outcome.before, 3620, 4000)
  expect is_exactly(overall.outcome.after, 3698, 4000)
}

test "one school isn't repeated as the district" {
  expect district_of("A,2024,1,1,2\nA,2025,1,1,2").overall is none
}
