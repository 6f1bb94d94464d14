import ./samples { district_of, oak_and_elm }

fn first_note(rows: Str) -> Text {
  slope = district_of(rows).schools[0]
  explain(slope, slope.second_ending() else panic("it's flagged"), "2024")
}

test "a note gives both endings, and the grade that shifted most" {
  expect first_note(oak_and_elm)
    == "Attendance fell 7.2 points, to 84.8%. "
      + "With the mix of grades from 2024, it would have risen 1.2 points, to 93.2%. "
      + "Grade 9 went from 20.0% to 80.0% of the days enrolled."
}

test "a note says when a grade couldn't be compared" {
  expect first_note("A,2024,Year 7,80,100\nA,2025,Year 7,80,100\nA,2025,Year 8,100,100")
    == "Attendance rose 10.0 points, to 90.0%. "
      + "With the mix of grades from 2024, it would have stayed at 80.0%. "
      + "Year 8 went from 0.0% to 50.0% of the days enrolled. "
      + "Only the grades that were taught in both years are compared."
}

test "the grade that shifted most may be one that was lost" {
  rows = "A,2024,1,40,80\nA,2024,2,9,10\nA,2024,3,9,10\nA,2025,2,9,10\nA,2025,3,9,10"
  expect first_note(rows).ends_with(
    "Grade 1 went from 80.0% to 0.0% of the days enrolled. "
      + "Only the grades that were taught in both years are compared."
  )
}
