import ./chart_checks {
  chart_for, check_flags_notes, check_nothing_is_cut_off, grouped_chart, in_lower_case,
  unchecked_names,
}
import ./font
import ./model { GroupedModel, Model, Plan }
import ./picture
import ./samples { district_of, oak_and_elm, outline_of }
import ./svg_reader { read_notes, read_panels }

fn first_note(rows: Str) -> Text {
  slope = district_of(rows).schools[0]
  explain(slope, slope.second_ending() else panic("it's flagged"), "2024")
}

test "a note gives both endings, and the grade that shifted most" {
  expect first_note(oak_and_elm)
    == "Attendance fell 7.2 points, to 84.8%. "
      + "With the mix of grades from 2024, it would have risen 1.2 points, to 93.2%. "
      + "Grade 9 went from 20.0% to 80.0% of the days enrolled."
}

test "a note names a new grade as not compared, and assumes nothing of it" {
  expect first_note("A,2024,Year 7,80,100\nA,2025,Year 7,80,100\nA,2025,Year 8,100,100")
    == "Attendance rose 10.0 points, to 90.0%. "
      + "With the mix of grades from 2024, it would have stayed at 80.0%. "
      + "Year 8 went from 0.0% to 50.0% of the days enrolled. "
      + "Only the grades that were taught in both years are compared. Grades not compared: Year 8."
}

test "the grade that shifted most may be one that was lost" {
  rows = "A,2024,1,40,80\nA,2024,2,9,10\nA,2024,3,9,10\nA,2025,2,9,10\nA,2025,3,9,10"
  expect first_note(rows).ends_with(
    "Grade 1 went from 80.0% to 0.0% of the days enrolled. "
      + "Only the grades that were taught in both years are compared. Grades not compared: 1. "
      + "The same-mix ending assumes that each lost grade (1) moved as the others did."
  )
}

test "a note names both K and KG, and says what it assumes of the one that was lost" {
  rows = "Elm,2024,K,950,1000\nElm,2024,1,940,1000\nElm,2025,KG,750,1000\nElm,2025,1,950,1000"
  expect first_note(rows).ends_with(
    "Grades not compared: K, KG. "
      + "The same-mix ending assumes that each lost grade (K) moved as the others did."
  )
}

test "a note says when the ending was stopped at 100% or 0%, but not when it just got there" {
  // The school starts at 90%, and grade 1 gains 15 points.
  high = "A,2024,1,80,100\nA,2024,2,100,100\nA,2025,1,95,100"
  expect first_note(high).ends_with("That would put it above 100%, so it was stopped at 100%.")
  expect first_note(high.replace("95", "90")).ends_with("moved as the others did.")

  low = "A,2024,1,20,100\nA,2024,2,0,100\nA,2025,1,5,100"
  expect first_note(low).ends_with("That would put it below 0%, so it was stopped at 0%.")
  expect first_note(low.replace(",5,", ",10,")).ends_with("moved as the others did.")
}

test "a note says which group each school was in, and where its earlier days are counted" {
  expect explain_moves(Map.of_pairs([("Elm", "K-8")]), "2024")
    == "Elm was in K-8. Its days from 2024 are counted in this group."
  expect explain_moves(Map.of_pairs([("Elm", "K-8"), ("Fir", "Middle")]), "2024")
    == "Elm was in K-8; Fir was in Middle. Their days from 2024 are counted in this group."
}

test "a flag's note says just what its ending leaves out and assumes" (plan: Plan, seed: u64) {
  made_up = Model(plan, seed)
  check_flags_notes(chart_for(made_up), made_up.lines)
}

test "a note says when a school's mix couldn't be checked" {
  svg = picture.as_svg(outline_of("Yew,2024,2,900,1000\nYew,2025,Second,920,1000"), "Title")
  expect read_notes(in_lower_case(svg)).get("mix not checked")
    == "this line has no grade in both years, so its mix couldn't be checked: yew."
}

test "that note names each line with both ends and no grade in both years" (plan: Plan, seed: u64) {
  made_up = Model(plan, seed)
  expect unchecked_names(chart_for(made_up))
    == made_up.lines.filter(line => line.is_unchecked()).map(line => line.name)
}

test "it stays inside the picture, however many names it has and however long they are" {
  word = each("oak hill, north ", "m".repeat(200), "学".repeat(100))
  names = List.filled_by(each(1, 60), at => "{word}{at}")
  rows = names.map(name => "\"{name}\",2024,K,1,2\n\"{name}\",2025,KG,1,2\n")
  all = in_lower_case(picture.as_svg(outline_of(rows.join("")), "Title"))
  expect unchecked_names(all) == if names.size > 1 { names + ["all schools"] } else { names }
  check_nothing_is_cut_off(all)

  width = all[0].numbers("viewBox")[2]
  for row in all.filter(each => each.tag.name == "text" and each.tag.get("font-size") == "13") {
    expect row.number("x") + font.width(row.text, 13).units < width
  }
}

test "a panel's note names just its schools that were in another group" (plan: Plan, seed: u64) {
  made_up = GroupedModel(plan, seed)
  expected = made_up.panels()
  for at, panel in read_panels(grouped_chart(made_up.csv)) {
    note = read_notes(panel).get("changed group") else ""
    moves = expected[at].moved.map(((school, group)) => "{school} was in {group.lower_ascii()}")
    expect note.cut('.').0 == moves.join("; ")
  }
}
