import server/scenarios
import ./main { table_of, with_tool }
import ./model { GroupedModel, Model, ModelLine, Plan }
import ./samples { grouped, header_with_mergers, mergers, outline_of }
import ./wording { headline, percent, signed_points }

test "mergers, openings and closures are all listed" {
  expect as_table(outline_of(mergers, header_with_mergers)) == """
    School         2024   2025  Change  Same mix  Note
    Grove         82.5%  85.0%    +2.5     85.0%
      from Ash    90.0%
      from Birch  80.0%
    Pine          90.0%  91.0%    +1.0     91.0%
      from Pine   95.0%
      from Fir    85.0%
    Yew           70.0%      -       -         -  closed
    Larch             -  99.0%       -         -  opened
    All schools   82.9%  88.7%    +5.9     88.7%

    """
}

test "a school with all new grades says why it has no second ending" {
  expect as_table(outline_of("A,2024,1,1,2\nA,2025,2,1,2")).contains("-  no grade in both years")
}

test "grades that aren't compared are named as the school's own rows first name them" {
  rows = """
    A,2024,year 9,1,2
    A,2025,year 9,1,2
    B,2025,YEAR09,0,0
    B,2025,Nursery,1,2
    B,2024,Year 9,1,2
    B,2024,1,1,2
    B,2025,1,1,2
    """
  expect as_table(outline_of(rows)).lines()[2].ends_with("  grades not compared: YEAR09, Nursery")
}

test "the table names both K and KG, since it can't know that they're one grade" with scenarios {
  with_tool(() => {
    rows = """
      Elm,2024-25,K,950,1000,
      Elm,2024-25,1,940,1000,
      Elm,2025-26,KG,750,1000,
      Elm,2025-26,1,950,1000,
      """
    expect table_of(rows) == """
      School  2024-25  2025-26  Change  Same mix  Note
      Elm       94.5%    85.0%    −9.5     95.5%  fell while every grade improved; grades not compared: K, KG

      """
  })
}

test "a grade isn't compared if it has days in just one year, whatever rows it has" with scenarios {
  with_tool(() => {
    rows = """
      Fir,2024-25,PK,0,0,
      Fir,2024-25,1,940,1000,
      Fir,2024-25,2,940,1000,
      Fir,2025-26,1,950,1000,
      Fir,2025-26,2,0,0,
      Yew,2024-25,2,900,1000,
      Yew,2025-26,Second,920,1000,
      """
    expect table_of(rows) == """
      School       2024-25  2025-26  Change  Same mix  Note
      Fir            94.0%    95.0%    +1.0     95.0%  grades not compared: 2
      Yew            90.0%    92.0%    +2.0         -  no grade in both years
      All schools    92.7%    93.5%    +0.8     93.7%  grades not compared: 2, Second

      """
  })
}

test "a merged school's grades are matched across its predecessors, and the rest are named"
    with scenarios {
  with_tool(() => {
    rows = """
      Ash,2024-25,Year7,900,1000,Beech
      Beech,2024-25,year 07,940,1000,
      Beech,2024-25,Year 1,950,1000,
      Beech,2025-26,Year 7,1860,2000,
      Beech,2025-26,Year 10,940,1000,
      """
    expect table_of(rows) == """
      School        2024-25  2025-26  Change  Same mix  Note
      Beech           93.0%    93.3%    +0.3     94.0%  the mix hid most of the change; grades not compared: Year 1, Year 10
        from Beech    94.5%
        from Ash      90.0%

      """
  })
}

fn table_note(line: ModelLine) -> Text {
  if line.outcome.before is none { return "opened" }
  if line.outcome.after is none { return "closed" }
  if line.is_unchecked() { return "no grade in both years" }
  flag = line.outcome.flag.map(each => "{headline(each)}")
  if line.not_compared().is_empty() { return flag else "" }
  left_out = "grades not compared: {line.not_compared().join(", ").lower_ascii()}"
  if flag is some(words) { "{words}; {left_out}" } else { left_out }
}

// `moved` pairs each school that was in another group with that group.
fn table_rows(line: ModelLine, moved: [(Text, Text)] = []) -> List<Text> {
  outcome = line.outcome
  [before, after, same_mix] = [outcome.before, outcome.after, outcome.same_mix].map(
    rate => rate.map(value => percent(value)) else "-"
  ) else panic("there are three")
  change = if (outcome.before, outcome.after) is (some(from), some(to)) {
    signed_points(to.minus(from))
  } else {
    "-"
  }

  var rows: List<Text> = [
    "{line.name} {before} {after} {change} {same_mix} {table_note(line)}".trim(),
  ]
  for (name, rate) in line.starts { rows.push("from {name} {percent(rate)}") }
  for (school, group) in moved {
    if line.starts.find_where(start => start.0 == school) is some(at) {
      rows[at + 1].add(" was in {group}")
    } else if school == line.name {
      rows[0].add("{if table_note(line).is_empty() { "" } else { ";" }} was in {group}")
    }
  }

  rows
}

// Returns the rows below the headings, in lower case and with single spaces.
fn read_table(text: Str) -> List<Text> {
  text.lower_ascii().lines()[1..].map(row => row.words().list().join(" "))
}

test "the table has the model's figures and notes, and no others" (plan: Plan, seed: u64) {
  made_up = Model(plan, seed)
  expect read_table(as_table(outline_of(made_up.csv, start: ""))).sorted()
    == made_up.lines.flat_map(line => table_rows(line)).sorted()
}

test "the grouped table has the model's rows, in its order" (plan: Plan, seed: u64) {
  made_up = GroupedModel(plan, seed)
  var expected = List<Text>()
  for group in made_up.groups {
    var rows = group.lines.flat_map(line => table_rows(line, group.moved))
    if group.lines.size > 1 { rows.append(table_rows(group.total)) }
    expected.append(rows.map(row => "{group.name} {row}".lower_ascii()))
  }

  if made_up.overall is some(line) { expected.append(table_rows(line)) }
  expect read_table(as_table(grouped(made_up.csv).outline())) == expected
}
