import ./model { GroupedModel, Model, ModelLine, Plan }
import ./samples { grouped, header_with_mergers, mergers, outline_of }
import ./wording { headline, percent, signed_points }

test "mergers, openings and closures are all listed" {
  expect as_table(outline_of(mergers, header_with_mergers)) == """
    School         2024   2025  Change  Same mix  Note
    Grove         82.5%  85.0%    +2.5     85.0%
      from Ash    90.0%
      from Birch  80.0%
    Pine          90.0%  91.0%    +1.0     91.0%
      from Pine   95.0%
      from Fir    85.0%
    Yew           70.0%      -       -         -  closed
    Larch             -  99.0%       -         -  opened
    All schools   82.9%  88.7%    +5.9     88.7%

    """
}

test "a school with all new grades says why it has no second ending" {
  expect as_table(outline_of("A,2024,1,1,2\nA,2025,2,1,2")).contains("-  no grade in both years")
}

test "grades that aren't compared are named as the school's own rows first name them" {
  rows = """
    A,2024,year 9,1,2
    A,2025,year 9,1,2
    B,2025,YEAR09,0,0
    B,2025,Nursery,1,2
    B,2024,Year 9,1,2
    B,2024,1,1,2
    B,2025,1,1,2
    """
  expect as_table(outline_of(rows)).lines()[2].ends_with("  grades not compared: YEAR09, Nursery")
}

fn table_note(line: ModelLine) -> Text {
  if line.outcome.before is none { return "opened" }
  if line.outcome.after is none { return "closed" }
  if line.is_unchecked() { return "no grade in both years" }
  flag = line.outcome.flag.map(each => "{headline(each)}")
  if line.not_compared().is_empty() { return flag else "" }
  left_out = "grades not compared: {line.not_compared().join(", ").lower_ascii()}"
  if flag is some(words) { "{words}; {left_out}" } else { left_out }
}

// `moved` pairs each school that was in another group with that group.
fn table_rows(line: ModelLine, moved: [(Text, Text)] = []) -> List<Text> {
  outcome = line.outcome
  [before, after, same_mix] = [outcome.before, outcome.after, outcome.same_mix].map(
    rate => rate.map(value => percent(value)) else "-"
  ) else panic("there are three")
  change = if (outcome.before, outcome.after) is (some(from), some(to)) {
    signed_points(to.minus(from))
  } else {
    "-"
  }

  var rows: List<Text> = [
    "{line.name} {before} {after} {change} {same_mix} {table_note(line)}".trim(),
  ]
  for (name, rate) in line.starts { rows.push("from {name} {percent(rate)}") }
  for (school, group) in moved {
    if line.starts.find_where(start => start.0 == school) is some(at) {
      rows[at + 1].add(" was in {group}")
    } else if school == line.name {
      rows[0].add("{if table_note(line).is_empty() { "" } else { ";" }} was in {group}")
    }
  }

  rows
}

// Returns the rows below the headings, in lower case and with single spaces.
fn read_table(text: Str) -> List<Text> {
  text.lower_ascii().lines()[1..].map(row => row.words().list().join(" "))
}

test "the table has the model's figures and notes, and no others" (plan: Plan, seed: u64) {
  made_up = Model(plan, seed)
  expect read_table(as_table(outline_of(made_up.csv, start: ""))).sorted()
    == made_up.lines.flat_map(line => table_rows(line)).sorted()
}

test "the grouped table has the model's rows, in its order" (plan: Plan, seed: u64) {
  made_up = GroupedModel(plan, seed)
  var expected = List<Text>()
  for group in made_up.groups {
    var rows = group.lines.flat_map(line => table_rows(line, group.moved))
    if group.lines.size > 1 { rows.append(table_rows(group.total)) }
    expected.append(rows.map(row => "{group.name} {row}".lower_ascii()))
  }

  if made_up.overall is some(line) { expected.append(table_rows(line)) }
  expect read_table(as_table(grouped(made_up.csv).outline())) == expected
}
