import random
import unicode
import server/scenarios { CommandResult, run_command }
import ./main { with_tool }
import ./model { Model, Plan }
import ./report { parse }
import ./samples { header, header_with_levels, hidden_row }

// Returns the heading as someone might type it, with any case and any gap around its words.
fn retyped(edit rng: random.Rng, heading: Str) -> Text {
  gaps: List<Text> = ["", " ", "  ", "\t", "\n", " \r\n", "\u{a0}", "_", "-"]
  var typed = copy gaps[rng.below(gaps.size)]
  for word in heading.words() {
    typed.add(if rng.below(2) == 0 { word.upper_ascii() } else { word })
    typed.add(gaps[rng.below(gaps.size)])
  }

  "\"{typed}\""
}

test "a report reads the same however its headings are typed" (plan: Plan, seed: u64) {
  text = Model(plan, seed).csv
  (headings, some(rows)) = text.cut('\n') else panic("a report has rows")
  var rng = random.new(seed)
  typed = headings.split(',').map(heading => retyped(edit rng, heading))
  expect parse("{typed.join(",")}\n{rows}") == parse(text)
}

test "two headings may be alike, unless they're for a column that's used" {
  rows = "\nA,2024,1,1,2,,\nA,2025,1,1,2,,"
  expect parse("school,year,grade,attended,enrolled,Note 1,Note1" + rows).schools.size == 1
  expect parse(
    "school,year,grade,attended,enrolled,merged_into,MergedInto" + rows
  ) fails InvalidReport { message: "two columns have the same name, on line 1" }
}

test "any other column is ignored, and so is one about mergers that's beside merged_into" {
  headings = each("Merge notes,Merged into", "merged_into,merged_to", "Emerged,Reason for merger")
  rows = "A,2024,1,1,2,,\nA,2025,1,1,2,,"
  expect parse("school,year,grade,attended,enrolled,{headings}\n{rows}")
    == parse(header + rows.replace(",,", ""))
}

test "mergers are read from a column whose heading is wrapped onto two lines" {
  parsed = parse(
    "school,year,grade,attended,enrolled,\"Merged \ninto\"\nOld,2024,1,8,10,New\nNew,2025,1,9,10,"
  )
  expect parsed.schools[0].successor == 1
}

const line_breaks = ascii_set("\r\n")

test "mergers are read or refused, however their heading goes on" (
  plan: Plan,
  ending: Text,
  seed: u64,
) {
  text = Model(plan, seed).csv
  var rng = random.new(seed)
  gap = rng.choice(["", " ", "\n", "\u{a0}"]) else panic("there are some")
  start =
    "merge".char_list().map(c => "{if rng.below(2) == 0 { unicode.upper_char(c) } else { c }}")
  for rest in [
    "",
    "d_to",
    "r",
    "d with",
    "s\n2025",
    "\n,,,,,",
    " into",
    "d_into",
    "d into?",
    ending,
  ] {
    heading = gap + start.join("") + rest
    renamed = text.replace("merged into", "\"{heading.replace("\"", "\"\"")}\"")
    if heading.find_in(line_breaks) is not none and heading.count(",") >= 5 {
      expect parse(renamed) fails InvalidReport { message: "line 1: {hidden_row}" }
      continue
    }

    parsed = parse(renamed) catch e {
      expect e.message.contains(unicode.words(heading).join(" "))
      expect e.message.contains("merged_into")
      continue
    }

    expect parsed == parse(text)
  }
}

test "a heading still begins with merge if a combining accent comes next" {
  expect parse("school,year,grade,attended,enrolled,Merge\u{301}\n") fails InvalidReport {
    message: "the first row has a column called Merge\u{301}, but none called merged_into",
  }
}

test "a column called merged_to is refused, so that a merger isn't drawn as a closure"
    with scenarios {
  with_tool(() => {
    text = """
      school,year,grade,attended,enrolled,merged_to
      Elm,2024-25,1,800,1000,Oak
      Oak,2024-25,1,950,1000,
      Oak,2025-26,1,1770,2000,
      """
    expect run_command("--table", input: text) == CommandResult {
      exit_code: 1,
      stderr: "slopes: the first row has a column called merged_to, but none called merged_into\n",
    }
  })
}

test "a column that only has those letters inside its heading is ignored" with scenarios {
  with_tool(() => {
    text = """
      school,year,grade,attended,enrolled,Emergency closures
      Oak,202425,1,950,1000,2
      Oak,202526,1,960,1000,0
      """
    expected = """
      School  202425  202526  Change  Same mix  Note
      Oak      95.0%   96.0%    +1.0     96.0%

      """
    expect run_command("--table", input: text) == CommandResult { stdout: expected }
  })
}

test "the column of groups is found however it and its heading are typed" (seed: u64) {
  var rng = random.new(seed)
  heading = retyped(edit rng, "school type")
  text = "Group,{heading},{header}X,High,A,2024,1,1,2\nY,,A,2025,1,1,2"
  column = retyped(edit rng, "school type").replace("\"", "")
  expect can_group_by(column) and parse(text, column).schools[0].earlier_group == "High"
  expect parse(text, "group").schools[0].earlier_group == "X"
  expect parse(text).schools[0].earlier_group is none
}

test "there has to be just one such column" {
  expect parse(header_with_levels, "Region") fails InvalidReport {
    message: "the first row has no column called Region",
  }

  expect parse("LEVEL," + header_with_levels, "level") fails InvalidReport {
    message: "two columns have the same name, on line 1",
  }
}

test "a column that's blank or has another use can't group schools" (seed: u64) {
  var rng = random.new(seed)
  for column in ["", "school", "year", "grade", "attended", "enrolled", "merged into"] {
    expect not can_group_by(retyped(edit rng, column).replace("\"", ""))
  }
}
