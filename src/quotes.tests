import random
import server/scenarios { CommandResult, run_command }
import ./main { with_tool }
import ./mistake { InvalidReport }
import ./model { Model, Plan }
import ./report { parse }
import ./samples { Delimiter, four_rows, hidden_row, refusal, with_unused }

const row_in_a_cell = "slopes: line 3: {hidden_row}\n"

test "ditto marks are refused, so that the row between them isn't lost" with scenarios {
  with_tool(() => {
    notes = """
      school,year,grade,attended,enrolled,notes
      Oak,2024,6,760,800,estimated
      Oak,2024,9,160,200,"
      Oak,2025,6,192,200,"
      Oak,2025,9,656,800,
      """
    sources = """
      school;source;year;grade;attended;enrolled
      Oak;register;2024;6;760;800
      Oak;";2024;9;160;200
      Oak;";2025;6;192;200
      Oak;register;2025;9;656;800
      """
    for text in [notes, sources] {
      expect run_command("--table", input: text)
        == CommandResult { exit_code: 1, stderr: row_in_a_cell }
    }
  })
}

test "cells that lie between ditto marks count together" with scenarios {
  with_tool(() => {
    text = """
      school,year,grade,attended,enrolled,x,y,z
      Oak,2024,6,760,800,a,b,c
      Oak,2024,9,160,200,a,",c
      Oak,2025,6,192,200,",","
      Oak,2025,9,656,800,a,b,c

      """
    expect run_command("--table", input: text)
      == CommandResult { exit_code: 1, stderr: row_in_a_cell }
  })
}

test "other cells may span lines or hold separators, and names may begin as totals do"
    with scenarios {
  with_tool(() => {
    text = """
      school,year,grade,attended,enrolled,contacts
      Allé,2024,All–day K,900,1000,"Smith, J
      Jones, K
      Lee, M, head"
      Allé,2024,1,950,1000,"a, b, c, d, e, f"
      Allé,2025,All–day K,920,1000,
      Allé,2025,1,960,1000,
      Oak,2024,6,760,800,
      Oak,2024,9,160,200,
      Oak,2025,6,192,200,
      Oak,2025,9,656,800,
      """
    expected = """
      School        2024   2025  Change  Same mix  Note
      Allé         92.5%  94.0%    +1.5     94.0%
      Oak          92.0%  84.8%    −7.2     93.2%  fell while every grade improved
      All schools  92.3%  90.9%    −1.4     93.7%  fell while every grade improved

      """
    expect run_command("--table", input: text) == CommandResult { stdout: expected }
  })
}

test "a cell is refused just if it has a line break and as many separators as the headings" {
  delimiter = each(Delimiter.all)
  line_break = each("", "\n", "\r\n", "\r")
  for (place, at) in [(0, 0), (5, 0), (0, 2), (3, 1), (5, 4)] {
    for count in 0..9 {
      long = "\"a{line_break}b{" {delimiter.text} c".repeat(count)}\""

      // Another cell's separators don't count toward it, and a blank line comes first.
      text = "\n" + with_unused(four_rows, [place, 6], delimiter, (row, column) => {
        if row != at { "" } else if column == 0 { long } else { "\"d{delimiter.text}e\"" }
      })

      if line_break != "" and count >= 6 {
        expect parse(text) fails InvalidReport { message: "line {at + 2}: {hidden_row}" }
      } else {
        expect parse(text) == parse(four_rows)
      }
    }
  }
}

test "ditto marks that aren't in one column are blamed too" {
  // In the first, two cells share the lost row's separators. The others have too few or many cells.
  rows = each(
    `A,2024,1,1,2,a,",c` + "\n" + `A,2025,1,1,2,",","`,
    `A,2024,1,1,2,",b,c` + "\n" + `A,2025,1,1,2,a,b,"`,
    `A,2024,1,1,2,a,b,"` + "\nA,2024,2,1,2,a,b,c\n" + `A,2025,1,1,2,",b,c`,
  )
  start = "school,year,grade,attended,enrolled,x,y,z\n"
  expect refusal("{rows}\nA,2025,2,1,2,a,b,c", start) == "line 2: {hidden_row}"
}

fn is_whole_or_refused(marked: Str, plain: Str) -> Bool {
  parsed = parse(marked) catch _ { return true }
  parsed == parse(plain)
}

test "no row is lost to ditto marks, wherever they are" (
  plan: Plan,
  delimiter: Delimiter,
  seed: u64,
) {
  text = Model(plan, seed).csv
  var rng = random.new(seed)
  places = List.filled_by(1 + rng.below(4), i => rng.below(7 + i))
  first = rng.below(text.lines().size)
  marked = with_unused(text, places, delimiter, (row, column) => {
    if first <= row < first + 3 and rng.below(2) == 0 { "\"" } else { "note {column}" }
  })

  expect is_whole_or_refused(marked, text)
}

test "no row is lost to any pattern of ditto marks in three columns" {
  places = each([5, 6, 7], [0, 1, 2], [0, 3, 7])
  for pattern in 0..1 << 12 {
    marked = with_unused(four_rows, places, :comma, (row, column) => {
      if ((pattern >> (row * 3 + column)) & 1) == 1 { "\"" } else { "note {column}" }
    })

    expect is_whole_or_refused(marked, four_rows)
  }
}
