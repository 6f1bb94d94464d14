// These tests run the real main on a simulated machine. One that's about a single topic, such as
// totals or --scale, goes with that topic's other tests, and uses the helpers here.
import server/scenarios { CommandResult, check_all_or_nothing, read_file, run_command }
import ./samples { header, header_with_mergers, oak_and_elm }

pub const sample = header + oak_and_elm

pub fn with_tool(scene: fn()) {
  scenarios.run(main, autostart: false, files: [("in.csv", sample), ("old", "old")], scene)
}

// Returns the table for a report of `start` and then `rows`, which has to be accepted.
pub fn table_of(rows: Str, start: Str = header_with_mergers, options: Str = "") -> Text {
  result = run_command("--table {options}", input: start + rows)
  expect result.exit_code == 0 and result.stderr == ""
  result.stdout
}

// Saves the chart of `input` with -o, and returns what's in the file.
pub fn saved_chart(options: Str, input: Str) -> Text {
  expect run_command("{options} -o out.svg", input: input) == CommandResult {}
  read_file("out.svg") else panic("it was saved")
}

const sample_table = """
  School        2024   2025  Change  Same mix  Note
  Oak          92.0%  84.8%    −7.2     93.2%  fell while every grade improved
  Elm          90.0%  95.0%    +5.0     95.0%
  All schools  90.5%  92.5%    +2.0     94.4%  the mix hid most of the change

  """

test "the chart is the default, and its title can be chosen" with scenarios {
  with_tool(() => {
    printed = run_command("in.csv").stdout
    expect printed.starts_with("<svg ") and printed.ends_with("</svg>\n")
    expect printed.contains("<title>Attendance by school, 2024 to 2025</title>")
    expect run_command("in.csv --title Northside -o out.svg") == CommandResult {}
    expect read_file("out.svg") is some(saved) and saved.contains("<title>Northside</title>")
  })
}

test "the table is printed or saved, from a file or standard input" with scenarios {
  with_tool(() => {
    expect run_command("in.csv --table") == CommandResult { stdout: sample_table }
    expect run_command("--table", input: sample) == CommandResult { stdout: sample_table }
    expect run_command("- --table -o out", input: sample) == CommandResult {}
    expect read_file("out") == sample_table
  })
}

test "a run that's refused says why, and leaves the files alone" with scenarios {
  with_tool(() => {
    expect run_command("-o old", input: header + "A,2024,1,3,2") == CommandResult {
      exit_code: 1,
      stderr: "slopes: line 2: 3 days attended is more than 2 days enrolled\n",
    }

    expect run_command("x -o old")
      == CommandResult { exit_code: 2, stderr: "slopes: \"x\": no such file or folder\n" }
    expect run_command("in.csv -o ./in.csv").exit_code == 2
    expect run_command("in.csv --table --min-gap 101").exit_code == 2
    expect read_file("old") == "old" and read_file("in.csv") == sample
  })
}

test "whatever fails, the saved file is the old one or the new one" with scenarios {
  with_tool(() => check_all_or_nothing("in.csv -o old"))
}
