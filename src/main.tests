// These tests run the real main on a simulated machine.
import server/scenarios { CommandResult, check_all_or_nothing, read_file, run_command }
import ./samples { header, header_with_mergers, oak_and_elm }

const sample = header + oak_and_elm

fn with_tool(scene: fn()) {
  scenarios.run(main, autostart: false, files: [("in.csv", sample), ("old", "old")], scene)
}

const sample_table = """
  School        2024   2025  Change  Same mix  Note
  Oak          92.0%  84.8%    −7.2     93.2%  fell while every grade improved
  Elm          90.0%  95.0%    +5.0     95.0%
  All schools  90.5%  92.5%    +2.0     94.4%  the mix hid most of the change

  """

test "the chart is the default, and its title can be chosen" with scenarios {
  with_tool(() => {
    printed = run_command("in.csv").stdout
    expect printed.starts_with("<svg ") and printed.ends_with("</svg>\n")
    expect printed.contains("<title>Attendance by school, 2024 to 2025</title>")
    expect run_command("in.csv --title Northside -o out.svg") == CommandResult {}
    expect read_file("out.svg") is some(saved) and saved.contains("<title>Northside</title>")
  })
}

test "the table is printed or saved, from a file or standard input" with scenarios {
  with_tool(() => {
    expect run_command("in.csv --table") == CommandResult { stdout: sample_table }
    expect run_command("--table", input: sample) == CommandResult { stdout: sample_table }
    expect run_command("- --table -o out", input: sample) == CommandResult {}
    expect read_file("out") == sample_table
  })
}

test "a wider gap drops the lesser flags, but not a fall while every grade improved"
    with scenarios {
  with_tool(() => {
    printed = run_command("in.csv --table --min-gap 100").stdout
    expect printed.contains("fell while every grade improved")
    expect not printed.contains("the mix hid")

    // The district's endings are 1.959 points apart.
    expect run_command("in.csv --table --min-gap 1.95").stdout.contains("the mix hid")
    expect not run_command("in.csv --table --min-gap 1.96").stdout.contains("the mix hid")
  })
}

test "a run that's refused says why, and leaves the files alone" with scenarios {
  with_tool(() => {
    expect run_command("-o old", input: header + "A,2024,1,3,2") == CommandResult {
      exit_code: 1,
      stderr: "slopes: line 2: 3 days attended is more than 2 days enrolled\n",
    }

    expect run_command("x -o old")
      == CommandResult { exit_code: 2, stderr: "slopes: \"x\": no such file or folder\n" }
    expect run_command("in.csv -o ./in.csv").exit_code == 2
    expect run_command("in.csv --table --min-gap 101").exit_code == 2
    expect read_file("old") == "old" and read_file("in.csv") == sample
  })
}

test "whatever fails, the saved file is the old one or the new one" with scenarios {
  with_tool(() => check_all_or_nothing("in.csv -o old"))
}

// Returns the table for a report with these rows.
fn table_of(rows: Str) -> Text {
  result = run_command("--table", input: header_with_mergers + rows)
  expect result.exit_code == 0 and result.stderr == ""
  result.stdout
}

test "a school that gave up grades isn't flagged when the mix explains nothing" with scenarios {
  with_tool(() => {
    oak = """
      Oak,2024-25,1,9200,10000,
      Oak,2024-25,2,9200,10000,
      Oak,2024-25,3,9200,10000,
      Oak,2024-25,4,9200,10000,
      Oak,2025-26,1,9400,10000,
      Oak,2025-26,2,9400,10000,
      """
    expect table_of(oak) == """
      School  2024-25  2025-26  Change  Same mix  Note
      Oak       92.0%    94.0%    +2.0     94.0%

      """

    // A dashed line, its label and its note would each mention the mix.
    chart = run_command("-", input: header_with_mergers + oak).stdout
    expect chart.contains("94.0%") and not chart.contains("mix")
  })
}

test "giving up grades doesn't excuse a real fall" with scenarios {
  with_tool(() => {
    elm = """
      Elm,2024-25,4,9400,10000,
      Elm,2024-25,5,4700,5000,
      Elm,2024-25,6,4700,5000,
      Elm,2025-26,6,7280,8000,
      Elm,2025-26,7,1820,2000,
      """
    expect table_of(elm) == """
      School  2024-25  2025-26  Change  Same mix  Note
      Elm       94.0%    91.0%    −3.0     91.0%

      """
  })
}

test "a merged school and the district aren't flagged just for losing a grade" with scenarios {
  with_tool(() => {
    rows = """
      Maple,2024-25,1,930,1000,
      Maple,2025-26,1,1900,2000,
      Pine,2024-25,1,930,1000,Maple
      Pine,2024-25,2,3720,4000,Maple
      Willow,2024-25,1,930,1000,
      Willow,2025-26,1,950,1000,
      """
    expect table_of(rows) == """
      School        2024-25  2025-26  Change  Same mix  Note
      Maple           93.0%    95.0%    +2.0     95.0%
        from Maple    93.0%
        from Pine     93.0%
      Willow          93.0%    95.0%    +2.0     95.0%
      All schools     93.0%    95.0%    +2.0     95.0%

      """
  })
}
