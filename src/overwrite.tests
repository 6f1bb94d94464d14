import server/scenarios { CommandResult, read_file, run_command, write_file }
import ./main { sample, with_tool }
import ./model { Model, Plan }

const would_overwrite = CommandResult {
  exit_code: 2,
  stderr: "slopes: --out would overwrite the report (see --help)\n",
}

test "-o is refused for a named report before that's read, so even if it has a mistake"
    with scenarios {
  with_tool(() => { expect run_command("old -o old") == would_overwrite })
}

test "-o replaces a copy of a report that's named" with scenarios {
  with_tool(() => {
    write_file("copy.csv", sample)
    expect run_command("in.csv -o copy.csv") == CommandResult {}
    expect read_file("copy.csv") == run_command("in.csv").stdout and read_file("in.csv") == sample
  })
}

test "-o won't replace a report whose title line was read before the rest" with scenarios {
  with_tool(() => {
    write_file("report.csv", "Northside attendance\n{sample}")
    expect run_command("-o report.csv", input: sample) == would_overwrite
    expect read_file("report.csv") == "Northside attendance\n{sample}"
  })
}

test "-o replaces any file but one that ends with the report on standard input" (
  plan: Plan,
  seed: u64,
  title: Text,
  place: Size,
) with scenarios {
  with_tool(() => {
    text = Model(plan, seed).csv
    table = run_command("--table", input: text).stdout
    for kept in [text, "{title}{text}"] {
      write_file("out", kept)
      expect run_command("--table -o out", input: text) == would_overwrite
      expect run_command("- -o out", input: text) == would_overwrite
      expect read_file("out") == kept
    }

    var altered = copy text.bytes
    altered[place % text.size] = '?'
    for other in [altered, copy text.bytes[1..], concat([text, "\n"]), concat([table]), []] {
      write_file("out", other)
      expect run_command("--table -o out", input: text) == CommandResult {}
      expect read_file("out") == table
    }
  })
}

test "a report with a mistake is refused for that, whatever the output ends with" with scenarios {
  with_tool(() => {
    for text in ["", "old"] { expect run_command("-o old", input: text).exit_code == 1 }
    expect read_file("old") == "old"
  })
}
