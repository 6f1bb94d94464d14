import server/scenarios { CommandResult, run_command }
import ./main { with_tool }
import ./report { parse }
import ./samples { header, refusal }

test refusal {
  ""                                         => "the report needs two years, but has 0"
  "A,2024,1,1,2"                             => "the report needs two years, but has 1"
  "A,Fall 2024,1,1,2"                        => "line 2: year should be like 2024 or 2024-25, but is Fall 2024"
  "A,2024,1,1,2\nA,2024-25,1,1,2"            => "2024 and 2024-25 start in the same year"
  "A,2024,1,1,2\nA,2025,1,1,2\nA,2026,1,1,2" => "line 4: 2026 is a third year, after 2024 and 2025"
}

type Month = Int where 1 <= it <= 12

type CalendarYear = Int where 1900 <= it <= 2998

// Some ways to write the school year that starts in this month. The first three begin with the
// year.
fn ways_to_write(year: Int, month: Month) -> List<Text> {
  mm = month.zero_pad(2)
  [
    "{year}",
    "{year}-{(year + 1) % 100}",
    "{year}{mm}",
    "{mm}{year}",
    "{month}{year}",
    "{mm}/{year}",
  ]
}

test "the years are in their true order, or refused" (year: CalendarYear, from: Month, to: Month) {
  later_ways = ways_to_write(year + 1, to)
  for at, earlier in ways_to_write(year, from) {
    parsed = parse(header + "A,{later_ways[at]},1,1,2\nA,{earlier},1,1,2") catch _ {
      expect at >= 3
      continue
    }

    expect parsed.before == earlier and parsed.after == later_ways[at]
  }
}

test "a year has to start with 1900 to 2999, and the first that doesn't is named" {
  for start in 0..10_000 {
    year = "{start.zero_pad(4)}25"
    other = if start == 2000 { 2001 } else { 2000 }
    expect refusal("A,{other},1,1,2\nA,{year},1,1,2\nA,{year},2,1,2")
      == if 1900 <= start <= 2999 {
        "accepted"
      } else {
        "line 3: year should start with 1900 to 2999, but is {year}"
      }
  }
}

test "years that start with the month are refused, so that a rise isn't drawn as a fall"
    with scenarios {
  with_tool(() => {
    rows = "Elm,092024,1,900,1000\nElm,062025,1,950,1000\n"
    expect run_command("--table", input: header + rows) == CommandResult {
      exit_code: 1,
      stderr: "slopes: line 2: year should start with 1900 to 2999, but is 092024\n",
    }
  })
}
