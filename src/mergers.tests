import server/scenarios { CommandResult, run_command }
import ./main { with_tool }
import ./samples { header_with_mergers, refusal }

// A and B have days in the earlier year, and C and D in the later one.
fn merger_refusal(row: Str) -> Text {
  refusal("A,2024,1,1,2,C\nB,2024,1,1,2,\nC,2025,1,1,2,\nD,2025,1,1,2,\n{row}", header_with_mergers)
}

test merger_refusal {
  "A,2024,2,1,2,c" => "accepted"
  "B,2025,1,0,0,D" => "accepted"
  "C,2024,1,1,2,C" => "accepted"
  "B,2024,2,1,2,E" => "line 6: B merged into E, which has no rows"
  "B,2024,2,1,2,A" => "line 6: A has no days in 2025, so can't take in a school"
  "B,2024,2,1,2,B" => "line 6: B has no days in 2025, so can't take in a school"
  "C,2024,1,1,2,D" => "line 6: C merged, but still has days of its own in 2025"
  "A,2024,2,1,2,D" => "line 6: A has already merged into C"
}

test "a school can't merge into one that merged in its turn" with scenarios {
  with_tool(() => {
    rows = "Ash,2024,1,900,1000,Birch\nBirch,2024,1,900,1000,Cedar\nCedar,2025,1,1800,2000,\n"
    expect run_command("--table", input: header_with_mergers + rows) == CommandResult {
      exit_code: 1,
      stderr: "slopes: line 2: Birch has no days in 2025, so can't take in a school\n",
    }
  })
}
