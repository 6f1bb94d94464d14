import ./samples { grade, header, header_with_levels, header_with_mergers, hidden_row, refusal }

test "rows are gathered by school and grade, in whatever order they come" {
  parsed = parse(header + "Oak,2025,9,3,4\nElm,2024,K,5,6\nOak,2024,9,1,2\nOak,2025,10,7,8\n")
  expect parsed == Report {
    before: "2024",
    after: "2025",
    schools: [
      School { name: "Oak", grades: [grade("9", (1, 2), (3, 4)), grade("10", (0, 0), (7, 8))] },
      School { name: "Elm", grades: [grade("K", (5, 6), (0, 0))] },
    ],
  }
}

test "a spreadsheet's export is read as it was meant" {
  parsed = parse(
    "\u{feff}Year; School ;Grade;Enrolled;Attended;Note\r\n"
      + "2023-24;\"Oak \n Hill\";09; 2 ;1;x\r\n;;;;;\r\n2024-25;OAK HILL;9;4;3;\r\n"
  )
  expect parsed.schools == [School { name: "Oak Hill", grades: [grade("09", (1, 2), (3, 4))] }]
}

test refusal {
  "A,2024,1,1,9223372036854775807\nA,2025,1,1,1" => "line 3: there are too many days to add up"
  "A,2024,1,1,2\nA,2025,1,1,2\na,2025,01,1,2"    => "line 4: A already has a row for grade 01 in 2025"
  "A,2024,1,0,0\nB,2025,1,1,2"                   => "line 2: A has no days enrolled in either year"
}

test "a file that isn't a report is refused" {
  expect parse("school,year\n") fails InvalidReport {
    message: "the first row has no column called grade",
  }

  expect parse([0xff]) fails InvalidReport { message: "the report isn't UTF-8 text" }
  expect parse(header + "\"A,2024") fails InvalidReport { .. }
}
