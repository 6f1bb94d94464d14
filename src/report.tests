import server/scenarios
import ./main { table_of, with_tool }
import ./samples { grade, header, refusal }

test "a spreadsheet's export is read as it was meant" {
  parsed = parse(
    "\u{feff}Year; School ;Grade;Enrolled;Attended;Note\r\n"
      + "2023-24;\"Oak \n Hill\";09; 2 ;1;x\r\n;;;;;\r\n2024-25;OAK HILL;9;4;3;\r\n"
  )
  expect parsed.schools == [School { name: "Oak Hill", grades: [grade("09", (1, 2), (3, 4))] }]
}

test "an export with tabs, a byte-order mark and a blank row is read, with its mergers"
    with scenarios {
  with_tool(() => {
    text = "\u{feff}Year\tSchool\tGrade\tEnrolled\tAttended\tMerged Into\r\n"
      + "2024\tMill\t1\t1000\t800\tBrook\r\n2025\tBrook\t1\t1000\t900\t\r\n"
      + "2024\tElm\t1\t1000\t950\t\r\n2025\tElm\t1\t1000\t950\t\r\n\t\t\t\t\t\r\n"
    expect table_of(text, start: "") == """
      School        2024   2025  Change  Same mix  Note
      Brook        80.0%  90.0%   +10.0     90.0%
        from Mill  80.0%
      Elm          95.0%  95.0%     0.0     95.0%
      All schools  87.5%  92.5%    +5.0     92.5%

      """
  })
}

test "a file that isn't a report is refused" {
  expect parse("school,year\n") fails InvalidReport {
    message: "the first row has no column called grade",
  }

  expect parse([0xff]) fails InvalidReport { message: "the report isn't UTF-8 text" }
  expect parse(header + "\"A,2024") fails InvalidReport { .. }
}

test "so is one with more days than can be added up" {
  expect refusal("A,2024,1,1,9223372036854775807\nA,2025,1,1,1")
    == "line 3: there are too many days to add up"
}
