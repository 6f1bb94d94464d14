import ./report { parse }
import ./samples { grade, header, refusal }

test "rows are gathered by school and grade, in whatever order they come" {
  parsed = parse(header + "Oak,2025,9,3,4\nElm,2024,K,5,6\nOak,2024,9,1,2\nOak,2025,10,7,8\n")
  expect parsed.before == "2024" and parsed.after == "2025"
  expect parsed.schools == [
    School { name: "Oak", grades: [grade("9", (1, 2), (3, 4)), grade("10", (0, 0), (7, 8))] },
    School { name: "Elm", grades: [grade("K", (5, 6), (0, 0))] },
  ]
}

test refusal {
  "A,2024,1,1,2\nA,2025,1,1,2\na,2025,01,1,2" => "line 4: A already has a row for grade 01 in 2025"
  "A,2024,1,0,0\nB,2025,1,1,2"                => "line 2: A has no days enrolled in either year"
}
