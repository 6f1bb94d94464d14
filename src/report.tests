import random
import ./model { Model, Plan }
import ./samples { grade, header, header_with_levels, header_with_mergers, hidden_row, refusal }

test "rows are gathered by school and grade, in whatever order they come" {
  parsed = parse(header + "Oak,2025,9,3,4\nElm,2024,K,5,6\nOak,2024,9,1,2\nOak,2025,10,7,8\n")
  expect parsed == Report {
    before: "2024",
    after: "2025",
    schools: [
      School { name: "Oak", grades: [grade("9", (1, 2), (3, 4)), grade("10", (0, 0), (7, 8))] },
      School { name: "Elm", grades: [grade("K", (5, 6), (0, 0))] },
    ],
  }
}

test "a spreadsheet's export is read as it was meant" {
  parsed = parse(
    "\u{feff}Year; School ;Grade;Enrolled;Attended;Note\r\n"
      + "2023-24;\"Oak \n Hill\";09; 2 ;1;x\r\n;;;;;\r\n2024-25;OAK HILL;9;4;3;\r\n"
  )
  expect parsed.schools == [School { name: "Oak Hill", grades: [grade("09", (1, 2), (3, 4))] }]
}

test refusal {
  ""                                         => "the report needs two years, but has 0"
  "A,2024,1,1,2"                             => "the report needs two years, but has 1"
  "A,2024,1,1,9223372036854775807\nA,2025,1,1,1" => "line 3: there are too many days to add up"
  "A,Fall 2024,1,1,2"                        => "line 2: year should be like 2024 or 2024-25, but is Fall 2024"
  "A,2024,1,1,2\nA,2024-25,1,1,2"            => "2024 and 2024-25 start in the same year"
  "A,2024,1,1,2\nA,2025,1,1,2\nA,2026,1,1,2" => "line 4: 2026 is a third year, after 2024 and 2025"
  "A,2024,1,1,2\nA,2025,1,1,2\na,2025,01,1,2" => "line 4: A already has a row for grade 01 in 2025"
  "A,2024,1,1,2\nA,2025,Total,1,2"           => "line 3: a total beside A's grades would count its days twice"
  "A,2024,1,1,2\nA,2025,ALL,1,2"             => "line 3: a total beside A's grades would count its days twice"
  "A,2024,1,1,2\nA,2025,All grades,1,2"      => "line 3: a total beside A's grades would count its days twice"
  "A,2024,1,1,2\nGrand total: all schools,2024,1,1,2" => "line 3: Grand total: all schools looks like a total, which would count days twice"
  "A,2024,All,1,2\nA,2025,All,1,2"           => "accepted"
  "A,2024,1,0,0\nB,2025,1,1,2"               => "line 2: A has no days enrolled in either year"
}

type Month = Int where 1 <= it <= 12
type CalendarYear = Int where 1900 <= it <= 2998

// Some ways to write the school year that starts in this month. The first three begin with the
// year.
fn ways_to_write(year: Int, month: Month) -> List<Text> {
  mm = month.zero_pad(2)
  [
    "{year}",
    "{year}-{(year + 1) % 100}",
    "{year}{mm}",
    "{mm}{year}",
    "{month}{year}",
    "{mm}/{year}",
  ]
}

test "the years are in their true order, or refused" (year: CalendarYear, from: Month, to: Month) {
  later_ways = ways_to_write(year + 1, to)
  for at, earlier in ways_to_write(year, from) {
    parsed = parse(header + "A,{later_ways[at]},1,1,2\nA,{earlier},1,1,2") catch _ {
      expect at >= 3
      continue
    }

    expect parsed.before == earlier and parsed.after == later_ways[at]
  }
}

test "a year has to start with 1900 to 2999, and the first that doesn't is named" {
  for start in 0..10_000 {
    year = "{start.zero_pad(4)}25"
    other = if start == 2000 { 2001 } else { 2000 }
    expect refusal("A,{other},1,1,2\nA,{year},1,1,2\nA,{year},2,1,2")
      == if 1900 <= start <= 2999 {
        "accepted"
      } else {
        "line 3: year should start with 1900 to 2999, but is {year}"
      }
  }
}

test "a file that isn't a report is refused" {
  expect parse("school,year\n") fails InvalidReport {
    message: "the first row has no column called grade",
  }

  expect parse([0xff]) fails InvalidReport { message: "the report isn't UTF-8 text" }
  expect parse(header + "\"A,2024") fails InvalidReport { .. }
}

// A and B have days in the earlier year, and C and D in the later one.
fn merger_refusal(row: Str) -> Text {
  refusal("A,2024,1,1,2,C\nB,2024,1,1,2,\nC,2025,1,1,2,\nD,2025,1,1,2,\n{row}", header_with_mergers)
}

test merger_refusal {
  "A,2024,2,1,2,c" => "accepted"
  "B,2025,1,0,0,D" => "accepted"
  "C,2024,1,1,2,C" => "accepted"
  "B,2024,2,1,2,E" => "line 6: B merged into E, which has no rows"
  "B,2024,2,1,2,A" => "line 6: A has no days in 2025, so can't take in a school"
  "B,2024,2,1,2,B" => "line 6: B has no days in 2025, so can't take in a school"
  "C,2024,1,1,2,D" => "line 6: C merged, but still has days of its own in 2025"
  "A,2024,2,1,2,D" => "line 6: A has already merged into C"
}

// Returns the rows in which a report would add up these grades, under these two names.
fn total_rows(school: Str, grade_name: Str, grades: [Grade]) -> Text {
  var rows = ""
  for (year, written) in [(Year.before, 2024), (Year.after, 2025)] {
    days = attendance.total(grades, year)
    rows.add("\"{school}\",{written},\"{grade_name}\",{days.attended},{days.enrolled},\n")
  }

  rows
}

// Makes up a name that a report might give to the total of `whole`, which is made of `parts`.
fn total_name(edit rng: random.Rng, whole: Str, parts: Str) -> Text {
  word = rng.choice(["Total", "Totals", "Subtotal", "Sub-total", "Grand total"])
    else panic("there are some")
  forms: List<Text> = [
    word,
    "{whole} {word}",
    "{whole} ({word})",
    "{word}, all {parts}",
    "All",
    "All {parts}",
    "All students",
    "Overall",
  ]
  name = forms[rng.below(forms.size)]
  mark = rng.choice(["-", "—", "’", "†", "¹", "★", "。"]) else panic("there are some")
  spellings: List<Text> = [
    name,
    name.upper_ascii(),
    "{name}:",
    "** {name} **",
    "{name}{mark}",
    name.replace(" ", mark),
  ]
  spellings[rng.below(spellings.size)]
}

fn is_refused_for_total(text: Str) -> Bool { refusal(text, start: "").ends_with("days twice") }

test "a report can't count days twice by listing a total of them" (plan: Plan, seed: u64) {
  text = Model(plan, seed).csv
  schools = parse(text).schools
  var rng = random.new(seed)
  for school in schools {
    name = total_name(edit rng, school.name, "grades")
    expect is_refused_for_total(text + total_rows(school.name, name, school.grades))
  }

  // A district may give one total, or one for each grade.
  name = total_name(edit rng, "Northside", "schools")
  grades = schools.flat_map(school => school.grades)
  expect is_refused_for_total(text + total_rows(name, "All", grades))
  lowest = grades.filter(each => grade_key(each.name) == grade_key("Year 0"))
  expect is_refused_for_total(text + total_rows(name, "Year 0", lowest))
}

test "a school or a grade that only sounds like a total is accepted" {
  school = each("All Saints", "Total Learning Academy", "Success for All", "District 5", "School")
  grade_name = each("All-day K", "Fall entry", "Grade", "-")
  rows = "A,2024,1,1,2\n{school},2025,1,1,2\n{school},2025,{grade_name},1,2"
  expect refusal(rows) == "accepted"
}

test "a total is accepted where it's all that there is" {
  expect refusal("All schools,2024,Total,1,2\nALL SCHOOLS,2025,Total,1,2") == "accepted"
}
