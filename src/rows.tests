import ./mistake { InvalidReport }
import ./report { parse }
import ./samples { header_with_levels, refusal }

test refusal {
  "A,2024,1,3,2"                   => "line 2: 3 days attended is more than 2 days enrolled"
  "A,2024,1,-1,2"                  => "line 2: attended should be a whole number of days, but is -1"
  "A,2024,1,93.5,100"              => "line 2: attended should be a whole number of days, but is 93.5"
  "A,2024,1,1,9223372036854775808" => "line 2: enrolled is too large"
  " ,2024,1,1,2"                   => "line 2: school is blank"
  "A,2024,1,9,200,10,000"          => "a row has a different number of cells than the header, on line 2"
}

fn groups_in(rows: Str) -> List<(Text?, Text?)> {
  schools = parse(header_with_levels + rows, "level").schools
  schools.map(school => (school.earlier_group, school.later_group))
}

test "one row is enough to name a school's group in a year, as the file first spells it" {
  rows = """
    A,2024,1,1,2,,\u{a0}
    B,2025,1,1,2,, junior   HIGH
    A,2024,2,1,2,,Junior High
    A,2024,3,1,2,,
    A,2025,1,1,2,,K-8
    A,2025,2,1,2,,k-8
    """
  expect groups_in(rows) == [("junior HIGH", "K-8"), (none, "junior HIGH")]
}

test "groups aren't matched as loosely as grades" {
  expect groups_in("A,2024,1,1,2,,Ward 01\nA,2025,1,1,2,,Ward1") == [("Ward 01", "Ward1")]
}

test "a school can't be in two groups in one year, even by a row with no days" {
  year = each(2024, 2025)
  rows = "A,2024,1,1,2,,\nA,2025,1,1,2,,\nA,{year},2,1,2,,High\na,{year},3,0,0,,Middle"
  expect groups_in(rows) fails InvalidReport {
    message: "line 5: a is in both High and Middle in {year}",
  }

  expect parse(header_with_levels + rows).schools.size == 1
}

test "a school in two groups is refused as its row is read, before any later mistake" {
  rows = "A,2024,1,1,2,,High\nA,2024,2,1,2,,Middle\nA,2025,1,3,2,,"
  expect groups_in(rows) fails InvalidReport {
    message: "line 3: A is in both High and Middle in 2024",
  }
}
