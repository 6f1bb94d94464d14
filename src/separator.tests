import server/scenarios
import ./main { table_of, with_tool }
import ./mistake { InvalidReport }
import ./report { parse }
import ./samples { Delimiter, four_rows, header, hidden_row, with_unused }

test "tabs or bars may separate the cells too" {
  text = header + "Oak,2024,9,1,2\nOak,2025,9,3,4\n"
  expect parse(text.replace(",", each("\t", "|"))) == parse(text)
}

test "the headings decide the separator, whatever the quoted cells have" {
  (used, other) = (each(Delimiter.all), each(Delimiter.all))
  for line_count in 1..=5 {
    cell = List.filled(line_count, "Smith{other.text} J").join("\n")
    text = with_unused(four_rows, [5], used, (row, _) => if row == 0 { "x" } else { "\"{cell}\"" })
    if used == other and line_count == 5 {
      expect parse(text) fails InvalidReport { message: "line 2: {hidden_row}" }
    } else {
      expect parse(text) == parse(four_rows)
    }
  }
}

test "ditto marks are blamed in a report with semicolons, even with commas between them" {
  text = """
    school;year;grade;notes;attended;enrolled
    Oak;2024;0;x;700;800
    Oak;2025;0;";701;801
    Oak;2024;1;x;702;802
    Oak;2025;1;a, b;703;803
    Oak;2024;2;a, b;704;804
    Oak;2025;2;a, b;705;805
    Oak;2024;3;a, b;706;806
    Oak;2025;3;";707;807
    """
  expect parse(text) fails InvalidReport { message: "line 3: {hidden_row}" }
}

test "a report with semicolons is read when its cells have commas and line breaks" with scenarios {
  with_tool(() => {
    text = """
      school;year;grade;attended;enrolled;contacts
      Oak;2024;6;760;800;"Smith, J
      Jones, K"
      Oak;2024;9;160;200;"Smith, J
      Jones, K"
      Oak;2025;6;192;200;"Smith, J
      Jones, K"
      Oak;2025;9;656;800;"Smith, J
      Jones, K"

      """
    expect table_of(text, start: "") == """
      School   2024   2025  Change  Same mix  Note
      Oak     92.0%  84.8%    −7.2     93.2%  fell while every grade improved

      """
  })
}
