import random
import server/scenarios { CommandResult, run_command }
import ./main { table_of, with_tool }
import ./report { parse }
import ./samples { grade, header, header_with_mergers, refusal }
import ./school { School }

test "tidying keeps a text's words, with one space between each two" (text: Text) {
  expect tidy(text) == unicode.words(text).join(" ")
  for code in 0..256 {
    cell = "a{Char(u8(code))}b"
    expect tidy(cell) == unicode.words(cell).join(" ")
  }
}

type PieceKind = word | number | sign

// A grade's name is made of these. Two names are one grade just if they have the same pieces.
table Piece | text: Str               | kind: PieceKind {
  year      | "year"                  | :word
  cyrillic  | "класс"                 | :word
  hindi     | "कक्षा"                  | :word
  total     | "total"                 | :word
  zero      | "0"                     | :number
  one       | "1"                     | :number
  ten       | "10"                    | :number
  eleven    | "11"                    | :number
  long      | "100000000000000000001" | :number
  hyphen    | "-"                     | :sign
}

type GradeName = List<Piece> where 1 <= it.size <= 4

// Types the name in any case, with any zeros before a number and any gap between it and a word.
fn typed(edit rng: random.Rng, name: [Piece]) -> Text {
  var text = ""
  for at, piece in name {
    if at > 0 and piece.kind is not :sign and name[at - 1].kind is not :sign {
      is_gap_needed = piece.kind == name[at - 1].kind
      text.add(" ".repeat(rng.below(3) + if is_gap_needed { 1 } else { 0 }))
    }

    if piece.kind is :number { text.add("0".repeat(rng.below(3))) }
    text.add(if rng.below(2) == 0 { unicode.upper(piece.text) } else { piece.text })
  }

  text
}

// Returns how many grades a school has, if it has one of these in each year.
fn grade_count(earlier: Str, later: Str) -> Int {
  schools = parse(header + "A,2024,{earlier},1,2\nA,2025,{later},1,2").schools
  schools[0].grades.size
}

test "a grade is the same one however it's typed" (name: GradeName, seed: u64) {
  var rng = random.new(seed)
  first = typed(edit rng, name)
  second = typed(edit rng, name)
  expect grade_count(first, second) == 1
  expect refusal("A,2024,{first},1,2\nA,2024,{second},1,2\nB,2025,1,1,2")
    .starts_with("line 3: A already has a row")
}

test "a grade is taken for a total, or not, however it's typed" (name: GradeName, seed: u64) {
  var rng = random.new(seed)
  rows = "A,2024,K,1,2\nA,2025,{typed(edit rng, name)},1,2"
  expect refusal(rows).ends_with("days twice") == name.has(:total)
}

test "no two different grades are taken for one" {
  var names: List<List<Piece>> = [[]]
  for size in 0..3 {
    shorter = names.filter(name => name.size == size)
    for piece in Piece.all { names.append(shorter.map(name => name + [piece])) }
  }

  var rng = random.new(1), keys = Set<Text>()
  for name in names { expect keys.add(grade_key(tidy(typed(edit rng, name)))) }
}

test "a school keeps its flag when Grade 08 is Grade 8 the next year" with scenarios {
  with_tool(() => {
    rows = """
      Elm,2024-25,Grade 08,8550,9000,
      Elm,2024-25,Grade 09,850,1000,
      Elm,2025-26,Grade 8,960,1000,
      Elm,2025-26,Grade 9,7740,9000,
      """
    expect table_of(rows) == """
      School  2024-25  2025-26  Change  Same mix  Note
      Elm       94.0%    87.0%    −7.0     95.0%  fell while every grade improved

      """
  })
}

test "two spellings of a grade in one year are a repeat" with scenarios {
  with_tool(() => {
    rows = """
      Elm,2024-25,Grade 9,900,1000,
      Elm,2024-25,Grade09,900,1000,
      Elm,2025-26,Grade 9,910,1000,
      """
    expect run_command("--table", input: header_with_mergers + rows) == CommandResult {
      exit_code: 1,
      stderr: "slopes: line 3: Elm already has a row for grade Grade09 in 2024-25\n",
    }
  })
}

test "schools aren't matched as loosely as grades" {
  (one, other) = each(("PS 09", "PS 9"), ("PS9", "PS 9"), ("De Witt", "DeWitt"))
  expect parse(header + "{one},2024,1,1,2\n{other},2025,1,1,2").schools.size == 2
}

// Whether the second name is taken for the first as a school, a successor, a grade, a group and a
// column, and the first spelling is the one that's kept.
fn is_one_name(first: Str, second: Str) -> Bool {
  text = """
    school,year,grade,attended,enrolled,merged_into,{first}
    {first},2024,{first},1,2,,{first}
    {second},2025,{second},3,4,,{second}
    Old,2024,1,1,2,{second},
    """
  parsed = parse(text, second) catch _ { return false }
  expected = School {
    name: first,
    grades: [grade(first, (1, 2), (3, 4))],
    earlier_group: first,
    later_group: first,
  }

  parsed.schools.size == 2 and parsed.schools[0] == expected and parsed.schools[1].successor == 0
}

test "a name is the same one in any case, whatever its letters" {
  for code in 0..0x2_0000 {
    c = Char.of(u32(code)) else continue
    if not unicode.is_upper(c) and not unicode.is_lower(c) { continue }
    name = "x{c}x"
    turkish_upper = unicode.upper(name.replace("i", "İ"))
    turkish_lower = unicode.lower(name.replace("I", "ı").replace("İ", "i"))
    for other in [unicode.upper(name), unicode.lower(name), turkish_upper, turkish_lower] {
      expect (name, other, is_one_name(name, other)) == (name, other, true)
    }
  }
}

const ways_to_write_i: List<Text> = ["i", "I", "ı", "İ", "I\u{307}", "i\u{307}"]

test "i is one letter with or without its dot, under any accent" {
  accent = each("", "\u{302}", "\u{323}")
  for one in ways_to_write_i {
    for other in ways_to_write_i {
      expect is_one_name("K{one}{accent}r", unicode.nfc("K{other}{accent}r"))
    }
  }
}

test "the usual headings are found with any i" {
  text = header_with_mergers + "Old,2024,1,8,10,New\nNew,2025,1,9,10,"
  for i in ways_to_write_i { expect parse(text.replace("into", "{i}nto")) == parse(text) }
}

test "other dots and accents still tell names apart" {
  (one, other) = each(("Kir", "Kîr"), ("Işık", "Isık"), ("Żary", "Zary"), ("İx\u{307}", "ix"))
  expect parse(header + "{one},2024,1,1,2\n{other},2025,1,1,2").schools.size == 2
  expect grade_count(one, other) == 2
}

test "Turkish capitals don't split a school, a grade, a group or a column" with scenarios {
  with_tool(() => {
    text = """
      school,year,grade,attended,enrolled,merged_into,İLÇE
      Işık,2024,6. Sınıf,760,800,,Çiğli
      Işık,2024,9. Sınıf,160,200,,Çiğli
      IŞIK,2025,6. SINIF,192,200,,ÇİĞLİ
      IŞIK,2025,9. SINIF,656,800,,ÇİĞLİ
      İzmir,2024,6. sınıf,900,1000,,çiğli
      İZMİR,2025,6. SINIF,930,1000,,ÇİĞLİ
      """
    expected = """
      Group  School        2024   2025  Change  Same mix  Note
      Çiğli  Işık         92.0%  84.8%    −7.2     93.2%  fell while every grade improved
      Çiğli  İzmir        90.0%  93.0%    +3.0     93.0%
      Çiğli  Çiğli total  91.0%  88.9%    −2.1     92.4%  fell while every grade improved
             All schools  91.0%  88.9%    −2.1     92.4%  fell while every grade improved

      """
    expect run_command("--by ilçe --table", input: text) == CommandResult { stdout: expected }
  })
}

test "a numeral or a stray accent counts differently in a grade's key and in a name's words" {
  expect grade_key("Year Ⅶ") != grade_key("YearⅦ") and words_of("All Ⅶ") == ["all", "ⅶ"]
  expect grade_key("✔\u{fe0f}7") == grade_key("✔\u{fe0f} 7") and words_of("✔\u{fe0f}All") == ["all"]
}
