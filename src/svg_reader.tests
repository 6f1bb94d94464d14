// Reads a chart back from its SVG, as a person would. Every length is in tenths of a pixel.
import html
import ./fraction { Fraction }

// `text` is the words between this tag and the next.
pub data Element { tag: html.Tag, text: Text = "" }

pub fn elements(svg: Str) -> List<Element> {
  var found = List<Element>()
  for token in html.tokens(svg) {
    if token is :start(tag) { found.push(Element { tag }) }
    if token is :text(text) and not text.is_blank() { found[found.size - 1].text = text }
  }

  found
}

// Returns all the numbers in an attribute, in tenths.
pub fn Element.numbers(self, name: Str) -> List<Int> {
  value = @tag.get(name) else panic("the element has that attribute")
  value.split_in(ascii_set(" MLCHVtransle()")).filter(word => word != "").map(word => tenths(word))
}

pub fn Element.number(self, name: Str) -> Int { @numbers(name)[0] }

fn tenths(text: Str) -> Int {
  (whole, tenth) = text.cut('.')
  "{whole}{tenth else "0"}".to_int() else panic("it's a number")
}

pub fn positions(all: [Element], class: Str) -> List<Int> {
  List.filled_by(all.size, at => at).filter(at => all[at].tag.get("class") == class)
}

pub fn of_class(all: [Element], class: Str) -> List<Element> {
  all.filter(each => each.tag.get("class") == class)
}

// The lowest and highest grid lines, in tenths of a point, and the edges of the plot.
pub data Grid { low: Int, high: Int, bottom: Int, left: Int, right: Int }

pub fn Grid.y(self, rate: Fraction) -> Int {
  Fraction(@high, 1)
    .minus(rate.times(1000))
    .times(@bottom)
    .divided_by(@high - @low)
    .rounded(:half_up)
}

pub fn read_grid(all: [Element]) -> Grid {
  paths = of_class(all, "grid").map(line => line.numbers("d"))
  numbers = positions(all, "patch").map(at => all[at + 1])
  expect numbers.map(number => number.number("y")) == paths.map(path => path[1] + 35)
  ticks = List.filled_by(paths.size, i => (tenths(numbers[i].text.trim_suffix("%")), paths[i]))
  (low, path) = ticks[0]
  grid = Grid { low, high: ticks[ticks.size - 1].0, bottom: path[1], left: path[0], right: path[5] }
  expect ticks.all(
    ((value, each)) => each[1] == grid.y(Fraction(value, 1000)) and each[4] == each[1]
  )
  grid
}

// Where a label's dot is, where its words are, and what they say.
pub data SeenLabel { dot_y: Int, text_y: Int, words: List<Text> }

// Returns one side's labels, once it has checked that each is joined to its dot.
pub fn read_labels(all: [Element], side: Str) -> List<SeenLabel> {
  grid = read_grid(all)
  (x, outward) = if side == "left" { (grid.left, -1) } else { (grid.right, 1) }
  var labels = List<SeenLabel>()
  for at in positions(all, side) {
    [_, from_y, to_x, to_y] = all[at + 1].numbers("d") else panic("a leader has two ends")
    rest = all[at + 3..]
    words = rest[..rest.find_where(each => not each.is_in_a_label()) else rest.size]
    expect all[at + 2].number("cx") == x and all[at + 2].number("cy") == from_y
    expect (to_x - x) * outward > 0
    expect words.all(
      word => word.number("y") == to_y + 45 and (word.number("x") - to_x) * outward > 0
    )
    labels.push(SeenLabel {
      dot_y: from_y,
      text_y: words[0].number("y"),
      words: words.map(word => word.text),
    })
  }

  labels
}

// All other text has a size of its own.
fn Element.is_in_a_label(self) -> Bool { @tag.name == "text" and @tag.get("font-size") is none }

// Returns each line's x1, y1, x2 and y2, in the order that they're drawn.
pub fn read_lines(all: [Element], class: Str) -> List<List<Int>> {
  of_class(all, class).map(line => ["x1", "y1", "x2", "y2"].map(name => line.number(name)))
}

// Returns how far down its scale each line starts and ends.
pub fn read_heights(all: [Element], class: Str) -> List<(Int, Int)> {
  read_lines(all, class).map(line => (line[1], line[3]))
}

// Returns the words under each note's heading, with their rows joined.
pub fn read_notes(all: [Element]) -> Map<Text, Text> {
  var notes = Map<Text, Text>()
  for at, heading in all {
    if heading.tag.get("font-size") != "14" { continue }
    below = all[at + 1..]
    end = below.find_where(each => each.tag.get("font-size") == "14") else below.size
    notes[heading.text] = below[..end].map(each => each.text).join(" ")
  }

  notes
}

// Each panel begins with a rule and its heading.
pub fn read_panels(all: [Element]) -> List<List<Element>> {
  starts = positions(all, "panel")
  List.filled_by(starts.size, i => copy all[starts[i]..(starts.get(i + 1) else all.size)])
}

pub fn read_headings(all: [Element]) -> List<Text> {
  all.filter(each => each.tag.get("font-size") == "18").map(each => each.text)
}
