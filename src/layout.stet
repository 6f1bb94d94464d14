// Decides what's on the chart, and where. y is 0 at the top of the scale.
import ./column { Place }
import ./district { District, Slope }
import ./font
import ./fraction { Fraction }
import ./scale { Pixels, Scale }
import ./wording

pub const margin: Pixels = 32
pub const label_size = 13
pub const rate_width: Pixels = 50
pub const change_width: Pixels = 54
const min_scale_height: Pixels = 480
const min_plot_width: Pixels = 380
const min_leader_width: Pixels = 40

// Room for each label and half as much again, so that a crowd can stay near its lines.
const height_per_label: Pixels = 26

pub table Ink | color: Literal | is_bold: Bool {
  school      | "#56718c"      | false
  district    | "#15191e"      | true
  orange      | "#c8500a"      | true
  purple      | "#8a3fb5"      | true
  green       | "#0b7f62"      | true
  pink        | "#c2256e"      | true
  gold        | "#8c6d00"      | true
}

// Flagged schools take these in turn, which ties each to its second ending and its note.
const flag_inks: List<Ink> = [:orange, :purple, :green, :pink, :gold]

pub data Line { slope: Slope, ink: Ink }

// A point on one of the scales, with the words of its label. A supposed rate is one that no school
// really had.
pub data End { rate: Fraction, name: Text, change: Text = "", ink: Ink, is_supposed: Bool = false }

pub data Label { end: End, place: Place }

// `top` and `bottom` take in the labels, which may be pushed past the ends of the scale.
pub data Chart {
  scale: Scale,
  lines: List<Line>,
  left: List<Label>,
  right: List<Label>,
  left_x: Pixels,
  right_x: Pixels,
  leader_width: Pixels,  // between a scale and its labels
  width: Pixels,
  top: Pixels,
  bottom: Pixels,
}

pub fn Chart.new(source: District) -> Chart {
  lines = lines_of(source)
  starts = lines.flat_map(line => left_ends(line))
  finishes = lines.flat_map(line => right_ends(line))
  height = max(min_scale_height, height_per_label * max(starts.size, finishes.size))
  scale = Scale.covering((starts + finishes).map(end => end.rate), height)
  left = labels(starts, scale)
  right = labels(finishes, scale)

  var top: Pixels = 0, bottom = height, leader_width = min_leader_width
  for label in left + right {
    top = min(top, label.place.text_y)
    bottom = max(bottom, label.place.text_y)

    // Steep leaders run together, so a label that moved far gets a longer one.
    moved = (label.place.text_y - label.place.end_y).abs()
    leader_width = max(leader_width, moved.div(2, :up))
  }

  left_x = margin + widest_name(starts) + rate_width + leader_width
  right_x = left_x + max(min_plot_width, height.div(2, :up))
  width = right_x + leader_width + rate_width + change_width + widest_name(finishes) + margin
  Chart { scale, lines, left, right, left_x, right_x, leader_width, width, top, bottom }
}

// The lines are in drawing order, so the flagged ones come last.
fn lines_of(source: District) -> List<Line> {
  var lines = List<Line>(), flagged = List<Line>()
  for slope in source.schools {
    if slope.outcome.flag is none {
      lines.push(Line { slope, ink: :school })
    } else {
      flagged.push(Line { slope, ink: flag_inks[flagged.size % flag_inks.size] })
    }
  }

  if source.overall is some(slope) { lines.push(Line { slope, ink: :district }) }
  lines + flagged
}

fn left_ends(line: Line) -> List<End> {
  slope = line.slope
  rate = slope.outcome.before else return []
  if slope.predecessors.is_empty() {
    name = if slope.outcome.after is none { "{slope.name} (closed)" } else { slope.name }
    return [End { rate, name, ink: line.ink }]
  }

  var ends = slope.predecessors.map(school => {
    End { rate: school.rate, name: school.name, ink: line.ink }
  })

  // With one predecessor, the school only changed its name, and its line starts at that one's dot.
  if ends.size > 1 {
    ends.push(End { rate, name: "{slope.name}, combined", ink: line.ink, is_supposed: true })
  }

  ends
}

fn right_ends(line: Line) -> List<End> {
  slope = line.slope
  rate = slope.outcome.after else return []
  change = slope.change().map(amount => wording.signed_points(amount)) else "new"
  var ends: List<End> = [End { rate, name: slope.name, change, ink: line.ink }]
  if slope.second_ending() is some(second) {
    ends.push(End {
      rate: second.rate,
      name: "{slope.name}, same mix",
      change: wording.signed_points(second.change),
      ink: line.ink,
      is_supposed: true,
    })
  }

  ends
}

fn labels(ends: [End], scale: Scale) -> List<Label> {
  places = column.arrange(ends.map(end => end.rate), scale)
  places.map(place => Label { end: ends[place.source], place })
}

fn widest_name(ends: [End]) -> Pixels {
  ends.map(end => font.width(end.name, label_size)).max() else 0
}
