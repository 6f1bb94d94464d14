// What the chart and the table show, in one shape whether or not the schools are grouped.
import ./district { District, Slope }
import ./groups { Group }
import ./names

// Lines that are shown together. `total` is none if it would only repeat the one line, and `moved`
// is as in a Group.
pub data Section {
  heading: Text? = none,
  lines: List<Slope>,
  total: Slope?,
  moved: Map<Text, Text> = Map(),
}

// There's a section for each group, or else one for the whole district. Only a grouped outline has
// an `overview`, whose lines are the groups' totals, and whose total is "All schools".
pub type Outline {
  pub readonly before: Text,
  pub readonly after: Text,
  pub readonly sections: List<Section>,
  pub readonly overview: Section?,
}
  claim @sections.all_distinct(section => section.heading)
  claim if @overview is some(first) {
    every section in @sections { section.heading != first.heading }
  } else {
    @sections.size == 1
  }

pub spec fn Section.slopes(self) -> [Slope] {
  if @total is some(last) { @lines + [last] } else { @lines }
}

pub fn Outline.is_grouped(self) -> Bool { @overview is not none }

pub fn Outline.ungrouped(take whole: District) -> Outline {
  claim not result.is_grouped() and identical(result.sections[0].slopes(), (old whole).slopes())

  District { before, after, schools, overall } = take whole
  Outline { before, after, sections: [Section { lines: schools, total: overall }], overview: none }
}

pub fn Outline.grouped(whole: District, take groups: List<Group>) -> Outline {
  proved require groups.all_distinct(group => group.name)
  claim result.sections.size == (old groups).size
  claim every i, group in old groups { result.sections[i].is_for(group) }
  claim result.overview is some(first)
    and identical(first.lines, (old groups).map(group => group.total))
    and identical(first.total, whole.overall)

  overview = Section {
    heading: district_heading(groups),
    lines: groups.map(group => group.total),
    total: whole.overall,
  }

  var sections = List<Section>()
  for done, group in take groups {
    // Each group that has been taken so far has its section, in the same place.
    invariant sections.size == done
    invariant every i, section in sections { section.is_for((old groups)[i]) }

    sections.push(section_of(group))
  }

  Outline { before: whole.before, after: whole.after, sections, overview }
}

pub spec fn Section.is_for(self, group: Group) -> Bool {
  @heading == group.name
    and identical(@lines, group.lines)
    and if group.lines.size >= 2 { identical(@total, some(group.total)) } else { @total is none }
}

fn section_of(take group: Group) -> Section {
  claim result.is_for(old group)

  Group { name, lines, total, moved } = take group
  shown: Slope? = if lines.size > 1 { total } else { none }
  Section { heading: name, lines, total: shown, moved }
}

fn district_heading(groups: [Group]) -> Text {
  claim every group in groups { names.key(group.name) != names.key(result) }

  taken = Set.of(groups.map(group => names.key(group.name)))
  if not taken.has(names.key("District")) { return "District" }
  var heading = "All groups"
  while taken.has(names.key(heading)) { heading.push('*') }
  heading
}
