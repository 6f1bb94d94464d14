# Notes

## Open questions about the spec

- Should the cells between ditto marks count together? Marks in three columns can split a row's
  separators between two cells, so that neither has as many as the headings, and the row is lost. Rules
  7 and 15 forbid that, so such a report is refused, though the ticket lets other cells span lines.

## Rules that must always hold

1. An overall rate is summed days attended over summed days enrolled, never an average of percentages.
2. A school whose total fell while every grade improved is always flagged, however small the fall.
3. The second ending is from 0% to 100%, and never contradicts the grades: if they all improved, it's
   above the start.
4. If a line's grades share one rate in the earlier year and one in the later, and any grade was
   taught in both, its two endings are the same and it isn't flagged. The same goes if each grade has
   the same share of the days enrolled in both years.
5. Labels keep the order of their values, never overlap, and move as little as they can.
6. A line ends exactly at its value on the scale, however crowded the labels are.
7. Every day in the report is counted once, and every school is shown. A merged school is joined to
   each of its predecessors.
8. Respelling a grade by case, by zeros that begin a number, or by spaces between a letter and a digit
   changes no rate, ending or flag.
9. Every grade with days on a line that has a same-mix ending is either compared or named in the table
   as not compared, and never both.
10. With `--by`, every line is in exactly one group, and in each year the groups' days add up to the
    report's.
11. Grouping never changes a rate, an ending or a flag of any school, or of "All schools".
12. Rules 5 and 6 hold in every panel, on the scale that it shows, with or without `--scale`.
13. With `--scale`, equal changes have equal slopes in every panel, to within rounding to a tenth of a
    pixel.
14. `--scale` never changes a rate, an ending or a flag.
15. In a report that's accepted, no row is lost inside another row's cell.
16. Swapping one punctuation mark for another never changes whether a name is a total.
17. No two panels of a chart have the same heading.
18. A rate that's outside `--scale` widens the scale. It's never moved or left off, and the run isn't
    refused.

## Other rules

- The second ending always changes the story if the total moved one way and every grade moved the
  other. Otherwise the two endings have to be at least half a point apart (`--min-gap`), and either
  go opposite ways, or one change has to be at most half of the other.
- An ending that comes to exactly 100% or 0% wasn't stopped, so its note doesn't say that it was.
- A new grade had no share of the earlier mix, so it's left out of the second ending.
- "Every grade" means every grade that was taught in both years. If there's none, there's no second
  ending and no flag.
- Grades that aren't compared are listed in the order and the spelling in which the school's rows
  first name them. A merged school takes its successor's rows first, and then each other school's in
  the file's order. "All schools" and a group's total take each of their schools' in the file's order.
- "As little movement as possible" is the least sum of squared distances between the labels and their
  line ends, which prefers several small moves to one large one.
- A merged school's line starts at the summed counts of its predecessors, grade by grade. Each
  predecessor also keeps a dot at its own rate.
- The first spelling of a school, a grade or a group is the one shown. That goes for "Other" too, if
  any row names it.
- In a grade's name, letters and digits may be in any script, and a number is any run of digits. So
  7A is 7 a, K-05 is K-5 and 1.05 is 1.5, but 1 2 isn't 12. Total5 is a total, as Total 5 is.
- Column names match whatever their case, spacing, hyphens and underscores. Semicolons, tabs or bars
  may separate the cells. The headings show which, whatever the quoted cells hold.
- A quoted cell that could hide a row is refused with the line where its own row begins. That goes for
  a heading too, and a CR by itself counts as a line break.
- A report has exactly two years, whose first four digits have to differ.
- A row with no days enrolled means that the grade wasn't taught that year.
- A report is refused if it repeats a school's grade in a year, or has a school with no days in either
  year. So is one whose days enrolled add up to 2^63 or more.
- A report is refused if it has a total beside a school's other grades, or beside other schools. That's
  a grade with the word Total or Subtotal in its name, a school whose name ends in one, or a name such
  as All, Overall, All grades or All schools. All Saints and All-day K aren't totals.
- In telling a total, a word is a run of letters and digits of any script, with their accents. Anything
  else parts words, including ½, ① and invisible characters.
- A school that merged has no days in the later year, and its one successor has some. A successor
  that was already open is one of its own predecessors, so its change and its flag are measured from
  the combined counts too. A school with just one predecessor is drawn as one line with two names.
- A school with days in only one year is a dot on that scale, marked as closed or new.
- With two or more lines, "All schools" is added. It includes those that opened or closed, and is
  flagged by the same rules.
- Labels with equal values are in the file's order, with "All schools" and then flagged schools last.
- Figures are rounded to a tenth of a point, each by itself, so a change may differ by 0.1 from the
  two rates shown. A change that would round to nothing is shown as <0.1, with its sign.
- Without `--scale`, the scale fits the data, covers at least one point, and needn't start at zero. The
  picture grows to hold every label.
- If a dot would be off the scale that `--scale` asks for, that end moves out to the first whole
  percentage that holds it, in every panel, and the key says so. That goes by exact rates, and counts
  predecessors and the second endings that are drawn.
- Both ends of a scale are numbered. A round number that's less than half a step from an end is left
  out, so 9-100 is numbered 9, 20, 30 and so on.
- `--scale` allows zeros at the start of a number, as in 085-100, but no spaces, signs or % marks.
- The scale's numbers are drawn over the lines, each on a small white patch that a line passes behind.
- `--by` exits with 2 for a column that's blank, or only hyphens and underscores, or is one of the six
  that the report already uses, however it's spelled. It exits with 1 if no heading matches, or two do.
- A report is refused if a school's rows name two groups in one year. A row with no days names its
  group as any other does.
- A merged line's group comes from its successor's rows alone. If those name none, it's in "Other",
  whatever groups its predecessors were in.
- Groups are in the order of their first lines in the ungrouped table, with "Other" last. One with no
  line isn't shown, though a school may be said to have been in it.
- A school whose earlier rows name no group is never said to have been in another. The chart's note
  lists those that were in the file's order.
- A group's total is marked as closed or new if the group has days in only one year.
- In the whole district's panel, the groups' totals are drawn as schools are elsewhere, so that "All
  schools" stands out. Flagged lines take the colors afresh in each panel.
- Only the groups that are shown can change that panel's heading. It's matched with their names as they
  are with each other, so DİSTRİCT counts as District.
- If there are two or more panels, the key warns that their scales differ, or with `--scale`, says that
  they share one. With one panel it says neither.
- With `--by`, the picture also grows to hold a year's name, or a word that's too long to wrap.
- `-o` won't overwrite the report, by any name or link. `/dev/stdin` counts as standard input, and so
  does a pipe that's named as the report, as in `<(cat report.csv)`. A report from those that has a
  mistake exits with 1, and an output that can't be read isn't compared with it.
- A run that fails leaves the old output as it was.
