# Notes

## Rules that must always hold

1. An overall rate is summed days attended over summed days enrolled, never an average of percentages.
2. A school whose total fell while every grade improved is always flagged, however small the fall.
3. The same-mix ending is from 0% to 100%, and never contradicts the grades: if they all improved, it's
   above the start.
4. If a line's grades share one rate in the earlier year and one in the later, and any grade was
   taught in both, its two endings are the same and it isn't flagged. The same goes if each grade has
   the same share of the days enrolled in both years.
5. Every grade with days on a line that has a same-mix ending is either compared or named in the table
   as not compared, and never both.
6. Every day in a report that's accepted is counted once, so no row is lost inside another row's cell.
   README.md's limits say where that still falls short. With `--by`, every line is in exactly one group,
   and in each year the groups' days add up to the report's.
7. Every school is shown, and a merged school is joined to each of its predecessors.
8. In every chart and panel, labels keep the order of their values, never overlap, and move as little
   as they can.
9. In every chart and panel, a line ends exactly at its value on the scale that's shown, however
   crowded the labels are. So a rate that's outside `--scale` widens the scale. It's never moved or
   left off, and the run isn't refused.
10. With `--scale`, equal changes have equal slopes in every panel, to within rounding to a tenth of a
    pixel.
11. No two panels of a chart have the same heading.
12. Neither `--by` nor `--scale` changes a rate, an ending or a flag of any school, or of "All
    schools". `--scale` doesn't change those of a group's total either.
13. Respelling a grade by case, by zeros that begin a number, or by spaces between a letter and a digit
    changes no rate, ending or flag.
14. Swapping one punctuation mark for another never changes whether a name is a total.

## Other rules

Reading the report:
- Column names match whatever their case, spacing, hyphens and underscores. Semicolons, tabs or bars
  may separate the cells. The headings show which, whatever the quoted cells hold.
- A quoted cell that could hide a row is refused with the line where its own row begins. That goes for
  a heading too, and a CR by itself counts as a line break.
- A report has exactly two years, whose first four digits have to differ.
- A row with no days enrolled means that the grade wasn't taught that year.
- A report is refused if it repeats a school's grade in a year, or has a school with no days in either
  year. So is one whose days enrolled add up to 2^63 or more.

Names and totals:
- The first spelling of a school, a grade or a group is the one shown. That goes for "Other" too, if
  any row names it.
- In a grade's name, letters and digits may be in any script, and a number is any run of digits. So
  7A is 7 a, K-05 is K-5 and 1.05 is 1.5, but 1 2 isn't 12. Total5 is a total, as Total 5 is.
- A total is refused if it's beside a school's other grades, or beside other schools. A total is a
  grade with the word Total or Subtotal in its name, a school whose name ends in one, or a name such as
  All, Overall, All grades or All schools. All Saints and All-day K aren't totals. A word is a run of
  letters and digits of any script, with their accents. Anything else parts words, including ½, ① and
  invisible characters.

Lines and figures:
- A school that merged has no days in the later year, and its one successor has some. The merged line
  starts at the summed counts of its predecessors, and each of those keeps a dot at its own rate. A
  successor that was already open is one of its own predecessors, so its change and its flag are
  measured from the combined counts too. A school with just one predecessor is drawn as one line with
  two names.
- A school or a group's total with days in only one year is a dot on that scale, marked as closed or
  new.
- With two or more lines, "All schools" is added. It includes those that opened or closed, and is
  flagged by the same rules.
- Grades that aren't compared are listed in the order and the spelling in which the school's rows
  first name them. A merged school takes its successor's rows first, and then each other school's in
  the file's order. "All schools" and a group's total take each of their schools' in the file's order.
- Labels with equal values are in the file's order, with "All schools" and then flagged schools last.
- Figures are rounded to a tenth of a point, each by itself, so a change may differ by 0.1 from the
  two rates shown. A change that would round to nothing is shown as <0.1, with its sign.

The scale:
- Without `--scale`, the scale covers at least one point, and needn't start at zero.
- Whether `--scale` is widened goes by exact rates, and counts predecessors and the same-mix endings
  that are drawn.
- `--scale` allows zeros at the start of a number, as in 085-100, but no spaces, signs or % marks.
- Both ends of a scale are numbered. A round number that's less than half a step from an end is left
  out, so 9-100 is numbered 9, 20, 30 and so on. The numbers are drawn over the lines, each on a small
  white patch.
- The picture grows to hold every label. With `--by`, it also grows to hold a year's name, or a word
  that's too long to wrap.

Groups:
- `--by` exits with 2 for a column that's blank, or only hyphens and underscores, or is one of the six
  that the report already uses, however it's spelled. It exits with 1 if no heading matches, or two do.
- A report is refused if a school's rows name two groups in one year. A row with no days names its
  group as any other does.
- A merged line's group comes from its successor's rows alone. If those name none, it's in "Other",
  whatever groups its predecessors were in.
- Groups are in the order of their first lines in the ungrouped table, with "Other" last. One with no
  line isn't shown, though a school may be said to have been in it.
- A school whose earlier rows name no group is never said to have been in another. The chart's note
  lists those that were in the file's order.
- In the whole district's panel, the groups' totals are drawn as schools are elsewhere, so that "All
  schools" stands out. Flagged lines take the colors afresh in each panel.
- Only the groups that are shown can change that panel's heading. It's matched with their names as they
  are with each other, so DİSTRİCT counts as District.
- If there are two or more panels, the key warns that their scales differ, or with `--scale`, says that
  they share one. With one panel it says neither.

Saving:
- `-o` knows the report by any name or link. `/dev/stdin` counts as standard input, and so does a pipe
  that's named as the report, as in `<(cat report.csv)`. A report from those that has a mistake exits
  with 1, and an output that can't be read isn't compared with it.
