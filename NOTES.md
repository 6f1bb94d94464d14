# Notes

## Open questions about the spec

- **When does the second ending "change the story"?** Always, if the total moved one way and every
  grade moved the other. Otherwise the two endings have to be at least half a point apart
  (`--min-gap`), and either go opposite ways, or one change has to be at most half of the other.
- **What is "the same mix" if a school gained or lost a grade?** A new grade had no share of the
  earlier mix, so it's left out. A lost grade has no later rate, so it keeps its earlier one. "Every
  grade" means every grade that was taught in both years. If there's none, there's no second ending
  and no flag.
- **What is "as little movement as possible"?** The least sum of squared distances between the labels
  and their line ends, which prefers several small moves to one large one.
- **Where does a merged school's line start?** At the summed counts of its predecessors, grade by
  grade. Each predecessor also keeps a dot at its own rate.

## Rules that must always hold

1. An overall rate is summed days attended over summed days enrolled, never an average of percentages.
2. A school whose total fell while every grade improved is always flagged, however small the fall.
3. The second ending never contradicts the grades: if they all improved, it's above the start.
4. Labels keep the order of their values, never overlap, and move as little as they can.
5. A line ends exactly at its value on the scale, however crowded the labels are.
6. Every day in the report is counted once, and every school is shown. A merged school is joined to
   each of its predecessors.
