# Reviews

## 2027-01-09, at a8074e8

Three bugs, all in reading the report. None was found in the rates, flags, groups, labels or `--scale`.

**Tried,** on the built program:
- 4,000 random reports, with mergers, ties, groups and scales, and each separator. Their tables and SVG
  agreed with a separate exact model. Three charts were looked at in Chromium.
- Names that resemble totals, odd headings and titles, 20 forms of `--scale`, a report that's cut short
  or given twice, links, a full disk, and piping the program into itself.
- 100,000 schools, 50,000 predecessors of one school, and 40,000 grades' names. Each took under 5 s.

### Bugs, worst first

They all start from this report, which `--table` gets right: its same-mix ending is 93.2%, and it's
flagged "fell while every grade improved".

    school,year,grade,attended,enrolled
    Oak,2024,6,760,800
    Oak,2024,9,160,200
    Oak,2025,6,192,200
    Oak,2025,9,656,800

**1. A total is counted twice if a dash, a curly quote or a footnote mark touches the word.** That costs
the school its flag, with no warning.
- Input: add the rows `Oak,2024,Total—Oak,920,1000` and `Oak,2025,Total—Oak,848,1000`, with an em dash.
- Right answer: exit 1, as for `Total-Oak` and `Total*`. NOTES.md refuses "a grade with the word Total or
  Subtotal in its name, a school whose name ends in one". Rules 2 and 7 rest on that.
- It exited with 0, and gave an ending of 89.0% and "the mix explains most of the change". So the same-mix
  line falls 3.0 points, though both grades improved.
- The grades `School–total`, `Total†`, `Total¹` and `“Total”` do the same. A school called
  `Northside—Total` or `District total†` does it to "All schools".

**2. A change of case can split a Turkish grade or school in two.**
- Input: call the grades `6. Sınıf` and `9. Sınıf` in 2024, and their capitals `6. SINIF` and `9. SINIF`
  in 2025.
- Right answer: 93.2% and the flag, as when both years have `Sınıf`. By rule 8, respelling a grade by case
  changes no ending or flag, and NOTES.md allows letters in any script.
- It exited with 0, with no ending or flag, and said "no grade in both years".
- Likewise `Işık` in 2024 and `IŞIK` in 2025 are one school that closed and another that opened, though
  README.md says that schools match whatever their case.

**3. A good report is refused if two unused columns have the same heading.**
- Input: add `,notes,notes` to the first row, and `,,` to each of the others.
- Right answer: the same table as before. README.md says that any other column is ignored unless `--by`
  names it, and `,Notes,notes` is ignored.
- It exited with 1 and "two columns have the same name, on line 1". So do two headings of just a space.

### For the owner to decide

These aren't counted as bugs, since README.md or NOTES.md names or allows them. Each was tried, exits
with 0, and could hurt a user.

- **Totals under other names are counted twice,** with the same wrong ending and lost flag as in bug 1.
  That goes for the grades `K-5`, `Schoolwide` and `All (6-9)`, and the schools `District`, `Districtwide`
  and `Total Elementary`. Should more names be refused?
- **Schools whose names look the same may not match.** `St Mary's` and `St Mary’s`, or `Elm` with and
  without a zero-width space, are shown as one closure and one opening.
- **Mergers under "Successor" are drawn as closures.** So are those under `merged_to`, if there's also an
  empty `merged_into`. A merged school that rose 1.0 points is shown falling 6.5.
- **Day-first dates can reverse the years.** With `21092024` and `20092025`, a rise of 5.0 is a fall of 5.0.
- **A school that takes in another can lose its flag.** Have Elm, with 3200 of 4000 days in grade 9, merge
  into Oak above. Oak's own rate still fell 7.2 points while both grades improved, but its line starts from
  the combined days, so it's +2.4 and unflagged. Is that what the spec's "always flagged" means?
- **A report that's cut short may be accepted.** The example's first 60 lines show Linden as closed. If
  `attended` is the last column, losing the last digit of 950 turns 95.0% into 9.5%.
- **`--scale` may not give the scale that's asked for** (the open question in NOTES.md). The example at
  90-100 is drawn from 87, and only the key says so.
- **Two pictures with one `--scale` can have different slopes.** At 85-100, a gain of 2 points is 58%
  steeper among 40 schools than among 2. That's the ticket's complaint, between charts instead of panels.
- **`cat report.csv | tmp/main -o report.csv` replaces the report** with the chart.
- **Without `--by`, long text collides or is cut off.** Two years' names of 60 characters print over each
  other, and a title that's one word of 120 letters runs off the edge.

## 2027-01-09, second review, at 0c671fd

Three more bugs, numbered on from those above. Each needs unusual input, and none is in the arithmetic.
The code hasn't changed since the first review, so its three are still open.

**Tried,** on the built program, where the first review didn't look:
- The flags' notes. The figures in 1,056 of them, in 300 random charts, agreed with a separate exact model.
- The same charts measured in Chromium: no text overlapped or left the picture. Charts with Cyrillic,
  Hebrew and Arabic names were looked at.
- 5,000 CSVs with each separator, quotes, line breaks in cells, blank rows, CRLF and byte-order marks.
- Grades respelled with the capitals of 1,482 letters. Only the Turkish ı of bug 2 failed.
- 15 forms of `--min-gap`, odd paths and redirections, two runs saving to one file, and runs that were
  killed. The saved chart was always whole.
- 780,000 rows, 50,000 groups on one scale, and notes that name 100,000 schools. Each took 2 s or less.

### Bugs, worst first

Bugs 4 and 6 start from Oak's report above, saved as report.csv.

**4. `-o` can overwrite a report that's redirected with `<`.** The report is lost.
- Input: put the line `Northside attendance` above the report's headings, and use it as the title:

      { read -r title; tmp/main --title "$title" -o report.csv; } < report.csv

- Right answer: exit 2 with "--out would overwrite the report". NOTES.md says that `-o` "won't overwrite
  the report, whether it's named or redirected with `<`", and excepts only pipes.
- It exited with 0, and report.csv was replaced by the SVG. So it was by
  `tmp/main -o report.csv <> report.csv`, with no title line.

**5. Names that are written right to left scramble a note and the table.**
- Input: two schools that moved into one group, all with Hebrew names. In Latin letters, Oren moved from
  Hativa, and Tamar from Tichon.

      school,year,grade,attended,enrolled,level
      אורן,2024,1,900,1000,חטיבה
      אורן,2025,1,950,1000,יסודי
      תמר,2024,1,880,1000,תיכון
      תמר,2025,1,870,1000,יסודי

- Right answer: with `--by level`, the chart's note reads "Oren was in Hativa; Tamar was in Tichon", as it
  would with Latin names. In `--table`, each figure is under its own heading.
- In Chromium, the note reads "Oren was in Tamar ;Hativa was in Tichon" from left to right, so a school and
  a group have changed places. The table, saved and opened there, shows Oren's row backwards, as
  `95.0%  5.0+  95.0%  90.0%  Oren`, with the change under 2024 and the earlier rate under "Change". In
  both files the characters are in the right order, so this shows only when they're displayed.

**6. A short report with semicolons, tabs or bars is refused if an unused cell has commas and a line break.**
- Input: Oak's report with semicolons, and a column `contacts` with this quoted cell in each row:

      school;year;grade;attended;enrolled;contacts
      Oak;2024;6;760;800;"Smith, J
      Jones, K"

- Right answer: Oak's usual table, which the same report gives with commas. NOTES.md allows these
  separators, and README.md says that other columns are ignored.
- It exited with 1 and "the first row has no column called school", which is untrue. A report of 16 such
  rows is refused too, and one of 18 is read.

### For the owner to decide

These are new, and aren't counted as bugs. Each was tried, and exits with 0.

- **Ditto marks in an unused column drop rows without a word.** Give Oak's report a `notes` column with
  `estimated`, `"`, `"` and a blank. CSV takes all that's between the two marks as one cell, so the third
  row is lost, and the fall of 7.2 points is shown as 10.0. Should a cell that holds a row be refused?
- **Two schools with one name are added together if their grades differ,** even if an `id` column tells
  them apart. A Lincoln with grade 5 (950 of 1000 days, then 960 of 1000) and a Lincoln with grade 9 (850
  of 1000, then 2580 of 3000) each rose 1.0. They're shown as one that "fell while every grade improved".
- **A group called "District" gives two panels with that heading,** as when a `type` column has District
  and Charter. "District total" then leaves out the charters, but reads like the whole district's.
- **`Gr.6` and `Gr. 6` are two grades, and so are the Greek `Τάξη 6` and its usual capitals `ΤΑΞΗ 6`.**
  With one spelling in each year, Oak loses its flag, though the table says "no grade in both years".
