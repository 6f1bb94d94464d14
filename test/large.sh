#!/bin/sh
# Runs the built program on more schools than any district has, and on the largest counts.
set -e

# Every grade improves at every school, and at each tenth school the total still falls.
awk 'BEGIN {
  print "school,year,grade,attended,enrolled"
  for (school = 0; school < 10000; school++) {
    for (grade = 0; grade < 13; grade++) {
      rate = 960 - 10 * grade + school % 23
      size = school % 10 == 0 ? 10 + 10 * grade : 50
      print "School " school ",2024," grade "," rate * 50 ",50000"
      print "School " school ",2025," grade "," (rate + 2) * size "," 1000 * size
    }
  }
}' > large.csv
"$PROGRAM" large.csv -o large.svg
test "$(grep -c 'class="slope"' large.svg)" = 10001
test "$(grep -c 'School [0-9]*0: fell while every grade improved' large.svg)" = 1000
test "$(tail -n 1 large.svg)" = '</svg>'

# With other names for the later year's grades, one note has to name every line.
sed 's/,2025,/,2025,Year /' large.csv > renamed.csv
"$PROGRAM" renamed.csv -o renamed.svg
test "$(grep -c 'Mix not checked' renamed.svg)" = 1
test "$(sed -n '/Mix not checked/,$p' renamed.svg | grep -o '[ >][0-9][0-9]*;' | wc -l)" = 10000

# The schools change level between the years, and each has a site of its own.
awk -F '[ ,]' '
  NR == 1 { print $0 ",level,site"; next }
  { print $0 ",Level " ($2 + $3) % 4 ",Site " $2 }
' large.csv > grouped.csv
"$PROGRAM" grouped.csv --by level --table > levels.txt
test "$(grep -c 'was in Level' levels.txt)" = 10000
"$PROGRAM" grouped.csv --by level -o levels.svg
test "$(grep -c 'class="panel"' levels.svg)" = 5
test "$(grep -c 'class="slope"' levels.svg)" = 10009
"$PROGRAM" grouped.csv --by site -o sites.svg
test "$(grep -c 'class="panel"' sites.svg)" = 10001
test "$(grep -c 'class="slope"' sites.svg)" = 20001

# On one scale, each site's two axes are as tall as those of the district's panel.
"$PROGRAM" --scale 81-99 grouped.csv --by site -o sites.svg
test "$(grep -c 'class="slope"' sites.svg)" = 20001
test "$(grep -c '>81%<' sites.svg)" = 10001
test "$(grep -o ' 0V[0-9.]*"' sites.svg | uniq -c | awk '{ print $1 }')" = 20002

# These add up to the most that a report may hold.
cat > huge.csv <<END
school,year,grade,attended,enrolled
Oak,2024,6,3800000000000000000,4000000000000000000
Oak,2024,9,400000000000000000,500000000000000000
Oak,2025,6,700000000000000000,723372036854775807
Oak,2025,9,3300000000000000000,4000000000000000000
END
"$PROGRAM" huge.csv -o huge.svg
grep -q 'Oak: fell while every grade improved' huge.svg
sed '1s/$/,level/; 2,$s/$/,High/; s/^Oak\(,20..,9\)/Elm\1/' huge.csv > huge_group.csv
"$PROGRAM" huge_group.csv --by level -o huge.svg
grep -q 'High total: fell while every grade improved' huge.svg
"$PROGRAM" huge_group.csv --by level --scale 0-100 -o huge.svg
grep -q 'High total: fell while every grade improved' huge.svg
