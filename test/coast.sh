#!/bin/sh
# Runs the built program on coastal cities, whose apartments are surveyed a tower at a time.
set -eu
here=$(dirname "$0")

make_city() { awk "$@" -f "$here/map.awk" -f "$here/coast.awk"; }
survey() { "$PROGRAM" "$@" targets.csv buildings.csv --on 2027-01-08; }

# The two versions print the same, on full towers that take more than one batch.
make_city -v towers=30 -v apartments=250 -v full=4
survey windows.csv --points 150 > fast
survey windows.csv --points 150 --plain | cmp - fast
grep -q 'falls from' fast

# And when towers share their apartments' names, so that an apartment's windows are far apart.
sed 's/^Tower [0-9]* //' windows.csv | head -300 > shared.csv
survey shared.csv --points 40 --span 20000000 > fast
survey shared.csv --points 40 --span 20000000 --plain | cmp - fast

# And when the landmark isn't built yet, so that some of its labels start later, and some also end.
landmark=$(grep 'Landmark view' targets.csv | cut -d, -f1)
sed -e '/^Tower [0-9]*[13579],/s/,[^,]*$/,2032-01-01/' \
  -e "/^$landmark,/s/,[^,]*\$/,2030-06-30/" buildings.csv > later.csv
mv later.csv buildings.csv
survey windows.csv --points 20 > fast
survey windows.csv --points 20 --plain | cmp - fast
test "$(grep -c "^  $landmark (due 2030-06-30): " fast)" = 250
grep -q 'from 2030-06-30$' fast
grep -q 'from 2030-06-30 until' fast

# And with a sea of 50 parts, and grades.
make_city -v towers=30 -v apartments=250 -v full=4 -v parts=50
sed '/^Tower [0-9]*[13579],/s/,[^,]*$/,2032-01-01/' buildings.csv > later.csv
mv later.csv buildings.csv
survey windows.csv --points 200 --grades grades.csv > fast
survey windows.csv --points 200 --grades grades.csv --plain | cmp - fast
grep -q ', then "Partial sea view"' fast
grep -q 'and drops from "Full sea view"' fast

# And with construction early, when the landmark has risen but isn't finished.
landmark=$(grep 'Landmark view' targets.csv | cut -d, -f1)
sed "/^$landmark,/s/,[^,]*\$/,2028-03-31/" buildings.csv > later.csv
mv later.csv buildings.csv
survey windows.csv --points 60 --grades grades.csv --early 18 > fast
survey windows.csv --points 60 --grades grades.csv --early 18 --plain | cmp - fast
grep -q 'until 2030-07-01' fast
test "$(grep -c "^  $landmark (due 2028-03-31): " fast)" = 250

# The sea's parts can share the most points that a target can have, and some are dropped.
head -2 windows.csv > one.csv
survey one.csv --points 1000000 --grades grades.csv > fast
grep -q '^  Sea: .* of [0-9]\{6\} sight' fast

# Without --points, a target of very many parts gets that many too.
awk 'NR == 1 { print; for (i = 0; i < 5001; i++) print "Sea," 2 * i ",900,1,500,0,0,0,Sea view,20" }' \
  targets.csv > strips.csv
"$PROGRAM" one.csv strips.csv buildings.csv | grep -q '^  Sea: .* of 1000000 sight'

# And when one date takes so much that its part of the timeline fills several pages.
make_city -v towers=12 -v apartments=2500 -v full=60
sed '2,$s/,[^,]*$/,2030-01-01/' buildings.csv > later.csv
mv later.csv buildings.csv
survey windows.csv --points 12 --names 2 > fast
survey windows.csv --points 12 --names 2 --plain | cmp - fast
test "$(grep -c 'falls from' fast)" -gt 1500

# A large report is the same on one core, and from a pipe, which is read the plain way.
make_city -v towers=5000 -v apartments=3000 -v full=6
survey windows.csv > large
cat windows.csv | (STET_CORES=1; export STET_CORES; survey /dev/stdin) | cmp - large

# One stray window at the end stops all of that report, from a file or a pipe. The message names
# the apartment that comes first in the report, and not the one whose stray does.
late=$(tail -n 1 windows.csv | cut -d, -f1)
early=$(sed -n 5000p windows.csv | cut -d, -f1)
printf '%s,0,0,0,0\n' "$late" "$early" | cat windows.csv - > strays.csv
for file in strays.csv /dev/stdin; do
  for version in "" --plain; do
    status=0
    cat strays.csv | survey "$file" $version > out 2> error || status=$?
    test "$status" = 2
    test ! -s out
    grep -qF "$file: the apartment \"$early\" has windows more than 75 m apart" error
  done
done

# So do two ditto marks for an apartment's name.
sed '5001,5002s/^[^,]*/"/' windows.csv > dittos.csv
for file in dittos.csv /dev/stdin; do
  for version in "" --plain; do
    status=0
    cat dittos.csv | survey "$file" $version > out 2> error || status=$?
    test "$status" = 2
    test ! -s out
    grep -qF "$file: a cell on line 5001 runs on" error
  done
done

# A full disk is reported.
if [ -w /dev/full ]; then
  status=0
  survey shared.csv --span 20000000 > /dev/full 2> error || status=$?
  test "$status" = 3
  grep -q 'the output is incomplete' error
fi
