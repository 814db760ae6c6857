#!/bin/sh
# Runs the built program on coastal cities, whose apartments are surveyed a tower at a time. Each
# check makes its own city, in an empty folder.
set -eu
here=$(cd "$(dirname "$0")" && pwd)

check() {
  echo "$1"
  mkdir "$1"
  (cd "$1"; "$1")
}

make_city() { awk "$@" -f "$here/map.awk" -f "$here/coast.awk"; }

# Its towers are full, and take more than one batch.
make_small_city() { make_city -v towers=30 -v apartments=250 -v full=4 "$@"; }

make_large_city() { make_city -v towers=5000 -v apartments=3000 -v full=6; }

landmark() { grep 'Landmark view' targets.csv | cut -d, -f1; }

# Takes a pattern for buildings' names, and gives them all one completion date.
set_completion() {
  sed "/^$1,/s/,[^,]*\$/,$2/" buildings.csv > edited.csv
  mv edited.csv buildings.csv
}

delay_odd_towers() { set_completion 'Tower [0-9]*[13579]' 2032-01-01; }

survey() { "$PROGRAM" "$@" targets.csv buildings.csv --on 2027-01-08; }

# The two versions have to print the same, which is left in the file `report`.
compare_versions() {
  survey "$@" > report
  survey "$@" --plain | cmp - report
}

# Takes a file of windows and a message. Both versions have to refuse it, from a file or a pipe, and
# print none of the report.
expect_refusal() {
  for file in "$1" /dev/stdin; do
    for version in "" --plain; do
      status=0
      cat "$1" | survey "$file" $version > out 2> error || status=$?
      test "$status" = 2
      test ! -s out
      grep -qF "$file: $2" error
    done
  done
}

full_towers() {
  make_small_city
  compare_versions windows.csv --points 150
  grep -q 'falls from' report
}
check full_towers

# Towers share their apartments' names, so that an apartment's windows are far apart.
shared_names() {
  make_small_city
  sed 's/^Tower [0-9]* //' windows.csv | head -300 > shared.csv
  compare_versions shared.csv --points 40 --span 20000000
}
check shared_names

# Some of its labels start later, and some also end.
unbuilt_landmark() {
  make_small_city
  delay_odd_towers
  set_completion "$(landmark)" 2030-06-30
  compare_versions windows.csv --points 20
  test "$(grep -c "^  $(landmark) (due 2030-06-30): " report)" = 250
  grep -q 'from 2030-06-30$' report
  grep -q 'from 2030-06-30 until' report
}
check unbuilt_landmark

parts_and_grades() {
  make_small_city -v parts=50
  delay_odd_towers
  compare_versions windows.csv --points 200 --grades grades.csv
  grep -q ', then "Partial sea view"' report
  grep -q 'and drops from "Full sea view"' report
}
check parts_and_grades

# The landmark has risen, but isn't finished.
early_construction() {
  make_small_city -v parts=50
  delay_odd_towers
  set_completion "$(landmark)" 2028-03-31
  compare_versions windows.csv --points 60 --grades grades.csv --early 18
  grep -q 'until 2030-07-01' report
  test "$(grep -c "^  $(landmark) (due 2028-03-31): " report)" = 250
}
check early_construction

# The sea's parts can share the most points that a target can have, and some are dropped. Without
# --points, a target of very many parts gets that many too.
most_points() {
  make_small_city -v parts=50
  delay_odd_towers
  set_completion "$(landmark)" 2028-03-31
  head -2 windows.csv > one.csv
  survey one.csv --points 1000000 --grades grades.csv > report
  grep -q '^  Sea: .* of [0-9]\{6\} sight' report

  head -1 targets.csv > strips.csv
  awk 'BEGIN { for (i = 0; i < 5001; i++) print "Sea," 2 * i ",900,1,500,0,0,0,Sea view,20" }' \
    >> strips.csv
  "$PROGRAM" one.csv strips.csv buildings.csv | grep -q '^  Sea: .* of 1000000 sight'
}
check most_points

# One date takes so much that its part of the timeline fills several pages.
long_timeline() {
  make_city -v towers=12 -v apartments=2500 -v full=60
  set_completion 'Tower [0-9]*' 2030-01-01
  compare_versions windows.csv --points 12 --names 2
  test "$(grep -c 'falls from' report)" -gt 1500
}
check long_timeline

# A large report is the same on one core, and from a pipe, which is read the plain way.
one_core_and_a_pipe() {
  make_large_city
  survey windows.csv > report
  cat windows.csv | (STET_CORES=1; export STET_CORES; survey /dev/stdin) | cmp - report
}
check one_core_and_a_pipe

# A stray window at the end stops all of a large report. The message names the apartment that comes
# first in the report, and not the one whose stray does.
stray_windows() {
  make_large_city
  late=$(tail -n 1 windows.csv | cut -d, -f1)
  early=$(sed -n 5000p windows.csv | cut -d, -f1)
  printf '%s,0,0,0,0\n' "$late" "$early" | cat windows.csv - > strays.csv
  expect_refusal strays.csv "the apartment \"$early\" has windows more than 75 m apart"
}
check stray_windows

# Two ditto marks for an apartment's name stop all of a large report.
ditto_marks() {
  make_large_city
  sed '5001,5002s/^[^,]*/"/' windows.csv > dittos.csv
  expect_refusal dittos.csv "a cell on line 5001 runs on"
}
check ditto_marks
