#!/bin/sh
# Runs the built program, $PROGRAM, on the examples.
set -eu
example=$(dirname "$0")/../example

"$PROGRAM" "$example/windows.csv" "$example/targets.csv" "$example/buildings.csv" \
  --on 2027-01-08 > out
diff "$example/report.txt" out

"$PROGRAM" "$example/windows.csv" "$example/bent-coast.csv" "$example/buildings.csv" \
  --grades "$example/grades.csv" --on 2027-01-08 > out
diff "$example/graded-report.txt" out

"$PROGRAM" "$example/windows.csv" "$example/targets.csv" "$example/buildings.csv" \
  --on 2027-01-08 --early 12 > out
grep -qx 'Views on 2027-01-08, with construction 12 months early' out
grep -q 'labeled "Fireworks view" until 2030-01-31$' out

# Today is the local date. At any hour, one of these zones is on another date than UTC.
for zone in AAA-14 BBB+12; do
  before=$(TZ=$zone date +%F)
  TZ=$zone "$PROGRAM" "$example/windows.csv" "$example/targets.csv" "$example/buildings.csv" > out
  grep -qx -e "Views on $before" -e "Views on $(TZ=$zone date +%F)" out
done

# A full disk is reported.
if [ -w /dev/full ]; then
  status=0
  "$PROGRAM" "$example/windows.csv" "$example/targets.csv" "$example/buildings.csv" \
    > /dev/full 2> error || status=$?
  test "$status" = 3
  grep -q 'the output is incomplete' error
fi
