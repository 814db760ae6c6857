#!/bin/sh
# Times a whole coastal city's report, and checks that it has every apartment, in order. A second
# program, such as an earlier build, has to print the same. Then it times that city with a sea of 50
# parts and four grades. It's too slow for a development build.
#
#   stet build && slow/coast.sh tmp/main [OTHER]
set -eu
here=$(cd "$(dirname "$0")" && pwd)
work=$(mktemp -d)
trap 'rm -r "$work"' EXIT

make_city() {
  (cd "$work" && awk -v towers=5000 -v apartments=100000 "$@" -f "$here/../test/map.awk" \
    -f "$here/../test/coast.awk")
}

survey() {
  /usr/bin/time -f "$1: %e s, %M KB" "$@" "$work/windows.csv" "$work/targets.csv" \
    "$work/buildings.csv" --on 2027-01-08
}

make_city
survey "$1" > "$work/report"
grep '^Tower' "$work/report" > "$work/printed"
sed 1d "$work/windows.csv" | cut -d, -f1 | uniq | cmp - "$work/printed"
if [ $# -gt 1 ]; then
  survey "$2" > "$work/other"
  cmp "$work/other" "$work/report"
fi

echo "With a sea of 50 parts and four grades:"
make_city -v parts=50
survey "$1" --grades "$work/grades.csv" > "$work/report"
grep '^Tower' "$work/report" | cmp - "$work/printed"
