#!/bin/sh
# Runs the built program on made-up cities. Unlike the other tests, an optimized build uses real
# vector instructions.
set -eu
here=$(dirname "$0")

make_city() { awk "$@" -f "$here/map.awk" -f "$here/city.awk"; }
survey() { "$PROGRAM" windows.csv targets.csv buildings.csv --on 2027-01-08 "$@"; }

# The two versions print the same: on more apartments than one batch, and then on many boxes.
for size in "20 300 70" "100 4 1100"; do
  set -- $size
  make_city -v towers="$1" -v apartments="$2"
  survey --points "$3" --names 1000 > fast
  survey --points "$3" --names 1000 --plain > plain
  cmp fast plain
  grep -q 'falls from' fast
done

# The most points that a target can have.
make_city -v towers=30 -v apartments=2
test "$(survey --points 1000000 | grep -c 'of 1000000 sight lines')" = 10

# A large city's apartments all come out, in order.
make_city -v towers=5000 -v apartments=5000
survey > large
grep '^Apartment' large > printed
sed 1d windows.csv | cut -d, -f1 | uniq | cmp - printed
