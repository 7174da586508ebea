#!/bin/sh
# Ten spare trucks after three days of snow, in a city of 25,000 streets on 250 routes. It's tried
# with each route near its neighbors, and then near all the others, which is the slowest kind.
set -eu
. "$(dirname "$0")/city.sh"

for reach in 2 125; do
  rm -f catchup.json
  write_city routes=250 reach="$reach" min_kg=70 max_kg=210
  { printf 'date 2027-01-04\nnext 2027-01-07\n'; trucks_on Thu 15000; } > ordinary
  { cat ordinary; spares 10000; } > report

  start=$(date +%s)
  "$PROGRAM" evening report > out
  seconds=$(($(date +%s) - start))
  echo "with a reach of $reach routes, the evening took $seconds s"
  [ "$seconds" -lt 10 ]
  grep -q '^Owed: 15,000 pickups' out
  [ "$(grep -c '^Spare truck s. goes to route' out)" = 10 ]

  # Typing the chosen routes gives the same papers.
  rm catchup.json
  sed -n 's/^Spare truck \(..\) goes to route \([^:]*\):.*/truck \1 garbage 10000 \2/p' out \
    | cat ordinary - | "$PROGRAM" evening - > typed
  grep -v '^Spare truck' out | cmp - typed
done
