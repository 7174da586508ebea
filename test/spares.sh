#!/bin/sh
# Ten spare trucks after three days of snow, in a city of 25,000 streets on 250 routes. It's tried
# with each route near its neighbors, and then near all the others, which is the slowest kind.
set -eu

for reach in 2 125; do
  rm -f catchup.json
  awk -v reach="$reach" 'BEGIN {
    split("Mon Tue Wed Thu Fri", days)
    print "route,waste,days,near,alternate_week" > "routes.csv"
    print "street,route,kg_per_week" > "streets.csv"
    print "date 2027-01-04\nnext 2027-01-07" > "ordinary"
    for (r = 0; r < 250; r++) {
      near = ""
      for (step = 1; step <= reach; step++) near = near " G" (r + step) % 250
      print "G" r ",garbage," days[r % 5 + 1] "," near "," > "routes.csv"
      if (r % 5 == 3) print "truck t" r " garbage 15000 G" r > "ordinary"
    }
    for (s = 0; s < 25000; s++) print "Street " s ",G" s % 250 "," 70 + s % 141 > "streets.csv"
  }'

  { cat ordinary; for n in 0 1 2 3 4 5 6 7 8 9; do echo "spare s$n garbage 10000"; done; } > report
  start=$(date +%s)
  "$PROGRAM" evening report > out
  seconds=$(($(date +%s) - start))
  echo "with a reach of $reach routes, the evening took $seconds s"
  [ "$seconds" -lt 10 ]
  grep -q '^Owed: 15,000 pickups' out
  [ "$(grep -c '^Spare truck s. goes to route' out)" = 10 ]

  # Typing the chosen routes gives the same papers.
  rm catchup.json
  sed -n 's/^Spare truck \(..\) goes to route \([^:]*\):.*/truck \1 garbage 10000 \2/p' out \
    | cat ordinary - | "$PROGRAM" evening - > typed
  grep -v '^Spare truck' out | cmp - typed
done
