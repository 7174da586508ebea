#!/bin/sh
# Three days of snow in a city of 25,000 streets on 250 routes, where the last tenth of streets.csv
# has priority.
set -eu

awk 'BEGIN {
  split("Mon Tue Wed Thu Fri", days)
  print "route,waste,days,near,alternate_week" > "routes.csv"
  print "street,route,kg_per_week,priority" > "streets.csv"
  print "date 2027-01-04\nnext 2027-01-07" > "report"
  for (r = 0; r < 250; r++) {
    near = "G" (r + 1) % 250 " G" (r + 2) % 250 " G" (r + 3) % 250
    print "G" r ",garbage," days[r % 5 + 1] "," near "," > "routes.csv"
    if (r % 5 == 3) print "truck t" r " garbage 21000 G" r > "report"
  }
  for (s = 0; s < 25000; s++) {
    print "Street " s ",G" s % 250 ",140," (s < 22500 ? "" : "yes") > "streets.csv"
  }
  for (n = 0; n < 10; n++) print "spare s" n " garbage 10000" > "report"
}'

# There's room for all 1,500 owed priority streets, but only for some of the others.
"$PROGRAM" evening report --wait-days 0 > out
grep -q '^Owed: 15,000 pickups' out
[ "$(grep -c ' added to truck .* (priority)$' out)" = 1500 ]
grep -q ' no room$' out

# When the others can wait, the priority streets still don't.
"$PROGRAM" evening report --replace --wait-days 14 > out
grep -q '^Owed: 15,000 pickups.* planned: 1,500 pickups' out
[ "$(grep -c ' added to truck .* (priority)$' out)" = 1500 ]

"$PROGRAM" streets > out
[ "$(grep -c ' (priority)$' out)" = 2500 ]
