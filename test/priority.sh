#!/bin/sh
# Three days of snow in a city of 25,000 streets on 250 routes, where the last tenth of streets.csv
# has priority.
set -eu
. "$(dirname "$0")/city.sh"

write_city routes=250 reach=3 min_kg=140 max_kg=140 marked=2500
{ printf 'date 2027-01-04\nnext 2027-01-07\n'; trucks_on Thu 21000; spares 10000; } > report

# There's room for all 1,500 owed priority streets, but only for some of the others.
"$PROGRAM" evening report --wait-days 0 > out
grep -q '^Owed: 15,000 pickups' out
[ "$(grep -c ' added to truck .* (priority)$' out)" = 1500 ]
grep -q ' no room$' out

# When the others can wait, the priority streets still don't.
"$PROGRAM" evening report --replace --wait-days 14 > out
grep -q '^Owed: 15,000 pickups.* planned: 1,500 pickups' out
[ "$(grep -c ' added to truck .* (priority)$' out)" = 1500 ]

"$PROGRAM" streets > out
[ "$(grep -c ' (priority)$' out)" = 2500 ]
