#!/bin/sh
# After a week of snow, each of 25,000 streets is split in two. The new rows are pasted in, with a
# zero-width space in each name.
set -eu

awk 'BEGIN {
  split("Mon Tue Wed Thu Fri", days)
  print "route,waste,days,near,alternate_week" > "routes.csv"
  print "street,route,kg_per_week" > "streets.csv"
  print "date 2027-01-11" > "report"
  for (r = 0; r < 250; r++) print "G" r ",garbage," days[r % 5 + 1] ",," > "routes.csv"
  for (s = 0; s < 25000; s++) {
    print "Street " s ",G" s % 250 ",70" > "streets.csv"
    print "Street\342\200\213 " s " north,G" s % 250 ",70" > "sections"
    print "blocked Street " s " north" > "report"
  }
}'

printf 'date 2027-01-04\nnext 2027-01-11\n' | "$PROGRAM" evening - > out
grep -q '^Owed: 25,000 pickups' out

cat sections >> streets.csv
"$PROGRAM" evening report > out
grep -q '^Owed: 50,000 pickups' out
[ "$(grep -c ' north .* blocked$' out)" = 25000 ]

# The sections are owed now, so a correction can't take them out again.
grep -v north streets.csv > whole
mv whole streets.csv
code=0
echo 'date 2027-01-11' | "$PROGRAM" evening - --replace 2> refusal || code=$?
[ "$code" = 1 ]
grep -q 'north is still owed' refusal
