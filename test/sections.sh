#!/bin/sh
# After a week of snow, each of 25,000 streets is split in two. The new rows are pasted in, with a
# zero-width space in each name.
set -eu
. "$(dirname "$0")/city.sh"

write_city routes=250 min_kg=70 max_kg=70
awk -F '[ ,]' 'NR > 1 { print "Street\342\200\213 " $2 " north," $3 "," $4 }' streets.csv > sections
{ echo 'date 2027-01-11'; awk -F, 'NR > 1 { print "blocked " $1 " north" }' streets.csv; } > report

printf 'date 2027-01-04\nnext 2027-01-11\n' | "$PROGRAM" evening - > out
grep -q '^Owed: 25,000 pickups' out

cat sections >> streets.csv
"$PROGRAM" evening report > out
grep -q '^Owed: 50,000 pickups' out
[ "$(grep -c ' north .* blocked$' out)" = 25000 ]

# The sections are owed now, so a correction can't take them out again.
grep -v north streets.csv > whole
mv whole streets.csv
code=0
echo 'date 2027-01-11' | "$PROGRAM" evening - --replace 2> refusal || code=$?
[ "$code" = 1 ]
grep -q 'north is still owed' refusal
