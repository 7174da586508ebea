#!/bin/sh
# A large city catches up after a week of snow: 25,000 streets, each with two kinds of waste, on
# 1,000 routes. Each day's trucks have about half a load to spare.
set -eu
. "$(dirname "$0")/city.sh"

write_city routes=500 reach=2 min_kg=70 max_kg=210 recycling=1

# Prints the lines that report every truck in the latest papers as done.
all_trucks_done() { sed -n 's/^TRUCK \([^,]*\),.*/done truck \1/p' out; }

# The weekday of a day in January 2027, whose 4th is a Monday.
weekday() { echo Mon Tue Wed Thu Fri | cut -d ' ' -f $((($1 - 4) % 7 + 1)); }

start=$(date +%s)
{ printf 'date 2027-01-04\nnext 2027-01-11\n'; trucks_on Mon 11000; } > report

# The trucks are first entered as too small, so the correction leaves part of each sheet in doubt.
sed 's/ 11000 / 7000 /' report | "$PROGRAM" evening - > out
"$PROGRAM" evening report --replace > out
grep -q '^Owed: 50,000 pickups' out

code=0
{ echo 'date 2027-01-11'; all_trucks_done; } | "$PROGRAM" evening - 2> refusal || code=$?
[ "$code" = 1 ]
grep -q 'sheets new, or sheets old' refusal

for day in 11 12 13 14 15 18 19 20 21 22; do
  next=$((day % 7 == 1 ? day + 3 : day + 1))
  {
    printf 'date 2027-01-%s\nnext 2027-01-%s\nsheets new\n' "$day" "$next"
    all_trucks_done
    trucks_on "$(weekday "$next")" 11000
  } > report
  "$PROGRAM" evening report > out
  grep '^Owed' out
  tr -d , < out | awk '/^Planned load/ && $3 > $5 { exit 1 }'
done

grep -q '^Owed: 0 pickups' out
for command in status streets crews notice; do "$PROGRAM" "$command" > out; done
echo "11 evenings and a correction took $(($(date +%s) - start)) s"
