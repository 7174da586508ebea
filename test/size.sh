#!/bin/sh
# A large city catches up after a week of snow: 25,000 streets, each with two kinds of waste, on
# 1,000 routes. Each day's trucks have about half a load to spare.
set -eu

awk 'BEGIN {
  split("Mon Tue Wed Thu Fri", days)
  print "route,waste,days,near,alternate_week" > "routes.csv"
  print "street,route,kg_per_week" > "streets.csv"
  split("garbage recycling", kinds)
  for (k = 1; k <= 2; k++) {
    for (r = 0; r < 500; r++) {
      near = kinds[k] (r + 1) % 500 " " kinds[k] (r + 2) % 500
      print kinds[k] r "," kinds[k] "," days[r % 5 + 1] "," near "," > "routes.csv"
    }
    for (s = 0; s < 25000; s++) print "Street " s "," kinds[k] s % 500 "," 70 + s % 141 > "streets.csv"
  }
}'

# Prints a line in the given format for each route that runs on a weekday, where 0 is Monday.
each_route() {
  awk -v day="$1" -v format="$2" 'BEGIN {
    for (r = day; r < 500; r += 5) {
      printf format "\n", "garbage" r, "garbage", "garbage" r
      printf format "\n", "recycling" r, "recycling", "recycling" r
    }
  }'
}

start=$(date +%s)
{ printf 'date 2027-01-04\nnext 2027-01-11\n'; each_route 0 'truck %s %s 11000 %s'; } > report

# The trucks are first entered as too small, so the correction leaves part of each sheet in doubt.
sed 's/ 11000 / 7000 /' report | "$PROGRAM" evening - > out
"$PROGRAM" evening report --replace > out
grep -q '^Owed: 50,000 pickups' out

code=0
{ echo 'date 2027-01-11'; each_route 0 'done truck %s'; } \
  | "$PROGRAM" evening - 2> refusal || code=$?
[ "$code" = 1 ]
grep -q 'sheets new, or sheets old' refusal

for day in 11 12 13 14 15 18 19 20 21 22; do
  next=$((day % 7 == 1 ? day + 3 : day + 1))
  {
    printf 'date 2027-01-%s\nnext 2027-01-%s\nsheets new\n' "$day" "$next"
    sed -n 's/^TRUCK \([^,]*\),.*/done truck \1/p' out
    each_route $(((next - 4) % 7)) 'truck %s %s 11000 %s'
  } > report
  "$PROGRAM" evening report > out
  grep '^Owed' out
  tr -d , < out | awk '/^Planned load/ && $3 > $5 { exit 1 }'
done

grep -q '^Owed: 0 pickups' out
for command in status streets crews notice; do "$PROGRAM" "$command" > out; done
echo "11 evenings and a correction took $(($(date +%s) - start)) s"
