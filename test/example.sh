#!/bin/sh
# Runs README.md's example through the built program, and then several runs at once.
set -eu

cp "$(dirname "$0")"/../example/*.csv "$(dirname "$0")"/../example/*.txt .

"$PROGRAM" evening monday.txt > out

# README.md shows that report, and the first lines of its papers.
sed 's/^    //' "$(dirname "$0")/../README.md" > readme
sed -n '/^# Snow stopped/,/^truck/p' readme | cmp - monday.txt
sed -n '/^PLAN for Tuesday/,/^  Elm St$/p' readme > shown
[ -s shown ]
head -n "$(wc -l < shown)" out | cmp - shown

grep -q '^Elm St .* added to truck 7$' out
grep -q '^Mill Lane .* no room$' out
grep -q '^Hill Rd .* blocked$' out

"$PROGRAM" evening - < tuesday.txt > out
grep -q '^Elm St .* 2  900  added to truck 9$' out
grep -q '^Mill Lane .* 1  720  no room$' out

# Of eight different reports for one evening, exactly one is recorded.
for n in 1 2 3 4 5 6 7 8; do
  (
    code=0
    printf 'date 2027-01-06\ntruck t%s garbage 5000 G1\n' "$n" \
      | "$PROGRAM" evening - > /dev/null 2>&1 || code=$?
    echo "$code t$n" > "result$n"
  ) &
done
wait
[ "$(cat result* | grep -c '^0 ')" = 1 ]
[ "$(cat result* | grep -c '^1 ')" = 7 ]
"$PROGRAM" crews > out
grep -q "^TRUCK $(sed -n 's/^0 //p' result*)," out

# Lost output is reported.
if [ -c /dev/full ]; then
  code=0
  "$PROGRAM" notice > /dev/full 2> /dev/null || code=$?
  [ "$code" = 4 ]
fi

# A link that leads out of the folder is refused.
mkdir linked
cp routes.csv monday.txt linked
ln -s ../streets.csv linked/streets.csv
code=0
(cd linked && "$PROGRAM" evening monday.txt) > out 2> refusal || code=$?
[ "$code" = 3 ]
grep -q 'streets.csv: access is denied' refusal
