# Reviews

## 2027-01-09, after priority streets (da4fe3d)
One small bug was found. The examples use example/routes.csv and start with no record. Rows of
streets.csv are `street,route,kg_per_week,priority`, and ` / ` separates lines.

### Bug: a no-break space in the `priority` heading drops every mark, with no warning
- **Input.** `printf 'street,route,kg_per_week,priority\302\240\nClinic Rd,G1,700,yes\n' > streets.csv`,
  as when the heading is pasted from a web page or a mail. Then `evening - --wait-days 14` with
  `date 2027-01-04` / `truck 7 garbage 2000 G2`.
- **Right answer.** `added to truck 7 (priority)`, or else a refusal. The file looks just like one that
  works, and an owed priority street must never be held for its regular day (NOTES.md, rule 10). A plain
  space after the heading is ignored, and so is a no-break space around `yes`. After `street`, it's refused.
- **What it did.** It exited with 0, and gave Clinic Rd `can wait for 2027-01-11`, with no "(priority)".

### For the owner to decide
Each of these was seen, and could hurt someone, but is documented or could fairly be wanted. Worst first.

1. **Catching the hospital up puts it last on its next regular day.** This is the open question in
   NOTES.md. Take `Elm St,G1,700,` / `Clinic Rd,G1,700,yes`. After `date 2027-01-04` /
   `truck 7 garbage 800 G1`, Clinic Rd gets the truck. Then `date 2027-01-05` / `done truck 7` /
   `next 2027-01-11` / `truck 7 garbage 1500 G1` gives Elm St the truck, and Clinic Rd
   `no room (priority)`. Both are due, and Elm St has one miss. The ticket has a priority street jump the
   queue on its regular day, but on one route the streets that have waited longer are mostly the missed
   ones, which it doesn't jump. Likewise, if its own route has no truck, it goes behind all catch-up work.
   Should it go before a street that was missed once?
2. **Splitting an owed street into sections forgets part of what's owed.** `Long Rd,G1,1400,` is missed on
   2027-01-04, and is `too heavy for any nearby truck`. Change it to `Long Rd,G1,700,` /
   `Long Rd north,G1,700,`, and enter `date 2027-01-05`. Long Rd north is shown as collected on 2027-01-04,
   and isn't owed. An `overlooked` line mends that, but nothing asks for one. The same goes for a row that's
   lost from streets.csv over a holiday on its regular day, and then put back. Should `evening` name the
   rows that have come or gone?
3. **A street missed twice can be left while one missed once is collected, though all would fit.** Take
   `A,G1,70,` / `B,G1,350,` / `C,G1,350,`. Enter `date 2027-01-04` / `done garbage C`, and then
   `date 2027-01-11` / `truck 7 garbage 800 G1` / `truck 8 garbage 200 G1`. B (750 kg, missed twice) has
   `no room`, because A (150 kg) is on truck 7. C (400 kg, missed once) is added, and truck 8 goes out
   empty. A priority street can lose its truck to an ordinary one in the same way. NOTES.md names this gap.
4. **A correction forgets an `overlooked` line that it doesn't repeat,** so that street is no longer owed,
   and nothing says so. NOTES.md allows it. Should `--replace` list the streets that it stops owing?
5. **A misspelled or empty heading,** such as `priorty`, also drops every mark with no warning.
6. **A Sunday in `alternate_week` means the week that ends on it.** With 2027-01-03, R1 doesn't run on
   Monday 2027-01-04, and nothing is owed. Neither README.md nor NOTES.md says that weeks begin on Monday.
7. **A link that leads out of the current folder is refused,** with exit 3 and advice about package.stet.
   That covers a linked streets.csv, and `--dir town` where town is such a link, though `cd town` works.

### What else was tried, with nothing wrong
- 1,000 random towns for ten evenings each, against a separate model written for this review. They had
  marks that changed, spares, holidays, blocked streets, `--wait-days`, corrections and repeated reports.
  Every row of `streets` agreed. The 24 given cases pass too.
- The priority column with a byte order mark, CR LF, odd case and spaces, bad values, short and long
  rows, and a repeated heading. Street names in other scripts, and ones that look like report lines.
- A new mark followed by `status`, a repeat, `--replace` and `sheets old`. A record from before marks.
- A record or streets.csv cut short, six evenings at once, the program piped into itself, a full disk for
  the output, and the years 1 and 9998.
- Size. 25,000 streets with ten spares took 1 s, or 7 s with 250 trucks and every route near every other.
  With 100 spares they took 11 s. 100,000 streets on 1,000 routes with 30 spares took 55 s.

## 2027-01-09, a second look (ac86c8b)
Two more bugs were found. The one above is still there. The examples are written as above, and each
report is entered with `evening -`.

### Bug 1: renaming an owed street forgets it, if its truck is done but the street wasn't
- **Input.** Take `Hill Rd,G1,700,`. After `date 2027-01-04` / `truck 7 garbage 2000 G2`, it's owed, and
  added to truck 7. Change its name to `Hill Road` in streets.csv. Then enter `date 2027-01-05` /
  `done truck 7` / `blocked Hill Road`. (`blocked Hill Rd` is refused, with "there's no street Hill Rd".)
- **Right answer.** A refusal, as there is without `done truck 7`, or else the street stays owed, with two
  misses and 900 kg. The report says that no truck got there. A missed street stays owed until it's really
  collected (SPEC.md), and NOTES.md says that an owed street can't be renamed, even with `--replace`.
- **What it did.** It exited with 0, and printed `Owed: 0 pickups, 0 kg`. `streets` shows Hill Road with no
  misses and 200 kg, collected on 2027-01-04, which is the day that it was missed. On 2027-01-11, an 800 kg
  truck is planned to take it as 700 kg, though 1,400 kg have built up.
- **Other ways to get it.**
  - Enter the report with the old name, rename the street, and then correct the report with `--replace`.
  - Split the street into `Hill Rd upper` and `Hill Rd lower` because half of it is blocked, and enter
    `done truck 7` / `blocked Hill Rd upper`. Unlike case 2 above, the owed row itself has gone.
  - Use `missed` on its regular day. Enter `date 2027-01-04` / `next 2027-01-11` /
    `truck 7 garbage 2000 G1`, rename it, and enter `date 2027-01-11` / `done truck 7` /
    `missed garbage Hill Road` / `truck 7 garbage 900 G2`. It has two misses and 1,500 kg, but is added to
    the 900 kg truck as "800 kg, missed once".

### Bug 2: an invisible character in a street's name sends a truck down a blocked street
- **Input.** `printf 'street,route,kg_per_week\nHill Rd\342\200\213,G1,700\nHill Rd,R1,140\n' > streets.csv`,
  where the first name ends with a zero-width space, as one that's pasted from a web page may. Enter
  `date 2027-01-03` / `blocked Hill Rd` / `truck 7 garbage 2000 G1`, and then `date 2027-01-04` /
  `blocked Hill Rd` / `done truck 7`.
- **Right answer.** Both rows are blocked and then owed, or else the file is refused, as it is for an
  invisible U+200E. The two names look the same in every paper, and NOTES.md says that spacing doesn't
  matter in names, and that no blocked street gets a truck (rule 3).
- **What it did.** It exited with 0 both times, and blocked only the recycling. The garbage went on
  truck 7, and residents were told to put out their bins as usual. Then it was recorded as collected on
  2027-01-04, and isn't owed. U+00AD, U+2060 and U+FEFF do the same.

### For the owner to decide
Each of these was seen, and could hurt someone, but is documented or could fairly be wanted. Worst first.

1. **`blocked` covers only the rows with just that name.** README.md says to list a long street in
   sections. With `Long Rd north,G1,700,` / `Long Rd south,G1,700,` / `Long Rd,R1,140,`, the line
   `blocked Long Rd` is accepted and holds only the recycling. Both sections go on a truck, and `done truck`
   settles them. `St Mary’s Rd` and `St Mary's Rd` are two streets too. Should `evening` say when a
   blocked name has only one kind of waste?
2. **If catchup.json goes missing, `evening` starts afresh and doesn't say so.** Miss `Elm St,G1,700,` on
   2027-01-04, move the record away, and enter `date 2027-01-05`. It prints `Owed: 0 pickups`. The same
   happens if catchup.json is a link whose target has gone. Should it say that it's starting a new record?
3. **`done route` is accepted on a day when the route had no truck and wasn't due.** Miss G1 on
   2027-01-04, and type `done route G1` for `G2` on the 5th. All of G1 is settled without a question,
   though the notice had told its residents to keep their bins in.
4. **Only one pickup can be taken back.** If Elm St was wrongly recorded as done on both 2027-01-04 and the
   11th, the second `overlooked` is refused, on that evening or a later one. On the 13th it has one miss and
   900 kg, in place of two and 1,600 kg, so its truck can be overfilled.
5. **Renaming a street on the day that it's collected gives it a miss.** If Hill Rd is on truck 7 for its
   regular day and becomes Hill Road, `done truck 7` leaves it owed, and a crew is sent back for 800 kg.
6. **Ditto marks in a column of notes swallow a row.** With a hand-typed `notes` column, `B,G1,700,"` /
   `C,G1,700,"` is one row of valid CSV, so C is never planned or owed, and nothing says so.
7. **A first report with last year's date gets advice that doesn't work.** After `date 2026-01-05` with a
   miss, `date 2027-01-04` with `--replace` is told to enter it without, and that's refused too. Only
   NOTES.md says to remove catchup.json.

### What else was tried, with nothing wrong
- 500 random towns for 14 evenings each, with crews that worked from the printed supplements alone. They
  had breakdowns, blocked streets, holidays, spares, streets that changed routes, and 2,121 corrections,
  with old or new sheets. No truck's real load was over its plan, no street was on two sheets, and none was
  wrongly settled. The notice sent bins out just where a crew came, and `status`, `crews` and `notice`
  repeated what `evening` had printed. With renames added, the same towns showed bug 1.
- Names with commas, quotes, `#`, `ß` and `İ`. Files with semicolons, bare CRs or Windows-1252, which are
  refused. A city with no streets. A mistyped `next`, 45 years ahead, and its correction.
- A report outside the folder or from a pipe, `--dir` before and after the command, wrong arguments, and a
  linked record. 60 evenings that were killed at random each left the old record or the new one, whole.
- Size. 300,000 streets on 3,000 routes took 4 s and 950 MB, even with a report line for each street.
  25,000 streets took 0.2 s with 50 trucks on one route, and 2 s on 1,000 routes that were all near each
  other. Five spares on those 1,000 routes took 30 s.
