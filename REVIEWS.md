# Reviews

## 2027-01-09, after priority streets (da4fe3d)
One small bug was found. The examples use example/routes.csv and start with no record. Rows of
streets.csv are `street,route,kg_per_week,priority`, and ` / ` separates lines.

### Bug: a no-break space in the `priority` heading drops every mark, with no warning
- **Input.** `printf 'street,route,kg_per_week,priority\302\240\nClinic Rd,G1,700,yes\n' > streets.csv`,
  as when the heading is pasted from a web page or a mail. Then `evening - --wait-days 14` with
  `date 2027-01-04` / `truck 7 garbage 2000 G2`.
- **Right answer.** `added to truck 7 (priority)`, or else a refusal. The file looks just like one that
  works, and an owed priority street must never be held for its regular day (NOTES.md, rule 10). A plain
  space after the heading is ignored, and so is a no-break space around `yes`. After `street`, it's refused.
- **What it did.** It exited with 0, and gave Clinic Rd `can wait for 2027-01-11`, with no "(priority)".

### For the owner to decide
Each of these was seen, and could hurt someone, but is documented or could fairly be wanted. Worst first.

1. **Catching the hospital up puts it last on its next regular day.** This is the open question in
   NOTES.md. Take `Elm St,G1,700,` / `Clinic Rd,G1,700,yes`. After `date 2027-01-04` /
   `truck 7 garbage 800 G1`, Clinic Rd gets the truck. Then `date 2027-01-05` / `done truck 7` /
   `next 2027-01-11` / `truck 7 garbage 1500 G1` gives Elm St the truck, and Clinic Rd
   `no room (priority)`. Both are due, and Elm St has one miss. The ticket has a priority street jump the
   queue on its regular day, but on one route the streets that have waited longer are mostly the missed
   ones, which it doesn't jump. Likewise, if its own route has no truck, it goes behind all catch-up work.
   Should it go before a street that was missed once?
2. **Splitting an owed street into sections forgets part of what's owed.** `Long Rd,G1,1400,` is missed on
   2027-01-04, and is `too heavy for any nearby truck`. Change it to `Long Rd,G1,700,` /
   `Long Rd north,G1,700,`, and enter `date 2027-01-05`. Long Rd north is shown as collected on 2027-01-04,
   and isn't owed. An `overlooked` line mends that, but nothing asks for one. The same goes for a row that's
   lost from streets.csv over a holiday on its regular day, and then put back. Should `evening` name the
   rows that have come or gone?
3. **A street missed twice can be left while one missed once is collected, though all would fit.** Take
   `A,G1,70,` / `B,G1,350,` / `C,G1,350,`. Enter `date 2027-01-04` / `done garbage C`, and then
   `date 2027-01-11` / `truck 7 garbage 800 G1` / `truck 8 garbage 200 G1`. B (750 kg, missed twice) has
   `no room`, because A (150 kg) is on truck 7. C (400 kg, missed once) is added, and truck 8 goes out
   empty. A priority street can lose its truck to an ordinary one in the same way. NOTES.md names this gap.
4. **A correction forgets an `overlooked` line that it doesn't repeat,** so that street is no longer owed,
   and nothing says so. NOTES.md allows it. Should `--replace` list the streets that it stops owing?
5. **A misspelled or empty heading,** such as `priorty`, also drops every mark with no warning.
6. **A Sunday in `alternate_week` means the week that ends on it.** With 2027-01-03, R1 doesn't run on
   Monday 2027-01-04, and nothing is owed. Neither README.md nor NOTES.md says that weeks begin on Monday.
7. **A link that leads out of the current folder is refused,** with exit 3 and advice about package.stet.
   That covers a linked streets.csv, and `--dir town` where town is such a link, though `cd town` works.

### What else was tried, with nothing wrong
- 1,000 random towns for ten evenings each, against a separate model written for this review. They had
  marks that changed, spares, holidays, blocked streets, `--wait-days`, corrections and repeated reports.
  Every row of `streets` agreed. The 24 given cases pass too.
- The priority column with a byte order mark, CR LF, odd case and spaces, bad values, short and long
  rows, and a repeated heading. Street names in other scripts, and ones that look like report lines.
- A new mark followed by `status`, a repeat, `--replace` and `sheets old`. A record from before marks.
- A record or streets.csv cut short, six evenings at once, the program piped into itself, a full disk for
  the output, and the years 1 and 9998.
- Size. 25,000 streets with ten spares took 1 s, or 7 s with 250 trucks and every route near every other.
  With 100 spares they took 11 s. 100,000 streets on 1,000 routes with 30 spares took 55 s.
