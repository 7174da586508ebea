# Notes

## Rules that must always hold
1. A missed street stays owed until that kind of waste is really collected there. So it can't leave
   streets.csv while the record has it as owed, whatever the report says.
2. No truck, ordinary or spare, is planned to carry more than its capacity.
3. No street is given to a truck or a spare of the wrong kind, to one that isn't nearby, or to any while
   it's blocked, whatever invisible characters its name has.
4. Among reachable streets that fit, those missed twice go before those missed once, marked or not, on
   ordinary trucks and on spares.
5. Residents are told to put their bins out for a catch-up only if a crew has been told to come.
6. An evening is recorded whole or not at all, and entering it twice doesn't count it twice. A report
   that's refused changes nothing.
7. Without `sheets new`, `done truck` settles only streets that were on every sheet that the truck was
   given by that evening's report and its corrections.
8. No other allowed route would have given a better plan when a spare was placed, and it stays in only
   if none would have helped.
9. A priority street that's owed is never held back just because its regular day is near.

## Other rules
These are the ones that neither SPEC.md nor README.md gives.

### The city
- Routes are near each other if either one's row says so, and have to collect the same kind of waste.
- A street has one route for each kind of waste, so two rows of a kind whose names match are refused. If
  a saved record has both, the street keeps the higher count of misses.
- The characters that show as nothing are Unicode's default ignorable ones. A row whose name has nothing
  else is refused as having none.
- Built-up waste is rounded up to a whole kg. Typed weights run from 1 to 1,000,000 kg, and years from
  1 to 9998.
- An edit to the city's files takes effect on the day that's reported next, or in a correction. Until
  then the plan stands, and its promises still count afterward, including the next regular day that it
  gave each street. A changed priority mark is an edit like any other, so the latest report can then be
  entered again only with `--replace`.
- A street can't be renamed or removed if it was promised for the reported day and not collected.

### Reports
- A street that's blocked or crowded out on its regular day gets a miss, but other days of waiting don't
  add one. `overlooked` counts one even if the pickup that it takes back was never planned.
- `done WASTE STREET` counts even if the street is also listed as blocked.
- `done route` leaves out the streets that were blocked in the report before, even if that was several
  days ago. It settles a new section even if its street was one of those, or is on another route.
- `done route` is refused if it would settle a street that the last plan had on another route, or
  under another name for it, unless that route is done too. The street needs its own `done` or `missed`.
- `missed` is refused for a street that's neither owed nor expected that day. It's accepted for a street
  whose route went out on another day than its own.
- A section can take back the last pickup that it started with by `overlooked`, if its street could.
- When a day is skipped, its plan's trucks are dropped, along with any spares that stayed in.
- A refusal spells a street as streets.csv or the last plan does. A report's line that names no street
  in streets.csv, or no truck in the plan, is quoted as it was typed.

### Corrections
- A correction is worked out afresh from the evening before and today's city files, so a row is new if
  that evening didn't have it. One for the same day or an earlier one can withdraw the misses of a wrong
  date or a holiday. A change to a route's days in routes.csv is taken to mend a mistake, so it too can
  withdraw those of a first report or a holiday.
- A replaced plan brings doubt whatever day it was for, and even if its truck of that name had another
  route, another kind of waste or nothing to collect. Replacing the following day's report doesn't clear
  the doubt.
- `done route` settles a street that's in doubt, even with `sheets old`, but it's no excuse for leaving
  out the `sheets` line. It's accepted for a route whose truck a correction took away.
- The refusal for want of a `sheets` line names the first street in the plan's order that needs one.

### Plans
- Streets aren't moved between trucks to make room. So a light street can use up the only truck that
  could hold a heavy one, which is then left out while one missed less often gets the space that
  remains. Listing small trucks first helps.
- A pickup is all or nothing. A street that's too heavy for any nearby truck is shown as such, and needs
  a larger truck, or to be split into sections.
- A full tie for a truck goes by the order of streets.csv. The status lists the most missed first,
  whichever had its turn first.
- A spare keeps the route that it was given, even if a later spare leaves it with nothing to collect. It
  stays in if the city has no route of its kind.
- A saved plan from before there were priority marks has none.
