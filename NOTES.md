# Notes

## Rules that must always hold
1. A missed street stays owed until that kind of waste is really collected there. So it can't leave
   streets.csv while the record has it as owed, whatever the report says.
2. No truck, ordinary or spare, is planned to carry more than its capacity.
3. No street is given to a truck or a spare of the wrong kind, to one that isn't nearby, or to any while
   it's blocked, whatever invisible characters its name has.
4. Among reachable streets that fit, those missed twice go before those missed once, marked or not, on
   ordinary trucks and on spares.
5. Residents are told to put their bins out for a catch-up only if a crew has been told to come.
6. An evening is recorded whole or not at all, and entering it twice doesn't count it twice. A report
   that's refused changes nothing.
7. Without `sheets new`, `done truck` settles only streets that were on every sheet that the truck was
   given by that evening's report and its corrections.
8. No other allowed route would have given a better plan when a spare was placed, and it stays in only
   if none would have helped.
9. A priority street that's owed is never held back just because its regular day is near.

## Other rules
- A miss is any day on which a pickup was promised, by the calendar or by a plan, and didn't happen, so
  a failed catch-up is a second miss. `overlooked` counts one too, even if the pickup that it takes
  back was never planned.
- Catch-up work never displaces a regular pickup, however often it was missed. It only "fits" in what
  a truck has left after the streets whose regular day it is.
- Streets aren't moved between trucks to make room. So a light street can use up the only truck that
  could hold a heavy one, which is then left out while one missed less often gets the space that
  remains. Listing small trucks first helps.
- A street waits for its regular day only if it has no priority, was missed just once, and that day
  comes right after the one being planned. The supervisor can change how soon it has to come.
- A spare keeps the route that it was given, even if a later spare leaves it with nothing to collect.
- A spare stays in if the city has no route of its kind.
- Each evening's report lists all the blocked streets afresh, so that a forgotten line can't keep the
  trucks away for good.
- A correction for the same day, or an earlier one, is worked out afresh from the evening before and
  today's city files. So it can withdraw the misses that the replaced report gave: a wrong date, a
  holiday or an `overlooked` line. A change to a route's days in routes.csv is taken to mend a mistake,
  so it too can withdraw those of a first report or a holiday.
- An edit to the city's files takes effect on the day that's reported next, though the last plan's
  promises still count. `done truck` settles only what was on that truck's sheet.
- A street that's new to the record is taken to have had its last regular pickup, unless it's a section
  of an owed one. To start in the middle of a backlog, date the first report on the first bad day, or use
  `overlooked`.
- A section can take back the last pickup that it started with by `overlooked`, if its street could.
  In a correction, a row is new if the evening before the replaced one didn't have it.
- Reports go in date order. A day can be skipped only if it had no regular or planned pickups, and
  its plan's trucks are then dropped, along with any spares that stayed in. Only the latest report can
  be replaced.
- A second, different report for the same date is refused without `--replace`.
- `--replace` with a later date is refused if an owed street that it doesn't report as collected would
  lose a miss, or get a later last pickup. So is any `--replace` that would do that to a street whose
  route has changed in streets.csv. To redo a first report in spite of this, remove catchup.json.
- A street that's blocked or crowded out on its regular day gets a miss. Other days of waiting don't
  add one.
- A full tie for a truck goes by the order of streets.csv. The status lists the most missed first,
  whichever had its turn first.
- A priority mark is an edit like any other: once it has changed, the latest report can be entered again
  only with `--replace`. A plan that was made before there were marks has none.
- A route's streets that have no truck on their regular day may go to nearby trucks, in the same order
  as the owed ones. So one with priority goes before an ordinary street that was missed once.
- `done WASTE STREET` counts even if the street is also listed as blocked. `done route` leaves out the
  streets that were blocked in the report before, too, even if that was several days ago.
- `done route` is refused if it would settle a street that the last plan had on another route, or
  under another name for it, unless that route is done too. The street needs its own `done` or `missed`.
- `done route` is the supervisor's word that the whole route was collected, whichever sheet the crew had.
  It settles a street that's in doubt, even with `sheets old`, though it's no excuse for leaving out the
  `sheets` line. It's also accepted for a route whose truck a correction took away. It settles a new
  section unless that has its own `blocked` or `missed` line, even if its street was blocked that morning
  or is on another route.
- A replaced plan brings doubt whatever day it was for, and even if its truck of that name had another
  route, another kind of waste or nothing to collect, or was a spare that stayed in. A truck that no
  replaced plan had brings none.
- Entering a correction again doesn't clear the doubt, and nor does replacing the following day's
  report. It doesn't carry on to later plans, and a record from before `sheets` lines has none.
- The refusal for want of a `sheets` line names the first street in the plan's order that needs one.
- `missed` is refused for a street that's neither owed nor expected that day. Any other is owed
  afterward, even if its route went out on another day than its own.
- A pickup is all or nothing. A street that's too heavy for any nearby truck is shown as such, and
  stays owed until it's reported as done. It needs a larger truck, or to be split into sections.
- A street can't be renamed or removed if it was promised for the reported day and not collected.
- Routes are near each other if either one's row says so, and have to collect the same kind of waste.
- A street has one route for each kind of waste, so two rows of a kind whose names match are refused. If
  a saved record has both, the street keeps the higher count of misses.
- The characters that show as nothing are Unicode's default ignorable ones. A row whose name has nothing
  else is refused as having none.
- A refusal spells a street as streets.csv or the last plan does. A report's line that names no street
  in streets.csv, or no truck in the plan, is quoted as it was typed.
- Built-up waste is rounded up to a whole kg. Typed weights run from 1 to 1,000,000 kg, and years from
  1 to 9998.
- Editing the city's files doesn't change a plan that's been made, until a report is entered or replaced.
  That includes the next regular day that it gave each street, if no report comes before that day.
