# catchup
catchup is for the supervisor of a city's garbage and recycling trucks. After snow, a holiday or a
breakdown, it remembers which streets missed their pickup, and fits them into the room that's left on the
next days' trucks. A missed street is *owed* until that kind of waste has been collected there.

Each evening you enter a short report of what was collected, which streets are blocked and which trucks
go out next. The command then prints three papers: a status for you, a supplement for each crew's usual
route, and a notice that tells residents when to put out their bins.

## An example
These commands build the program, copy the small town in example/, and enter its report for Monday:

    stet build -o tmp/catchup
    cp -r example tmp/town
    cd tmp/town
    ../catchup evening monday.txt

The report in monday.txt says that one street's garbage and all of recycling route R1 were collected,
that Hill Rd is blocked, and that one truck goes out on Tuesday:

    # Snow stopped the garbage truck after one street.
    date 2027-01-04
    done garbage Church St
    done route R1
    blocked Hill Rd

    truck 7 garbage 2400 G2

The rest of Monday's streets are now owed. Truck 7 has room for Elm St after its own route, so the papers
begin like this:

    PLAN for Tuesday 5 January 2027
    Owed: 4 pickups, 1,990 kg. Of those, planned: 1 pickup, 800 kg.

    Street     Waste      Route  Collected   Missed   kg  Plan
    Elm St     garbage    G1     2026-12-28       1  800  added to truck 7
    Hill Rd    garbage    G1     2026-12-28       1  400  blocked
    Mill Lane  garbage    G1     2026-12-28       1  640  no room
    Hill Rd    recycling  R1     2026-12-21       1  150  blocked

    TRUCK 7, garbage, route G2, Tuesday 5 January 2027
    Planned load: 2,200 of 2,400 kg
    Regular route: 2 streets, 1,400 kg
    Add:
      Elm St  route G1  800 kg  missed once

    NOTICE TO RESIDENTS for Tuesday 5 January 2027

    GARBAGE
    If this is your regular day, put out your bins as usual, unless your street is below.
    We're catching up here. Put out all your bins by the morning of Tuesday 5 January 2027:
      Elm St

Then run `../catchup evening tuesday.txt`. That report says that truck 7 finished but missed Elm St, so
Elm St has been missed twice, and goes first on Wednesday.

## Describing your city
The program works in the current folder, or in the one that `--dir` names. Keep two files there, like
those in example/. The program keeps its own record beside them, in catchup.json. A link that leads
out of the folder is refused, with exit code 3.

- **routes.csv** has the columns `route` (one word), `waste` (garbage or recycling), `days` (`Mon`, or
  `Mon Thu`), `near` (routes close enough to help each other, such as `G2 G3`) and `alternate_week`.
  Leave that last one empty for a weekly route. For a route that runs every other week, give any date in
  a week when it runs. Weeks begin on Monday, so a Sunday stands for the week that ends on it.
- **streets.csv** has the columns `street`, `route` and `kg_per_week`, with a row for each kind of waste
  that a street has. List a long street in sections, since a row is never split between trucks. The file
  may also have a [`priority`](#priority-streets) column.

Names of streets, routes and trucks are matched without regard to case, spacing or characters that show
as nothing, such as a zero-width space or a soft hyphen. The papers spell a street as streets.csv does.
Control characters and marks that change the direction of text are refused. Headings in both files ignore
case, surrounding spaces of any kind, and characters that show as nothing.

## Entering an evening
Write the report in a file, and run `catchup evening REPORT`. Enter the days in order. You can skip a day
only if it had no regular or planned pickups.

| Line | Meaning |
|-|-|
| `date 2027-01-04` | The day that's just ended. Whatever isn't reported as done wasn't collected. |
| `done truck 7` | It collected all that was planned for it, apart from missed and blocked streets. |
| `done route R1` | The same for a whole route that had no truck in the plan, as on the first day. |
| `done garbage Elm St` | This street was collected, planned or not. |
| `missed garbage Elm St` | Its truck or route was done, but this street wasn't. |
| `blocked Hill Rd` | Trucks couldn't get there, and can't on the next day. Repeat it while that lasts. |
| `sheets new` or `sheets old` | Whether the crews had the latest sheets, or ones that a correction replaced. See [Correcting a report](#correcting-a-report). |
| `overlooked 2026-12-28 garbage Elm St` | That street's last recorded pickup didn't really happen. |
| `next 2027-01-06` | The next working day, if it isn't tomorrow. Regular days before it are missed. |
| `truck 7 garbage 2400 G2` | A truck for the next day: its name, kind, planned capacity in kg and route. |
| `spare 9 garbage 10000` | A truck for the next day whose route is chosen for you. It may go on any route of its kind. |
| `spare 9 garbage 10000 G1 G2` | The same, but it may go only on one of these routes. |

Every report needs a `date` line. A line that begins with `#` is a comment.

A street gets a *miss* for each day on which the calendar or a plan promised it a pickup that didn't
happen, so a failed catch-up is a second miss. A street that's new to the record is taken to have had its
last regular pickup. To start in the middle of a backlog, date the first report on the first bad day, or
use `overlooked`.

The other commands print the latest plan again, and change nothing.

| Command | What it does |
|-|-|
| `evening REPORT` | Records a day, plans the next, and prints the three papers. `-` reads standard input. |
| `status` | Lists where the spares go and what's owed, with each street's truck or the reason that it has none. |
| `crews` | Prints each crew's supplement: what to add, what to leave out, and where to expect extra. |
| `notice` | Prints the notice to residents. |
| `streets` | Lists the waste that has built up on every street. |

The program exits with 1 if it refuses the input, and then nothing has changed. It exits with 2 for a
wrong command line, 3 for a file that couldn't be read or saved, and 4 for lost output. It's always safe
to run a command again.

## How it plans
A street's waste builds up evenly from its last pickup. Each truck first takes its own route's streets,
if it's their regular day. What room is left goes to the owed and left-over streets of that route and
those near it. In both rounds, streets go in this order:

1. Streets missed twice or more: the most missed first, and then those with priority.
2. Priority streets missed once, and then those merely due.
3. Ordinary streets missed once, and then those merely due.

A tie goes to the longest waiting. Each street gets the first truck with room, which isn't always the
tightest packing.

An ordinary street that was missed just once waits for its regular day, if that's the day after the one
being planned. `evening REPORT --wait-days 3` widens that for one evening, and 0 turns it off.

## Spare trucks
A `spare` line leaves the choice of a truck's route to the program.

Spares come after all the ordinary trucks, and are placed one at a time, in the report's order. Each gets
the allowed route that gives the best plan for the whole day, with the trucks before it. If no route
gives a better plan than leaving it out, it stays in. Placing them one at a time won't always find the
best combination, so another order, or a list of routes, may do better.

The better plan has more pickups on trucks at the highest number of misses where the counts differ. So
one street missed twice outweighs any number missed once, and streets that are merely due count last.
If all the counts are equal, more kg is better. Between equally good routes, a spare takes the one that
puts more of its own streets on it, and then the first in routes.csv.

The papers are what you'd get by typing the chosen routes as the last `truck` lines. The status adds a
line for each spare, with all that it has in the final plan:

    Spare truck 9 goes to route G3: 3 pickups, 1,960 kg.
    Spare truck 12 stays in.

The next evening, report a spare that went out like any other truck. `done truck` for one that stayed in
is accepted, and settles nothing. A correction places the spares afresh, and if it sends out one that
had stayed in, its pickups are [in doubt](#which-sheets-the-crews-had).

## Priority streets
To mark a street that can't be kept waiting, put `yes` in its `priority` cell. `no`, an empty cell or no
such column leaves it ordinary. Case and surrounding spaces don't matter, and `evening` refuses any other
value. A mark is for one row, so here only Clinic Rd's garbage has priority:

    street,route,kg_per_week,priority
    Elm St,G1,700,
    Clinic Rd,G2,980,yes
    Clinic Rd,R1,140,no

- It's never held with "can wait", whatever `--wait-days` says.
- When room is short, it goes before ordinary streets that were missed once or have waited longer, both
  on its regular day and for catch-up. **Among streets missed twice or more, the most missed still go
  first, and they all go before the rest.** See [How it plans](#how-it-plans).
- Its Plan cell ends with "(priority)" in the tables of `evening`, `status` and `streets`.

A mark doesn't earn a pickup that's neither due nor owed, and catch-up still only gets the room that
regular pickups leave. Spares are tried with plans that follow the marks, but a priority pickup counts
for no more than another when those plans are compared. A new mark changes nothing until a report is
entered or replaced.

## Editing the city
You can edit both files between evenings, but a street that's owed has to keep its name. A report is
refused if streets.csv lacks a row that was owed before the reported day, or in the evening being
replaced, even if its truck is done. So rename or remove a street once you've entered its pickup.

Don't rename a street on its regular day, even if it isn't owed. The new name wasn't on the truck's
sheet, so the street gets a miss despite `done truck`.

### Splitting a street
To split a street that's owed, keep its row, and add rows whose names begin with its name:

    Long Rd,G1,700
    Long Rd north,G1,700

A row that's new to the record is a *section* if its name is an owed row's name followed by more words,
with the same waste, on any route. "Owed" means before the reported day. If several rows match, the one
with the longest name is taken. The section starts with that row's misses and last pickup, and the report
then applies as to any row that wasn't on a truck. So `done truck` doesn't settle it, even if the street
was on that truck. A `done` line of its own does, and so does `done route`, unless the section has its
own `blocked` or `missed` line.

**Each section needs its own `blocked` line.** `blocked Long Rd` doesn't hold Long Rd north, and nor does
it keep `done route` from settling it. Each needs its own `missed` and `overlooked` lines too.

The rule goes only by names, so it has limits:
- North Long Rd, Long Rdway and "Long Rd, north" aren't sections of Long Rd. Like any other new row, they
  are taken to have had their last regular pickup. Use `overlooked` if they didn't.
- Nor is a row a section if the street only becomes owed by the same report, even through `overlooked` or
  in a correction. It's still missed if that's its own regular day.
- A row that's already in the record keeps its own misses and last pickup.
- A street that's really new, such as Long Rd East, is taken for a section while Long Rd is owed. It's
  then owed until it's collected.
- A mistyped section is owed at once, so it keeps its name until it's collected, even with `--replace`.
- Weights and marks aren't handed on. Give each row its own `kg_per_week` and `priority`.

## Correcting a report
To correct the latest report, enter the whole of it again with `evening REPORT --replace`. The correction
is refused if a later date, or an edit to streets.csv, would make it forget a street that's owed. It
plans the next day afresh, so hand out its new supplements. **A correction forgets an `overlooked` line
that it doesn't repeat.**

An earlier report can't be replaced. If it recorded a pickup that didn't happen, put an `overlooked` line
in tonight's report. Only a street's latest pickup can be taken back in this way.

### Which sheets the crews had
The crews may have gone out before you made a correction, with the supplements, or *sheets*, of the plan
that it replaced.

A pickup is *in doubt* if the latest plan has it on a truck, and a plan that was replaced that evening
had a truck of that name without it. Only you know which sheets the crews had, so a report is refused
if `done truck` would settle such a pickup, until you add one of these lines:

- `sheets new`: they had the latest sheets, so `done truck` settles all that's on them.
- `sheets old`: `done truck` doesn't settle a pickup that's in doubt. It gets a miss, unless it's
  reported as done.

You aren't asked about a street that has its own `done`, `missed` or `blocked` line. Where nothing is
in doubt, a `sheets` line changes nothing.

`done truck` never settles a street that was only on an old sheet, even with `sheets old`. If the crew
collected it, give it its own `done` line. The same goes for the streets of a truck that a correction
took out of the plan.

`done route` is your word that the whole route was collected, whichever sheet the crew had. Streets that
were left out need `missed` lines.

## What the program won't warn you of
- If catchup.json is missing, `evening` starts afresh without saying so. Removing it is the way to redo a
  first report that had the wrong year.
- `done route` is accepted for a route that wasn't due and had no truck, so a mistyped route can settle
  streets that nobody went to.
- `blocked` holds only the rows with just that name. If Long Rd's garbage is listed as Long Rd north and
  Long Rd south, `blocked Long Rd` holds neither.
- Other columns in the two files are ignored, and so is a misspelled `priority`, with all its marks.
  Ditto marks (`"`) in such a column can swallow a row, because they're read as quotes around one cell.

## What's proved, and what's only tested
What's *proved* holds for every input, and is checked by `stet prove`. What's *tested* has held for the
cases that `stet test --scripts` tries.

The proofs begin once the city's files, the report and the record have been read. They end at the new
record and its plan, before those are turned into JSON or text. They take the city's files as they are
that evening: weights are estimates from `kg_per_week`, and a new row that isn't a section is taken
to have had its last regular pickup.

These are proved of every evening that's accepted:
- A street that's reported as missed is owed.
- An owed street keeps its misses until a report says that its kind of waste was collected there: by
  name, or by a finished truck or route that had it in the last plan, when it wasn't missed or blocked.
  The one exception is `--replace` for the same day or an earlier one. That starts again from the
  evening before, and so can take back the misses that the replaced report gave.
- A section starts with the misses and last pickup of the longest owed row that it matches. So it's owed,
  unless the report has it as done, by name or by its own route, which needn't be its street's.
- Without `sheets new`, `done truck` settles only streets that were on every sheet that the truck was
  given by that evening's report and its corrections. A spare that stayed in had an empty one.
  Repeating a correction keeps the doubt, and a new evening's plan starts with none. Plans that an
  earlier version replaced aren't known.
- The count of misses is exact. A regular or planned pickup that didn't happen adds one, and so does
  each regular day of a holiday. On any other day, `missed` adds one only to a street that had none.
  A pickup clears them, and `overlooked` brings them back with one more.
- Between one evening and the next, no day with a regular or planned pickup is skipped, even if the
  city's files have been edited since the plan.

These are proved of the plan that an evening makes:
- Each street and kind of waste is listed once, with its misses, its mark and the weight that has built
  up since its last pickup. No truck gets more than its capacity.
- A street goes only to a nearby truck of the right kind, and never while it's blocked.
- A street that's due or owed has a truck, or else a reason that's true. No other street gets a truck.
- A priority street is never held with "can wait", and nor is one that was missed twice or more. Either
  can still be left for another reason, such as "no room".
- Streets go in the order of the three groups under "How it plans". But a truck's own regular
  pickups come before all that's added to it. So a street has "no room" only if both of these are true:
  - It wouldn't fit on any nearby truck, even without the added streets that come later in that order.
  - If it's the street's regular day, it wouldn't fit on any of its own route's trucks, even without all
    the added streets, and the regular ones that come later in that order.

  Moving other streets between trucks might still have made room for it. And a street that its own
  route's trucks can't take on its regular day can lose to catch-up work, even if it has priority.
- The notice's advice for a street is to put its bins out exactly when it has a truck.
- The plan is what you'd get by typing the spares that go out as the last `truck` lines. So all of the
  above holds for spares, and no ordinary truck is moved.
- A spare goes only on an allowed route of its kind. With the ordinary trucks and the spares before it,
  no other allowed route would have given a better plan. It stays in exactly when none is better than
  leaving it out.
- `evening` makes the supplements and the notice from one plan, and only after saving has succeeded.

It's also proved that a route runs on just the weekdays and weeks that it was given, and that its next
day, its last day and the count of days in a holiday agree with that.

Some rules are checked on every call, with a proof that the check can't be bypassed. A report is refused
if it would:
- drop a street from the city that was owed before the reported day, or in the evening being replaced,
  even if the report has it as collected
- leave a street that it didn't collect with fewer misses or a later last pickup, by replacing an
  earlier day's report, or by replacing any report after that street's route has changed
- settle a street by `done route` alone, though its route in the last plan isn't done
- settle a pickup that's in doubt by `done truck`, with no `sheets` line and no `done` line of its own
- change a day that has been entered, without `--replace`

The rest is only tested:
- Reading the files and reports is only tested. That includes the headings, the priority marks and which
  routes are near each other.
- So is matching names, in the record too. It's proved that a row whose name matches a `blocked` line gets
  no truck, but only tested that invisible characters don't stop it from matching.
- Tests show that a valid report is accepted, and that `--replace` and `--wait-days` are passed on.
- They show that the longest waiting goes first where misses and marks are equal, which truck a street
  gets if several have room, and which route a spare gets if several are equally good.
- They cover saving, and all the text that's printed: the tables, the supplements, the notice and the
  refusals.

Generated winters in generated towns compare the record, the refusals, the spares' routes, the status,
the supplements and the notice with a separate model. They have every kind of report line, `--replace`,
`--wait-days`, repeated reports, skipped days, renamed routes, priority marks, sections and edits to the
city's rows, but never remove a route.

Saving is tested against crashes, power cuts and runs at the same time, and reading against damaged
records. A city of 25,000 streets takes under a second an evening. With ten spares on 250 routes after
three days of snow it takes about a second, or several if every route is near every other.
