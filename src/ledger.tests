import ./helpers { january, routes_csv, streets_csv, town }

fn enter(
  ledger: Ledger?,
  day: Int,
  lines: Str,
  city: City = town(),
  replace: Bool = false,
) -> Ledger {
  record(ledger, city, Report.read("date {january(day)}\n{lines}", city), Choices { replace })
}

// Each report is a day of January and the rest of its lines.
fn after(reports: [(Int, Str)]) -> Ledger {
  var ledger: Ledger? = none
  for (day, lines) in reports { ledger = enter(ledger, day, lines) }

  ledger else panic("there's a report")
}

// As in "Elm St garbage 2, Hill Rd garbage 1", where the numbers are misses.
fn owed_in(ledger: Ledger) -> Text {
  ledger.latest.plan.entries
    .filter(entry => entry.misses > 0)
    .map(entry => "{entry.street} {entry.pickup.waste.name} {entry.misses}")
    .join(", ")
}

fn owed(reports: [(Int, Str)]) -> Text { owed_in(after(reports)) }

// Enters one more report, and returns its refusal, or else what's owed.
fn outcome(
  ledger: Ledger,
  day: Int,
  lines: Str,
  city: City = town(),
  replace: Bool = false,
) -> Text {
  entered = enter(ledger, day, lines, city, replace) catch e { return e.message }
  owed_in(entered)
}

fn with_street(row: Str, changed: Str) -> City {
  City.read(routes_csv, streets_csv.replace(row, changed))
}

fn with_rows(rows: Str) -> City { City.read(routes_csv, "{streets_csv}\n{rows}") }

// Monday's garbage is missed. Tuesday's truck has room for Elm St, but not for Hill Rd.
const monday: (Int, Str) = (4, "done route R1\ntruck 7 garbage 2200 G2")

// Saturday's report, before a Monday with no trucks out.
const holiday: (Int, Str) = (2, "next 2027-01-05")

test "a finished truck settles only what was on its sheet" {
  expect owed([monday]) == "Elm St garbage 1, Hill Rd garbage 1"
  expect owed([monday, (5, "done truck 7")]) == "Hill Rd garbage 1"
}

test "being planned isn't being collected" {
  expect owed([monday, (5, "")])
    == "Elm St garbage 2, Hill Rd garbage 1, Oak Ave garbage 1, Pine St garbage 1"
}

test "missed and blocked streets are left out of a finished truck" {
  expect owed([monday, (5, "done truck 7\nmissed garbage Elm St\nblocked Oak Ave")])
    == "Elm St garbage 2, Hill Rd garbage 1, Oak Ave garbage 1"
}

test "a street can be done without being planned, or before it was blocked" {
  expect owed([monday, (5, "done truck 7\ndone garbage Hill Rd\nblocked Hill Rd")]) == ""
}

test "a finished route leaves out what was blocked in the morning or the evening" {
  expect owed([(4, "done route G1\nblocked Hill Rd")]) == "Hill Rd garbage 1, Elm St recycling 1"
  expect owed([(3, "blocked Hill Rd"), (4, "done route G1\ndone route R1")]) == "Hill Rd garbage 1"
}

test "a pickup that turns out not to have happened is owed again" {
  call = "overlooked 2027-01-05 garbage Elm St\ndone route G3"
  expect owed([monday, (5, "done truck 7"), (6, call)]) == "Elm St garbage 2, Hill Rd garbage 1"

  reopened = after([monday, (5, "done truck 7"), (6, call)])
  expect outcome(reopened, 7, call)
    == "the report, line 2: the last pickup on record there was on 2026-12-28"
  expect outcome(reopened, 7, "overlooked 2026-12-28 garbage Elm St")
    == "the report, line 2: only a street's latest pickup can be taken back"
}

test "the first report can name a pickup that was missed before the record began" {
  expect owed([(1, "overlooked 2026-12-30 garbage Quay St")]) == "Quay St garbage 1"
}

test "a holiday's streets are owed on the next working day" {
  expect owed([(1, "next 2027-01-05")]) == "Elm St garbage 1, Hill Rd garbage 1, Elm St recycling 1"
}

test "the same report twice counts once" {
  expect after([monday, monday]) == after([monday])
  expect after([monday, (5, ""), (5, "")]) == after([monday, (5, "")])
}

test "a different report for the same evening has to be meant as a correction" {
  expect outcome(after([monday]), 4, each("done route G1", "done truck 7"))
    == "2027-01-04 has been entered already. To correct it, add --replace"
  expect enter(after([monday, (5, "done truck 7")]), 5, "", replace: true)
    == after([monday, (5, "")])
}

test "a correction can mend the date" {
  expect enter(after([(11, "")]), 4, "", replace: true) == after([(4, "")])
}

test "the next day's report can't wipe out the first one's misses by --replace" {
  expect outcome(after([monday]), each(5, 11), "", replace: true)
    == "replacing the report for 2027-01-04 would forget that Elm St is owed a garbage pickup. "
      + "Enter a new day without --replace"
}

test "the next day's report can't wipe out an overlooked pickup by --replace" {
  reports: [(Int, Str)] = [(6, "done route G3"), (7, "overlooked 2027-01-06 garbage Quay St")]
  expect outcome(after(reports), 8, "", replace: true).contains("would forget that Quay St is owed")
  expect outcome(after(reports), 8, reports[1].1, replace: true) == "Quay St garbage 1"
}

test "a correction can move the date forward if that forgets nothing" {
  expect outcome(after([(1, "")]), 4, "done route G1", replace: true) == "Elm St recycling 1"
  expect outcome(after([(6, ""), (7, "")]), 8, "", replace: true) == "Quay St garbage 1"
  expect outcome(after([monday]), 5, "done route G1\ndone route G2", replace: true) == ""
}

test "a correction can take back a holiday, an overlooked line or a wrong regular day" {
  expect outcome(after([(1, "next 2027-01-05")]), 1, "", replace: true) == ""
  expect outcome(after([(1, "overlooked 2026-12-30 garbage Quay St")]), 1, "", replace: true) == ""

  mended = City.read(routes_csv.replace("G1,garbage,Mon", "G1,garbage,Thu"), streets_csv)
  expect outcome(after([monday]), 4, "done route R1", mended, replace: true) == ""
}

test "an owed street can't leave the city by way of a correction" {
  renamed = City.read(routes_csv, streets_csv.replace("Hill Rd", "High Rd"))
  refusal = "Hill Rd is still owed a garbage pickup, so it has to stay in streets.csv"
  expect outcome(after([monday]), 4, monday.1, renamed, replace: true) == refusal
  expect outcome(after([(1, ""), holiday]), 2, holiday.1, renamed, replace: true) == refusal

  sunday: (Int, Str) = (3, "truck 7 garbage 9000 G1")
  expect outcome(after([sunday, (4, "")]), 4, "done truck 7\ndone route R1", renamed, replace: true)
    == refusal
}

test "a street that has left the city is spelled as in the last plan that had it" {
  shouted = with_street("Hill Rd", "HILL RD")
  removed = with_street("Hill Rd,G1,350\n", "")
  (city, name) = each((shouted, "HILL RD"), (removed, "Hill Rd"))
  ledger = enter(after([(3, "truck 7 garbage 9000 G1")]), 4, "done truck 7", city)
  expect outcome(ledger, 4, "", removed, replace: true)
    == "{name} is still owed a garbage pickup, so it has to stay in streets.csv"
}

test "trucks that were planned for a skipped day can't be reported as done" {
  expect outcome(after([(1, "truck 7 garbage 9000 G1")]), 4, "done truck 7")
    == "the report, line 2: the plan for this day has no truck 7"
}

test "days with no pickups need no report, but others do" {
  expect owed([(1, ""), (4, "done route G1")]) == "Elm St recycling 1"
  expect outcome(after([(1, "")]), 5, "")
    == "2027-01-04 had pickups, so its report has to be entered first"
  expect outcome(after([(6, "truck 7 garbage 9000 G3")]), 8, "")
    == "2027-01-07 had pickups, so its report has to be entered first"
}

test "a report can't go back in time" {
  expect outcome(after([monday, (5, "")]), 4, monday.1)
    == "2027-01-04 is closed, since 2027-01-05 has been entered"
  expect outcome(after([(1, "next 2027-01-05")]), 4, monday.1)
    == "the last report said that the next working day is 2027-01-05"
}

test "a line that doesn't match the day's plan is refused" {
  (line, message) = each(
    ("done truck 8", "the plan for this day has no truck 8"),
    ("done truck North", "the plan for this day has no truck North"),
    ("done route G2", "route G2 had a truck, so write: done truck 7"),
    (
      "missed garbage Quay St",
      "Quay St had no garbage pickup on this day. For an earlier one, use overlooked",
    ),
  )
  expect outcome(after([monday]), 5, line) == "the report, line 2: {message}"
}

test "a street that's moved or removed keeps its miss, even if the weekend wasn't planned for" {
  friday: (Int, Str) = (1, each("next 2027-01-04", ""))
  moved = with_street("Hill Rd,G1", "Hill Rd,G3")
  expect outcome(after([friday, monday]), 4, monday.1, moved, replace: true)
    == "Elm St garbage 1, Hill Rd garbage 1"
  expect outcome(after([friday]), 4, monday.1, moved) == "Elm St garbage 1, Hill Rd garbage 1"
  expect outcome(after([friday]), 4, monday.1, with_street("Hill Rd,G1,350\n", ""))
    == "Hill Rd is still owed a garbage pickup, so it has to stay in streets.csv"
}

test "changing a route's day doesn't let the old one go without a report" {
  changed = City.read(routes_csv.replace("Mon", "Thu"), streets_csv)
  expect outcome(after([(1, "")]), 5, "done route G2", changed)
    == "2027-01-04 had pickups, so its report has to be entered first"
}

test "a finished route doesn't settle a street that was moved to it after the plan" {
  snow: (Int, Str) = (4, "done route R1")
  moved = with_street("Hill Rd,G1", "Hill Rd,G2")
  expect outcome(after([snow]), 5, "done route G2", moved)
    == "Hill Rd was on route G1 in the last plan, so it needs a line of its own: "
      + "done garbage Hill Rd, or missed garbage Hill Rd"
  expect outcome(after([snow]), 5, "done route G2\ndone garbage Hill Rd", moved)
    == "Elm St garbage 1"
  expect outcome(after([snow]), 5, "done route G2\nmissed garbage Hill Rd", moved)
    == "Elm St garbage 1, Hill Rd garbage 2"
  expect outcome(after([snow]), 5, "done route G2\ndone route G1", moved) == ""
}

test "a route's new name doesn't settle a street that its crew was told to leave out" {
  crowded: (Int, Str) = (4, "done route G1\ndone route R1\ntruck 7 garbage 700 G2")
  renamed = City.read(routes_csv.replace("G2", "North"), streets_csv.replace("G2", "North"))
  expect outcome(after([crowded]), 5, "done route North", renamed).contains("was on route G2")
  expect outcome(after([crowded]), 5, "done truck 7", renamed) == "Pine St garbage 1"
}

test "an owed street can't shed its miss by moving to another route in a correction" {
  moved = with_street("Hill Rd,G1", "Hill Rd,G3")
  refusal = "changing its route now would forget that Hill Rd is owed a garbage pickup. "
    + "Change it after this correction"
  expect outcome(after([monday]), 4, monday.1, moved, replace: true) == refusal
  expect outcome(after([(1, ""), holiday]), 2, holiday.1, moved, replace: true) == refusal
  expect outcome(after([monday, (5, "")]), 5, "done truck 7", moved, replace: true)
    == "Hill Rd garbage 1"
}

test "a street that its route missed is owed, even if it wasn't the route's day" {
  late = "done route G1\ndone route G2\nmissed garbage Elm St"
  expect owed([(5, late)]) == "Elm St garbage 1"
  expect owed([(4, "done route R1"), (5, late)]) == "Elm St garbage 1"
  expect owed([(1, ""), (2, "done route G1\nmissed garbage Elm St")]) == "Elm St garbage 1"
}

// Monday's report is entered with the first of these fleets, and corrected with each of the others.
// On G2, a truck of 1,400 kg takes only that route, 1,800 adds Hill Rd, and 2,200 adds Elm St.
fn corrected(fleets: [Str]) -> Ledger {
  var ledger = after([(4, "done route R1\n{fleets[0]}")])
  for fleet in fleets[1..] {
    ledger = enter(ledger, 4, "done route R1\n{fleet}", replace: true)
  }

  ledger
}

const with_elm: Str = "truck 7 garbage 2200 G2"
const with_hill: Str = "truck 7 garbage 1800 G2"

fn asks_about(street: Str, truck: Str = "7") -> Text {
  "a correction put {street} on truck {truck}, so say which sheets the crews had: "
    + "add the line sheets new, or sheets old"
}

test "a street in doubt is settled by the new sheets, or by a line of its own" {
  (lines, expected): (Str, Text) = each(
    ("", asks_about("Hill Rd")),
    ("sheets new", "Elm St garbage 1"),
    ("sheets old", "Elm St garbage 1, Hill Rd garbage 2"),
    ("sheets old\ndone garbage Elm St", "Hill Rd garbage 2"),
    ("sheets old\ndone garbage Hill Rd", "Elm St garbage 1"),
    ("done garbage Hill Rd", "Elm St garbage 1"),
    ("missed garbage Hill Rd", "Elm St garbage 1, Hill Rd garbage 2"),
    ("blocked Hill Rd", "Elm St garbage 1, Hill Rd garbage 2"),
    ("done route G1", asks_about("Hill Rd")),
    ("sheets old\ndone route G1", ""),
  )
  expect outcome(corrected([with_elm, with_hill]), 5, "done truck 7\n{lines}") == expected
}

test "a truck that didn't finish raises no question" {
  expect outcome(corrected([with_elm, with_hill]), 5, "")
    == "Elm St garbage 1, Hill Rd garbage 2, Oak Ave garbage 1, Pine St garbage 1"
}

test "every replaced plan with a truck of that name counts, whatever day it was for" {
  fleets: List<Str> = each(
    [with_elm, with_hill, with_hill],
    [with_hill, with_elm, with_hill],
    [with_elm, "", with_hill],
    ["next 2027-01-06\ntruck 7 garbage 1 G3", with_hill],
    ["truck 7 recycling 900 R1", with_hill],
    ["{with_elm}\ntruck 8 garbage 400 G1", with_hill],
  )
  expect outcome(corrected(fleets), 5, "done truck 7") == asks_about("Hill Rd")
}

test "the question names the plan's first street that needs an answer" {
  fleets: [Str] = ["truck NORTH garbage 700 G2", "truck North garbage 9000 G2"]
  expect outcome(corrected(fleets), 5, "done truck north") == asks_about("Elm St", "North")
  expect outcome(corrected(fleets), 5, "done truck north\nblocked Elm St\ndone garbage Hill Rd")
    == asks_about("Pine St", "North")
}

test "where nothing is in doubt, a sheets line changes nothing" {
  fleets: List<Str> = each(
    [with_hill],
    [with_hill, with_hill],
    ["truck 8 garbage 2200 G2", with_hill],
    ["truck 7 garbage 9000 G2", with_hill],
  )
  expect enter(corrected(fleets), 5, "done truck 7\n{each("", "sheets old", "sheets new")}").latest
    == enter(corrected([with_hill]), 5, "done truck 7").latest
}

test "entering a correction again leaves the record as it was" {
  ledger = corrected([with_elm, with_hill])
  expect enter(ledger, 4, "done route R1\n{with_hill}", replace: each(false, true)) == ledger
}

test "the doubt lasts while the next report can be replaced, and no longer" {
  tuesday = enter(corrected([with_elm, with_hill]), 5, "sheets old\ndone truck 7\n{with_hill}")
  expect outcome(tuesday, 5, "done truck 7", replace: true) == asks_about("Hill Rd")

  // Wednesday's truck has Elm St and Hill Rd, and no room for Quay St.
  expect outcome(tuesday, 6, "done truck 7") == "Quay St garbage 1"
}

// Neither of Monday's missed streets would fit on it.
const stays_in: Str = "spare 9 garbage 399"

test "a spare that went out is like any other truck" {
  fleet = "{with_elm}\nspare 9 garbage 400"
  expect outcome(corrected([fleet]), 5, "done truck 7\ndone truck 9") == ""
  expect outcome(corrected([fleet]), 5, "done truck 7") == "Hill Rd garbage 2"
  expect outcome(corrected([fleet]), 5, "done route G1")
    == "the report, line 2: route G1 had a truck, so write: done truck 9"
}

test "a spare that stayed in can be done, which settles nothing, and it has no route" {
  fleet = "{with_elm}\n{stays_in} G1"
  expect outcome(corrected([fleet]), 5, "done truck 7\ndone truck 9") == "Hill Rd garbage 1"
  expect outcome(corrected([fleet]), 5, "done truck 7\ndone route G1") == ""
  expect outcome(after([(1, stays_in)]), 4, "done truck 9")
    == "the report, line 2: the plan for this day has no truck 9"
}

test "if a correction sends out a spare that stayed in, its pickups are in doubt" {
  sent = each("spare 9 garbage 400", "truck 9 garbage 400 G1")
  fleets: List<Str> = each([stays_in, sent], [sent, stays_in, sent], [stays_in, "", sent])
  expect outcome(corrected(fleets), 5, "done truck 9") == asks_about("Hill Rd", "9")
  expect outcome(corrected(fleets), 5, "done truck 9\ndone route G2\nsheets old")
    == "Elm St garbage 1, Hill Rd garbage 2"
  expect outcome(corrected(fleets), 5, "done truck 9\ndone route G2\nsheets new")
    == "Elm St garbage 1"
}

test "the report applies to a section as to any row that wasn't on a truck" {
  // Elm St is on truck 7, and Hill Rd isn't.
  (lines, expected) = each(
    ("done truck 7", "Hill Rd garbage 1, Elm St north garbage 1"),
    ("done truck 7\nblocked Elm St", "Elm St garbage 2, Hill Rd garbage 1, Elm St north garbage 1"),
    ("done truck 7\nmissed garbage Elm St north", "Hill Rd garbage 1, Elm St north garbage 1"),
    ("done truck 7\ndone garbage Elm St north", "Hill Rd garbage 1"),
    ("done truck 7\ndone route G1", ""),
    ("done truck 7\ndone route G1\nblocked Elm St north", "Elm St north garbage 1"),
    (
      "done truck 7\noverlooked 2026-12-28 garbage Elm St north",
      "Hill Rd garbage 1, Elm St north garbage 2",
    ),
  )
  split = with_rows("Elm St north,G1,70")
  expect outcome(after([monday]), 5, lines, split) == expected
  expect outcome(after([monday, (5, "done truck 7")]), 5, lines, split, replace: true) == expected
}

test "a section may be on any route, and is missed again on that route's day" {
  split = with_rows("HILL  rd north,G2,70\nHill Rd far south,G3,70")
  expect outcome(after([monday]), 5, "done truck 7", split)
    == "Hill Rd garbage 1, HILL  rd north garbage 2, Hill Rd far south garbage 1"
}

test "a section belongs to the owed row with the longest name" {
  (line, misses) = each(("", 2), ("done garbage Hill Rd north", 1))
  split = with_rows("Hill Rd north,G2,70")
  ledger = enter(after([monday]), 5, "done truck 7\n{line}", split)

  again = with_rows("Hill Rd north,G2,70\nHill Rd north end,G1,70")
  expect outcome(ledger, 6, "", again).ends_with("Hill Rd north end garbage {misses}")
}

test "other new rows start with nothing owed" {
  row = each("Hill Rdway,G1", "Hill,G1", "Upper Hill Rd,G1", "Hill Rd north,R1", "Oak Ave west,G1")

  // Oak Ave is owed only from this day on.
  lines = "done truck 7\n{each("missed", "overlooked 2026-12-29")} garbage Oak Ave"
  expect outcome(after([monday]), 5, lines, with_rows("{row},70")) == owed([monday, (5, lines)])
}
