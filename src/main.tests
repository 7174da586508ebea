// Runs the real main on a simulated machine. These are the tests of the commands and their options,
// and end_to_end/ has the rest by subject, with the helpers that are here.
import server/scenarios { read_file, run_command, write_file }
import ./helpers { routes_csv, routes_file, streets_csv, streets_file }

pub const monday: Str = "date 2027-01-04\ndone route R1\ntruck 7 garbage 2200 G2\n"
pub const tuesday: Str = "date 2027-01-05\ndone truck 7\ntruck 7 garbage 2000 G3\n"

// The helpers' town, with three reports in files. None has been entered yet.
pub fn in_town(scene: fn()) {
  files: [(Str, [u8])] = [
    ("routes.csv", routes_csv),
    ("streets.csv", streets_csv),
    ("monday", monday),
    ("tuesday", tuesday),
    ("snow", "date 2027-01-05\n"),
  ]
  scenarios.run(main, autostart: false, files: files, scene)
}

pub fn write_routes(rows: Str) { write_file("routes.csv", routes_file(rows)) }

pub fn write_streets(rows: Str) { write_file("streets.csv", streets_file(rows)) }

pub fn output_of(arguments: Str, input: Str = "") -> Text {
  ran = run_command(arguments, input: input)
  expect ran.exit_code == 0 and ran.stderr == ""
  ran.stdout
}

// Returns the message of a command that has to fail, print no papers and leave the record alone.
pub fn refusal_of(arguments: Str, input: Str = "", exit_code: Int = 1) -> Text {
  before = read_file("catchup.json")
  ran = run_command(arguments, input: input)
  expect ran.exit_code == exit_code and ran.stdout == ""
  expect read_file("catchup.json") == before
  expect ran.stderr.starts_with("catchup: ") and ran.stderr.ends_with("\n")
  ran.stderr.trim_prefix("catchup: ").trim_suffix("\n")
}

pub fn saved_record() -> Text {
  read_file("catchup.json") else panic("an evening was entered")
}

// Changes the record's text, as damage would, or to make it like an earlier version's.
pub fn edit_record(was: Str, now: Str) {
  expect saved_record().contains(was)
  write_file("catchup.json", saved_record().replace(was, now))
}

test "what's owed is remembered from one run to the next" with scenarios {
  in_town(() => {
    _ = output_of("evening monday")
    expect output_of("status") == """
      PLAN for Tuesday 5 January 2027
      Owed: 2 pickups, 1,200 kg. Of those, planned: 1 pickup, 800 kg.

      Street   Waste    Route  Collected   Missed   kg  Plan
      Elm St   garbage  G1     2026-12-28       1  800  added to truck 7
      Hill Rd  garbage  G1     2026-12-28       1  400  no room

      """

    _ = output_of("evening -", input: tuesday)
    expect output_of("status") == """
      PLAN for Wednesday 6 January 2027
      Owed: 1 pickup, 450 kg. Of those, planned: 0 pickups, 0 kg.

      Street   Waste    Route  Collected   Missed   kg  Plan
      Hill Rd  garbage  G1     2026-12-28       1  450  no truck nearby

      """
  })
}

test "streets lists what has built up everywhere" with scenarios {
  in_town(() => {
    _ = output_of("evening monday")
    expect output_of("streets") == """
      WASTE BUILT UP by Tuesday 5 January 2027

      Street   Waste      Route  Collected   Missed   kg  Plan
      Elm St   garbage    G1     2026-12-28       1  800  added to truck 7
      Hill Rd  garbage    G1     2026-12-28       1  400  no room
      Oak Ave  garbage    G2     2026-12-29       0  700  regular day, truck 7
      Pine St  garbage    G2     2026-12-29       0  700  regular day, truck 7
      Quay St  garbage    G3     2026-12-30       0  600  next due 2027-01-06
      Elm St   recycling  R1     2027-01-04       0   20  next due 2027-01-18

      """
  })
}

test "an evening prints the papers, and each can be printed again" with scenarios {
  in_town(() => {
    printed = output_of("evening monday")
    write_file("streets.csv", "")
    expect printed == [output_of("status"), output_of("crews"), output_of("notice")].join("\n")
  })
}

test "a refused report changes nothing, and --replace corrects one" with scenarios {
  in_town(() => {
    _ = output_of("evening monday")
    _ = output_of("evening tuesday")
    expect refusal_of("evening -", input: "date 2027-01-06\nblocked Elm")
      == "the report, line 2: there's no street Elm"
    expect refusal_of("evening snow").contains("has been entered already")
    expect output_of("evening snow --replace").contains("Owed: 4 pickups")
  })
}

test "tomorrow's report with --replace doesn't wipe out today's misses" with scenarios {
  in_town(() => {
    _ = output_of("evening monday")
    expect refusal_of("evening snow --replace").contains("Elm St is owed")
  })
}

test "--wait-days and --dir reach the plan" with scenarios {
  in_town(() => {
    write_file("north/routes.csv", routes_csv)
    write_file("north/streets.csv", streets_csv)
    expect output_of("--dir north evening monday --wait-days 6").contains("can wait for 2027-01-11")
    expect read_file("north/catchup.json") is not none
    expect refusal_of("status") == "no evening has been entered in this folder yet"
  })
}

test "the earliest and latest dates and the largest weights are handled" with scenarios {
  in_town(() => {
    write_streets("Elm St,R1,1000000\n")
    report = "date 0001-01-01\nnext 9998-12-31\ntruck 7 recycling 1000000 R1"
    _ = output_of("evening -", input: report)
    expect output_of("status").contains("too heavy for any nearby truck")
    expect output_of("evening -", input: "date 9998-12-31").contains("1 January 9999")
  })
}

test "a report that isn't UTF-8 is refused" with scenarios {
  in_town(() => {
    write_file("latin", concat(["date 2027-01-04\nblocked ", [0xc9], "lm St\n"]))
    expect refusal_of("evening latin") == "the report isn't UTF-8 text"
  })
}

test "wrong arguments and missing files have their own exit codes" with scenarios {
  in_town(() => {
    expect run_command("evening").exit_code == 2
    expect run_command("evening monday --wait-days -1").exit_code == 2
    expect refusal_of("evening friday", exit_code: 3) == "friday: no such file or folder"
  })
}

test "a blocked street gets no truck, whatever kind of space its name was pasted with"
    with scenarios {
  in_town(() => {
    space = each("\u{a0}", "\u{a0} ", "\u{202f}", "\u{3000}")
    write_file("streets.csv", streets_csv.replace("Elm St,G1", "Elm{space}St,G1"))
    expect output_of("evening -", input: "{monday}blocked Elm St").contains("800  blocked\n")
  })
}

test "a record that has no-break spaces in its keys is carried on" with scenarios {
  in_town(() => {
    _ = output_of("evening -", input: "{monday}blocked Hill Rd")
    report = "{tuesday}done route G1"
    before = saved_record()
    printed = output_of("evening -", input: report)
    (saved, command) = each((before, "evening -"), (saved_record(), "evening - --replace"))
    write_file("catchup.json", saved)
    edit_record("elm st", "elm\u{a0}st")
    edit_record("hill rd", "hill\u{a0}rd")
    expect output_of(command, input: report) == printed
  })
}

// The README's town, where Monday's correction puts Mill Lane on truck 7 in place of Elm St.
fn after_late_correction(scene: fn()) {
  in_town(() => {
    write_streets(example_streets)
    expect output_of("evening -", input: snowy_monday).contains("Add:\n  Elm St ")
    expect output_of("evening - --replace", input: corrected_monday).contains("Add:\n  Mill Lane ")
    scene()
  })
}

const example_streets: Str = """
  Elm St,G1,700
  Hill Rd,G1,350
  Mill Lane,G1,560
  Church St,G1,420
  Oak Ave,G2,700
  Pine St,G2,700
  Quay St,G3,840
  Elm St,R1,140
  Hill Rd,R1,70
  Oak Ave,R1,140
  """

const snowy_monday: Str = "date 2027-01-04\ndone route R1\ndone garbage Church St\nblocked Hill Rd\ntruck 7 garbage 2400 G2\n"
const corrected_monday: Str = snowy_monday + "done garbage Elm St\n"

const finished_tuesday: Str =
  "date 2027-01-05\ndone truck 7\ntruck 7 garbage 1800 G3\ntruck 9 garbage 1400 G1\n"

test "a finished truck doesn't settle a street that only a correction gave it" with scenarios {
  after_late_correction(() => {
    expect refusal_of("evening -", input: finished_tuesday)
      == "a correction put Mill Lane on truck 7, so say which sheets the crews had: "
        + "add the line sheets new, or sheets old"
  })
}

test "the supervisor says which sheets the crews had, and can change the answer" with scenarios {
  after_late_correction(() => {
    _ = output_of("evening -", input: corrected_monday)
    expect refusal_of("evening -", input: finished_tuesday).contains("which sheets")

    on_old_sheets = output_of("evening -", input: "sheets old\n{finished_tuesday}")
    expect on_old_sheets.starts_with("""
      PLAN for Wednesday 6 January 2027
      Owed: 3 pickups, 1,330 kg. Of those, planned: 2 pickups, 1,170 kg.

      Street     Waste      Route  Collected   Missed   kg  Plan
      Mill Lane  garbage    G1     2026-12-28       2  720  added to truck 9
      Hill Rd    garbage    G1     2026-12-28       1  450  added to truck 9
      Hill Rd    recycling  R1     2026-12-21       1  160  no truck nearby

      """)
    expect output_of("evening - --replace", input: "sheets new\n{finished_tuesday}").starts_with("""
      PLAN for Wednesday 6 January 2027
      Owed: 2 pickups, 610 kg. Of those, planned: 1 pickup, 450 kg.

      Street   Waste      Route  Collected   Missed   kg  Plan
      Hill Rd  garbage    G1     2026-12-28       1  450  added to truck 9
      Hill Rd  recycling  R1     2026-12-21       1  160  no truck nearby

      """)
    expect output_of("evening - --replace", input: "{finished_tuesday}missed garbage Mill Lane")
      == on_old_sheets
  })
}

test "a record from before old sheets were kept has nothing in doubt" with scenarios {
  after_late_correction(() => {
    saved = saved_record()
    (without_sheets, rest) = saved.cut_text(`,"old_sheets":`)
    expect rest is not none
    write_file("catchup.json", "{without_sheets}}}")
    expect not output_of("evening -", input: finished_tuesday).contains("Mill Lane")
  })
}

test "a refusal spells a street that has left streets.csv as the last plan did" with scenarios {
  in_town(() => {
    _ = output_of("evening monday")
    write_file("streets.csv", streets_csv.replace("Elm St,G1,700\n", ""))
    expect refusal_of("evening snow")
      == "Elm St is still owed a garbage pickup, so it has to stay in streets.csv"
  })
}

test "a record from before spares were kept is carried on" with scenarios {
  in_town(() => {
    _ = output_of("evening monday")
    status = output_of("status")
    edit_record(`,"spares":[]`, "")
    expect output_of("status") == status
    expect output_of("evening monday").starts_with(status)
    expect output_of("evening -", input: "{tuesday}spare 9 garbage 450")
      .contains("Spare truck 9 goes to route G1: 1 pickup, 450 kg.\n")
  })
}

const twice_weekly_routes: Str = "G1,garbage,Mon Wed,,\nG2,garbage,Mon Wed,,\n"

test "an evening is refused if a priority is neither yes nor no" with scenarios {
  in_town(() => {
    write_routes(twice_weekly_routes)
    write_streets("Elm St,G1,700,no\nClinic Rd,G2,350,high\n")
    expect refusal_of("evening -", input: "date 2027-01-04\n")
      == "streets.csv, line 3: priority has to be yes, no or empty"
  })
}

test "a priority street that's blocked or doesn't fit is left out, and marked" with scenarios {
  in_town(() => {
    write_routes("G1,garbage,Mon,G2,\nG2,garbage,Tue,,\n")
    write_streets("Clinic Rd,G1,700,yes\nHill Rd,G1,70,yes\nElm St,G1,140,\nOak Ave,G2,700,\n")
    report = "date 2027-01-04\nblocked Hill Rd\ntruck 7 garbage 1000 G2\n"
    expect output_of("evening -", input: report) == """
      PLAN for Tuesday 5 January 2027
      Owed: 3 pickups, 1,040 kg. Of those, planned: 1 pickup, 160 kg.

      Street     Waste    Route  Collected   Missed   kg  Plan
      Clinic Rd  garbage  G1     2026-12-28       1  800  no room (priority)
      Hill Rd    garbage  G1     2026-12-28       1   80  blocked (priority)
      Elm St     garbage  G1     2026-12-28       1  160  added to truck 7

      TRUCK 7, garbage, route G2, Tuesday 5 January 2027
      Planned load: 860 of 1,000 kg
      Regular route: 1 street, 700 kg
      Add:
        Elm St  route G1  160 kg  missed once

      NOTICE TO RESIDENTS for Tuesday 5 January 2027

      GARBAGE
      If this is your regular day, put out your bins as usual, unless your street is below.
      We're catching up here. Put out all your bins by the morning of Tuesday 5 January 2027:
        Elm St
      We're running late here. Keep your bins in until a new notice, or your next regular day:
        Clinic Rd  Monday 11 January 2027
      We can't reach these streets. Keep your bins in until a new notice, or your next regular day:
        Hill Rd  Monday 11 January 2027

      """
  })
}

// The rows of the helpers' town, each with a mark.
fn all_marked() -> Text { streets_csv.lines()[1..].map(row => "{row},yes\n").join("") }

test "a new mark shows only once a report is entered or replaced" with scenarios {
  in_town(() => {
    _ = output_of("evening monday")
    streets = output_of("streets")
    write_streets(all_marked())
    expect refusal_of("evening monday").contains("has been entered already")
    expect output_of("streets") == streets

    _ = output_of("evening monday --replace")
    expect output_of("streets") == """
      WASTE BUILT UP by Tuesday 5 January 2027

      Street   Waste      Route  Collected   Missed   kg  Plan
      Elm St   garbage    G1     2026-12-28       1  800  added to truck 7 (priority)
      Hill Rd  garbage    G1     2026-12-28       1  400  no room (priority)
      Oak Ave  garbage    G2     2026-12-29       0  700  regular day, truck 7 (priority)
      Pine St  garbage    G2     2026-12-29       0  700  regular day, truck 7 (priority)
      Quay St  garbage    G3     2026-12-30       0  600  next due 2027-01-06 (priority)
      Elm St   recycling  R1     2027-01-04       0   20  next due 2027-01-18 (priority)

      """

    // No sheet changed, so nothing is in doubt.
    expect output_of("evening tuesday").contains("450  no truck nearby (priority)\n")
  })
}

test "a record from before marks were kept is carried on" with scenarios {
  in_town(() => {
    printed = output_of("evening monday")
    edit_record(`,"has_priority":false`, "")
    expect printed.starts_with(output_of("status"))
    expect output_of("evening monday") == printed

    write_streets(all_marked())
    expect output_of("evening tuesday").contains("450  no truck nearby (priority)\n")
  })
}

const clinic_routes: Str =
  "G1,garbage,Mon,G3,\nG2,garbage,Mon Thu,G3,\nG3,garbage,Tue,,\nR1,recycling,Mon,,\n"

test "a priority street never waits for its regular day, even if it gets no truck" with scenarios {
  in_town(() => {
    write_routes(clinic_routes)
    write_file(
      "streets.csv",
      """
        street,Priority,route,kg_per_week
        Elm St,No,G1,700
        Mill Lane,,G2,700
        Clinic Rd, YES ,G2,980
        Care Home Way,yes,G2,420
        Oak Ave,Yes,G3,700
        """,
    )
    report = "date 2027-01-04\ntruck 7 garbage 1500 G3\n"
    expect output_of("evening - --wait-days 14", input: report) == """
      PLAN for Tuesday 5 January 2027
      Owed: 4 pickups, 2,300 kg. Of those, planned: 1 pickup, 700 kg.

      Street         Waste    Route  Collected   Missed   kg  Plan
      Elm St         garbage  G1     2026-12-28       1  800  can wait for 2027-01-11
      Mill Lane      garbage  G2     2026-12-31       1  500  can wait for 2027-01-07
      Clinic Rd      garbage  G2     2026-12-31       1  700  added to truck 7 (priority)
      Care Home Way  garbage  G2     2026-12-31       1  300  no room (priority)

      TRUCK 7, garbage, route G3, Tuesday 5 January 2027
      Planned load: 1,400 of 1,500 kg
      Regular route: 1 street, 700 kg
      Add:
        Clinic Rd  route G2  700 kg  missed once

      NOTICE TO RESIDENTS for Tuesday 5 January 2027

      GARBAGE
      If this is your regular day, put out your bins as usual, unless your street is below.
      We're catching up here. Put out all your bins by the morning of Tuesday 5 January 2027:
        Clinic Rd
      Keep your bins in until your regular day:
        Elm St     Monday 11 January 2027
        Mill Lane  Thursday 7 January 2027
      We're running late here. Keep your bins in until a new notice, or your next regular day:
        Care Home Way  Thursday 7 January 2027

      """
  })
}

test "a priority street draws a spare, and moving the mark doesn't change that plan"
    with scenarios {
  in_town(() => {
    write_routes(twice_weekly_routes)
    write_streets("Elm St,G1,700,\nClinic Rd,G2,350,yes\nMill Lane,G2,280,\n")
    status = """
      PLAN for Tuesday 5 January 2027
      Owed: 3 pickups, 1,140 kg. Of those, planned: 1 pickup, 300 kg.
      Spare truck 9 goes to route G2: 1 pickup, 300 kg.

      Street     Waste    Route  Collected   Missed   kg  Plan
      Elm St     garbage  G1     2026-12-30       1  600  can wait for 2027-01-06
      Clinic Rd  garbage  G2     2026-12-30       1  300  added to truck 9 (priority)
      Mill Lane  garbage  G2     2026-12-30       1  240  can wait for 2027-01-06

      """
    expect output_of("evening -", input: "date 2027-01-04\nspare 9 garbage 2000\n") == status + """

      TRUCK 9, garbage, route G2, Tuesday 5 January 2027
      Planned load: 300 of 2,000 kg
      Regular route: nothing to collect
      Add:
        Clinic Rd  route G2  300 kg  missed once

      NOTICE TO RESIDENTS for Tuesday 5 January 2027

      GARBAGE
      We're catching up here. Put out all your bins by the morning of Tuesday 5 January 2027:
        Clinic Rd
      Keep your bins in until your regular day:
        Elm St     Wednesday 6 January 2027
        Mill Lane  Wednesday 6 January 2027

      """

    write_streets("Elm St,G1,700,yes\nClinic Rd,G2,350,\nMill Lane,G2,280,\n")
    expect output_of("status") == status
  })
}

test "a priority street jumps the queue for catch-up, for the marked kind of waste" with scenarios {
  in_town(() => {
    write_routes(clinic_routes)
    write_streets("""
      Elm St,G1,700,
      Mill Lane,G2,700,
      Clinic Rd,G2,980,yes
      Oak Ave,G3,700,
      Clinic Rd,R1,140,
      """)
    report = "date 2027-01-04\ntruck 7 garbage 1550 G3\n"
    expect output_of("evening -", input: report) == """
      PLAN for Tuesday 5 January 2027
      Owed: 4 pickups, 2,160 kg. Of those, planned: 1 pickup, 700 kg.

      Street     Waste      Route  Collected   Missed   kg  Plan
      Elm St     garbage    G1     2026-12-28       1  800  no room
      Mill Lane  garbage    G2     2026-12-31       1  500  no room
      Clinic Rd  garbage    G2     2026-12-31       1  700  added to truck 7 (priority)
      Clinic Rd  recycling  R1     2026-12-28       1  160  no truck nearby

      TRUCK 7, garbage, route G3, Tuesday 5 January 2027
      Planned load: 1,400 of 1,550 kg
      Regular route: 1 street, 700 kg
      Add:
        Clinic Rd  route G2  700 kg  missed once

      NOTICE TO RESIDENTS for Tuesday 5 January 2027

      GARBAGE
      If this is your regular day, put out your bins as usual, unless your street is below.
      We're catching up here. Put out all your bins by the morning of Tuesday 5 January 2027:
        Clinic Rd
      We're running late here. Keep your bins in until a new notice, or your next regular day:
        Elm St     Monday 11 January 2027
        Mill Lane  Thursday 7 January 2027

      RECYCLING
      We're running late here. Keep your bins in until a new notice, or your next regular day:
        Clinic Rd  Monday 11 January 2027

      """
    expect output_of("streets") == """
      WASTE BUILT UP by Tuesday 5 January 2027

      Street     Waste      Route  Collected   Missed   kg  Plan
      Elm St     garbage    G1     2026-12-28       1  800  no room
      Mill Lane  garbage    G2     2026-12-31       1  500  no room
      Clinic Rd  garbage    G2     2026-12-31       1  700  added to truck 7 (priority)
      Oak Ave    garbage    G3     2026-12-29       0  700  regular day, truck 7
      Clinic Rd  recycling  R1     2026-12-28       1  160  no truck nearby

      """
  })
}

test "a mark gets room on the regular day, but earns no pickup on another" with scenarios {
  in_town(() => {
    write_routes("G1,garbage,Tue,,\nG2,garbage,Fri,G1,\n")
    write_streets("Elm St,G1,600,\nMill Lane,G1,300,\nClinic Rd,G1,500,yes\nSchool Rd,G2,70,yes\n")
    report = "date 2027-01-04\ntruck 7 garbage 1000 G1\n"
    expect output_of("evening -", input: report) == """
      PLAN for Tuesday 5 January 2027
      Owed: 0 pickups, 0 kg. Of those, planned: 0 pickups, 0 kg.

      Street  Waste    Route  Collected   Missed   kg  Plan
      Elm St  garbage  G1     2026-12-29       0  600  no room

      TRUCK 7, garbage, route G1, Tuesday 5 January 2027
      Planned load: 800 of 1,000 kg
      Regular route: 2 streets, 800 kg
      Leave out:
        Elm St  no room

      NOTICE TO RESIDENTS for Tuesday 5 January 2027

      GARBAGE
      If this is your regular day, put out your bins as usual, unless your street is below.
      We're running late here. Keep your bins in until a new notice, or your next regular day:
        Elm St  Tuesday 12 January 2027

      """
  })
}

test "a street missed twice still goes before a priority street missed once" with scenarios {
  in_town(() => {
    write_routes("G1,garbage,Mon Tue,G2,\nG2,garbage,Mon,,\n")
    write_streets("Clinic Rd,G2,700,yes\nElm St,G1,700,\n")
    report = "date 2027-01-04\nnext 2027-01-06\ntruck 7 garbage 900 G2\n"
    expect output_of("evening -", input: report).contains("""
      Elm St     garbage  G1     2026-12-29       2  800  added to truck 7
      Clinic Rd  garbage  G2     2026-12-28       1  900  no room (priority)
      """)
  })
}

// Monday's pickup is missed, and Hill Rd is added to Tuesday's truck.
fn with_hill_rd_on_truck(scene: fn()) {
  in_town(() => {
    write_streets("Hill Rd,G1,700,\n")
    _ = output_of("evening -", input: "date 2027-01-04\ntruck 7 garbage 2000 G2\n")
    scene()
  })
}

const hill_rd_has_to_stay: Str =
  "Hill Rd is still owed a garbage pickup, so it has to stay in streets.csv"

test "an owed street can't be renamed, even if its truck is done" with scenarios {
  with_hill_rd_on_truck(() => {
    write_streets("Hill Road,G1,700,\n")
    line = each("blocked Hill Road", "")
    expect refusal_of("evening -", input: "date 2027-01-05\ndone truck 7\n{line}\n")
      == hill_rd_has_to_stay
  })
}

test "nor can it be renamed on its regular day, and then reported as missed" with scenarios {
  in_town(() => {
    write_streets("Hill Rd,G1,700,\n")
    _ = output_of("evening -", input: "date 2027-01-04\nnext 2027-01-11\ntruck 7 garbage 2000 G1\n")
    write_streets("Hill Road,G1,700,\n")
    expect refusal_of(
      "evening -",
      input: "date 2027-01-11\ndone truck 7\nmissed garbage Hill Road\n",
    ) == hill_rd_has_to_stay
  })
}

test "nor can a correction split it under two new names" with scenarios {
  with_hill_rd_on_truck(() => {
    expect output_of("evening -", input: "date 2027-01-05\ndone truck 7\nblocked Hill Rd\n") == """
      PLAN for Wednesday 6 January 2027
      Owed: 1 pickup, 900 kg. Of those, planned: 0 pickups, 0 kg.

      Street   Waste    Route  Collected   Missed   kg  Plan
      Hill Rd  garbage  G1     2026-12-28       2  900  blocked

      No trucks go out on Wednesday 6 January 2027.

      NOTICE TO RESIDENTS for Wednesday 6 January 2027

      GARBAGE
      We can't reach these streets. Keep your bins in until a new notice, or your next regular day:
        Hill Rd  Monday 11 January 2027

      """
    write_streets("Hill Rd upper,G1,350,\nHill Rd lower,G1,350,\n")
    report = "date 2027-01-05\ndone truck 7\nblocked Hill Rd upper\n"
    expect refusal_of("evening - --replace", input: report) == hill_rd_has_to_stay
  })
}

test "a street that has been caught up can be renamed from the next evening on" with scenarios {
  with_hill_rd_on_truck(() => {
    report = "date 2027-01-05\ndone truck 7\n"
    _ = output_of("evening -", input: report)
    write_streets("Hill Road,G1,700,\n")
    expect refusal_of("evening - --replace", input: report) == hill_rd_has_to_stay
    expect output_of("evening -", input: "date 2027-01-06\n").contains("Owed: 0 pickups")
  })
}

test "a street that's split into sections is owed in all of them" with scenarios {
  in_town(() => {
    write_streets("Long Rd,G1,1400,\n")
    expect output_of("evening -", input: "date 2027-01-04\ntruck 7 garbage 1000 G2\n")
      .contains("too heavy")
    write_streets("Long Rd,G1,700,\nLong Rd north,G1,700,\n")
    expect output_of("evening -", input: "date 2027-01-05\n").contains("""
      Long Rd        garbage  G1     2026-12-28       1  900  no truck nearby
      Long Rd north  garbage  G1     2026-12-28       1  900  no truck nearby
      """)
  })
}

test "a section has all the street's misses, but other new rows have none" with scenarios {
  in_town(() => {
    write_streets("Long Rd,G1,1400,\n")
    _ = output_of("evening -", input: "date 2027-01-04\nnext 2027-01-11\n")
    _ = output_of("evening -", input: "date 2027-01-11\ntruck 7 garbage 2000 G2\n")
    write_streets(
      "Long Rd,G1,700,\nLong Rd north,G1,700,\nLong Rdway,G1,70,\nLong Rd north,R1,140,\n"
    )
    report = "date 2027-01-12\ndone truck 7\ntruck 7 garbage 1700 G1\ntruck 8 garbage 1700 G2\n"
    expect output_of("evening -", input: report) == """
      PLAN for Wednesday 13 January 2027
      Owed: 2 pickups, 3,200 kg. Of those, planned: 2 pickups, 3,200 kg.

      Street         Waste    Route  Collected   Missed     kg  Plan
      Long Rd        garbage  G1     2026-12-28       2  1,600  added to truck 7
      Long Rd north  garbage  G1     2026-12-28       2  1,600  added to truck 8

      TRUCK 7, garbage, route G1, Wednesday 13 January 2027
      Planned load: 1,600 of 1,700 kg
      Regular route: nothing to collect
      Add:
        Long Rd  route G1  1,600 kg  missed twice

      TRUCK 8, garbage, route G2, Wednesday 13 January 2027
      Planned load: 1,600 of 1,700 kg
      Regular route: nothing to collect
      Add:
        Long Rd north  route G1  1,600 kg  missed twice

      NOTICE TO RESIDENTS for Wednesday 13 January 2027

      GARBAGE
      We're catching up here. Put out all your bins by the morning of Wednesday 13 January 2027:
        Long Rd
        Long Rd north

      RECYCLING
      There's no pickup on this day.

      """
  })
}

test "a priority street that was caught up keeps its next regular pickup" with scenarios {
  in_town(() => {
    write_streets("Elm St,G1,700,\nClinic Rd,G1,700,yes\n")
    report = "date 2027-01-04\ndone garbage Clinic Rd\nnext 2027-01-11\ntruck 7 garbage 1500 G1\n"
    expect output_of("evening -", input: report) == """
      PLAN for Monday 11 January 2027
      Owed: 1 pickup, 1,400 kg. Of those, planned: 0 pickups, 0 kg.

      Street  Waste    Route  Collected   Missed     kg  Plan
      Elm St  garbage  G1     2026-12-28       1  1,400  no room

      TRUCK 7, garbage, route G1, Monday 11 January 2027
      Planned load: 700 of 1,500 kg
      Regular route: 1 street, 700 kg
      Leave out:
        Elm St  no room

      NOTICE TO RESIDENTS for Monday 11 January 2027

      GARBAGE
      If this is your regular day, put out your bins as usual, unless your street is below.
      We're running late here. Keep your bins in until a new notice, or your next regular day:
        Elm St  Monday 18 January 2027

      """
  })
}

test "a priority street that's merely due goes between those missed twice and once" with scenarios {
  in_town(() => {
    write_streets(
      "Elm St,G1,700,\nClinic Rd,G2,700,yes\nCare Home Way,G2,700,yes\nHill Rd,G1,350,\n"
    )
    _ = output_of("evening -", input: "date 2027-01-04\ndone garbage Elm St\n")
    _ = output_of("evening -", input: "date 2027-01-05\ndone route G2\nnext 2027-01-11\n")
    expect output_of("evening -", input: "date 2027-01-11\ntruck 7 garbage 1550 G1\n") == """
      PLAN for Tuesday 12 January 2027
      Owed: 2 pickups, 1,550 kg. Of those, planned: 1 pickup, 750 kg.

      Street         Waste    Route  Collected   Missed   kg  Plan
      Hill Rd        garbage  G1     2026-12-28       2  750  added to truck 7
      Elm St         garbage  G1     2027-01-04       1  800  no room
      Clinic Rd      garbage  G2     2027-01-05       0  700  added to truck 7 (priority)
      Care Home Way  garbage  G2     2027-01-05       0  700  no room (priority)

      TRUCK 7, garbage, route G1, Tuesday 12 January 2027
      Planned load: 1,450 of 1,550 kg
      Regular route: nothing to collect
      Add:
        Clinic Rd  route G2  700 kg  due today
        Hill Rd    route G1  750 kg  missed twice

      NOTICE TO RESIDENTS for Tuesday 12 January 2027

      GARBAGE
      If this is your regular day, put out your bins as usual, unless your street is below.
      We're catching up here. Put out all your bins by the morning of Tuesday 12 January 2027:
        Hill Rd
      We're running late here. Keep your bins in until a new notice, or your next regular day:
        Care Home Way  Tuesday 19 January 2027
        Elm St         Monday 18 January 2027

      """
  })
}

test "a zero-width space doesn't hide a row from blocked, or lose its saved misses" with scenarios {
  in_town(() => {
    write_streets("Hill Rd\u{200b},G1,700,\nHill Rd,R1,140,\n")
    _ = output_of("evening -", input: "date 2027-01-04\ndone route R1\ntruck 7 garbage 2000 G2\n")

    // An earlier version kept the character in the record's keys.
    key_end = `","waste":"garbage`
    edit_record("rd{key_end}", "rd{each("", "\u{200b}")}{key_end}")

    report = "date 2027-01-05\ndone truck 7\nblocked Hill Rd\ntruck 7 garbage 2000 G1\n"
    expect output_of("evening -", input: report) == """
      PLAN for Wednesday 6 January 2027
      Owed: 1 pickup, 900 kg. Of those, planned: 0 pickups, 0 kg.

      Street   Waste    Route  Collected   Missed   kg  Plan
      Hill Rd\u{200b}  garbage  G1     2026-12-28       2  900  blocked

      TRUCK 7, garbage, route G1, Wednesday 6 January 2027
      Planned load: 0 of 2,000 kg
      Regular route: nothing to collect

      NOTICE TO RESIDENTS for Wednesday 6 January 2027

      GARBAGE
      We can't reach these streets. Keep your bins in until a new notice, or your next regular day:
        Hill Rd\u{200b}  Monday 11 January 2027

      RECYCLING
      There's no pickup on this day.

      """
  })
}

test "a no-break space after the priority heading doesn't drop the marks" with scenarios {
  in_town(() => {
    write_file("streets.csv", "street,route,kg_per_week,priority\u{a0}\nClinic Rd,G1,700,yes\n")
    report = "date 2027-01-04\ntruck 7 garbage 2000 G2\n"
    expect output_of("evening - --wait-days 14", input: report) == """
      PLAN for Tuesday 5 January 2027
      Owed: 1 pickup, 800 kg. Of those, planned: 1 pickup, 800 kg.

      Street     Waste    Route  Collected   Missed   kg  Plan
      Clinic Rd  garbage  G1     2026-12-28       1  800  added to truck 7 (priority)

      TRUCK 7, garbage, route G2, Tuesday 5 January 2027
      Planned load: 800 of 2,000 kg
      Regular route: nothing to collect
      Add:
        Clinic Rd  route G1  800 kg  missed once

      NOTICE TO RESIDENTS for Tuesday 5 January 2027

      GARBAGE
      We're catching up here. Put out all your bins by the morning of Tuesday 5 January 2027:
        Clinic Rd

      """
  })
}
