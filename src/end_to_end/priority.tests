// Priority marks: how they are read, where they put a street in the queue, and how they show.
import server/scenarios { write_file }
import /src/helpers { streets_csv }
import /src/main { in_town, output_of, refusal_of, write_routes, write_streets }

const twice_weekly_routes: Str = "G1,garbage,Mon Wed,,\nG2,garbage,Mon Wed,,\n"

const clinic_routes: Str =
  "G1,garbage,Mon,G3,\nG2,garbage,Mon Thu,G3,\nG3,garbage,Tue,,\nR1,recycling,Mon,,\n"

test "an evening is refused if a priority is neither yes nor no" with scenarios {
  in_town(() => {
    write_routes(twice_weekly_routes)
    write_streets("Elm St,G1,700,no\nClinic Rd,G2,350,high\n")
    expect refusal_of("evening -", input: "date 2027-01-04\n")
      == "streets.csv, line 3: priority has to be yes, no or empty"
  })
}

test "a no-break space after the priority heading doesn't drop the marks" with scenarios {
  in_town(() => {
    write_file("streets.csv", "street,route,kg_per_week,priority\u{a0}\nClinic Rd,G1,700,yes\n")
    report = "date 2027-01-04\ntruck 7 garbage 2000 G2\n"
    expect output_of("evening - --wait-days 14", input: report) == """
      PLAN for Tuesday 5 January 2027
      Owed: 1 pickup, 800 kg. Of those, planned: 1 pickup, 800 kg.

      Street     Waste    Route  Collected   Missed   kg  Plan
      Clinic Rd  garbage  G1     2026-12-28       1  800  added to truck 7 (priority)

      TRUCK 7, garbage, route G2, Tuesday 5 January 2027
      Planned load: 800 of 2,000 kg
      Regular route: nothing to collect
      Add:
        Clinic Rd  route G1  800 kg  missed once

      NOTICE TO RESIDENTS for Tuesday 5 January 2027

      GARBAGE
      We're catching up here. Put out all your bins by the morning of Tuesday 5 January 2027:
        Clinic Rd

      """
  })
}

test "a priority street jumps the queue for catch-up, for the marked kind of waste" with scenarios {
  in_town(() => {
    write_routes(clinic_routes)
    write_streets("""
      Elm St,G1,700,
      Mill Lane,G2,700,
      Clinic Rd,G2,980,yes
      Oak Ave,G3,700,
      Clinic Rd,R1,140,
      """)
    report = "date 2027-01-04\ntruck 7 garbage 1550 G3\n"
    expect output_of("evening -", input: report) == """
      PLAN for Tuesday 5 January 2027
      Owed: 4 pickups, 2,160 kg. Of those, planned: 1 pickup, 700 kg.

      Street     Waste      Route  Collected   Missed   kg  Plan
      Elm St     garbage    G1     2026-12-28       1  800  no room
      Mill Lane  garbage    G2     2026-12-31       1  500  no room
      Clinic Rd  garbage    G2     2026-12-31       1  700  added to truck 7 (priority)
      Clinic Rd  recycling  R1     2026-12-28       1  160  no truck nearby

      TRUCK 7, garbage, route G3, Tuesday 5 January 2027
      Planned load: 1,400 of 1,550 kg
      Regular route: 1 street, 700 kg
      Add:
        Clinic Rd  route G2  700 kg  missed once

      NOTICE TO RESIDENTS for Tuesday 5 January 2027

      GARBAGE
      If this is your regular day, put out your bins as usual, unless your street is below.
      We're catching up here. Put out all your bins by the morning of Tuesday 5 January 2027:
        Clinic Rd
      We're running late here. Keep your bins in until a new notice, or your next regular day:
        Elm St     Monday 11 January 2027
        Mill Lane  Thursday 7 January 2027

      RECYCLING
      We're running late here. Keep your bins in until a new notice, or your next regular day:
        Clinic Rd  Monday 11 January 2027

      """
    expect output_of("streets") == """
      WASTE BUILT UP by Tuesday 5 January 2027

      Street     Waste      Route  Collected   Missed   kg  Plan
      Elm St     garbage    G1     2026-12-28       1  800  no room
      Mill Lane  garbage    G2     2026-12-31       1  500  no room
      Clinic Rd  garbage    G2     2026-12-31       1  700  added to truck 7 (priority)
      Oak Ave    garbage    G3     2026-12-29       0  700  regular day, truck 7
      Clinic Rd  recycling  R1     2026-12-28       1  160  no truck nearby

      """
  })
}

test "a street missed twice still goes before a priority street missed once" with scenarios {
  in_town(() => {
    write_routes("G1,garbage,Mon Tue,G2,\nG2,garbage,Mon,,\n")
    write_streets("Clinic Rd,G2,700,yes\nElm St,G1,700,\n")
    report = "date 2027-01-04\nnext 2027-01-06\ntruck 7 garbage 900 G2\n"
    expect output_of("evening -", input: report).contains("""
      Elm St     garbage  G1     2026-12-29       2  800  added to truck 7
      Clinic Rd  garbage  G2     2026-12-28       1  900  no room (priority)
      """)
  })
}

test "a priority street that's merely due goes between those missed twice and once" with scenarios {
  in_town(() => {
    write_streets(
      "Elm St,G1,700,\nClinic Rd,G2,700,yes\nCare Home Way,G2,700,yes\nHill Rd,G1,350,\n"
    )
    _ = output_of("evening -", input: "date 2027-01-04\ndone garbage Elm St\n")
    _ = output_of("evening -", input: "date 2027-01-05\ndone route G2\nnext 2027-01-11\n")
    expect output_of("evening -", input: "date 2027-01-11\ntruck 7 garbage 1550 G1\n") == """
      PLAN for Tuesday 12 January 2027
      Owed: 2 pickups, 1,550 kg. Of those, planned: 1 pickup, 750 kg.

      Street         Waste    Route  Collected   Missed   kg  Plan
      Hill Rd        garbage  G1     2026-12-28       2  750  added to truck 7
      Elm St         garbage  G1     2027-01-04       1  800  no room
      Clinic Rd      garbage  G2     2027-01-05       0  700  added to truck 7 (priority)
      Care Home Way  garbage  G2     2027-01-05       0  700  no room (priority)

      TRUCK 7, garbage, route G1, Tuesday 12 January 2027
      Planned load: 1,450 of 1,550 kg
      Regular route: nothing to collect
      Add:
        Clinic Rd  route G2  700 kg  due today
        Hill Rd    route G1  750 kg  missed twice

      NOTICE TO RESIDENTS for Tuesday 12 January 2027

      GARBAGE
      If this is your regular day, put out your bins as usual, unless your street is below.
      We're catching up here. Put out all your bins by the morning of Tuesday 12 January 2027:
        Hill Rd
      We're running late here. Keep your bins in until a new notice, or your next regular day:
        Care Home Way  Tuesday 19 January 2027
        Elm St         Monday 18 January 2027

      """
  })
}

test "a mark gets room on the regular day, but earns no pickup on another" with scenarios {
  in_town(() => {
    write_routes("G1,garbage,Tue,,\nG2,garbage,Fri,G1,\n")
    write_streets("Elm St,G1,600,\nMill Lane,G1,300,\nClinic Rd,G1,500,yes\nSchool Rd,G2,70,yes\n")
    report = "date 2027-01-04\ntruck 7 garbage 1000 G1\n"
    expect output_of("evening -", input: report) == """
      PLAN for Tuesday 5 January 2027
      Owed: 0 pickups, 0 kg. Of those, planned: 0 pickups, 0 kg.

      Street  Waste    Route  Collected   Missed   kg  Plan
      Elm St  garbage  G1     2026-12-29       0  600  no room

      TRUCK 7, garbage, route G1, Tuesday 5 January 2027
      Planned load: 800 of 1,000 kg
      Regular route: 2 streets, 800 kg
      Leave out:
        Elm St  no room

      NOTICE TO RESIDENTS for Tuesday 5 January 2027

      GARBAGE
      If this is your regular day, put out your bins as usual, unless your street is below.
      We're running late here. Keep your bins in until a new notice, or your next regular day:
        Elm St  Tuesday 12 January 2027

      """
  })
}

test "a priority street that was caught up keeps its next regular pickup" with scenarios {
  in_town(() => {
    write_streets("Elm St,G1,700,\nClinic Rd,G1,700,yes\n")
    report = "date 2027-01-04\ndone garbage Clinic Rd\nnext 2027-01-11\ntruck 7 garbage 1500 G1\n"
    expect output_of("evening -", input: report) == """
      PLAN for Monday 11 January 2027
      Owed: 1 pickup, 1,400 kg. Of those, planned: 0 pickups, 0 kg.

      Street  Waste    Route  Collected   Missed     kg  Plan
      Elm St  garbage  G1     2026-12-28       1  1,400  no room

      TRUCK 7, garbage, route G1, Monday 11 January 2027
      Planned load: 700 of 1,500 kg
      Regular route: 1 street, 700 kg
      Leave out:
        Elm St  no room

      NOTICE TO RESIDENTS for Monday 11 January 2027

      GARBAGE
      If this is your regular day, put out your bins as usual, unless your street is below.
      We're running late here. Keep your bins in until a new notice, or your next regular day:
        Elm St  Monday 18 January 2027

      """
  })
}

test "a priority street never waits for its regular day, even if it gets no truck" with scenarios {
  in_town(() => {
    write_routes(clinic_routes)
    write_file(
      "streets.csv",
      """
        street,Priority,route,kg_per_week
        Elm St,No,G1,700
        Mill Lane,,G2,700
        Clinic Rd, YES ,G2,980
        Care Home Way,yes,G2,420
        Oak Ave,Yes,G3,700
        """,
    )
    report = "date 2027-01-04\ntruck 7 garbage 1500 G3\n"
    expect output_of("evening - --wait-days 14", input: report) == """
      PLAN for Tuesday 5 January 2027
      Owed: 4 pickups, 2,300 kg. Of those, planned: 1 pickup, 700 kg.

      Street         Waste    Route  Collected   Missed   kg  Plan
      Elm St         garbage  G1     2026-12-28       1  800  can wait for 2027-01-11
      Mill Lane      garbage  G2     2026-12-31       1  500  can wait for 2027-01-07
      Clinic Rd      garbage  G2     2026-12-31       1  700  added to truck 7 (priority)
      Care Home Way  garbage  G2     2026-12-31       1  300  no room (priority)

      TRUCK 7, garbage, route G3, Tuesday 5 January 2027
      Planned load: 1,400 of 1,500 kg
      Regular route: 1 street, 700 kg
      Add:
        Clinic Rd  route G2  700 kg  missed once

      NOTICE TO RESIDENTS for Tuesday 5 January 2027

      GARBAGE
      If this is your regular day, put out your bins as usual, unless your street is below.
      We're catching up here. Put out all your bins by the morning of Tuesday 5 January 2027:
        Clinic Rd
      Keep your bins in until your regular day:
        Elm St     Monday 11 January 2027
        Mill Lane  Thursday 7 January 2027
      We're running late here. Keep your bins in until a new notice, or your next regular day:
        Care Home Way  Thursday 7 January 2027

      """
  })
}

test "a priority street that's blocked or doesn't fit is left out, and marked" with scenarios {
  in_town(() => {
    write_routes("G1,garbage,Mon,G2,\nG2,garbage,Tue,,\n")
    write_streets("Clinic Rd,G1,700,yes\nHill Rd,G1,70,yes\nElm St,G1,140,\nOak Ave,G2,700,\n")
    report = "date 2027-01-04\nblocked Hill Rd\ntruck 7 garbage 1000 G2\n"
    expect output_of("evening -", input: report) == """
      PLAN for Tuesday 5 January 2027
      Owed: 3 pickups, 1,040 kg. Of those, planned: 1 pickup, 160 kg.

      Street     Waste    Route  Collected   Missed   kg  Plan
      Clinic Rd  garbage  G1     2026-12-28       1  800  no room (priority)
      Hill Rd    garbage  G1     2026-12-28       1   80  blocked (priority)
      Elm St     garbage  G1     2026-12-28       1  160  added to truck 7

      TRUCK 7, garbage, route G2, Tuesday 5 January 2027
      Planned load: 860 of 1,000 kg
      Regular route: 1 street, 700 kg
      Add:
        Elm St  route G1  160 kg  missed once

      NOTICE TO RESIDENTS for Tuesday 5 January 2027

      GARBAGE
      If this is your regular day, put out your bins as usual, unless your street is below.
      We're catching up here. Put out all your bins by the morning of Tuesday 5 January 2027:
        Elm St
      We're running late here. Keep your bins in until a new notice, or your next regular day:
        Clinic Rd  Monday 11 January 2027
      We can't reach these streets. Keep your bins in until a new notice, or your next regular day:
        Hill Rd  Monday 11 January 2027

      """
  })
}

test "a priority street draws a spare, and moving the mark doesn't change that plan"
    with scenarios {
  in_town(() => {
    write_routes(twice_weekly_routes)
    write_streets("Elm St,G1,700,\nClinic Rd,G2,350,yes\nMill Lane,G2,280,\n")
    status = """
      PLAN for Tuesday 5 January 2027
      Owed: 3 pickups, 1,140 kg. Of those, planned: 1 pickup, 300 kg.
      Spare truck 9 goes to route G2: 1 pickup, 300 kg.

      Street     Waste    Route  Collected   Missed   kg  Plan
      Elm St     garbage  G1     2026-12-30       1  600  can wait for 2027-01-06
      Clinic Rd  garbage  G2     2026-12-30       1  300  added to truck 9 (priority)
      Mill Lane  garbage  G2     2026-12-30       1  240  can wait for 2027-01-06

      """
    expect output_of("evening -", input: "date 2027-01-04\nspare 9 garbage 2000\n") == status + """

      TRUCK 9, garbage, route G2, Tuesday 5 January 2027
      Planned load: 300 of 2,000 kg
      Regular route: nothing to collect
      Add:
        Clinic Rd  route G2  300 kg  missed once

      NOTICE TO RESIDENTS for Tuesday 5 January 2027

      GARBAGE
      We're catching up here. Put out all your bins by the morning of Tuesday 5 January 2027:
        Clinic Rd
      Keep your bins in until your regular day:
        Elm St     Wednesday 6 January 2027
        Mill Lane  Wednesday 6 January 2027

      """

    write_streets("Elm St,G1,700,yes\nClinic Rd,G2,350,\nMill Lane,G2,280,\n")
    expect output_of("status") == status
  })
}

// The rows of the helpers' town, each with a mark.
pub fn all_marked() -> Text { streets_csv.lines()[1..].map(row => "{row},yes\n").join("") }

test "a new mark shows only once a report is entered or replaced" with scenarios {
  in_town(() => {
    _ = output_of("evening monday")
    streets = output_of("streets")
    write_streets(all_marked())
    expect refusal_of("evening monday").contains("has been entered already")
    expect output_of("streets") == streets

    _ = output_of("evening monday --replace")
    expect output_of("streets") == """
      WASTE BUILT UP by Tuesday 5 January 2027

      Street   Waste      Route  Collected   Missed   kg  Plan
      Elm St   garbage    G1     2026-12-28       1  800  added to truck 7 (priority)
      Hill Rd  garbage    G1     2026-12-28       1  400  no room (priority)
      Oak Ave  garbage    G2     2026-12-29       0  700  regular day, truck 7 (priority)
      Pine St  garbage    G2     2026-12-29       0  700  regular day, truck 7 (priority)
      Quay St  garbage    G3     2026-12-30       0  600  next due 2027-01-06 (priority)
      Elm St   recycling  R1     2027-01-04       0   20  next due 2027-01-18 (priority)

      """

    // No sheet changed, so nothing is in doubt.
    expect output_of("evening tuesday").contains("450  no truck nearby (priority)\n")
  })
}
