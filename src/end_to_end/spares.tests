// Spare trucks, from their report lines to the papers.
import server/scenarios
import /src/main { in_town, output_of, refusal_of, write_routes, write_streets }

// G1 is near G2, and G3 stands alone.
const harbor_routes: Str = """
  G1,garbage,Mon,G2,
  G2,garbage,Tue,,
  G3,garbage,Mon,,
  R1,recycling,Mon,,
  """

const harbor_streets: Str = """
  Elm St,G1,700
  Mill Lane,G1,560
  Oak Ave,G2,700
  Quay St,G3,350
  Dock Rd,G3,280
  Net Lane,G3,210
  Elm St,R1,140
  """

fn in_harbor_town(scene: fn()) {
  in_town(() => {
    write_routes(harbor_routes)
    write_streets(harbor_streets)
    scene()
  })
}

const two_spares: Str = """
  date 2027-01-04
  done route R1
  spare 9 garbage 1500
  spare 12 recycling 800
  truck 7 garbage 800 G2

  """

test "the status says where each spare goes" with scenarios {
  in_harbor_town(() => {
    expect output_of("evening -", input: two_spares) == """
      PLAN for Tuesday 5 January 2027
      Owed: 5 pickups, 2,400 kg. Of those, planned: 3 pickups, 960 kg.
      Spare truck 9 goes to route G3: 3 pickups, 960 kg.
      Spare truck 12 stays in.

      Street     Waste    Route  Collected   Missed   kg  Plan
      Elm St     garbage  G1     2026-12-28       1  800  no room
      Mill Lane  garbage  G1     2026-12-28       1  640  no room
      Quay St    garbage  G3     2026-12-28       1  400  added to truck 9
      Dock Rd    garbage  G3     2026-12-28       1  320  added to truck 9
      Net Lane   garbage  G3     2026-12-28       1  240  added to truck 9

      TRUCK 7, garbage, route G2, Tuesday 5 January 2027
      Planned load: 700 of 800 kg
      Regular route: 1 street, 700 kg

      TRUCK 9, garbage, route G3, Tuesday 5 January 2027
      Planned load: 960 of 1,500 kg
      Regular route: nothing to collect
      Add:
        Quay St   route G3  400 kg  missed once
        Dock Rd   route G3  320 kg  missed once
        Net Lane  route G3  240 kg  missed once

      NOTICE TO RESIDENTS for Tuesday 5 January 2027

      GARBAGE
      If this is your regular day, put out your bins as usual, unless your street is below.
      We're catching up here. Put out all your bins by the morning of Tuesday 5 January 2027:
        Dock Rd
        Net Lane
        Quay St
      We're running late here. Keep your bins in until a new notice, or your next regular day:
        Elm St     Monday 11 January 2027
        Mill Lane  Monday 11 January 2027

      RECYCLING
      There's no pickup on this day.

      """
  })
}

test "spares are placed in turn, and an edit to the city doesn't move them" with scenarios {
  in_harbor_town(() => {
    report = """
      date 2027-01-04
      done route R1
      Spare A Garbage 800 g2 g1
      spare B garbage 500 G1
      spare C garbage 650
      spare D garbage 650
      truck 7 garbage 800 G2
      """
    status = """
      PLAN for Tuesday 5 January 2027
      Owed: 5 pickups, 2,400 kg. Of those, planned: 4 pickups, 2,080 kg.
      Spare truck A goes to route G1: 1 pickup, 800 kg.
      Spare truck B stays in.
      Spare truck C goes to route G3: 2 pickups, 640 kg.
      Spare truck D goes to route G1: 1 pickup, 640 kg.

      Street     Waste    Route  Collected   Missed   kg  Plan
      Elm St     garbage  G1     2026-12-28       1  800  added to truck A
      Mill Lane  garbage  G1     2026-12-28       1  640  added to truck D
      Quay St    garbage  G3     2026-12-28       1  400  added to truck C
      Dock Rd    garbage  G3     2026-12-28       1  320  no room
      Net Lane   garbage  G3     2026-12-28       1  240  added to truck C

      """
    expect output_of("evening -", input: report) == status + """

      TRUCK 7, garbage, route G2, Tuesday 5 January 2027
      Planned load: 700 of 800 kg
      Regular route: 1 street, 700 kg

      TRUCK A, garbage, route G1, Tuesday 5 January 2027
      Planned load: 800 of 800 kg
      Regular route: nothing to collect
      Add:
        Elm St  route G1  800 kg  missed once

      TRUCK C, garbage, route G3, Tuesday 5 January 2027
      Planned load: 640 of 650 kg
      Regular route: nothing to collect
      Add:
        Quay St   route G3  400 kg  missed once
        Net Lane  route G3  240 kg  missed once

      TRUCK D, garbage, route G1, Tuesday 5 January 2027
      Planned load: 640 of 650 kg
      Regular route: nothing to collect
      Add:
        Mill Lane  route G1  640 kg  missed once

      NOTICE TO RESIDENTS for Tuesday 5 January 2027

      GARBAGE
      If this is your regular day, put out your bins as usual, unless your street is below.
      We're catching up here. Put out all your bins by the morning of Tuesday 5 January 2027:
        Elm St
        Mill Lane
        Net Lane
        Quay St
      We're running late here. Keep your bins in until a new notice, or your next regular day:
        Dock Rd  Monday 11 January 2027

      RECYCLING
      There's no pickup on this day.

      """

    write_routes(harbor_routes.replace("G3,garbage,Mon,", "G3,garbage,Mon,G1"))
    expect output_of("status") == status
  })
}

test "a spare takes a regular route that has no truck, but none of another kind" with scenarios {
  in_harbor_town(() => {
    report = """
      date 2027-01-04
      done route G1
      done route G3
      done route R1
      spare 9 garbage 1500
      spare 10 garbage 1500
      """
    expect output_of("evening -", input: report) == """
      PLAN for Tuesday 5 January 2027
      Owed: 0 pickups, 0 kg. Of those, planned: 0 pickups, 0 kg.
      Spare truck 9 goes to route G2: 1 pickup, 700 kg.
      Spare truck 10 stays in.

      TRUCK 9, garbage, route G2, Tuesday 5 January 2027
      Planned load: 700 of 1,500 kg
      Regular route: 1 street, 700 kg

      NOTICE TO RESIDENTS for Tuesday 5 January 2027

      GARBAGE
      If this is your regular day, put out your bins as usual.

      RECYCLING
      There's no pickup on this day.

      """
    next_report = "date 2027-01-05\ndone truck 9\nspare 9 garbage 1500 G1 R1\n"
    expect refusal_of("evening -", input: next_report)
      == "the report, line 3: a garbage truck can't work on route R1"
  })
}

test "a spare's figures are those of the final plan" with scenarios {
  in_harbor_town(() => {
    // Truck a is placed for Oak Ave, but that's truck b's own street, and b adds Mill Lane too.
    write_streets("Mill Lane,G1,700\nOak Ave,G2,700\n")
    report = "date 2027-01-04\nspare a garbage 700 G1\nspare b garbage 1500 G2"
    expect output_of("evening -", input: report).contains("""
      Spare truck a goes to route G1: 0 pickups, 0 kg.
      Spare truck b goes to route G2: 2 pickups, 1,500 kg.
      """)
  })
}

test "a spare's plans are compared by their misses, whatever order the marks give" with scenarios {
  in_town(() => {
    write_routes("G1,garbage,Mon,,\nG2,garbage,Mon,G3,\nG3,garbage,Tue,,\n")
    write_streets("Elm St,G1,700,\nHill Rd,G2,70,\nClinic Rd,G3,70,yes\n")
    expect output_of("evening -", input: "date 2027-01-04\nspare 9 garbage 900\n")
      .contains("Spare truck 9 goes to route G2: 2 pickups, 150 kg.\n")
  })
}

test "spares are reported like other trucks, and a correction places them afresh" with scenarios {
  in_harbor_town(() => {
    _ = output_of("evening -", input: two_spares)
    report = """
      date 2027-01-05
      done truck 7
      done truck 9
      done truck 12
      missed garbage Net Lane
      spare 9 garbage 1700

      """
    expect output_of("evening -", input: report) == """
      PLAN for Wednesday 6 January 2027
      Owed: 3 pickups, 1,890 kg. Of those, planned: 1 pickup, 270 kg.
      Spare truck 9 goes to route G3: 1 pickup, 270 kg.

      Street     Waste    Route  Collected   Missed   kg  Plan
      Net Lane   garbage  G3     2026-12-28       2  270  added to truck 9
      Elm St     garbage  G1     2026-12-28       1  900  no truck nearby
      Mill Lane  garbage  G1     2026-12-28       1  720  no truck nearby

      TRUCK 9, garbage, route G3, Wednesday 6 January 2027
      Planned load: 270 of 1,700 kg
      Regular route: nothing to collect
      Add:
        Net Lane  route G3  270 kg  missed twice

      NOTICE TO RESIDENTS for Wednesday 6 January 2027

      GARBAGE
      We're catching up here. Put out all your bins by the morning of Wednesday 6 January 2027:
        Net Lane
      We're running late here. Keep your bins in until a new notice, or your next regular day:
        Elm St     Monday 11 January 2027
        Mill Lane  Monday 11 January 2027

      RECYCLING
      There's no pickup on this day.

      """
    expect output_of("evening - --replace", input: "{report}blocked Net Lane") == """
      PLAN for Wednesday 6 January 2027
      Owed: 3 pickups, 1,890 kg. Of those, planned: 2 pickups, 1,620 kg.
      Spare truck 9 goes to route G1: 2 pickups, 1,620 kg.

      Street     Waste    Route  Collected   Missed   kg  Plan
      Net Lane   garbage  G3     2026-12-28       2  270  blocked
      Elm St     garbage  G1     2026-12-28       1  900  added to truck 9
      Mill Lane  garbage  G1     2026-12-28       1  720  added to truck 9

      TRUCK 9, garbage, route G1, Wednesday 6 January 2027
      Planned load: 1,620 of 1,700 kg
      Regular route: nothing to collect
      Add:
        Elm St     route G1  900 kg  missed once
        Mill Lane  route G1  720 kg  missed once

      NOTICE TO RESIDENTS for Wednesday 6 January 2027

      GARBAGE
      We're catching up here. Put out all your bins by the morning of Wednesday 6 January 2027:
        Elm St
        Mill Lane
      We can't reach these streets. Keep your bins in until a new notice, or your next regular day:
        Net Lane  Monday 11 January 2027

      RECYCLING
      There's no pickup on this day.

      """
    expect refusal_of("evening -", input: "date 2027-01-06\ndone truck 9\n")
      == "a correction put Elm St on truck 9, so say which sheets the crews had: "
        + "add the line sheets new, or sheets old"
  })
}
