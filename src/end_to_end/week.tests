// One street's bad week, with all that's printed: it's blocked, split and then overlooked.
import server/scenarios
import /src/main { in_town, output_of, refusal_of, write_routes, write_streets }

fn monday_blocks_long_rd() {
  write_routes("G1,garbage,Mon,G2,\nG2,garbage,Tue,,\nR1,recycling,Mon,,2027-01-03\n")
  write_streets("Long Rd,G1,1400\nElm St,G1,350\nOak Ave,G2,700\nElm St,R1,140\n")

  // R1 runs in the week that ends on Sunday the 3rd, so it isn't missed on the 4th.
  report = "date 2027-01-04\ndone garbage Elm St\nblocked Long Rd\ntruck 7 garbage 1000 G2\n"
  expect output_of("evening -", input: report) == """
    PLAN for Tuesday 5 January 2027
    Owed: 1 pickup, 1,600 kg. Of those, planned: 0 pickups, 0 kg.

    Street   Waste    Route  Collected   Missed     kg  Plan
    Long Rd  garbage  G1     2026-12-28       1  1,600  blocked

    TRUCK 7, garbage, route G2, Tuesday 5 January 2027
    Planned load: 700 of 1,000 kg
    Regular route: 1 street, 700 kg

    NOTICE TO RESIDENTS for Tuesday 5 January 2027

    GARBAGE
    If this is your regular day, put out your bins as usual, unless your street is below.
    We can't reach these streets. Keep your bins in until a new notice, or your next regular day:
      Long Rd  Monday 11 January 2027

    RECYCLING
    There's no pickup on this day.

    """
}

// G1 wasn't due and had no truck. Being done, it settles the new section but not the blocked
// street.
fn tuesday_splits_it() {
  write_streets("""
    Long Rd,G1,700
    Long Rd north,G1,700
    Elm St,G1,350
    Oak Ave,G2,700
    Elm St,R1,140
    """)
  report = "date 2027-01-05\ndone truck 7\ndone route G1\ntruck 7 garbage 899 G2\n"
  expect output_of("evening -", input: report) == """
    PLAN for Wednesday 6 January 2027
    Owed: 1 pickup, 900 kg. Of those, planned: 0 pickups, 0 kg.

    Street   Waste    Route  Collected   Missed   kg  Plan
    Long Rd  garbage  G1     2026-12-28       1  900  too heavy for any nearby truck

    TRUCK 7, garbage, route G2, Wednesday 6 January 2027
    Planned load: 0 of 899 kg
    Regular route: nothing to collect

    NOTICE TO RESIDENTS for Wednesday 6 January 2027

    GARBAGE
    We're running late here. Keep your bins in until a new notice, or your next regular day:
      Long Rd  Monday 11 January 2027

    RECYCLING
    There's no pickup on this day.

    """
}

fn wednesday_takes_back_the_section() {
  report = "date 2027-01-06\noverlooked 2027-01-05 garbage Long Rd north\ntruck 7 garbage 1000 G2\n"
  notice = """
    NOTICE TO RESIDENTS for Thursday 7 January 2027

    GARBAGE
    We're catching up here. Put out all your bins by the morning of Thursday 7 January 2027:
      Long Rd north
    We're running late here. Keep your bins in until a new notice, or your next regular day:
      Long Rd  Monday 11 January 2027

    RECYCLING
    There's no pickup on this day.

    """
  expect output_of("evening -", input: report)
    == """
      PLAN for Thursday 7 January 2027
      Owed: 2 pickups, 2,000 kg. Of those, planned: 1 pickup, 1,000 kg.

      Street         Waste    Route  Collected   Missed     kg  Plan
      Long Rd north  garbage  G1     2026-12-28       2  1,000  added to truck 7
      Long Rd        garbage  G1     2026-12-28       1  1,000  no room

      TRUCK 7, garbage, route G2, Thursday 7 January 2027
      Planned load: 1,000 of 1,000 kg
      Regular route: nothing to collect
      Add:
        Long Rd north  route G1  1,000 kg  missed twice


      """
      + notice

  expect refusal_of(
    "evening -",
    input: "date 2027-01-07\noverlooked 2026-12-28 garbage Long Rd north\n",
  ) == "the report, line 2: only a street's latest pickup can be taken back"
  expect refusal_of("evening -", input: "date 2027-01-08\n")
    == "2027-01-07 had pickups, so its report has to be entered first"
  expect output_of("notice") == notice
}

fn a_correction_forgets_the_overlooked_line() {
  report = """
    date 2027-01-06
    next 2027-01-11
    truck 7 garbage 1700 G1
    truck 8 garbage 600 G1
    truck 12 recycling 280 R1
    """
  status = """
    PLAN for Monday 11 January 2027
    Owed: 1 pickup, 1,400 kg. Of those, planned: 1 pickup, 1,400 kg.

    Street   Waste    Route  Collected   Missed     kg  Plan
    Long Rd  garbage  G1     2026-12-28       1  1,400  regular day, truck 7

    """
  crews = """
    TRUCK 7, garbage, route G1, Monday 11 January 2027
    Planned load: 1,700 of 1,700 kg
    Regular route: 2 streets, 1,700 kg
    Expect extra on:
      Long Rd  route G1  1,400 kg  missed once
    Leave out:
      Long Rd north  truck 8 has it

    TRUCK 8, garbage, route G1, Monday 11 January 2027
    Planned load: 600 of 600 kg
    Regular route: 1 street, 600 kg
    Leave out:
      Long Rd  truck 7 has it
      Elm St   truck 7 has it

    TRUCK 12, recycling, route R1, Monday 11 January 2027
    Planned load: 280 of 280 kg
    Regular route: 1 street, 280 kg

    """
  notice = """
    NOTICE TO RESIDENTS for Monday 11 January 2027

    GARBAGE
    If this is your regular day, put out your bins as usual, unless your street is below.
    We're catching up here. Put out all your bins by the morning of Monday 11 January 2027:
      Long Rd

    RECYCLING
    If this is your regular day, put out your bins as usual.

    """
  expect output_of("evening - --replace", input: report) == [status, crews, notice].join("\n")
  expect output_of("crews") == crews
}

test "a street is followed through a block, a split, an overlooked pickup and a correction"
    with scenarios {
  in_town(() => {
    monday_blocks_long_rd()
    tuesday_splits_it()
    wednesday_takes_back_the_section()
    a_correction_forgets_the_overlooked_line()
  })
}
