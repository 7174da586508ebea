// The rows of streets.csv: how they are spelled, and how they are removed, renamed and split.
import server/scenarios { write_file }
import /src/helpers { streets_csv }
import /src/main { in_town, monday, output_of, refusal_of, write_streets }

test "a blocked street gets no truck, whatever kind of space its name was pasted with"
    with scenarios {
  in_town(() => {
    space = each("\u{a0}", "\u{a0} ", "\u{202f}", "\u{3000}")
    write_file("streets.csv", streets_csv.replace("Elm St,G1", "Elm{space}St,G1"))
    expect output_of("evening -", input: "{monday}blocked Elm St").contains("800  blocked\n")
  })
}

test "a refusal spells a street that has left streets.csv as the last plan did" with scenarios {
  in_town(() => {
    _ = output_of("evening monday")
    write_file("streets.csv", streets_csv.replace("Elm St,G1,700\n", ""))
    expect refusal_of("evening snow")
      == "Elm St is still owed a garbage pickup, so it has to stay in streets.csv"
  })
}

// Monday's pickup is missed, and Hill Rd is added to Tuesday's truck.
fn with_hill_rd_on_truck(scene: fn()) {
  in_town(() => {
    write_streets("Hill Rd,G1,700,\n")
    _ = output_of("evening -", input: "date 2027-01-04\ntruck 7 garbage 2000 G2\n")
    scene()
  })
}

const hill_rd_has_to_stay: Str =
  "Hill Rd is still owed a garbage pickup, so it has to stay in streets.csv"

test "an owed street can't be renamed, even if its truck is done" with scenarios {
  with_hill_rd_on_truck(() => {
    write_streets("Hill Road,G1,700,\n")
    line = each("blocked Hill Road", "")
    expect refusal_of("evening -", input: "date 2027-01-05\ndone truck 7\n{line}\n")
      == hill_rd_has_to_stay
  })
}

test "an owed street can't be renamed on its regular day, and then reported as missed"
    with scenarios {
  in_town(() => {
    write_streets("Hill Rd,G1,700,\n")
    _ = output_of("evening -", input: "date 2027-01-04\nnext 2027-01-11\ntruck 7 garbage 2000 G1\n")
    write_streets("Hill Road,G1,700,\n")
    expect refusal_of(
      "evening -",
      input: "date 2027-01-11\ndone truck 7\nmissed garbage Hill Road\n",
    ) == hill_rd_has_to_stay
  })
}

test "a correction can't split an owed street under two new names" with scenarios {
  with_hill_rd_on_truck(() => {
    expect output_of("evening -", input: "date 2027-01-05\ndone truck 7\nblocked Hill Rd\n") == """
      PLAN for Wednesday 6 January 2027
      Owed: 1 pickup, 900 kg. Of those, planned: 0 pickups, 0 kg.

      Street   Waste    Route  Collected   Missed   kg  Plan
      Hill Rd  garbage  G1     2026-12-28       2  900  blocked

      No trucks go out on Wednesday 6 January 2027.

      NOTICE TO RESIDENTS for Wednesday 6 January 2027

      GARBAGE
      We can't reach these streets. Keep your bins in until a new notice, or your next regular day:
        Hill Rd  Monday 11 January 2027

      """
    write_streets("Hill Rd upper,G1,350,\nHill Rd lower,G1,350,\n")
    report = "date 2027-01-05\ndone truck 7\nblocked Hill Rd upper\n"
    expect refusal_of("evening - --replace", input: report) == hill_rd_has_to_stay
  })
}

test "a street that has been caught up can be renamed from the next evening on" with scenarios {
  with_hill_rd_on_truck(() => {
    report = "date 2027-01-05\ndone truck 7\n"
    _ = output_of("evening -", input: report)
    write_streets("Hill Road,G1,700,\n")
    expect refusal_of("evening - --replace", input: report) == hill_rd_has_to_stay
    expect output_of("evening -", input: "date 2027-01-06\n").contains("Owed: 0 pickups")
  })
}

test "a street that's split into sections is owed in all of them" with scenarios {
  in_town(() => {
    write_streets("Long Rd,G1,1400,\n")
    expect output_of("evening -", input: "date 2027-01-04\ntruck 7 garbage 1000 G2\n")
      .contains("too heavy")
    write_streets("Long Rd,G1,700,\nLong Rd north,G1,700,\n")
    expect output_of("evening -", input: "date 2027-01-05\n").contains("""
      Long Rd        garbage  G1     2026-12-28       1  900  no truck nearby
      Long Rd north  garbage  G1     2026-12-28       1  900  no truck nearby
      """)
  })
}

test "a section has all the street's misses, but other new rows have none" with scenarios {
  in_town(() => {
    write_streets("Long Rd,G1,1400,\n")
    _ = output_of("evening -", input: "date 2027-01-04\nnext 2027-01-11\n")
    _ = output_of("evening -", input: "date 2027-01-11\ntruck 7 garbage 2000 G2\n")
    write_streets(
      "Long Rd,G1,700,\nLong Rd north,G1,700,\nLong Rdway,G1,70,\nLong Rd north,R1,140,\n"
    )
    report = "date 2027-01-12\ndone truck 7\ntruck 7 garbage 1700 G1\ntruck 8 garbage 1700 G2\n"
    expect output_of("evening -", input: report) == """
      PLAN for Wednesday 13 January 2027
      Owed: 2 pickups, 3,200 kg. Of those, planned: 2 pickups, 3,200 kg.

      Street         Waste    Route  Collected   Missed     kg  Plan
      Long Rd        garbage  G1     2026-12-28       2  1,600  added to truck 7
      Long Rd north  garbage  G1     2026-12-28       2  1,600  added to truck 8

      TRUCK 7, garbage, route G1, Wednesday 13 January 2027
      Planned load: 1,600 of 1,700 kg
      Regular route: nothing to collect
      Add:
        Long Rd  route G1  1,600 kg  missed twice

      TRUCK 8, garbage, route G2, Wednesday 13 January 2027
      Planned load: 1,600 of 1,700 kg
      Regular route: nothing to collect
      Add:
        Long Rd north  route G1  1,600 kg  missed twice

      NOTICE TO RESIDENTS for Wednesday 13 January 2027

      GARBAGE
      We're catching up here. Put out all your bins by the morning of Wednesday 13 January 2027:
        Long Rd
        Long Rd north

      RECYCLING
      There's no pickup on this day.

      """
  })
}
