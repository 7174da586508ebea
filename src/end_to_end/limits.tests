// The limits that README.md warns of. week.tests has those of `overlooked`, `done route` and
// `alternate_week`, and test/example.sh has the one on links.
import server/scenarios { remove_file, write_file }
import /src/main { in_town, output_of, refusal_of, write_streets }

test "a first report with the wrong year is redone by removing the record" with scenarios {
  in_town(() => {
    fresh = output_of("evening monday")
    remove_file("catchup.json")
    _ = output_of("evening -", input: "date 2026-01-05")
    expect refusal_of("evening monday").contains("2026-01-06 had pickups")
    expect refusal_of("evening monday --replace").contains("would forget")

    remove_file("catchup.json")
    expect output_of("evening monday") == fresh
  })
}

test "blocked holds only the rows with just that name" with scenarios {
  in_town(() => {
    write_streets("Long Rd north,G1,700\nLong Rd,R1,140\n")
    report = "date 2027-01-04\nblocked Long Rd\ntruck 7 garbage 900 G1"
    expect output_of("evening -", input: report).contains("""
      Long Rd north  garbage    G1     2026-12-28       1  800  added to truck 7
      Long Rd        recycling  R1     2026-12-21       1  300  blocked
      """)
  })
}

test "a street that's renamed on its regular day gets a miss, though its truck is done"
    with scenarios {
  in_town(() => {
    write_streets("Hill Rd,G1,700\n")
    _ = output_of("evening -", input: "date 2027-01-03\ntruck 7 garbage 900 G1")
    write_streets("Hill Road,G1,700\n")
    expect output_of("evening -", input: "date 2027-01-04\ndone truck 7")
      .contains("Hill Road  garbage  G1     2026-12-28       1  800")
  })
}

test "a mistyped section keeps its name until it's collected" with scenarios {
  in_town(() => {
    write_streets("Long Rd,G1,1400\n")
    _ = output_of("evening monday")
    write_streets("Long Rd,G1,700\nLong Rd nroth,G1,700\n")
    _ = output_of("evening snow")

    write_streets("Long Rd,G1,700\nLong Rd north,G1,700\n")
    expect refusal_of("evening snow --replace").starts_with("Long Rd nroth is still owed")
  })
}

test "another column is ignored, and ditto marks in it swallow a row" with scenarios {
  in_town(() => {
    write_file(
      "streets.csv",
      """
        street,route,kg_per_week,priorty
        Elm St,G1,700,yes
        Hill Rd,G1,700,\"
        Oak Ave,G1,700,\"
        """,
    )
    _ = output_of("evening monday")
    streets = output_of("streets")
    expect streets.contains("Hill Rd") and not streets.contains("Oak Ave")
    expect not streets.contains("(priority)")
  })
}
