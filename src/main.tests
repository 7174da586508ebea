// Runs the real main on a simulated machine. These are the tests of the commands and their options,
// and end_to_end/ has the rest by subject, with the helpers that are here.
import server/scenarios { read_file, run_command, write_file }
import ./helpers { routes_csv, routes_file, streets_csv, streets_file }

pub const monday: Str = "date 2027-01-04\ndone route R1\ntruck 7 garbage 2200 G2\n"
pub const tuesday: Str = "date 2027-01-05\ndone truck 7\ntruck 7 garbage 2000 G3\n"

// The helpers' town, with three reports in files. None has been entered yet.
pub fn in_town(scene: fn()) {
  files: [(Str, [u8])] = [
    ("routes.csv", routes_csv),
    ("streets.csv", streets_csv),
    ("monday", monday),
    ("tuesday", tuesday),
    ("snow", "date 2027-01-05\n"),
  ]
  scenarios.run(main, autostart: false, files: files, scene)
}

pub fn write_routes(rows: Str) { write_file("routes.csv", routes_file(rows)) }

pub fn write_streets(rows: Str) { write_file("streets.csv", streets_file(rows)) }

pub fn output_of(arguments: Str, input: Str = "") -> Text {
  ran = run_command(arguments, input: input)
  expect ran.exit_code == 0 and ran.stderr == ""
  ran.stdout
}

// Returns the message of a command that has to fail, print no papers and leave the record alone.
pub fn refusal_of(arguments: Str, input: Str = "", exit_code: Int = 1) -> Text {
  before = read_file("catchup.json")
  ran = run_command(arguments, input: input)
  expect ran.exit_code == exit_code and ran.stdout == ""
  expect read_file("catchup.json") == before
  expect ran.stderr.starts_with("catchup: ") and ran.stderr.ends_with("\n")
  ran.stderr.trim_prefix("catchup: ").trim_suffix("\n")
}

pub fn saved_record() -> Text {
  read_file("catchup.json") else panic("an evening was entered")
}

// Changes the record's text, as damage would, or to make it like an earlier version's.
pub fn edit_record(was: Str, now: Str) {
  expect saved_record().contains(was)
  write_file("catchup.json", saved_record().replace(was, now))
}

test "what's owed is remembered from one run to the next" with scenarios {
  in_town(() => {
    _ = output_of("evening monday")
    expect output_of("status") == """
      PLAN for Tuesday 5 January 2027
      Owed: 2 pickups, 1,200 kg. Of those, planned: 1 pickup, 800 kg.

      Street   Waste    Route  Collected   Missed   kg  Plan
      Elm St   garbage  G1     2026-12-28       1  800  added to truck 7
      Hill Rd  garbage  G1     2026-12-28       1  400  no room

      """

    _ = output_of("evening -", input: tuesday)
    expect output_of("status") == """
      PLAN for Wednesday 6 January 2027
      Owed: 1 pickup, 450 kg. Of those, planned: 0 pickups, 0 kg.

      Street   Waste    Route  Collected   Missed   kg  Plan
      Hill Rd  garbage  G1     2026-12-28       1  450  no truck nearby

      """
  })
}

test "streets lists what has built up everywhere" with scenarios {
  in_town(() => {
    _ = output_of("evening monday")
    expect output_of("streets") == """
      WASTE BUILT UP by Tuesday 5 January 2027

      Street   Waste      Route  Collected   Missed   kg  Plan
      Elm St   garbage    G1     2026-12-28       1  800  added to truck 7
      Hill Rd  garbage    G1     2026-12-28       1  400  no room
      Oak Ave  garbage    G2     2026-12-29       0  700  regular day, truck 7
      Pine St  garbage    G2     2026-12-29       0  700  regular day, truck 7
      Quay St  garbage    G3     2026-12-30       0  600  next due 2027-01-06
      Elm St   recycling  R1     2027-01-04       0   20  next due 2027-01-18

      """
  })
}

test "an evening prints the papers, and each can be printed again" with scenarios {
  in_town(() => {
    printed = output_of("evening monday")
    write_file("streets.csv", "")
    expect printed == [output_of("status"), output_of("crews"), output_of("notice")].join("\n")
  })
}

test "--wait-days and --dir reach the plan" with scenarios {
  in_town(() => {
    write_file("north/routes.csv", routes_csv)
    write_file("north/streets.csv", streets_csv)
    expect output_of("--dir north evening monday --wait-days 6").contains("can wait for 2027-01-11")
    expect read_file("north/catchup.json") is not none
    expect refusal_of("status") == "no evening has been entered in this folder yet"
  })
}

test "the earliest and latest dates and the largest weights are handled" with scenarios {
  in_town(() => {
    write_streets("Elm St,R1,1000000\n")
    report = "date 0001-01-01\nnext 9998-12-31\ntruck 7 recycling 1000000 R1"
    _ = output_of("evening -", input: report)
    expect output_of("status").contains("too heavy for any nearby truck")
    expect output_of("evening -", input: "date 9998-12-31").contains("1 January 9999")
  })
}

test "a report that isn't UTF-8 is refused" with scenarios {
  in_town(() => {
    write_file("latin", concat(["date 2027-01-04\nblocked ", [0xc9], "lm St\n"]))
    expect refusal_of("evening latin") == "the report isn't UTF-8 text"
  })
}

test "wrong arguments and missing files have their own exit codes" with scenarios {
  in_town(() => {
    expect run_command("evening").exit_code == 2
    expect run_command("evening monday --wait-days -1").exit_code == 2
    expect refusal_of("evening friday", exit_code: 3) == "friday: no such file or folder"
  })
}
