// Reports that are entered again with --replace, and the sheets that they leave in doubt.
import server/scenarios
import /src/main { in_town, output_of, refusal_of, write_streets }

test "a refused report changes nothing, and --replace corrects one" with scenarios {
  in_town(() => {
    _ = output_of("evening monday")
    _ = output_of("evening tuesday")
    expect refusal_of("evening -", input: "date 2027-01-06\nblocked Elm")
      == "the report, line 2: there's no street Elm"
    expect refusal_of("evening snow").contains("has been entered already")
    expect output_of("evening snow --replace").contains("Owed: 4 pickups")
  })
}

test "tomorrow's report with --replace doesn't wipe out today's misses" with scenarios {
  in_town(() => {
    _ = output_of("evening monday")
    expect refusal_of("evening snow --replace").contains("Elm St is owed")
  })
}

const example_streets: Str = """
  Elm St,G1,700
  Hill Rd,G1,350
  Mill Lane,G1,560
  Church St,G1,420
  Oak Ave,G2,700
  Pine St,G2,700
  Quay St,G3,840
  Elm St,R1,140
  Hill Rd,R1,70
  Oak Ave,R1,140
  """

const snowy_monday: Str = "date 2027-01-04\ndone route R1\ndone garbage Church St\nblocked Hill Rd\ntruck 7 garbage 2400 G2\n"
const corrected_monday: Str = snowy_monday + "done garbage Elm St\n"

pub const finished_tuesday: Str =
  "date 2027-01-05\ndone truck 7\ntruck 7 garbage 1800 G3\ntruck 9 garbage 1400 G1\n"

// The README's town, where Monday's correction puts Mill Lane on truck 7 in place of Elm St.
pub fn after_late_correction(scene: fn()) {
  in_town(() => {
    write_streets(example_streets)
    expect output_of("evening -", input: snowy_monday).contains("Add:\n  Elm St ")
    expect output_of("evening - --replace", input: corrected_monday).contains("Add:\n  Mill Lane ")
    scene()
  })
}

test "a finished truck doesn't settle a street that only a correction gave it" with scenarios {
  after_late_correction(() => {
    expect refusal_of("evening -", input: finished_tuesday)
      == "a correction put Mill Lane on truck 7, so say which sheets the crews had: "
        + "add the line sheets new, or sheets old"
  })
}

test "the supervisor says which sheets the crews had, and can change the answer" with scenarios {
  after_late_correction(() => {
    _ = output_of("evening -", input: corrected_monday)
    expect refusal_of("evening -", input: finished_tuesday).contains("which sheets")

    on_old_sheets = output_of("evening -", input: "sheets old\n{finished_tuesday}")
    expect on_old_sheets.starts_with("""
      PLAN for Wednesday 6 January 2027
      Owed: 3 pickups, 1,330 kg. Of those, planned: 2 pickups, 1,170 kg.

      Street     Waste      Route  Collected   Missed   kg  Plan
      Mill Lane  garbage    G1     2026-12-28       2  720  added to truck 9
      Hill Rd    garbage    G1     2026-12-28       1  450  added to truck 9
      Hill Rd    recycling  R1     2026-12-21       1  160  no truck nearby

      """)
    expect output_of("evening - --replace", input: "sheets new\n{finished_tuesday}").starts_with("""
      PLAN for Wednesday 6 January 2027
      Owed: 2 pickups, 610 kg. Of those, planned: 1 pickup, 450 kg.

      Street   Waste      Route  Collected   Missed   kg  Plan
      Hill Rd  garbage    G1     2026-12-28       1  450  added to truck 9
      Hill Rd  recycling  R1     2026-12-21       1  160  no truck nearby

      """)
    expect output_of("evening - --replace", input: "{finished_tuesday}missed garbage Mill Lane")
      == on_old_sheets
  })
}
