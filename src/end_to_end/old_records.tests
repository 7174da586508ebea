// A record that an earlier version saved is carried on. Each test makes one from today's.
import server/scenarios { write_file }
import /src/main { edit_record, in_town, monday, output_of, saved_record, tuesday, write_streets }
import ./corrections { after_late_correction, finished_tuesday }
import ./priority { all_marked }

test "a record from before old sheets were kept has nothing in doubt" with scenarios {
  after_late_correction(() => {
    saved = saved_record()
    (without_sheets, rest) = saved.cut_text(`,"old_sheets":`)
    expect rest is not none
    write_file("catchup.json", "{without_sheets}}}")
    expect not output_of("evening -", input: finished_tuesday).contains("Mill Lane")
  })
}

test "a record from before spares were kept is carried on" with scenarios {
  in_town(() => {
    _ = output_of("evening monday")
    status = output_of("status")
    edit_record(`,"spares":[]`, "")
    expect output_of("status") == status
    expect output_of("evening monday").starts_with(status)
    expect output_of("evening -", input: "{tuesday}spare 9 garbage 450")
      .contains("Spare truck 9 goes to route G1: 1 pickup, 450 kg.\n")
  })
}

test "a record from before marks were kept is carried on" with scenarios {
  in_town(() => {
    printed = output_of("evening monday")
    edit_record(`,"has_priority":false`, "")
    expect printed.starts_with(output_of("status"))
    expect output_of("evening monday") == printed

    write_streets(all_marked())
    expect output_of("evening tuesday").contains("450  no truck nearby (priority)\n")
  })
}

test "a record that has no-break spaces in its keys is carried on" with scenarios {
  in_town(() => {
    _ = output_of("evening -", input: "{monday}blocked Hill Rd")
    report = "{tuesday}done route G1"
    before = saved_record()
    printed = output_of("evening -", input: report)
    (saved, command) = each((before, "evening -"), (saved_record(), "evening - --replace"))
    write_file("catchup.json", saved)
    edit_record("elm st", "elm\u{a0}st")
    edit_record("hill rd", "hill\u{a0}rd")
    expect output_of(command, input: report) == printed
  })
}

test "a zero-width space doesn't hide a row from blocked, or lose its saved misses" with scenarios {
  in_town(() => {
    write_streets("Hill Rd\u{200b},G1,700,\nHill Rd,R1,140,\n")
    _ = output_of("evening -", input: "date 2027-01-04\ndone route R1\ntruck 7 garbage 2000 G2\n")

    // An earlier version kept the character in the record's keys.
    key_end = `","waste":"garbage`
    edit_record("rd{key_end}", "rd{each("", "\u{200b}")}{key_end}")

    report = "date 2027-01-05\ndone truck 7\nblocked Hill Rd\ntruck 7 garbage 2000 G1\n"
    expect output_of("evening -", input: report) == """
      PLAN for Wednesday 6 January 2027
      Owed: 1 pickup, 900 kg. Of those, planned: 0 pickups, 0 kg.

      Street   Waste    Route  Collected   Missed   kg  Plan
      Hill Rd\u{200b}  garbage  G1     2026-12-28       2  900  blocked

      TRUCK 7, garbage, route G1, Wednesday 6 January 2027
      Planned load: 0 of 2,000 kg
      Regular route: nothing to collect

      NOTICE TO RESIDENTS for Wednesday 6 January 2027

      GARBAGE
      We can't reach these streets. Keep your bins in until a new notice, or your next regular day:
        Hill Rd\u{200b}  Monday 11 January 2027

      RECYCLING
      There's no pickup on this day.

      """
  })
}
