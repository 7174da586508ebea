import ./helpers { plan_for }

test "a supplement says what to leave out and what to add" {
  plan = plan_for(5, "blocked Pine St\ntruck 7 garbage 1600 G2\ntruck 8 recycling 500 R1")
  expect supplements(plan) == """
    TRUCK 7, garbage, route G2, Tuesday 5 January 2027
    Planned load: 1,500 of 1,600 kg
    Regular route: 1 street, 700 kg
    Leave out:
      Pine St  blocked
    Add:
      Elm St  route G1  800 kg  missed once

    TRUCK 8, recycling, route R1, Tuesday 5 January 2027
    Planned load: 300 of 500 kg
    Regular route: nothing to collect
    Add:
      Elm St  route R1  300 kg  missed once

    """
}

test "two trucks on one route are each told what the other has" {
  expect supplements(plan_for(11, "truck 7 garbage 1400 G1\ntruck 8 garbage 700 G1")) == """
    TRUCK 7, garbage, route G1, Monday 11 January 2027
    Planned load: 1,400 of 1,400 kg
    Regular route: 1 street, 1,400 kg
    Expect extra on:
      Elm St  route G1  1,400 kg  missed once
    Leave out:
      Hill Rd  truck 8 has it

    TRUCK 8, garbage, route G1, Monday 11 January 2027
    Planned load: 700 of 700 kg
    Regular route: 1 street, 700 kg
    Expect extra on:
      Hill Rd  route G1  700 kg  missed once
    Leave out:
      Elm St  truck 7 has it

    """
}

expect supplements(plan_for(5, "truck 7 garbage 700 G2"))
  .contains("Leave out:\n  Pine St  no room\n")

expect supplements(plan_for(5, "")) == "No trucks go out on Tuesday 5 January 2027.\n"
