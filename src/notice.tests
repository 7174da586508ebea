import ./helpers { plan_for }

test "each street that's affected is told what to do" {
  expect for_residents(plan_for(5, "blocked Pine St\ntruck 7 garbage 1600 G2")) == """
    NOTICE TO RESIDENTS for Tuesday 5 January 2027

    GARBAGE
    If this is your regular day, put out your bins as usual, unless your street is below.
    We're catching up here. Put out all your bins by the morning of Tuesday 5 January 2027:
      Elm St
    We're running late here. Keep your bins in until a new notice, or your next regular day:
      Hill Rd  Monday 11 January 2027
    We can't reach these streets. Keep your bins in until a new notice, or your next regular day:
      Pine St  Tuesday 12 January 2027

    RECYCLING
    We're running late here. Keep your bins in until a new notice, or your next regular day:
      Elm St  Monday 18 January 2027

    """
}

test "a street that can wait is given its regular day" {
  expect for_residents(plan_for(10, "truck 7 garbage 9000 G1")).contains("""
    Keep your bins in until your regular day:
      Elm St   Monday 11 January 2027
      Hill Rd  Monday 11 January 2027
    """)
}

test "with no trucks, nobody is told to put anything out" {
  expect not for_residents(plan_for(each(5..=19), "")).lower_ascii().contains("put out")
}

test "an ordinary day has a short notice" {
  var plan = plan_for(5, "truck 7 garbage 1400 G2")
  plan.entries.retain(entry => entry.misses == 0)
  expect for_residents(plan)
    .ends_with("\nIf this is your regular day, put out your bins as usual.\n")

  plan.entries.retain(entry => not entry.is_due)
  expect for_residents(plan).ends_with("GARBAGE\nThere's no pickup on this day.\n")
}
