import ./helpers { january }

expect read_weekday("Mon") == 1 and read_weekday("SUNDAY") == 7
expect read_weekday("mo") is none and read_weekday("") is none
expect read_date("2027-01-11") == january(11)
expect read_date("2027-02-30") is none
expect read_date("9999-12-31") is none and read_date("0000-01-01") is none
expect in_words(january(4)) == "Monday 4 January 2027"

test "a weekly route runs on each of its weekdays" {
  schedule = Schedule([1, 4])
  expect january(4).through(january(17)).filter(date => schedule.runs_on(date))
    == [january(4), january(7), january(11), january(14)]
  expect schedule.next_after(january(7)) == january(11)
  expect schedule.last_before(january(7)) == january(4)
}

test "a route can run every other week, even across a year of 53 weeks" {
  schedule = Schedule([2], alternate_week: january(each(4..=10)))
  expect schedule.runs_on(january(5)) and not schedule.runs_on(january(12))
  expect schedule.next_after(january(5)) == january(19)
  expect schedule.last_before(january(5)) == january(-9)
}

test "counting regular days agrees with looking at each day" (
  schedule_days: (Weekday, Weekday),
  alternates: Bool,
  start: i16,
  length: u8,
) {
  schedule =
    Schedule([schedule_days.0, schedule_days.1], if alternates { january(4) } else { none })
  first = january(start)
  last = add_days(first, Int(length) + 1)
  expect schedule.count_between(first, last)
    == first.through(last).count(date => first < date < last and schedule.runs_on(date))
}
