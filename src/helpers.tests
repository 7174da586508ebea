import time { Date }

// A day of January 2027, in which the 4th, 11th, 18th and 25th are Mondays. Later days run on into
// February.
pub fn january(day: Int) -> Date {
  Date { year: 2027, month: 1, day: 1 }.plus_days(day - 1) else panic("that's a date")
}
