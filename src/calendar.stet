// Dates, and the days on which a route runs.
import time { Date }
import zone

const fortnight = 14

// A date's place in a two-week cycle that all routes share.
type Slot = Int where 0 <= it < fortnight

// 1 is Monday.
pub type Weekday = Int where 1 <= it <= 7

pub type Schedule { slots: List<Slot> } where slots.size > 0

const weekday_names: List<Text> = [
  "monday", "tuesday", "wednesday", "thursday", "friday", "saturday", "sunday",
]

// Reads a name such as "Mon" or "monday".
pub fn read_weekday(word: Str) -> Weekday? {
  name = word.lower_ascii()
  at = try weekday_names.find_where(full => name == full or name == full.first_bytes(3))
  Weekday.of(at + 1)
}

// Refuses the first and last years that a Date can hold, which leaves room for `add_days`.
pub fn read_date(text: Str) -> Date? {
  date = try Date.parse(text)
  if 1 <= date.year <= 9998 { date } else { none }
}

pub fn add_days(date: Date, days: Int) -> Date {
  date.plus_days(days) else panic("dates come from read_date, and move by a few weeks at most")
}

// As in "Monday 11 January 2027".
pub fn in_words(date: Date) -> Text { zone.format("%A %-d %B %Y", date.start_of_day()) }

fn slot_of(date: Date) -> Slot { date.day_number().floor_mod(fortnight) }

// Runs on these weekdays every week, or else every other week, including the one that has
// `alternate_week` in it. Weeks begin on Monday.
pub fn Schedule.new(weekdays: [Weekday], alternate_week: Date? = none) -> Schedule {
  require weekdays.size > 0

  monday = (alternate_week else Date { year: 2001, month: 1, day: 1 }).monday()
  days_in_cycle = if alternate_week is none { fortnight } else { 7 }
  dates = monday.through(add_days(monday, days_in_cycle - 1))
  Schedule { slots: dates.filter(date => weekdays.has(date.weekday())).map(date => slot_of(date)) }
}

pub fn Schedule.runs_on(self, date: Date) -> Bool { @slots.has(slot_of(date)) }

pub fn Schedule.next_after(self, date: Date) -> Date {
  var next = add_days(date, 1)
  while not @runs_on(next) { next = add_days(next, 1) }
  next
}

pub fn Schedule.last_before(self, date: Date) -> Date {
  var last = add_days(date, -1)
  while not @runs_on(last) { last = add_days(last, -1) }
  last
}

// Counts the regular days that come after `first` and before `last`.
pub fn Schedule.count_between(self, first: Date, last: Date) -> Size {
  require first < last

  start = Int(first.day_number())
  end = Int(last.day_number()) - 1
  @slots.sum(slot => (end - slot).floor_div(fortnight) - (start - slot).floor_div(fortnight))
}
