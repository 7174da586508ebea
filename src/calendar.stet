// Dates, and the days on which a route runs.
import time { Date }
import zone

const fortnight = 14

// A date's place in a two-week cycle that all routes share.
type Slot = Int where 0 <= it < fortnight

// 1 is Monday.
pub type Weekday = Int where 1 <= it <= 7

pub type Schedule { slots: List<Slot> } where slots.size > 0
  // Otherwise one regular day could be counted twice.
  claim every slot in @slots { @slots.count_of(slot) == 1 }

const weekday_names: List<Text> = [
  "monday", "tuesday", "wednesday", "thursday", "friday", "saturday", "sunday",
]

// Reads a name such as "Mon" or "monday".
pub fn read_weekday(word: Str) -> Weekday? {
  name = word.lower_ascii()
  at = try weekday_names.find_where(full => name == full or name == full.first_bytes(3))
  Weekday.of(at + 1)
}

// Refuses the first and last years that a Date can hold, which leaves room for `add_days`.
pub fn read_date(text: Str) -> Date? {
  date = try Date.parse(text)
  if 1 <= date.year <= 9998 { date } else { none }
}

pub fn add_days(date: Date, days: Int) -> Date {
  date.plus_days(days) else panic("dates come from read_date, and move by a few weeks at most")
}

// As in "Monday 11 January 2027".
pub fn in_words(date: Date) -> Text { zone.format("%A %-d %B %Y", date.start_of_day()) }

fn slot_of(date: Date) -> Slot { date.day_number().floor_mod(fortnight) }

// Runs on these weekdays every week, or else every other week, including the one that has
// `alternate_week` in it. Weeks begin on Monday.
pub fn Schedule.new(weekdays: [Weekday], alternate_week: Date? = none) -> Schedule {
  require weekdays.size > 0
  require if alternate_week is some(week) { week.year >= 1 }  // as read_date ensures

  claim every date: Date {
    result.runs_on(date) == (weekdays.has(date.weekday()) and is_in_step(date, alternate_week))
  }

  var slots = List<Slot>()
  for slot in 0..fortnight {
    invariant every other: Slot {
      slots.count_of(other)
        == if other < slot and is_chosen(other, weekdays, alternate_week) { 1 } else { 0 }
    }

    if is_chosen(slot, weekdays, alternate_week) { slots.push(slot) }
  }

  prove every date: Date {
    slots.has(slot_of(date)) == (weekdays.has(date.weekday()) and is_in_step(date, alternate_week))
  } by {
    repeats_each_fortnight(date, weekdays, alternate_week)
  }

  Schedule { slots }
}

fn is_chosen(slot: Slot, weekdays: [Weekday], alternate_week: Date?) -> Bool {
  date = Date.from_day_number(slot)
  if not weekdays.has(date.weekday()) { return false }

  week = alternate_week else return true
  time.days_between(week.monday(), date).floor_mod(fortnight) < 7
}

pub fn Schedule.runs_on(self, date: Date) -> Bool {
  claim result == @is_regular_day(date.day_number())

  @slots.has(slot_of(date))
}

pub fn Schedule.next_after(self, date: Date) -> Date {
  claim @is_next_after(result, date)

  var next = add_days(date, 1)
  while not @runs_on(next) {
    invariant date < next and @has_none_between(date, next)

    next = add_days(next, 1)
  }

  next
}

pub fn Schedule.last_before(self, date: Date) -> Date {
  claim @is_last_before(result, date)

  var last = add_days(date, -1)
  while not @runs_on(last) {
    invariant last < date and @has_none_between(last, date)

    last = add_days(last, -1)
  }

  last
}

// Counts the regular days that come after `first` and before `last`.
pub fn Schedule.count_between(self, first: Date, last: Date) -> Size {
  require first < last
  claim result == @regular_days_between(first, last)

  start = Int(first.day_number())
  end = Int(last.day_number()) - 1
  proof counts_each_day_once(self, start, end)
  @slots.sum(slot => (end - slot).floor_div(fortnight) - (start - slot).floor_div(fortnight))
}

// The rest of this file is for claims. A day here is a date's `day_number`.

spec fn is_in_step(date: Date, alternate_week: Date?) -> Bool {
  week = alternate_week else return true
  (time.days_between(week, date) - date.weekday() + week.weekday()).floor_mod(14) == 0
}

pub spec fn Schedule.is_regular_day(self, day: Int) -> Bool { @slots.has(day.floor_mod(14)) }

pub spec fn Schedule.is_next_after(self, next: Date, date: Date) -> Bool {
  date < next and @is_regular_day(next.day_number()) and @has_none_between(date, next)
}

pub spec fn Schedule.is_last_before(self, last: Date, date: Date) -> Bool {
  last < date and @is_regular_day(last.day_number()) and @has_none_between(last, date)
}

pub spec fn Schedule.has_none_between(self, first: Date, last: Date) -> Bool {
  every day in first.day_number() + 1..last.day_number() { not @is_regular_day(day) }
}

// Looks at the days one by one.
pub spec fn Schedule.regular_days_between(self, first: Date, last: Date) -> Int {
  range_list(first.day_number() + 1, last.day_number()).count(day => @is_regular_day(day))
}

proof fn counts_each_day_once(schedule: Schedule, start: Int, end: Int) {
  require start <= end
  claim schedule.slots.sum(slot => (end - slot).floor_div(14) - (start - slot).floor_div(14))
    == range_list(start + 1, end + 1).count(day => schedule.is_regular_day(day))
  decreases end - start

  if start < end {
    counts_each_day_once(schedule, start, end - 1)
    one_more_day(schedule.slots, start, end)
  }
}

proof fn one_more_day(slots: [Slot], start: Int, end: Int) {
  claim slots.sum(slot => (end - slot).floor_div(14) - (start - slot).floor_div(14))
    == slots.sum(slot => (end - 1 - slot).floor_div(14) - (start - slot).floor_div(14))
      + slots.count_of(end.floor_mod(14))
}

proof fn repeats_each_fortnight(date: Date, weekdays: [Weekday], alternate_week: Date?) {
  require weekdays.size <= 1 << 48
  require if alternate_week is some(week) { week.year >= 1 }
  claim is_chosen(slot_of(date), weekdays, alternate_week)
    == (weekdays.has(date.weekday()) and is_in_step(date, alternate_week))

  prove Date.from_day_number(slot_of(date)).weekday() == date.weekday()
}
