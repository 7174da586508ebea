// What the city owes each street, and how a day's work changes that.
import time { Date }
import ./city { Kilograms, Pickup, Stop }

// `misses` counts the promised pickups that haven't happened since `collected_on`.
pub data Account { collected_on: Date, misses: Size = 0, earlier: Earlier? = none }

// An account as it stood before its last pickup, in case that turns out not to have happened.
pub data Earlier { collected_on: Date, misses: Size = 0 }

pub type Accounts = Map<Pickup, Account>

// A finished day. No trucks go out between `date` and `next`.
pub data Day {
  date: Date,
  next: Date,
  promised: Set<Pickup>,  // by the plan for that day
  collected: Set<Pickup>,
  missed: Set<Pickup> = Set(),  // those that the report names
} where date < next

pub fn Account.is_owed(self) -> Bool { @misses > 0 }

// Estimates the waste that's waiting on `date`.
pub fn Account.built_up_kg(self, kg_per_week: Kilograms, date: Date) -> Size {
  require @collected_on <= date

  // It's rounded up, so that rounding can't overfill a truck.
  claim 0 <= result * 7 - kg_per_week * time.days_between(@collected_on, date) < 7

  (kg_per_week * time.days_between(@collected_on, date)).ceil_div(7)
}

// A street that's new to the record is taken to have had its last regular pickup.
pub fn Account.open(stop: Stop, date: Date) -> Account {
  claim result.misses == 0 and stop.schedule.is_last_before(result.collected_on, date)
  claim result.earlier is some(earlier)
    and earlier.misses == 0
    and stop.schedule.is_last_before(earlier.collected_on, result.collected_on)

  collected_on = stop.schedule.last_before(date)
  Account {
    collected_on,
    earlier: Earlier { collected_on: stop.schedule.last_before(collected_on) },
  }
}

// Turns the last pickup into a miss. Returns none if the one before it is no longer known.
pub fn Account.without_last_pickup(self) -> Account? {
  claim if result is some(reopened) { reopened.misses > @misses }
  claim match @earlier {
    some(before) => result is some(reopened)
      and reopened.collected_on == before.collected_on
      and reopened.misses == before.misses + 1 + @misses
      and reopened.earlier is none
    none => result is none
  }

  earlier = try @earlier
  Account { collected_on: earlier.collected_on, misses: earlier.misses + 1 + @misses }
}

fn Account.after(self, day: Day, pickup: Pickup, stop: Stop) -> Account {
  claim result.collected_on == if day.collected.has(pickup) { day.date } else { @collected_on }
  claim if not day.collected.has(pickup) { result.misses >= @misses }
  claim if day.promised.has(pickup) and not day.collected.has(pickup) { result.misses > @misses }
  claim result.misses == misses_after(@misses, day, pickup, stop)

  days_off = stop.schedule.count_between(day.date, day.next)
  if day.collected.has(pickup) {
    earlier = Earlier { collected_on: @collected_on, misses: @misses }
    return Account { collected_on: day.date, misses: days_off, earlier }
  }

  was_promised = day.promised.has(pickup) or stop.schedule.runs_on(day.date)
  was_missed = was_promised or (day.missed.has(pickup) and not @is_owed())
  Account { ..self, misses: @misses + days_off + if was_missed { 1 } else { 0 } }
}

// A pickup that has left the city's files, though it's still waiting.
pub data StillOwed { pickup: Pickup }

// Returns an account for each stop, as it stands on the morning of `day.next`.
pub fn close_day(accounts: Accounts, stops: Map<Pickup, Stop>, day: Day) -> Accounts {
  // A street stays owed, and its waste goes on building up, until that kind is collected there.
  claim if succeeds {
    every pickup, was in accounts {
      if was.misses > 0 and not day.collected.has(pickup) {
        result.get(pickup) is some(now)
          and now.misses >= was.misses
          and now.collected_on == was.collected_on
      }
    }
  }

  // A broken promise is never forgotten.
  claim if succeeds {
    every pickup, _ in stops {
      if day.promised.has(pickup) and not day.collected.has(pickup) {
        result.get(pickup) is some(now) and now.misses > 0
      }
    }
  }

  // Each miss counts once, and a pickup wipes out those before it.
  claim if succeeds {
    every pickup, stop in stops {
      result.get(pickup) is some(now)
        and now.misses == misses_after(misses_in(accounts, pickup), day, pickup, stop)
    }
  }

  // No crew is sent back to a street that it has just emptied, and one day can't count as two.
  claim if succeeds and time.days_between(day.date, day.next) == 1 {
    every pickup, now in result {
      now.misses <= if day.collected.has(pickup) { 0 } else { misses_in(accounts, pickup) + 1 }
    }
  }

  // Waste builds up from the last pickup, and what a pickup wiped out is kept for `overlooked`.
  claim if succeeds {
    every pickup, stop in stops {
      result.get(pickup) is some(now)
        and has_right_dates(accounts.get(pickup), now, day.collected.has(pickup), day.date, stop)
    }
  }

  claim if succeeds {
    every pickup, _ in result { stops.has(pickup) }
  }

  // The day is refused exactly when a street that was owed, or is missed now, would vanish.
  claim fails == any pickup, was in accounts {
    (was.misses > 0 or (day.promised.has(pickup) and not day.collected.has(pickup)))
      and not stops.has(pickup)
  }

  // A finished truck doesn't let an owed street go, since a report can't say that it was missed or
  // blocked once its name has left the city.
  for pickup, account in accounts {
    is_missed = day.promised.has(pickup) and not day.collected.has(pickup)
    if (account.is_owed() or is_missed) and not stops.has(pickup) { fail StillOwed { pickup } }
  }

  var closed = Map<Pickup, Account>()
  for pickup, stop in stops {
    invariant every done, its_stop in stops {
      if not _rest.has(done) {
        closed.get(done) is some(now)
          and now.misses == misses_after(misses_in(accounts, done), day, done, its_stop)
          and has_right_dates(accounts.get(done), now, day.collected.has(done), day.date, its_stop)
      }
    }

    account = accounts.get(pickup) else Account.open(stop, day.date)
    closed[pickup] = account.after(day, pickup, stop)
    prove has_right_dates(
      accounts.get(pickup),
      closed[pickup],
      day.collected.has(pickup),
      day.date,
      stop,
    )
  }

  closed
}

// The rest of this file defines the claims' terms.

pub spec fn misses_in(accounts: Accounts, pickup: Pickup) -> Int {
  accounts.get(pickup)?.misses else 0
}

// A day is missed if it was a regular day or in the plan. Regular days with no trucks out are too.
// On any other day, a street that's named as missed has at least one miss.
spec fn misses_after(before: Int, day: Day, pickup: Pickup, stop: Stop) -> Int {
  days_off = stop.schedule.regular_days_between(day.date, day.next)
  if day.collected.has(pickup) { return days_off }
  if day.promised.has(pickup) or stop.schedule.runs_on(day.date) { return before + 1 + days_off }
  if day.missed.has(pickup) { return max(before, 1) + days_off }
  before + days_off
}

pub spec fn has_right_dates(
  was: Account?,
  now: Account,
  is_collected: Bool,
  date: Date,
  stop: Stop,
) -> Bool {
  opaque

  match was {
    some(known) if is_collected => now.collected_on == date
      and now.earlier == Earlier { collected_on: known.collected_on, misses: known.misses }
    some(known) => now.collected_on == known.collected_on and now.earlier == known.earlier
    none => (if is_collected {
      now.collected_on == date
    } else {
      stop.schedule.is_last_before(now.collected_on, date)
    })
      and now.earlier is some(earlier)
      and earlier.misses == 0
      and stop.schedule.is_last_before(earlier.collected_on, now.collected_on)
  }
}
