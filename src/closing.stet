// Applies a report to the evening before it. A new evening and a correction both begin with this.
import ./accounts { Account, Accounts, Day, close_day }
import ./city { City, Pickup, Stop }
import ./collection { finished_day, has_to_ask, says_collected, was_promised }
import ./evening { Evening }
import ./morning { is_overlooked, misses_reopened, morning_of, skips_no_pickup }
import ./problem { Problem }
import ./report { Report }
import ./sections { starting_account }

// The reported day, and the accounts that it leaves for the next plan.
pub data Closed { day: Day, accounts: Accounts }

// Besides a Problem, it can fail with a StillOwed. The caller words that with `has_to_stay`, since
// it knows which plan was the last to spell the street.
pub fn close_report(previous: Evening?, city: City, report: Report) -> Closed {
  claim if succeeds { accounts_follow(previous, result.accounts, city, report) }
  claim if succeeds and previous is some(was) { keeps_owed_streets(city, was) }
  claim if succeeds {
    every pickup, _ in result.accounts { city.stops.has(pickup) }
  }

  claim if succeeds {
    result.day.date == report.date and every pickup: Pickup {
      result.day.collected.has(pickup) == says_collected(previous, city, report, pickup)
    }
  }

  morning = morning_of(previous, city, report)
  day = finished_day(morning, city, report)
  prove every pickup: Pickup {
    day.collected.has(pickup) == says_collected(previous, city, report, pickup)
  }

  prove every pickup: Pickup {
    day.promised.has(pickup) == was_promised(previous, report.date, pickup)
  }

  accounts = close_day(morning.accounts, city.stops, day)
  Closed { day, accounts }
}

// Every account has a name in its evening's plan, unless the record was edited by hand.
pub fn has_to_stay(pickup: Pickup, name: Str?) -> Problem {
  street = name else Str(pickup.street)
  Problem {
    message: "{street} is still owed a {pickup.waste.name} pickup, so it has to stay in streets.csv",
  }
}

// The rest of this file defines the claims' terms.

pub spec fn keeps_owed_streets(city: City, evening: Evening) -> Bool {
  every pickup, account in evening.accounts {
    if account.misses > 0 { city.stops.has(pickup) }
  }
}

pub spec fn follows(before: Evening?, now: Evening, city: City, report: Report) -> Bool {
  now.date == report.date and accounts_follow(before, now.accounts, city, report)
}

spec fn accounts_follow(before: Evening?, now: Accounts, city: City, report: Report) -> Bool {
  (every pickup, stop in city.stops {
    now.get(pickup) is some(account)
      and is_right_account(account, before, city, report, pickup, stop)
  })
    and not (before is some(was) and was.plan.day == report.date and has_to_ask(was, report.work))
    and if before is some(was) {
      skips_no_pickup(was.plan, city, report.date) and every pickup, account in was.accounts {
        is_waiting = account.misses > 0 or was_promised(before, report.date, pickup)
        if is_waiting and not says_collected(before, city, report, pickup) {
          city.stops.has(pickup)
        }
      }
    }
}

// A street's misses and last pickup after a report, and the misses that `overlooked` would restore.
spec fn is_right_account(
  now: Account,
  before: Evening?,
  city: City,
  report: Report,
  pickup: Pickup,
  stop: Stop,
) -> Bool {
  was = account_in(before, pickup)
  is_taken_back = is_overlooked(report.overlooked, pickup)
  owed = misses_reopened(was, is_taken_back)
  days_off = stop.schedule.regular_days_between(report.date, report.next)
  if says_collected(before, city, report, pickup) {
    return now.collected_on == report.date
      and now.misses == days_off
      and now.earlier?.misses == owed
  }

  is_missed = was_promised(before, report.date, pickup)
    or stop.schedule.runs_on(report.date)
    or (report.work.missed.has(pickup) and owed == 0)
  now.misses == owed + days_off + (if is_missed { 1 } else { 0 }) and match was {
    some(known) if is_taken_back =>
      now.collected_on == known.earlier?.collected_on and now.earlier is none
    some(known) => now.collected_on == known.collected_on and now.earlier == known.earlier
    none if is_taken_back => now.earlier is none
    none => stop.schedule.is_last_before(now.collected_on, report.date) and now.earlier?.misses == 0
  }
}

spec fn account_in(evening: Evening?, pickup: Pickup) -> Account? {
  was = evening else return none
  starting_account(was.accounts, pickup)
}
