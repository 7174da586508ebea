// Puts a report in place of the latest one, unless that would forget what's owed.
import time { Date }
import ./accounts { Account, Accounts, Day, StillOwed }
import ./city { City, Key, Pickup, key_of }
import ./closing { Closed, close_report, follows, has_to_stay, keeps_owed_streets }
import ./collection { says_collected }
import ./evening { Evening, any_sheet_lacks }
import ./plan { Plan }
import ./problem { Problem }
import ./report { Report }
import ./sheets { OldSheets, new_sheet_lacks, with_sheets_of }
import ./spares { plan_day }

// Works the evening out afresh from `previous`, which came before the one that's `replaced`.
pub fn corrected_evening(
  previous: Evening?,
  replaced: Evening,
  city: City,
  report: Report,
  wait_days: Size,
) -> Evening {
  claim if succeeds { follows(previous, result, city, report) }
  claim if succeeds {
    identical(result.plan, plan_day(city, result.accounts, report, wait_days))
  }

  claim if succeeds {
    every pickup, _ in result.accounts { city.stops.has(pickup) }
  }

  claim if succeeds and previous is some(was) { keeps_owed_streets(city, was) }
  claim if succeeds { keeps_owed_streets(city, replaced) }
  claim if succeeds {
    every pickup, account in replaced.accounts {
      if account.misses > 0 and not says_collected(previous, city, report, pickup) {
        result.accounts.get(pickup) is some(now)
          and (owes_as_much(now, account) or may_correct(replaced, city, report.date, pickup))
      }
    }
  }

  claim if succeeds {
    every truck: Key, pickup: Pickup {
      any_sheet_lacks(result, truck, pickup)
        == (new_sheet_lacks(result.plan, truck, pickup) or any_sheet_lacks(replaced, truck, pickup))
    }
  }

  Closed { day, accounts } = close_report(previous, city, report) catch StillOwed(e) {
    name = replaced.plan.street_name(e.pickup) else previous?.plan.street_name(e.pickup)
    fail has_to_stay(e.pickup, name)
  }

  check_nothing_is_forgotten(replaced, accounts, city, day)
  plan = plan_day(city, accounts, report, wait_days)
  old_sheets = sheets_replaced_by(plan, replaced)
  Evening { date: report.date, accounts, plan, old_sheets }
}

// A correction may take back the misses that the replaced report gave. But a report for a later day
// says nothing about those, and nor does an edit to streets.csv.
fn check_nothing_is_forgotten(replaced: Evening, accounts: Accounts, city: City, day: Day) {
  claim if succeeds {
    every pickup, was in replaced.accounts {
      if was.misses > 0 {
        accounts.get(pickup) is some(now)
          and (day.collected.has(pickup)
            or owes_as_much(now, was)
            or may_correct(replaced, city, day.date, pickup))
      }
    }
  }

  moved = moved_since(replaced.plan, city)
  for pickup, was in replaced.accounts {
    if not was.is_owed() { continue }

    now = accounts.get(pickup) else fail has_to_stay(pickup, replaced.plan.street_name(pickup))
    if day.collected.has(pickup) { continue }
    if now.misses >= was.misses and now.collected_on <= was.collected_on { continue }

    harm = "would forget that {city.stops[pickup].street} is owed a {pickup.waste.name} pickup"
    if day.date > replaced.date {
      fail Problem {
        message: "replacing the report for {replaced.date} {harm}. Enter a new day without --replace",
      }
    }

    if moved.has(pickup) {
      fail Problem { message: "changing its route now {harm}. Change it after this correction" }
    }
  }
}

fn moved_since(plan: Plan, city: City) -> Set<Pickup> {
  claim every pickup: Pickup { result.has(pickup) == has_moved(plan, city, pickup) }

  moved = plan.entries.filter(entry => city.stops.get(entry.pickup)?.route != key_of(entry.route))
  Set.of(moved.map(entry => entry.pickup))
}

// A plan that comes out the same adds nothing, so that repeating a correction changes nothing.
fn sheets_replaced_by(plan: Plan, replaced: Evening) -> OldSheets {
  if plan == replaced.plan { return replaced.old_sheets }
  with_sheets_of(replaced.plan, replaced.old_sheets)
}

// The rest of this file defines the claims' terms.

// Whether a report that replaces this evening's may take back the misses that it gave a street.
pub spec fn may_correct(replaced: Evening, city: City, date: Date, pickup: Pickup) -> Bool {
  date <= replaced.date and not has_moved(replaced.plan, city, pickup)
}

spec fn has_moved(plan: Plan, city: City, pickup: Pickup) -> Bool {
  any entry in plan.entries {
    entry.pickup == pickup and city.stops.get(pickup)?.route != key_of(entry.route)
  }
}

spec fn owes_as_much(now: Account, was: Account) -> Bool {
  now.misses >= was.misses and now.collected_on <= was.collected_on
}
