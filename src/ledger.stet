// The record that's kept from one evening to the next.
import json { Json }
import time { Date }
import ./accounts { Account, Accounts, Day, StillOwed, misses_in }
import ./city { City, Key, Pickup, key_of }
import ./closing { Closed, close_report, follows, has_to_stay, keeps_owed_streets }
import ./collection { is_on_done_route, says_collected }
import ./evening { Evening, any_sheet_lacks }
import ./morning { is_overlooked }
import ./plan { Plan }
import ./problem { Problem }
import ./report { Report }
import ./sections { is_part_of }
import ./sheets { OldSheets, new_sheet_lacks, with_sheets_of }
import ./spares { plan_day }

// The evening before the latest is kept so that the latest can be entered again.
pub data Ledger { latest: Evening, previous: Evening? }
pub Ledger is Json { is_saved = true }

// `replace` puts the report in place of the latest one.
pub data Choices { replace: Bool = false, wait_days: Size = 1 }

pub fn record(take ledger: Ledger?, city: City, report: Report, choices: Choices) -> Ledger {
  spec latest = (old ledger)?.latest
  spec before = evening_before(old ledger, report.date, choices.replace)

  // A street that's reported as missed is owed. No report that's read has it as done too.
  claim if succeeds {
    every pickup, _ in city.stops {
      if report.work.missed.has(pickup) and not report.work.done.has(pickup) {
        misses_in(result.latest.accounts, pickup) > 0
      }
    }
  }

  // Whatever the report says, no street has left the city while the record had it as owed.
  claim if succeeds and latest is some(was) { keeps_owed_streets(city, was) }
  claim if succeeds and before is some(was) { keeps_owed_streets(city, was) }

  // An owed street keeps its misses until a report says that it was collected. Only a correction
  // for the same day or an earlier one is let off, and not if it drops or moves the street.
  claim if succeeds and latest is some(was) {
    every pickup, account in was.accounts {
      if account.misses > 0 and not says_collected(before, city, report, pickup) {
        result.latest.accounts.get(pickup) is some(now)
          and (now.misses >= account.misses
            or (choices.replace and may_correct(was, city, report.date, pickup)))
      }
    }
  }

  // Nor can any other replacement pass for a pickup, and shrink what has built up.
  claim if succeeds and choices.replace and latest is some(was) {
    every pickup, account in was.accounts {
      if account.misses > 0 and not says_collected(before, city, report, pickup) {
        result.latest.accounts.get(pickup) is some(now)
          and (now.collected_on <= account.collected_on
            or may_correct(was, city, report.date, pickup))
      }
    }
  }

  // Splitting an owed street leaves each new part owed, until a report says that it was collected.
  claim if succeeds and before is some(was) {
    every row, _ in city.stops {
      if not was.accounts.has(row) and not says_collected(before, city, report, row) {
        every whole, account in was.accounts {
          if account.misses > 0 and is_part_of(row, whole) {
            misses_in(result.latest.accounts, row) > 0
          }
        }
      }
    }
  }

  // The new evening follows from the one before it, which is kept unchanged for a correction.
  claim if succeeds {
    follows(before, result.latest, city, report) and identical(result.previous, before)
  }

  // So all that plan_day and Plan.new claim is true of the plan that's saved.
  claim if succeeds {
    identical(result.latest.plan, plan_day(city, result.latest.accounts, report, choices.wait_days))
  }

  // Without `sheets new`, trucks alone settle a street only if one of them had it on every sheet.
  claim if succeeds and report.work.sheets != :new and before is some(was) {
    every pickup, _ in city.stops {
      if was.accounts.get(pickup) is some(account)
          and result.latest.accounts.get(pickup)?.collected_on != account.collected_on
          and not is_overlooked(report.overlooked, pickup)
          and not report.work.done.has(pickup)
          and not is_on_done_route(city, report.work, pickup) {
        any crew in was.plan.crews {
          report.work.done_trucks.has(key_of(crew.truck))
            and not any_sheet_lacks(was, key_of(crew.truck), pickup)
        }
      }
    }
  }

  // No correction or repeat forgets a sheet that a truck was given, and a new evening has only its
  // own.
  claim if succeeds {
    every truck: Key, pickup: Pickup {
      any_sheet_lacks(result.latest, truck, pickup)
        == (new_sheet_lacks(result.latest.plan, truck, pickup)
          or (latest is some(was)
            and (choices.replace or report.date <= was.date)
            and any_sheet_lacks(was, truck, pickup)))
    }
  }

  // A day that's been entered isn't counted again.
  claim if succeeds and latest is some(was) and report.date <= was.date and not choices.replace {
    result.latest == was
  }

  kept = take ledger else return ledger_after(none, city, report, choices.wait_days)
  if choices.replace {
    return ledger_after(kept.previous, city, report, choices.wait_days, replaced: kept.latest)
  }

  if report.date > kept.latest.date {
    return ledger_after(kept.latest, city, report, choices.wait_days)
  }

  if report.date < kept.latest.date {
    fail Problem { message: "{report.date} is closed, since {kept.latest.date} has been entered" }
  }

  // The same report again is harmless. A different one may be a copy whose date wasn't changed.
  var again = ledger_after(kept.previous, city, report, choices.wait_days) catch _ {
    fail already_entered(report.date)
  }

  again.latest.old_sheets = kept.latest.old_sheets
  if again.latest != kept.latest { fail already_entered(report.date) }
  again
}

fn already_entered(date: Date) -> Problem {
  Problem { message: "{date} has been entered already. To correct it, add --replace" }
}

fn ledger_after(
  take previous: Evening?,
  city: City,
  report: Report,
  wait_days: Size,
  replaced: Evening? = none,
) -> Ledger {
  claim if succeeds {
    follows(old previous, result.latest, city, report) and identical(result.previous, old previous)
  }

  claim if succeeds {
    identical(result.latest.plan, plan_day(city, result.latest.accounts, report, wait_days))
  }

  claim if succeeds {
    every pickup, _ in result.latest.accounts { city.stops.has(pickup) }
  }

  claim if succeeds and old previous is some(was) { keeps_owed_streets(city, was) }
  claim if succeeds and replaced is some(was) { keeps_owed_streets(city, was) }
  claim if succeeds and replaced is some(was) {
    every pickup, account in was.accounts {
      if account.misses > 0 and not says_collected(old previous, city, report, pickup) {
        result.latest.accounts.get(pickup) is some(now)
          and (owes_as_much(now, account) or may_correct(was, city, report.date, pickup))
      }
    }
  }

  claim if succeeds {
    every truck: Key, pickup: Pickup {
      any_sheet_lacks(result.latest, truck, pickup)
        == (new_sheet_lacks(result.latest.plan, truck, pickup)
          or (replaced is some(was) and any_sheet_lacks(was, truck, pickup)))
    }
  }

  Closed { day, accounts } = close_report(previous, city, report) catch StillOwed(e) {
    fail has_to_stay(
      e.pickup,
      replaced?.plan.street_name(e.pickup) else previous?.plan.street_name(e.pickup),
    )
  }

  if replaced is some(evening) { check_nothing_is_forgotten(evening, accounts, city, day) }

  plan = plan_day(city, accounts, report, wait_days)
  old_sheets = if replaced is some(evening) { sheets_replaced_by(plan, evening) } else { Map() }
  Ledger { latest: Evening { date: report.date, accounts, plan, old_sheets }, previous }
}

// A plan that comes out the same adds nothing, so that repeating a correction changes nothing.
fn sheets_replaced_by(plan: Plan, replaced: Evening) -> OldSheets {
  if plan == replaced.plan { return replaced.old_sheets }
  with_sheets_of(replaced.plan, replaced.old_sheets)
}

// A correction may take back the misses that the replaced report gave. But a report for a later day
// says nothing about those, and nor does an edit to streets.csv.
fn check_nothing_is_forgotten(replaced: Evening, accounts: Accounts, city: City, day: Day) {
  claim if succeeds {
    every pickup, was in replaced.accounts {
      if was.misses > 0 {
        accounts.get(pickup) is some(now)
          and (day.collected.has(pickup)
            or owes_as_much(now, was)
            or may_correct(replaced, city, day.date, pickup))
      }
    }
  }

  moved = moved_since(replaced.plan, city)
  for pickup, was in replaced.accounts {
    if not was.is_owed() { continue }

    now = accounts.get(pickup) else fail has_to_stay(pickup, replaced.plan.street_name(pickup))
    if day.collected.has(pickup) { continue }
    if now.misses >= was.misses and now.collected_on <= was.collected_on { continue }

    harm = "would forget that {city.stops[pickup].street} is owed a {pickup.waste.name} pickup"
    if day.date > replaced.date {
      fail Problem {
        message: "replacing the report for {replaced.date} {harm}. Enter a new day without --replace",
      }
    }

    if moved.has(pickup) {
      fail Problem { message: "changing its route now {harm}. Change it after this correction" }
    }
  }
}

fn moved_since(plan: Plan, city: City) -> Set<Pickup> {
  claim every pickup: Pickup { result.has(pickup) == has_moved(plan, city, pickup) }

  moved = plan.entries.filter(entry => city.stops.get(entry.pickup)?.route != key_of(entry.route))
  Set.of(moved.map(entry => entry.pickup))
}

// The rest of this file defines the claims' terms.

// The evening whose accounts and plan a report starts from.
spec fn evening_before(ledger: Ledger?, date: Date, replace: Bool) -> Evening? {
  kept = ledger else return none
  if replace or date <= kept.latest.date { kept.previous } else { kept.latest }
}

// Whether a report that replaces this evening's may take back the misses that it gave a street.
spec fn may_correct(replaced: Evening, city: City, date: Date, pickup: Pickup) -> Bool {
  date <= replaced.date and not has_moved(replaced.plan, city, pickup)
}

spec fn has_moved(plan: Plan, city: City, pickup: Pickup) -> Bool {
  any entry in plan.entries {
    entry.pickup == pickup and city.stops.get(pickup)?.route != key_of(entry.route)
  }
}

spec fn owes_as_much(now: Account, was: Account) -> Bool {
  now.misses >= was.misses and now.collected_on <= was.collected_on
}
