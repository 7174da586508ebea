// The record that's kept from one evening to the next, and which evening a report starts from.
import json { Json }
import time { Date }
import ./accounts { StillOwed, misses_in }
import ./city { City, Key, Pickup, key_of }
import ./closing { Closed, close_report, follows, has_to_stay, keeps_owed_streets }
import ./collection { is_on_done_route, says_collected }
import ./corrections { corrected_evening, may_correct }
import ./evening { Evening, any_sheet_lacks }
import ./morning { is_overlooked }
import ./problem { Problem }
import ./report { Report }
import ./sections { is_part_of }
import ./sheets { new_sheet_lacks }
import ./spares { plan_day }

// The evening before the latest is kept so that the latest can be entered again.
pub data Ledger { latest: Evening, previous: Evening? }
pub Ledger is Json { is_saved = true }

// `replace` puts the report in place of the latest one.
pub data Choices { replace: Bool = false, wait_days: Size = 1 }

pub fn record(take ledger: Ledger?, city: City, report: Report, choices: Choices) -> Ledger {
  spec latest = (old ledger)?.latest
  spec before = evening_before(old ledger, report.date, choices.replace)

  // A street that's reported as missed is owed. No report that's read has it as done too.
  claim if succeeds {
    every pickup, _ in city.stops {
      if report.work.missed.has(pickup) and not report.work.done.has(pickup) {
        misses_in(result.latest.accounts, pickup) > 0
      }
    }
  }

  // Whatever the report says, no street has left the city while the record had it as owed.
  claim if succeeds and latest is some(was) { keeps_owed_streets(city, was) }
  claim if succeeds and before is some(was) { keeps_owed_streets(city, was) }

  // An owed street keeps its misses until a report says that it was collected. Only a correction
  // for the same day or an earlier one is let off, and not if it drops or moves the street.
  claim if succeeds and latest is some(was) {
    every pickup, account in was.accounts {
      if account.misses > 0 and not says_collected(before, city, report, pickup) {
        result.latest.accounts.get(pickup) is some(now)
          and (now.misses >= account.misses
            or (choices.replace and may_correct(was, city, report.date, pickup)))
      }
    }
  }

  // Nor can any other replacement pass for a pickup, and shrink what has built up.
  claim if succeeds and choices.replace and latest is some(was) {
    every pickup, account in was.accounts {
      if account.misses > 0 and not says_collected(before, city, report, pickup) {
        result.latest.accounts.get(pickup) is some(now)
          and (now.collected_on <= account.collected_on
            or may_correct(was, city, report.date, pickup))
      }
    }
  }

  // Splitting an owed street leaves each new part owed, until a report says that it was collected.
  claim if succeeds and before is some(was) {
    every row, _ in city.stops {
      if not was.accounts.has(row) and not says_collected(before, city, report, row) {
        every whole, account in was.accounts {
          if account.misses > 0 and is_part_of(row, whole) {
            misses_in(result.latest.accounts, row) > 0
          }
        }
      }
    }
  }

  // The new evening follows from the one before it, which is kept unchanged for a correction.
  claim if succeeds {
    follows(before, result.latest, city, report) and identical(result.previous, before)
  }

  // So all that plan_day and Plan.new claim is true of the plan that's saved.
  claim if succeeds {
    identical(result.latest.plan, plan_day(city, result.latest.accounts, report, choices.wait_days))
  }

  // Without `sheets new`, trucks alone settle a street only if one of them had it on every sheet.
  claim if succeeds and report.work.sheets != :new and before is some(was) {
    every pickup, _ in city.stops {
      if was.accounts.get(pickup) is some(account)
          and result.latest.accounts.get(pickup)?.collected_on != account.collected_on
          and not is_overlooked(report.overlooked, pickup)
          and not report.work.done.has(pickup)
          and not is_on_done_route(city, report.work, pickup) {
        any crew in was.plan.crews {
          report.work.done_trucks.has(key_of(crew.truck))
            and not any_sheet_lacks(was, key_of(crew.truck), pickup)
        }
      }
    }
  }

  // No correction or repeat forgets a sheet that a truck was given, and a new evening has only its
  // own.
  claim if succeeds {
    every truck: Key, pickup: Pickup {
      any_sheet_lacks(result.latest, truck, pickup)
        == (new_sheet_lacks(result.latest.plan, truck, pickup)
          or (latest is some(was)
            and (choices.replace or report.date <= was.date)
            and any_sheet_lacks(was, truck, pickup)))
    }
  }

  // A day that's been entered isn't counted again.
  claim if succeeds and latest is some(was) and report.date <= was.date and not choices.replace {
    result.latest == was
  }

  kept = take ledger else return ledger_after(none, city, report, choices.wait_days)
  if choices.replace {
    corrected = corrected_evening(kept.previous, kept.latest, city, report, choices.wait_days)
    prove follows(before, corrected, city, report)
    return Ledger { latest: corrected, previous: kept.previous }
  }

  if report.date > kept.latest.date {
    next = ledger_after(kept.latest, city, report, choices.wait_days)
    prove follows(before, next.latest, city, report)
    return next
  }

  if report.date < kept.latest.date {
    fail Problem { message: "{report.date} is closed, since {kept.latest.date} has been entered" }
  }

  // The same report again is harmless. A different one may be a copy whose date wasn't changed.
  var again = ledger_after(kept.previous, city, report, choices.wait_days) catch _ {
    fail already_entered(report.date)
  }

  again.latest.old_sheets = kept.latest.old_sheets
  if again.latest != kept.latest { fail already_entered(report.date) }
  prove follows(before, again.latest, city, report)
  again
}

fn already_entered(date: Date) -> Problem {
  Problem { message: "{date} has been entered already. To correct it, add --replace" }
}

// Adds a new evening, which has no old sheets.
fn ledger_after(take previous: Evening?, city: City, report: Report, wait_days: Size) -> Ledger {
  claim if succeeds {
    follows(old previous, result.latest, city, report) and identical(result.previous, old previous)
  }

  claim if succeeds {
    identical(result.latest.plan, plan_day(city, result.latest.accounts, report, wait_days))
  }

  claim if succeeds {
    every pickup, _ in result.latest.accounts { city.stops.has(pickup) }
  }

  claim if succeeds and old previous is some(was) { keeps_owed_streets(city, was) }
  claim if succeeds {
    every truck: Key, pickup: Pickup {
      any_sheet_lacks(result.latest, truck, pickup)
        == new_sheet_lacks(result.latest.plan, truck, pickup)
    }
  }

  Closed { accounts, .. } = close_report(previous, city, report) catch StillOwed(e) {
    fail has_to_stay(e.pickup, previous?.plan.street_name(e.pickup))
  }

  plan = plan_day(city, accounts, report, wait_days)
  Ledger { latest: Evening { date: report.date, accounts, plan }, previous }
}

// The rest of this file defines the claims' terms.

// The evening whose accounts and plan a report starts from.
spec fn evening_before(ledger: Ledger?, date: Date, replace: Bool) -> Evening? {
  kept = ledger else return none
  if replace or date <= kept.latest.date { kept.previous } else { kept.latest }
}
