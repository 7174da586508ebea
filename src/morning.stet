// How things stood on the morning of a reported day, given what's known by its evening.
import time { Date }
import ./accounts { Account, Accounts }
import ./calendar
import ./city { City, Pickup }
import ./collection { expected_on }
import ./evening { Evening }
import ./plan { Plan }
import ./problem { Problem }
import ./report { Overlooked, Report, problem_at }
import ./sections { with_sections }

// The evening before, with the plan and the accounts that the report's work applies to.
pub fn morning_of(previous: Evening?, city: City, report: Report) -> Evening {
  was = previous else fresh_start(report.date)
  check_no_day_is_skipped(was.plan, city, report.date)
  Evening {
    date: was.date,
    accounts: opening_accounts(was.accounts, city, report),
    plan: plan_in_force(was.plan, report.date),
    old_sheets: was.old_sheets,
  }
}

fn fresh_start(day: Date) -> Evening {
  plan = Plan { day, crews: [], blocked: Set(), entries: [] }
  Evening { date: calendar.add_days(day, -1), accounts: Map(), plan }
}

// Only a day with no pickups can go without a report. Any other would have to be guessed at.
fn check_no_day_is_skipped(plan: Plan, city: City, date: Date) {
  claim succeeds == skips_no_pickup(plan, city, date)

  if date == plan.day { return }
  if date < plan.day {
    fail Problem { message: "the last report said that the next working day is {plan.day}" }
  }

  // An edit to the city's files can add a regular day, but can't withdraw one that was promised.
  promised_days = plan.entries.map(entry => plan.promised_day(entry))
  regular_days =
    city.stops.map((_, stop) => stop.schedule.next_after(calendar.add_days(plan.day, -1)))
  if (promised_days + regular_days).min() is some(first) and first < date {
    fail Problem { message: "{first} had pickups, so its report has to be entered first" }
  }
}

// The trucks of a day that was skipped had nothing to collect.
fn plan_in_force(take plan: Plan, date: Date) -> Plan {
  if plan.day == date { plan } else { Plan { ..plan, crews: [], spares: [] } }
}

// Sections come first, so that `overlooked` can take back the pickup that one starts with.
fn opening_accounts(accounts: Accounts, city: City, report: Report) -> Accounts {
  var opening = with_sections(accounts, city.stops)
  reopen_overlooked(edit opening, city, report)
  opening
}

fn reopen_overlooked(edit accounts: Accounts, city: City, report: Report) {
  claim if succeeds { has_reopened(old accounts, accounts, report.overlooked) }

  for at, overlooked in report.overlooked {
    invariant has_reopened(old accounts, accounts, report.overlooked[..at])

    stop = city.stops[overlooked.pickup]
    edit account = accounts.get_or_insert(overlooked.pickup, Account.open(stop, report.date))
    if account.collected_on != overlooked.date {
      fail problem_at(
        overlooked.line,
        "the last pickup on record there was on {account.collected_on}",
      )
    }

    account = account.without_last_pickup()
      else fail problem_at(overlooked.line, "only a street's latest pickup can be taken back")
  }
}

// The rest of this file defines the claims' terms.

pub spec fn skips_no_pickup(plan: Plan, city: City, date: Date) -> Bool {
  date == plan.day
    or (plan.day < date
      and (every entry in plan.entries { date <= expected_on(entry, plan) })
      and every _, stop in city.stops {
        every day in plan.day.day_number()..date.day_number() {
          not stop.schedule.is_regular_day(day)
        }
      })
}

pub spec fn is_overlooked(lines: [Overlooked], pickup: Pickup) -> Bool {
  any line in lines { line.pickup == pickup }
}

// A pickup that's taken back is a miss, and brings back the misses that it had wiped out.
pub spec fn misses_reopened(account: Account?, is_taken_back: Bool) -> Int {
  (account?.misses else 0) + if is_taken_back { 1 + (account?.earlier?.misses else 0) } else { 0 }
}

spec fn has_reopened(was: Accounts, now: Accounts, lines: [Overlooked]) -> Bool {
  every pickup: Pickup {
    if is_overlooked(lines, pickup) {
      now.get(pickup) is some(account)
        and account.misses == misses_reopened(was.get(pickup), true)
        and account.earlier is none
        and if was.get(pickup) is some(known) {
          account.collected_on == known.earlier?.collected_on
        }
    } else {
      now.get(pickup) == was.get(pickup)
    }
  }
}
