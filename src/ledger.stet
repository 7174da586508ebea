// The record that's kept from one evening to the next.
import json { Json }
import time { Date }
import ./accounts { Account, Accounts, Day, close_day, has_to_stay }
import ./calendar
import ./city { City, Key, Pickup, key_of }
import ./plan { Plan }
import ./problem { Problem }
import ./report { Report, Work, problem_at }

// How things stood after the report for `date`.
pub data Evening { date: Date, accounts: Accounts, plan: Plan }

// The evening before the latest is kept so that the latest can be entered again.
pub data Ledger { latest: Evening, previous: Evening? }
pub Ledger is Json { is_saved = true }

// `replace` puts the report in place of the latest one.
pub data Choices { replace: Bool = false, wait_days: Size = 1 }

pub fn record(take ledger: Ledger?, city: City, report: Report, choices: Choices) -> Ledger {
  kept = take ledger else return ledger_after(none, city, report, choices.wait_days)
  if choices.replace {
    return ledger_after(kept.previous, city, report, choices.wait_days, replaced: kept.latest)
  }

  if report.date > kept.latest.date {
    return ledger_after(kept.latest, city, report, choices.wait_days)
  }

  if report.date < kept.latest.date {
    fail Problem { message: "{report.date} is closed, since {kept.latest.date} has been entered" }
  }

  // The same report again is harmless. A different one may be a copy whose date wasn't changed.
  again = ledger_after(kept.previous, city, report, choices.wait_days) catch _ {
    fail already_entered(report.date)
  }

  if again.latest != kept.latest { fail already_entered(report.date) }
  again
}

fn already_entered(date: Date) -> Problem {
  Problem { message: "{date} has been entered already. To correct it, add --replace" }
}

fn ledger_after(
  take previous: Evening?,
  city: City,
  report: Report,
  wait_days: Size,
  replaced: Evening? = none,
) -> Ledger {
  var start = copy previous else fresh_start(report.date)
  check_no_day_is_skipped(start.plan, city, report.date)
  if start.plan.day != report.date { start.plan = empty_plan(report.date, start.plan.blocked) }

  reopen_overlooked(edit start.accounts, city, report)
  day = finished_day(start, city, report)
  accounts = close_day(start.accounts, city.stops, day)
  if replaced is some(evening) { check_nothing_is_forgotten(evening, accounts, day) }

  plan = Plan(city, accounts, report, wait_days)
  Ledger { latest: Evening { date: report.date, accounts, plan }, previous }
}

// A correction may take back the misses that the replaced report gave. But a report for a later day
// says nothing about those, and nor does a street's removal from streets.csv.
fn check_nothing_is_forgotten(replaced: Evening, accounts: Accounts, day: Day) {
  for pickup, was in replaced.accounts {
    if not was.is_owed() or day.collected.has(pickup) { continue }

    now = accounts.get(pickup) else fail has_to_stay(pickup)
    if day.date > replaced.date
        and (now.misses < was.misses or now.collected_on > was.collected_on) {
      owed = "{pickup.street} is owed a {pickup.waste.name} pickup"
      fail Problem {
        message: "replacing the report for {replaced.date} would forget that {owed}. Enter a new day without --replace",
      }
    }
  }
}

fn fresh_start(day: Date) -> Evening {
  Evening { date: calendar.add_days(day, -1), accounts: Map(), plan: empty_plan(day, Set()) }
}

fn empty_plan(day: Date, take blocked: Set<Key>) -> Plan {
  Plan { day, crews: [], blocked, entries: [] }
}

// Only a day with no pickups can go without a report. Any other would have to be guessed at.
fn check_no_day_is_skipped(plan: Plan, city: City, date: Date) {
  if date == plan.day { return }
  if date < plan.day {
    fail Problem { message: "the last report said that the next working day is {plan.day}" }
  }

  var busy_days =
    city.stops.map((_, stop) => stop.schedule.next_after(calendar.add_days(plan.day, -1)))
  if plan.entries.any(entry => entry.is_promised()) { busy_days.push(plan.day) }
  if busy_days.min() is some(first) and first < date {
    fail Problem { message: "{first} had pickups, so its report has to be entered first" }
  }
}

fn reopen_overlooked(edit accounts: Accounts, city: City, report: Report) {
  for overlooked in report.overlooked {
    stop = city.stops[overlooked.pickup]
    edit account = accounts.get_or_insert(overlooked.pickup, Account.open(stop, report.date))
    if account.collected_on != overlooked.date {
      fail problem_at(
        overlooked.line,
        "the last pickup on record there was on {account.collected_on}",
      )
    }

    account = account.without_last_pickup()
      else fail problem_at(overlooked.line, "only a street's latest pickup can be taken back")
  }
}

fn finished_day(start: Evening, city: City, report: Report) -> Day {
  work = report.work
  promised = promised_by(start.plan)
  covered = done_by_trucks(start.plan, work).union(done_by_routes(start.plan, city, work))

  // A line that would change nothing is probably about another street or another day.
  for pickup, line in work.missed {
    stop = city.stops[pickup]
    is_expected = promised.has(pickup) or covered.has(pickup) or stop.schedule.runs_on(report.date)
    is_owed = start.accounts.get(pickup) is some(account) and account.is_owed()
    if not is_expected and not is_owed {
      fail problem_at(
        line,
        "{stop.street} had no {pickup.waste.name} pickup on this day. For an earlier one, use overlooked",
      )
    }
  }

  Day { date: report.date, next: report.next, promised, collected: collected(covered, work) }
}

fn promised_by(plan: Plan) -> Set<Pickup> {
  Set.of(plan.entries.filter(entry => entry.is_promised()).map(entry => entry.pickup))
}

// `covered` is what the finished trucks and routes were meant to collect.
fn collected(covered: Set<Pickup>, work: Work) -> Set<Pickup> {
  claim every pickup: Pickup {
    result.has(pickup)
      == (work.done.has(pickup)
        or (covered.has(pickup)
          and not work.missed.has(pickup)
          and not work.blocked.has(pickup.street)))
  }

  var reached = copy covered
  reached.retain(pickup => not work.missed.has(pickup) and not work.blocked.has(pickup.street))
  reached.union(work.done)
}

fn done_by_trucks(plan: Plan, work: Work) -> Set<Pickup> {
  names = plan.crews.map(crew => key_of(crew.truck))
  for name, line in work.done_trucks {
    if not names.has(name) {
      fail problem_at(line, "the plan for this day has no truck {name}")
    }
  }

  var done = Set<Pickup>()
  for entry in plan.entries {
    if entry.truck() is some(at) and work.done_trucks.has(names[at]) { done.add(entry.pickup) }
  }

  done
}

fn done_by_routes(plan: Plan, city: City, work: Work) -> Set<Pickup> {
  // That crew's sheet may have told it to leave some of the route's streets.
  for crew in plan.crews {
    if work.done_routes.get(key_of(crew.route)) is some(line) {
      fail problem_at(line, "route {crew.route} had a truck, so write: done truck {crew.truck}")
    }
  }

  var done = Set<Pickup>()
  for pickup, stop in city.stops {
    if work.done_routes.has(stop.route) and not plan.blocked.has(pickup.street) { done.add(pickup) }
  }

  done
}
