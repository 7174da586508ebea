// Works out from a report what was collected on its day, and what had been promised.
import time { Date }
import ./accounts { Day }
import ./city { City, Pickup, key_of }
import ./evening { Evening, any_sheet_lacks }
import ./plan { Entry, Plan }
import ./problem { Problem }
import ./report { Report, Work, problem_at }
import ./sheets { sheet_lines, truck_of }

// Refuses a report whose lines don't fit the morning's plan, or leave a pickup to be guessed at.
pub fn finished_day(morning: Evening, city: City, report: Report) -> Day {
  claim if succeeds { result.date == report.date and result.next == report.next }
  claim if succeeds { not has_to_ask(morning, report.work) }
  claim if succeeds {
    every pickup: Pickup { result.missed.has(pickup) == report.work.missed.has(pickup) }
  }

  claim if succeeds {
    every pickup: Pickup {
      result.promised.has(pickup) == promises(morning.plan, report.date, pickup)
    }
  }

  claim if succeeds {
    every pickup: Pickup {
      result.collected.has(pickup)
        == (is_done(
          report.work,
          pickup,
          is_on_done_truck(morning, report.work, pickup)
            or (is_on_done_route(city, report.work, pickup)
              and was_on_done_route(morning.plan, report.work, pickup)),
        ))
    }
  }

  work = report.work
  promised = promised_by(morning.plan, report.date)
  by_trucks = done_by_trucks(morning, work)
  covered = by_trucks.union(done_by_routes(morning.plan, city, work))
  done = collected(covered, work)
  check_moved_streets(morning.plan, work, done.difference(by_trucks))
  check_sheets_are_known(morning, work)
  check_missed_lines(morning, city, report, promised, covered)

  Day {
    date: report.date,
    next: report.next,
    promised,
    collected: done,
    missed: Set.of(work.missed.keys()),
  }
}

fn promised_by(plan: Plan, date: Date) -> Set<Pickup> {
  claim every pickup: Pickup { result.has(pickup) == promises(plan, date, pickup) }

  Set.of(plan.entries.filter(entry => plan.promised_day(entry) == date).map(entry => entry.pickup))
}

fn done_by_trucks(morning: Evening, work: Work) -> Set<Pickup> {
  claim if succeeds {
    every pickup: Pickup {
      result.has(pickup) == is_on_done_truck(morning, work, pickup)
    }
  }

  trucks = morning.plan.crew_and_spare_names()
  for name, typed in work.done_trucks {
    if not trucks.has(name) {
      fail problem_at(typed.line, "the plan for this day has no truck {typed.name}")
    }
  }

  var done = Set<Pickup>()
  lines = sheet_lines(morning.plan, morning.old_sheets)
  for next, line in lines {
    invariant every pickup: Pickup {
      done.has(pickup) == any seen in lines[..next] {
        seen.entry.pickup == pickup
          and work.done_trucks.has(seen.truck)
          and (work.sheets == :new or not seen.is_in_doubt)
      }
    }

    was_sent = work.sheets == :new or not line.is_in_doubt
    if was_sent and work.done_trucks.has(line.truck) { done.add(line.entry.pickup) }
  }

  done
}

fn done_by_routes(plan: Plan, city: City, work: Work) -> Set<Pickup> {
  claim if succeeds {
    every pickup: Pickup {
      result.has(pickup)
        == (is_on_done_route(city, work, pickup) and not plan.blocked.has(pickup.street))
    }
  }

  // That crew's sheet may have told it to leave some of the route's streets.
  for crew in plan.crews {
    if work.done_routes.get(key_of(crew.route)) is some(line) {
      fail problem_at(line, "route {crew.route} had a truck, so write: done truck {crew.truck}")
    }
  }

  var done = Set<Pickup>()
  for pickup, stop in city.stops {
    if work.done_routes.has(stop.route) and not plan.blocked.has(pickup.street) { done.add(pickup) }
  }

  done
}

// `covered` is what the finished trucks and routes were meant to collect.
fn collected(covered: Set<Pickup>, work: Work) -> Set<Pickup> {
  claim every pickup: Pickup {
    result.has(pickup)
      == (work.done.has(pickup)
        or (covered.has(pickup)
          and not work.missed.has(pickup)
          and not work.blocked.has(pickup.street)))
  }

  var reached = copy covered
  reached.retain(pickup => not work.missed.has(pickup) and not work.blocked.has(pickup.street))
  reached.union(work.done)
}

// If a street has changed routes since the plan, only the supervisor knows whether its new route's
// crew went there. `settled` is what would count as collected, though no finished truck had it.
fn check_moved_streets(plan: Plan, work: Work, settled: Set<Pickup>) {
  claim fails == any entry in plan.entries {
    settled.has(entry.pickup)
      and not work.done.has(entry.pickup)
      and not work.done_routes.has(key_of(entry.route))
  }

  for entry in plan.entries {
    if not settled.has(entry.pickup) or work.done.has(entry.pickup) { continue }
    if work.done_routes.has(key_of(entry.route)) { continue }

    moved = "{entry.street} was on route {entry.route} in the last plan"
    named = "{entry.pickup.waste.name} {entry.street}"
    fail Problem {
      message: "{moved}, so it needs a line of its own: done {named}, or missed {named}",
    }
  }
}

// Only the supervisor knows whether the crews went out before a correction, so nothing is assumed.
fn check_sheets_are_known(morning: Evening, work: Work) {
  claim fails == has_to_ask(morning, work)

  if work.sheets is not none { return }

  for line in sheet_lines(morning.plan, morning.old_sheets) {
    if not line.is_in_doubt or not work.done_trucks.has(line.truck) { continue }

    pickup = line.entry.pickup
    if work.done.has(pickup) or work.missed.has(pickup) or work.blocked.has(pickup.street) {
      continue
    }

    doubt = "a correction put {line.entry.street} on truck {line.crew.truck}"
    fail Problem {
      message: "{doubt}, so say which sheets the crews had: add the line sheets new, or sheets old",
    }
  }
}

// A line that would change nothing is probably about another street or another day.
fn check_missed_lines(
  morning: Evening,
  city: City,
  report: Report,
  promised: Set<Pickup>,
  covered: Set<Pickup>,
) {
  for pickup, line in report.work.missed {
    stop = city.stops[pickup]
    is_expected = promised.has(pickup) or covered.has(pickup) or stop.schedule.runs_on(report.date)
    is_owed = morning.accounts.get(pickup) is some(account) and account.is_owed()
    if not is_expected and not is_owed {
      fail problem_at(
        line,
        "{stop.street} had no {pickup.waste.name} pickup on this day. For an earlier one, use overlooked",
      )
    }
  }
}

// The rest of this file defines the claims' terms.

// Whether the report says that this kind of waste was collected on this street.
pub spec fn says_collected(before: Evening?, city: City, report: Report, pickup: Pickup) -> Bool {
  by_truck = before is some(was)
    and was.plan.day == report.date
    and is_on_done_truck(was, report.work, pickup)
  by_route = is_on_done_route(city, report.work, pickup)
    and if before is some(was) { was_on_done_route(was.plan, report.work, pickup) }
  is_done(report.work, pickup, by_truck or by_route)
}

spec fn is_done(work: Work, pickup: Pickup, is_covered: Bool) -> Bool {
  work.done.has(pickup)
    or (is_covered and not work.missed.has(pickup) and not work.blocked.has(pickup.street))
}

// Without `sheets new`, the pickup has to have been on every sheet that the truck was given.
spec fn is_on_done_truck(evening: Evening, work: Work, pickup: Pickup) -> Bool {
  any entry in evening.plan.entries {
    entry.pickup == pickup
      and truck_of(entry, evening.plan) is some(truck)
      and work.done_trucks.has(truck)
      and (work.sheets == :new or not any_sheet_lacks(evening, truck, pickup))
  }
}

// Whether a report with no `sheets` line relies on `done truck` for a pickup that's in doubt.
pub spec fn has_to_ask(evening: Evening, work: Work) -> Bool {
  work.sheets is none and any entry in evening.plan.entries {
    truck_of(entry, evening.plan) is some(truck)
      and any_sheet_lacks(evening, truck, entry.pickup)
      and is_done(work, entry.pickup, work.done_trucks.has(truck))
      and not work.done.has(entry.pickup)
  }
}

pub spec fn is_on_done_route(city: City, work: Work, pickup: Pickup) -> Bool {
  city.stops.get(pickup) is some(stop) and work.done_routes.has(stop.route)
}

// Whether the finished routes would have covered this street, as things stood in the plan.
spec fn was_on_done_route(plan: Plan, work: Work, pickup: Pickup) -> Bool {
  not plan.blocked.has(pickup.street) and every entry in plan.entries {
    if entry.pickup == pickup { work.done_routes.has(key_of(entry.route)) }
  }
}

pub spec fn was_promised(before: Evening?, date: Date, pickup: Pickup) -> Bool {
  before is some(was) and promises(was.plan, date, pickup)
}

spec fn promises(plan: Plan, date: Date, pickup: Pickup) -> Bool {
  any entry in plan.entries { entry.pickup == pickup and expected_on(entry, plan) == date }
}

// The day on which a plan leads a street to expect its next pickup.
pub spec fn expected_on(entry: Entry, plan: Plan) -> Date {
  if entry.is_due or entry.decision is :regular(_) | :added(_) { return plan.day }
  entry.next_regular
}
