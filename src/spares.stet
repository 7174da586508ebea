// Chooses a route for each spare truck, by planning the whole day with it on each one.
part proofs/spares

import ./accounts { Accounts }
import ./city { City, Key }
import ./plan {
  Plan, collects_as_much, hauler_for, haulers_for, is_crew_of, jobs_of_day, load, pickups, total_kg,
}
import ./planner { Hauler, Job, Placement }
import ./report { Report, Spare, Truck }

// The plan that the report would give with the chosen routes typed as its last `truck` lines.
pub fn plan_day(city: City, accounts: Accounts, report: Report, wait_days: Size) -> Plan {
  spec trucks_out = fleet(report, choose_routes(city, accounts, report, wait_days))

  // So all that Plan.new claims of trucks is true of spares.
  claim identical(result, Plan {
    ..typed_plan(trucks_out, city, accounts, report, wait_days),
    spares: report.spares.map(spare => spare.name),
  })

  // Wherever the spares go, no truck is overfilled or sent down a blocked street, and no ordinary
  // truck is moved or kept in.
  claim every at, crew in result.crews { load(result.entries, at) <= crew.capacity }
  claim every entry in result.entries {
    if report.work.blocked.has(entry.pickup.street) { entry.decision is :held(_) | :not_needed }
  }

  claim result.crews.size >= report.trucks.size
  claim every at, truck in report.trucks { is_crew_of(result.crews[at], truck, city) }

  trucks = fleet(report, choose_routes(city, accounts, report, wait_days))
  plan = typed_plan(trucks, city, accounts, report, wait_days)
  Plan { ..plan, spares: report.spares.map(spare => spare.name) }
}

fn typed_plan(
  trucks: [Truck],
  city: City,
  accounts: Accounts,
  report: Report,
  wait_days: Size,
) -> Plan {
  Plan(city, accounts, Report { ..report, trucks }, wait_days)
}

// Returns a route for each spare, or none if it stays in.
fn choose_routes(city: City, accounts: Accounts, report: Report, wait_days: Size) -> List<Key?> {
  // Each is placed behind the ordinary trucks and the spares before it.
  claim result.size == report.spares.size
  claim every at, spare in report.spares {
    result[at] == best_route(
      spare,
      jobs_of_day(city, accounts, report, wait_days),
      haulers_for(fleet(report, result[..at]), city),
      city,
    )
  }

  // None is sent to a route of the other kind, or one that its line rules out.
  claim every at, spare in report.spares {
    if result[at] is some(route) { may_go_on(spare, route, city) }
  }

  var routes = List<Key?>()
  if report.spares.is_empty() { return routes }

  jobs = jobs_of_day(city, accounts, report, wait_days)
  for next, spare in report.spares {
    invariant routes.size == next
    invariant every at in 0..next {
      routes[at]
        == best_route(report.spares[at], jobs, haulers_for(fleet(report, routes[..at]), city), city)
    }

    routes.push(best_route(spare, jobs, haulers_for(fleet(report, routes), city), city))
  }

  routes
}

// The ordinary trucks, and then the spares that have been given routes so far.
fn fleet(report: Report, routes: [Key?]) -> List<Truck> {
  require routes.size <= report.spares.size
  claim result == report.trucks + spares_sent(report.spares, routes)

  var trucks = copy report.trucks
  for at, route in routes {
    if route is some(key) { trucks.push(report.spares[at].on(key)) }
  }

  trucks
}

// Returns none if no route gives a better plan than the trucks `ahead` make by themselves.
fn best_route(spare: Spare, jobs: [Job], ahead: [Hauler], city: City) -> Key? {
  proved require planner.is_in_order(jobs)
  claim if result is some(key) {
    may_go_on(spare, key, city)
      and beats(try_on(key, spare, jobs, ahead, city), planner.assign(jobs, ahead))
  }

  claim every other, _ in city.routes {
    if may_go_on(spare, other, city) {
      not beats(try_on(other, spare, jobs, ahead, city), match result {
        some(key) => try_on(key, spare, jobs, ahead, city)
        none => planner.assign(jobs, ahead)
      })
    }
  }

  // So the claims above leave out no allowed route.
  claim planner.assign(jobs, ahead) returns _
  claim every key, _ in city.routes {
    if may_go_on(spare, key, city) { try_on(key, spare, jobs, ahead, city) returns _ }
  }

  var chosen: Key? = none, best = Score(planner.assign(jobs, ahead)), most_own = 0
  for key, route in city.routes {
    invariant match chosen {
      some(its) => may_go_on(spare, its, city)
        and Score(try_on(its, spare, jobs, ahead, city)) returns _
        and best == Score(try_on(its, spare, jobs, ahead, city))
        and best > Score(planner.assign(jobs, ahead))
      none => best == Score(planner.assign(jobs, ahead))
    }

    invariant every other, _ in city.routes {
      if not _rest.has(other) and may_go_on(spare, other, city) {
        Score(try_on(other, spare, jobs, ahead, city)) returns _
          and Score(try_on(other, spare, jobs, ahead, city)) <= best
      }
    }

    if route.waste != spare.waste { continue }
    if not spare.routes.is_empty() and not spare.routes.has(key) { continue }

    trial = try_on(key, spare, jobs, ahead, city)
    score = Score(trial)
    number = city.route_number(key)
    own = trial.count(placed => placed.truck == ahead.size and placed.job.route == number)
    if score > best or (score == best and chosen is not none and own > most_own) {
      // What didn't beat the old best doesn't beat the new one.
      prove every other: Score {
        if other <= best { other <= score }
      }

      chosen = key
      best = score
      most_own = own
    }
  }

  chosen
}

fn try_on(route: Key, spare: Spare, jobs: [Job], ahead: [Hauler], city: City) -> List<Placement> {
  proved require planner.is_in_order(jobs)

  planner.assign(jobs, ahead + [hauler_for(spare.on(route), city)])
}

// A better plan has a greater score. `misses` has an item for each pickup with a truck, highest
// first. So of two such lists, the greater has more at the highest number whose counts differ.
type Score { misses: List<Size>, kg: Int }
Score is Ordered

fn Score.new(plan: [Placement]) -> Score {
  claim is_score_of(result, plan)

  var score = Score { misses: [], kg: 0 }
  for placed in plan {
    if placed.truck is none { continue }
    score.misses.push(placed.job.misses)
    score.kg += placed.job.kg
  }

  score.misses.sort_by(misses => -misses)
  score
}

// No allowed route gives a better plan than the one that a spare gets, and it stays in exactly when
// none is better than leaving it out. These are whole plans, as `truck` lines would give them.
pub proof fn no_route_is_better(
  spare: Spare,
  ahead: List<Truck>,
  city: City,
  accounts: Accounts,
  report: Report,
  wait_days: Size,
  other: Key,
) {
  spec jobs = jobs_of_day(city, accounts, report, wait_days)
  spec haulers = haulers_for(ahead, city)
  spec chosen = best_route(spare, jobs, haulers, city)
  spec without = typed_plan(ahead, city, accounts, report, wait_days)
  spec rival = typed_plan(ahead + [spare.on(other)], city, accounts, report, wait_days)

  require may_go_on(spare, other, city), ahead.size < Size.max_items()
  require best_route(spare, jobs, haulers, city) returns _
  require typed_plan(ahead, city, accounts, report, wait_days) returns _
  require typed_plan(ahead + [spare.on(other)], city, accounts, report, wait_days) returns _

  claim if chosen is none { not is_better(rival, without) }
  claim if chosen is some(route) {
    if typed_plan(ahead + [spare.on(route)], city, accounts, report, wait_days) returns taken {
      is_better(taken, without) and not is_better(rival, taken)
    }
  }

  prove collects_as_much(without.entries, planner.assign(jobs, haulers))
  trial_is_plan(other, spare, ahead, city, accounts, report, wait_days)
  if chosen is some(route) {
    trial_is_plan(route, spare, ahead, city, accounts, report, wait_days)
  }
}

// The rest of this file defines the claims' terms. It shares no code with what's above.

// It has more pickups at the highest number of misses where the counts differ, or else more kg.
spec fn is_better(a: Plan, b: Plan) -> Bool {
  opaque

  (any misses: Size {
    pickups(a.entries, misses) > pickups(b.entries, misses) and every more: Size {
      more <= misses or pickups(a.entries, more) == pickups(b.entries, more)
    }
  })
    or (total_kg(a.entries) > total_kg(b.entries)
      and every misses: Size { pickups(a.entries, misses) == pickups(b.entries, misses) })
}

spec fn spares_sent(spares: [Spare], routes: [Key?]) -> [Truck] {
  if routes.size == 0 { return [] }

  last = routes.size - 1
  earlier = spares_sent(spares, routes[..last])
  route = routes[last] else return earlier
  spare = spares.get(last) else return earlier
  earlier + [Truck { name: spare.name, waste: spare.waste, capacity: spare.capacity, route }]
}

spec fn may_go_on(spare: Spare, route: Key, city: City) -> Bool {
  city.routes.get(route)?.waste == spare.waste
    and (spare.routes.size == 0 or spare.routes.has(route))
}
