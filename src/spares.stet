// Chooses a route for each spare truck, by planning the whole day with it on each one.
part proofs/spares

import ./accounts { Accounts }
import ./city { City, Key }
import ./plan { Plan, hauler_for, haulers_for, jobs_of_day }
import ./planner { Hauler, Job, Placement }
import ./report { Report, Spare, Truck }

// The plan that the report would give with the chosen routes typed as its last `truck` lines.
pub fn plan_day(city: City, accounts: Accounts, report: Report, wait_days: Size) -> Plan {
  trucks = all_trucks(city, accounts, report, wait_days)
  plan = Plan(city, accounts, Report { ..report, trucks }, wait_days)
  Plan { ..plan, spares: report.spares.map(spare => spare.name) }
}

// The ordinary trucks, and then the spares that go out.
fn all_trucks(city: City, accounts: Accounts, report: Report, wait_days: Size) -> List<Truck> {
  if report.spares.is_empty() { return report.trucks }

  jobs = jobs_of_day(city, accounts, report, wait_days)
  var trucks = copy report.trucks
  for spare in report.spares {
    if best_route(spare, jobs, haulers_for(trucks, city), city) is some(route) {
      trucks.push(spare.on(route))
    }
  }

  trucks
}

// Returns none if no route gives a better plan than the trucks `ahead` make by themselves.
fn best_route(spare: Spare, jobs: [Job], ahead: [Hauler], city: City) -> Key? {
  proved require planner.is_in_order(jobs)
  claim if result is some(key) {
    may_go_on(spare, key, city)
      and beats(try_on(key, spare, jobs, ahead, city), planner.assign(jobs, ahead))
  }

  claim every other, _ in city.routes {
    if may_go_on(spare, other, city) {
      not beats(try_on(other, spare, jobs, ahead, city), match result {
        some(key) => try_on(key, spare, jobs, ahead, city)
        none => planner.assign(jobs, ahead)
      })
    }
  }

  var chosen: Key? = none, best = Score(planner.assign(jobs, ahead)), most_own = 0
  for key, route in city.routes {
    invariant match chosen {
      some(its) => may_go_on(spare, its, city)
        and Score(try_on(its, spare, jobs, ahead, city)) returns _
        and best == Score(try_on(its, spare, jobs, ahead, city))
        and best > Score(planner.assign(jobs, ahead))
      none => best == Score(planner.assign(jobs, ahead))
    }

    invariant every other, _ in city.routes {
      if not _rest.has(other) and may_go_on(spare, other, city) {
        Score(try_on(other, spare, jobs, ahead, city)) returns _
          and Score(try_on(other, spare, jobs, ahead, city)) <= best
      }
    }

    if route.waste != spare.waste { continue }
    if not spare.routes.is_empty() and not spare.routes.has(key) { continue }

    trial = try_on(key, spare, jobs, ahead, city)
    score = Score(trial)
    number = city.route_number(key)
    own = trial.count(placed => placed.truck == ahead.size and placed.job.route == number)
    if score > best or (score == best and chosen is not none and own > most_own) {
      chosen = key
      best = score
      most_own = own
    }
  }

  chosen
}

fn try_on(route: Key, spare: Spare, jobs: [Job], ahead: [Hauler], city: City) -> List<Placement> {
  proved require planner.is_in_order(jobs)

  planner.assign(jobs, ahead + [hauler_for(spare.on(route), city)])
}

// A better plan has a greater score. `misses` has an item for each pickup with a truck, highest
// first. So of two such lists, the greater has more at the highest number whose counts differ.
type Score { misses: List<Size>, kg: Int }
Score is Ordered

fn Score.new(plan: [Placement]) -> Score {
  claim if planner.is_most_missed_first(plan) { is_score_of(result, plan) }

  var score = Score { misses: [], kg: 0 }
  for next, placed in plan {
    invariant if planner.is_most_missed_first(plan) {
      is_score_of(score, plan[..next]) and every misses in score.misses {
        every later in plan[next..] { misses >= later.job.misses }
      }
    }

    if placed.truck is none { continue }
    score.misses.push(placed.job.misses)
    score.kg += placed.job.kg
  }

  score
}

// The rest of this file defines the claims' terms. It shares no code with what's above.

spec fn may_go_on(spare: Spare, route: Key, city: City) -> Bool {
  city.routes.get(route)?.waste == spare.waste
    and (spare.routes.size == 0 or spare.routes.has(route))
}
