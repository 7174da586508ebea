// Chooses a route for each spare truck, by planning the whole day with it on each one.
import ./accounts { Accounts }
import ./city { City, Key }
import ./plan { Plan, hauler_for, haulers_for, jobs_of_day }
import ./planner { Hauler, Job, Placement }
import ./report { Report, Spare, Truck }

// The plan that the report would give with the chosen routes typed as its last `truck` lines.
pub fn plan_day(city: City, accounts: Accounts, report: Report, wait_days: Size) -> Plan {
  trucks = all_trucks(city, accounts, report, wait_days)
  plan = Plan(city, accounts, Report { ..report, trucks }, wait_days)
  Plan { ..plan, spares: report.spares.map(spare => spare.name) }
}

// The ordinary trucks, and then the spares that go out.
fn all_trucks(city: City, accounts: Accounts, report: Report, wait_days: Size) -> List<Truck> {
  if report.spares.is_empty() { return report.trucks }

  jobs = jobs_of_day(city, accounts, report, wait_days)
  var trucks = copy report.trucks
  for spare in report.spares {
    if best_route(spare, jobs, haulers_for(trucks, city), city) is some(route) {
      trucks.push(spare.on(route))
    }
  }

  trucks
}

// Returns none if no route gives a better plan than the trucks `ahead` make by themselves.
fn best_route(spare: Spare, jobs: [Job], ahead: [Hauler], city: City) -> Key? {
  proved require planner.is_in_order(jobs)

  var chosen: Key? = none, best = Score(planner.assign(jobs, ahead)), most_own = 0
  for key, route in city.routes {
    if route.waste != spare.waste { continue }
    if not spare.routes.is_empty() and not spare.routes.has(key) { continue }

    hauler = hauler_for(spare.on(key), city)
    trial = planner.assign(jobs, ahead + [hauler])
    score = Score(trial)
    own = trial.count(placed => placed.truck == ahead.size and placed.job.route == hauler.route)
    if score > best or (score == best and chosen is not none and own > most_own) {
      chosen = key
      best = score
      most_own = own
    }
  }

  chosen
}

// A better plan has a greater score. `misses` has an item for each pickup with a truck, highest
// first. So of two such lists, the greater has more at the highest number whose counts differ.
type Score { misses: List<Size>, kg: Int }
Score is Ordered

fn Score.new(plan: [Placement]) -> Score {
  var score = Score { misses: [], kg: 0 }
  for placed in plan {
    if placed.truck is none { continue }
    score.misses.push(placed.job.misses)
    score.kg += placed.job.kg
  }

  score
}
