// The plan for one day. It holds all that's printed, so that a later edit to the city's files can't
// change what crews and residents were told.
import time { Date }
import ./accounts { Account, Accounts }
import ./city { City, Key, Kilograms, Pickup, Stop, Waste }
import ./planner { Job, Truck }
import ./report { Report }

// Why a street that's due or owed has no truck.
pub type Reason = blocked | can_wait | no_truck | no_room | too_heavy

// A truck is a position in `Plan.crews`.
pub type Decision = regular(truck: Size) | added(truck: Size) | held(Reason) | not_needed

pub data Crew { truck: Text, waste: Waste, capacity: Kilograms, route: Text }

pub data Entry {
  pickup: Pickup,
  street: Text,
  route: Text,
  kg: Size,
  collected_on: Date,
  misses: Size,
  is_due: Bool,
  next_regular: Date,  // after the plan's day
  decision: Decision,
}

// There's an entry for every stop, in the order of streets.csv.
pub data Plan { day: Date, crews: List<Crew>, blocked: Set<Key>, entries: List<Entry> }

pub fn Entry.truck(self) -> Size? {
  match @decision {
    :regular(truck) | :added(truck) => truck
    :held(_) | :not_needed => none
  }
}

pub fn Entry.is_promised(self) -> Bool { @is_due or @truck() is not none }

// Plans the day after a report. A street that was missed just once waits for its regular day if
// that's at most `wait_days` later.
pub fn Plan.new(city: City, accounts: Accounts, report: Report, wait_days: Size) -> Plan {
  day = report.next
  var entries = Map<Pickup, Entry>(), jobs = List<Job>()
  for pickup, stop in city.stops {
    entry = undecided_entry(pickup, stop, accounts[pickup], city, day)
    if entry.is_due or entry.misses > 0 {
      jobs.push(Job {
        pickup,
        route: stop.route,
        near: city.route(stop.route).near,
        kg: entry.kg,
        misses: entry.misses,
        days_waited: time.days_between(entry.collected_on, day),
        is_due: entry.is_due,
        is_blocked: report.work.blocked.has(pickup.street),
        can_wait: entry.can_wait(day, wait_days),
      })
    }

    entries[pickup] = entry
  }

  for placed in planner.assign(jobs, report.trucks) {
    entries[placed.job.pickup].decision = match placed.truck {
      some(at) if report.trucks[at].is_regular_for(placed.job) => :regular(at)
      some(at) => :added(at)
      none => :held(reason_for(placed.job, report.trucks))
    }
  }

  crews = report.trucks.map(truck => Crew {
    truck: truck.name,
    waste: truck.waste,
    capacity: truck.capacity,
    route: city.route(truck.route).name,
  })

  Plan { day, crews, blocked: report.work.blocked, entries: entries.values() }
}

fn undecided_entry(pickup: Pickup, stop: Stop, account: Account, city: City, day: Date) -> Entry {
  Entry {
    pickup,
    street: stop.street,
    route: city.route(stop.route).name,
    kg: account.built_up_kg(stop.kg_per_week, day),
    collected_on: account.collected_on,
    misses: account.misses,
    is_due: stop.schedule.runs_on(day),
    next_regular: stop.schedule.next_after(day),
    decision: :not_needed,
  }
}

fn Entry.can_wait(self, day: Date, wait_days: Size) -> Bool {
  // Otherwise a street that was missed once could take the room that this one needs.
  claim if @misses >= 2 or @is_due { not result }

  @misses == 1 and not @is_due and time.days_between(day, @next_regular) <= wait_days
}

fn reason_for(job: Job, trucks: [Truck]) -> Reason {
  if job.is_blocked { return :blocked }
  if job.can_wait { return :can_wait }
  if not trucks.any(truck => truck.is_near(job)) { return :no_truck }
  if trucks.any(truck => truck.is_near(job) and job.kg <= truck.capacity) { return :no_room }
  :too_heavy
}
