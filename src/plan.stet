// The plan for one day. It holds all that's printed, so that a later edit to the city's files can't
// change what crews and residents were told.
part proofs/plan

import time { Date }
import ./accounts { Account, Accounts }
import ./city { City, Key, Kilograms, Pickup, Stop, Waste, key_of }
import ./planner { Hauler, Job, Placement, Round }
import ./report { Report, Truck }

// Why a street that's due or owed has no truck.
pub type Reason = blocked | can_wait | no_truck | no_room | too_heavy

// A truck is a position in `Plan.crews`.
pub type Decision = regular(truck: Size) | added(truck: Size) | held(Reason) | not_needed

pub data Crew { truck: Text, waste: Waste, capacity: Kilograms, route: Text }

pub data Entry {
  pickup: Pickup,
  street: Text,
  route: Text,
  kg: Size,
  collected_on: Date,
  misses: Size,
  is_due: Bool,
  next_regular: Date,  // after the plan's day
  decision: Decision,
  has_priority: Bool = false,
}

// There's an entry for every stop, in the order of streets.csv. `spares` names the report's spare
// trucks. One that goes out has a crew of that name, and one that stays in has none.
pub data Plan {
  day: Date,
  crews: List<Crew>,
  blocked: Set<Key>,
  entries: List<Entry>,
  spares: List<Text> = [],
}

pub fn Entry.truck(self) -> Size? {
  match @decision {
    :regular(truck) | :added(truck) => truck
    :held(_) | :not_needed => none
  }
}

// The day of a street's next pickup, as far as this plan knows.
pub fn Plan.promised_day(self, entry: Entry) -> Date {
  if entry.is_due or entry.truck() is not none { @day } else { entry.next_regular }
}

// The trucks that go out, and then all the spares, including those that stay in.
pub fn Plan.crew_and_spare_names(self) -> List<Key> {
  @crews.map(crew => key_of(crew.truck)) + @spares.map(name => key_of(name))
}

pub fn Plan.street_name(self, pickup: Pickup) -> Str? {
  @entries.first_where(entry => entry.pickup == pickup)?.street
}

// Plans the day after a report with its `trucks` alone. This ignores the report's `spares`, so an
// evening calls spares.plan_day, which places them first. A street that has no priority and was
// missed just once waits for its regular day if that's at most `wait_days` later.
pub fn Plan.new(city: City, accounts: Accounts, report: Report, wait_days: Size) -> Plan {
  claim result.day == report.next and result.blocked == report.work.blocked
  claim result.crews.size == report.trucks.size
  claim every at, truck in report.trucks { is_crew_of(result.crews[at], truck, city) }

  // Each stop is listed once, with its own weight, misses, priority and regular days.
  claim lists_every_stop(result.entries, city, accounts, report.next)

  // No truck is overfilled.
  claim every at, crew in result.crews { load(result.entries, at) <= crew.capacity }

  // A street goes only to a nearby truck of the right kind, and never while it's blocked. One
  // that's due or owed has a truck, or a true reason for having none.
  claim every entry in result.entries { is_justified(entry, city, report, wait_days) }

  // A priority street is never held back for its regular day.
  claim every entry in result.entries {
    if entry.has_priority { entry.decision is not :held(:can_wait) }
  }

  // Streets go by their rank, among a route's own streets and then in the room that's left.
  claim every entry in result.entries {
    had_its_turn(entry, result.entries, city, report, wait_days)
  }

  // However near its regular day is, an owed priority street isn't left out while a truck that can
  // reach it has room.
  claim every entry in result.entries {
    if entry.has_priority and entry.misses > 0 and entry.decision is not :regular(_) | :added(_) {
      every at, truck in report.trucks {
        if can_reach(truck, entry, city, report) {
          load(result.entries, at) + entry.kg > truck.capacity
        }
      }
    }
  }

  // Trying some trucks on the day's jobs tells how good the plan would be with them.
  claim collects_as_much(
    result.entries,
    planner.assign(
      jobs_of_day(city, accounts, report, wait_days),
      haulers_for(report.trucks, city),
    ),
  )

  var entries = undecided_entries(city, accounts, report.next)
  decide(edit entries, city, report, wait_days)
  crews = report.trucks.map(truck => Crew {
    truck: truck.name,
    waste: truck.waste,
    capacity: truck.capacity,
    route: city.route(truck.route).name,
  })

  Plan { day: report.next, crews, blocked: report.work.blocked, entries }
}

// What the planner is given for the day after a report, whichever trucks go out.
pub fn jobs_of_day(city: City, accounts: Accounts, report: Report, wait_days: Size) -> List<Job> {
  claim planner.is_in_order(result)

  entries = undecided_entries(city, accounts, report.next)
  planner.in_order(jobs_for(entries, city, report.next, report.work.blocked, wait_days))
}

fn undecided_entries(city: City, accounts: Accounts, day: Date) -> List<Entry> {
  claim lists_every_stop(result, city, accounts, day)
  claim every entry in result { entry.decision is :not_needed }

  city.stops.map((pickup, stop) => undecided_entry(pickup, stop, accounts[pickup], city, day))
}

fn undecided_entry(pickup: Pickup, stop: Stop, account: Account, city: City, day: Date) -> Entry {
  claim describes(result, stop, account, city, day)
  claim result.pickup == pickup and result.decision is :not_needed

  Entry {
    pickup,
    street: stop.street,
    route: city.route(stop.route).name,
    kg: account.built_up_kg(stop.kg_per_week, day),
    collected_on: account.collected_on,
    misses: account.misses,
    is_due: stop.schedule.runs_on(day),
    next_regular: stop.schedule.next_after(day),
    decision: :not_needed,
    has_priority: stop.has_priority,
  }
}

fn decide(edit entries: List<Entry>, city: City, report: Report, wait_days: Size) {
  proved require every entry in entries { entry.decision is :not_needed }
  claim differ_only_in_decisions(entries, old entries)
  claim every at, truck in report.trucks { load(entries, at) <= truck.capacity }
  claim every entry in entries { is_justified(entry, city, report, wait_days) }
  claim every entry in entries { had_its_turn(entry, entries, city, report, wait_days) }
  claim collects_as_much(
    entries,
    planner.assign(
      planner.in_order(jobs_for(old entries, city, report.next, report.work.blocked, wait_days)),
      haulers_for(report.trucks, city),
    ),
  )

  jobs = jobs_for(entries, city, report.next, report.work.blocked, wait_days)
  haulers = haulers_for(report.trucks, city)
  placements = planner.assign(planner.in_order(jobs), haulers)
  proof permutation_distinct(placements.map(placed => placed.job), jobs, job => job.position)
  proof permutation_has_same_items(placements.map(placed => placed.job), jobs)
  prove every position, entry in entries {
    if is_needed(entry) {
      any placed in placements { placed.job.position == position }
    }
  }

  // No entry is decided twice.
  prove every later in 0..placements.size {
    every earlier in 0..later {
      placements[earlier].job.position != placements[later].job.position
    }
  }

  write_back(edit entries, placements, haulers)
  prove every placed in placements {
    is_justified(entries[placed.job.position], city, report, wait_days)
  }

  prove every placed in placements {
    had_its_turn(entries[placed.job.position], entries, city, report, wait_days)
  }
}

fn jobs_for(
  entries: [Entry],
  city: City,
  day: Date,
  blocked: Set<Key>,
  wait_days: Size,
) -> List<Job> {
  claim every job in result { is_job_of(job, entries, city, day, blocked, wait_days) }
  claim result.all_distinct(job => job.position)
  claim every position, entry in entries {
    if is_needed(entry) {
      any job in result { job.position == position }
    }
  }

  var jobs = List<Job>()
  for position, entry in entries {
    invariant every job in jobs {
      job.position < position and is_job_of(job, entries, city, day, blocked, wait_days)
    }

    if not entry.is_due and entry.misses == 0 { continue }

    jobs.push(Job {
      position,
      waste: entry.pickup.waste,
      route: city.route_number(city.stops[entry.pickup].route),
      kg: entry.kg,
      misses: entry.misses,
      has_priority: entry.has_priority,
      days_waited: time.days_between(entry.collected_on, day),
      is_due: entry.is_due,
      is_blocked: blocked.has(entry.pickup.street),
      can_wait: entry.can_wait(day, wait_days),
    })
  }

  jobs
}

pub fn haulers_for(trucks: [Truck], city: City) -> List<Hauler> {
  trucks.map(truck => hauler_for(truck, city))
}

pub fn hauler_for(truck: Truck, city: City) -> Hauler {
  claim is_hauler_of(result, truck, city)

  var near = List<Size>()
  for number in 0..city.routes.size {
    if city.routes.value_at(number).near.has(truck.route) { near.push(number) }
  }

  Hauler {
    waste: truck.waste,
    capacity: truck.capacity,
    route: city.route_number(truck.route),
    near,
  }
}

fn write_back(edit entries: List<Entry>, placements: [Placement], trucks: [Hauler]) {
  proved require every entry in entries { entry.decision is :not_needed }
  proved require every placed in placements {
    entries.get(placed.job.position) is some(entry)
      and entry.kg == placed.job.kg
      and entry.misses == placed.job.misses
      and entry.has_priority == placed.job.has_priority
  }

  proved require every later in 0..placements.size {
    every earlier in 0..later {
      placements[earlier].job.position != placements[later].job.position
    }
  }

  claim differ_only_in_decisions(entries, old entries)
  claim has_decisions_of(entries, placements, trucks)
  claim has_loads_of(entries, placements, trucks)
  claim collects_as_much(entries, placements)

  for next, placed in placements {
    invariant every later in next..placements.size {
      entries[placements[later].job.position].decision is :not_needed
    }

    // The entries agree with the placements that have been written so far.
    invariant has_decisions_of(entries, placements[..next], trucks)
    invariant has_loads_of(entries, placements[..next], trucks)

    entries[placed.job.position].decision = decision_for(placed, trucks)
  }
}

fn decision_for(placed: Placement, trucks: [Hauler]) -> Decision {
  claim is_decision_of(result, placed, trucks)

  match placed.truck {
    some(at) if trucks[at].is_regular_for(placed.job) => :regular(at)
    some(at) => :added(at)
    none => :held(reason_for(placed.job, trucks))
  }
}

fn Entry.can_wait(self, day: Date, wait_days: Size) -> Bool {
  // Otherwise a street that was missed once could take the room that this one needs.
  claim if @misses >= 2 or @is_due { not result }

  @misses == 1
    and not @is_due
    and not @has_priority
    and time.days_between(day, @next_regular) <= wait_days
}

fn reason_for(job: Job, trucks: [Hauler]) -> Reason {
  if job.is_blocked { return :blocked }
  if job.can_wait { return :can_wait }
  if not trucks.any(truck => truck.is_near(job)) { return :no_truck }
  if trucks.any(truck => truck.is_near(job) and job.kg <= truck.capacity) { return :no_room }
  :too_heavy
}

// The rest of this file defines the claims' terms. It shares no code with what's above.

pub spec fn is_crew_of(crew: Crew, truck: Truck, city: City) -> Bool {
  crew.truck == truck.name
    and crew.waste == truck.waste
    and crew.capacity == truck.capacity
    and crew.route == city.routes.get(truck.route)?.name
}

spec fn describes(entry: Entry, stop: Stop, account: Account, city: City, day: Date) -> Bool {
  entry.street == stop.street
    and entry.route == city.routes.get(stop.route)?.name
    and entry.collected_on == account.collected_on
    and entry.has_priority == stop.has_priority
    and entry.misses == account.misses
    and 0 <= entry.kg * 7 - stop.kg_per_week * time.days_between(account.collected_on, day) < 7
    and entry.is_due == stop.schedule.runs_on(day)
    and stop.schedule.is_next_after(entry.next_regular, day)
}

spec fn lists_every_stop(entries: [Entry], city: City, accounts: Accounts, day: Date) -> Bool {
  entries.size == city.stops.size and every at, stop in city.stops.entry_list() {
    entries[at].pickup == stop.key
      and accounts.get(stop.key) is some(account)
      and describes(entries[at], stop.value, account, city, day)
  }
}

spec fn is_needed(entry: Entry) -> Bool { entry.is_due or entry.misses > 0 }

spec fn may_wait(entry: Entry, day: Date, wait_days: Int) -> Bool {
  entry.misses == 1
    and not entry.is_due
    and not entry.has_priority
    and time.days_between(day, entry.next_regular) <= wait_days
}

spec fn can_reach(truck: Truck, entry: Entry, city: City, report: Report) -> Bool {
  truck.waste == entry.pickup.waste
    and not report.work.blocked.has(entry.pickup.street)
    and city.stops.get(entry.pickup) is some(stop)
    and city.routes.get(stop.route) is some(route)
    and route.near.has(truck.route)
}

spec fn is_regular(truck: Truck, entry: Entry, city: City) -> Bool {
  entry.is_due and city.stops.get(entry.pickup)?.route == truck.route
}

spec fn is_justified(entry: Entry, city: City, report: Report, wait_days: Int) -> Bool {
  is_blocked = report.work.blocked.has(entry.pickup.street)
  waits = may_wait(entry, report.next, wait_days)
  has_truck = any truck in report.trucks { can_reach(truck, entry, city, report) }
  could_fit = any truck in report.trucks {
    can_reach(truck, entry, city, report) and entry.kg <= truck.capacity
  }

  is_needed(entry) == (entry.decision is not :not_needed) and match entry.decision {
    :regular(at) => report.trucks.get(at) is some(truck)
      and can_reach(truck, entry, city, report)
      and is_regular(truck, entry, city)
    :added(at) => report.trucks.get(at) is some(truck)
      and can_reach(truck, entry, city, report)
      and not is_regular(truck, entry, city)
      and not waits
    :held(:blocked) => is_blocked
    :held(:can_wait) => not is_blocked and waits
    :held(:no_truck) => not is_blocked and not waits and not has_truck
    :held(:too_heavy) => not waits and has_truck and not could_fit
    :held(:no_room) => not waits and could_fit
    :not_needed => true
  }
}

pub spec fn load(entries: [Entry], at: Int) -> Int {
  entries.sum(entry => if entry.decision is :regular(truck) | :added(truck) and truck == at {
    entry.kg
  } else {
    0
  })
}

// How many of the streets that have a truck were missed this often.
pub spec fn pickups(entries: [Entry], misses: Int) -> Int {
  entries.count(entry => entry.decision is :regular(_) | :added(_) and entry.misses == misses)
}

pub spec fn total_kg(entries: [Entry]) -> Int {
  entries.sum(entry => if entry.decision is :regular(_) | :added(_) { entry.kg } else { 0 })
}

pub spec fn collects_as_much(entries: [Entry], placements: [Placement]) -> Bool {
  total_kg(entries) == planner.total_kg(placements) and every misses: Size {
    pickups(entries, misses) == planner.pickups(placements, misses)
  }
}

// A higher rank goes first. Priority counts for more than a first miss, but less than a later one.
spec fn rank_of(entry: Entry) -> Int {
  if entry.misses < 2 {
    return entry.misses + if entry.has_priority { 2 } else { 0 }
  }

  2 * entry.misses + if entry.has_priority { 1 } else { 0 }
}

// The part of a truck's load that has a right to go before a street of this rank.
spec fn load_ahead(entries: [Entry], at: Int, rank: Int, round: Round) -> Int {
  entries.sum(entry => if goes_ahead(entry, at, rank, round) { entry.kg } else { 0 })
}

spec fn goes_ahead(entry: Entry, at: Int, rank: Int, round: Round) -> Bool {
  match entry.decision {
    :regular(truck) => truck == at and (round is :catch_up or rank_of(entry) >= rank)
    :added(truck) => truck == at and round is :catch_up and rank_of(entry) >= rank
    :held(_) | :not_needed => false
  }
}

// A street is held back only if it fits on no truck that can reach it, behind what goes ahead of
// it.
spec fn had_its_turn(
  entry: Entry,
  entries: [Entry],
  city: City,
  report: Report,
  wait_days: Int,
) -> Bool {
  every at, truck in report.trucks {
    if entry.decision is :held(_)
        and can_reach(truck, entry, city, report)
        and not may_wait(entry, report.next, wait_days) {
      round: Round = if is_regular(truck, entry, city) { :regular } else { :catch_up }
      load_ahead(entries, at, rank_of(entry), round) + entry.kg > truck.capacity
    }
  }
}
