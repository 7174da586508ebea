// Decides which truck collects which street. It knows routes only by their positions in routes.csv,
// so that even a large city's day can be planned thousands of times in an evening.
import ./city { Kilograms, Waste }

// A truck that's on a route, and may collect the streets of the routes that are `near`.
pub data Hauler { waste: Waste, capacity: Kilograms, route: Size, near: List<Size> }

// A street that is owed a pickup, or whose regular day it is, or both.
pub data Job {
  position: Size,  // among the plan's entries
  waste: Waste,
  route: Size,
  kg: Size,
  misses: Size,
  has_priority: Bool,
  days_waited: Int,
  is_due: Bool,  // it's the street's regular day
  is_blocked: Bool,
  can_wait: Bool,  // for its regular day
}

// `truck` is a position in the list of trucks.
pub data Placement { job: Job, truck: Size? }

// Trucks take their own route's streets first, and then catch up on others in the room that's left.
pub type Round = regular | catch_up

// For each route, the positions of the trucks that its streets are offered to in a round, in order.
type Offers = Map<Size, List<Size>>

pub fn Hauler.is_regular_for(self, job: Job) -> Bool { job.is_due and @route == job.route }

pub fn Hauler.is_near(self, job: Job) -> Bool { @waste == job.waste and @near.has(job.route) }

fn Job.is_offered_in(self, round: Round) -> Bool {
  not @is_blocked and if round is :regular { @is_due } else { not @can_wait }
}

// Streets missed twice or more go first, the most missed first. Then priority counts, then a single
// miss, and then the longest wait.
pub fn in_order(jobs: [Job]) -> List<Job> {
  claim is_permutation(result, jobs) and is_in_order(result)

  jobs.sorted_by(job => {
    repeated_misses = if job.misses >= 2 { job.misses } else { 0 }
    (-repeated_misses, not job.has_priority, -job.misses, -job.days_waited)
  })
}

// Returns the jobs, each with its truck if it has one.
pub fn assign(jobs: [Job], trucks: [Hauler]) -> List<Placement> {
  proved require is_in_order(jobs)

  // No street is lost or listed twice.
  claim result.map(placed => placed.job) == jobs

  // No mark puts a street ahead of one that was missed twice or more, and more often than it was.
  claim every later, placed in result {
    if placed.job.misses >= 2 {
      every earlier in 0..later { result[earlier].job.misses >= placed.job.misses }
    }
  }

  // Being caught up can't put a priority street behind an ordinary one that was missed just once.
  claim every later, placed in result {
    if placed.job.has_priority {
      every earlier in 0..later {
        result[earlier].job.has_priority or result[earlier].job.misses >= 2
      }
    }
  }

  // No truck is overfilled.
  claim every at, truck in trucks { load(result, at) <= truck.capacity }

  // A street goes only to a nearby truck of the right kind, and never while it's blocked.
  claim every placed in result {
    if placed.truck is some(at) { at < trucks.size and can_reach(trucks[at], placed.job) }
  }

  // A street that can wait isn't added to a truck.
  claim every placed in result {
    if placed.truck is some(at) and placed.job.can_wait { is_regular(trucks[at], placed.job) }
  }

  // A street that can't wait is left out only if it wouldn't fit on any truck that can reach it,
  // even with all the catch-up work of a lower rank taken off.
  claim is_fair(result, trucks, :catch_up)

  // A street loses its regular pickup only to streets of its own route whose rank is at least as
  // high. So catch-up work never displaces it.
  claim is_fair(result, trucks, :regular)

  var plan = jobs.map(job => Placement { job, truck: none })
  var room: List<Int> = trucks.map(truck => Int(truck.capacity))

  fill(edit plan, edit room, trucks, :regular)
  fill(edit plan, edit room, trucks, :catch_up)
  plan
}

// Gives each job that has no truck to the first one that may take it and has room. Taking the first
// keeps a route's streets together.
fn fill(edit plan: List<Placement>, edit room: List<Int>, trucks: [Hauler], round: Round) {
  proved require is_highest_rank_first(plan) and is_sound(plan, room, trucks)
  proved require every placed in plan {
    if placed.truck is some(at) { round is :catch_up and is_regular(trucks[at], placed.job) }
  }

  claim has_same_jobs(plan, old plan) and is_sound(plan, room, trucks)
  claim is_fair(plan, trucks, round)
  claim if is_fair(old plan, trucks, :regular) { is_fair(plan, trucks, :regular) }
  claim every placed in plan {
    if round is :regular and placed.truck is some(at) { is_regular(trucks[at], placed.job) }
  }

  offers = offers_in(round, trucks)
  for next in 0..plan.size {
    // The jobs so far have had their turn, and the rest haven't been touched.
    invariant every at in 0..next { is_fair_to(plan[at], plan, trucks, round) }
    invariant every at in next..plan.size { plan[at] == (old plan)[at] }
    invariant every placed in plan {
      if round is :regular and placed.truck is some(at) { is_regular(trucks[at], placed.job) }
    }

    if plan[next].truck is not none { continue }
    if first_with_room(plan[next].job, offers, room, trucks, round) is some(chosen) {
      room[chosen] -= plan[next].job.kg
      place(edit plan, next, chosen)
    } else {
      // All that's on the trucks so far has a right to go before this job.
      prove every at, truck in trucks {
        load_ahead(plan, at, truck, rank_of(plan[next].job), round) == load(plan, at)
      }

      prove is_fair_to(plan[next], plan, trucks, round)
    }
  }
}

fn place(edit plan: List<Placement>, next: Size, chosen: Size) {
  proved require next < plan.size and plan[next].truck is none
  claim plan.size == (old plan).size
  claim plan[next] == Placement { job: (old plan)[next].job, truck: chosen }
  claim every at in 0..plan.size { at == next or plan[at] == (old plan)[at] }
  claim every at: Int {
    load(plan, at) == load(old plan, at) + if at == chosen { plan[next].job.kg } else { 0 }
  }

  claim every at: Int, truck: Hauler, rank: Int, round: Round {
    load_ahead(plan, at, truck, rank, round) >= load_ahead(old plan, at, truck, rank, round)
  }

  plan[next].truck = chosen
}

fn offers_in(round: Round, trucks: [Hauler]) -> Offers {
  claim are_offers_in(result, round, trucks)

  var offers: Offers = Map()
  for at, truck in trucks {
    for next, route in truck.near {
      invariant are_offers_in(
        offers,
        round,
        trucks[..at] + [Hauler { ..truck, near: truck.near[..next] }],
      )

      if round is :catch_up or route == truck.route { offers.get_or_insert(route, []).push(at) }
    }
  }

  offers
}

fn first_with_room(job: Job, offers: Offers, room: [Int], trucks: [Hauler], round: Round) -> Size? {
  proved require room.size == trucks.size and are_offers_in(offers, round, trucks)
  claim match result {
    some(at) => at < trucks.size and job.kg <= room[at] and is_candidate(trucks[at], job, round)
    none => every at, truck in trucks { job.kg > room[at] or not is_candidate(truck, job, round) }
  }

  if not job.is_offered_in(round) { return none }

  for at in try offers.get(job.route) {
    if job.kg <= room[at] and trucks[at].waste == job.waste { return at }
  }

  none
}

// The rest of this file defines the claims' terms. It shares no code with the planner.

pub spec fn can_reach(truck: Hauler, job: Job) -> Bool {
  truck.waste == job.waste and truck.near.has(job.route) and not job.is_blocked
}

pub spec fn is_regular(truck: Hauler, job: Job) -> Bool { job.is_due and job.route == truck.route }

spec fn is_candidate(truck: Hauler, job: Job, round: Round) -> Bool {
  can_reach(truck, job)
    and if round is :regular { is_regular(truck, job) } else { not job.can_wait }
}

spec fn are_offers_in(offers: Offers, round: Round, trucks: [Hauler]) -> Bool {
  every route: Size, at: Size {
    (offers.get(route) is some(offered) and offered.has(at))
      == (trucks.get(at) is some(truck)
        and truck.near.has(route)
        and (round is :catch_up or truck.route == route))
  }
}

// A higher rank goes first. Priority counts for more than a first miss, but less than a later one.
pub spec fn rank_of(job: Job) -> Int {
  if job.misses < 2 {
    return job.misses + if job.has_priority { 2 } else { 0 }
  }

  2 * job.misses + if job.has_priority { 1 } else { 0 }
}

// Whether `job` has a right to this truck before a street of this rank.
spec fn goes_ahead(job: Job, truck: Hauler, rank: Int, round: Round) -> Bool {
  match round {
    :regular => is_regular(truck, job) and rank_of(job) >= rank
    :catch_up => is_regular(truck, job) or rank_of(job) >= rank
  }
}

pub spec fn load(plan: [Placement], at: Int) -> Int {
  plan.sum(placed => if placed.truck == at { placed.job.kg } else { 0 })
}

// How many of the streets that have a truck were missed this often.
pub spec fn pickups(plan: [Placement], misses: Int) -> Int {
  plan.count(placed => placed.truck is not none and placed.job.misses == misses)
}

pub spec fn total_kg(plan: [Placement]) -> Int {
  plan.sum(placed => if placed.truck is none { 0 } else { placed.job.kg })
}

pub spec fn load_ahead(plan: [Placement], at: Int, truck: Hauler, rank: Int, round: Round) -> Int {
  plan.sum(placed => {
    if placed.truck == at and goes_ahead(placed.job, truck, rank, round) {
      placed.job.kg
    } else {
      0
    }
  })
}

spec fn is_fair_to(placed: Placement, plan: [Placement], trucks: [Hauler], round: Round) -> Bool {
  every at, truck in trucks {
    if placed.truck is none and is_candidate(truck, placed.job, round) {
      load_ahead(plan, at, truck, rank_of(placed.job), round) + placed.job.kg > truck.capacity
    }
  }
}

pub spec fn is_fair(plan: [Placement], trucks: [Hauler], round: Round) -> Bool {
  every placed in plan { is_fair_to(placed, plan, trucks, round) }
}

pub spec fn is_in_order(jobs: [Job]) -> Bool {
  every later in 0..jobs.size {
    every earlier in 0..later { rank_of(jobs[earlier]) >= rank_of(jobs[later]) }
  }
}

spec fn is_highest_rank_first(plan: [Placement]) -> Bool {
  every later in 0..plan.size {
    every earlier in 0..later { rank_of(plan[earlier].job) >= rank_of(plan[later].job) }
  }
}

spec fn has_same_jobs(a: [Placement], b: [Placement]) -> Bool {
  a.size == b.size and every at in 0..a.size { a[at].job == b[at].job }
}

spec fn is_sound(plan: [Placement], room: [Int], trucks: [Hauler]) -> Bool {
  room.size == trucks.size
    and (every at, truck in trucks {
      0 <= room[at] and room[at] == truck.capacity - load(plan, at)
    })
    and every placed in plan {
      if placed.truck is some(at) {
        at < trucks.size
          and can_reach(trucks[at], placed.job)
          and (is_regular(trucks[at], placed.job) or not placed.job.can_wait)
      }
    }
}
