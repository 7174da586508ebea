// Decides which truck collects which street.
import ./city { Key, Kilograms, Pickup, Waste }

pub data Truck { name: Text, waste: Waste, capacity: Kilograms, route: Key }

// A street that is owed a pickup, or whose regular day it is, or both.
pub data Job {
  pickup: Pickup,
  route: Key,
  near: List<Key>,  // the routes whose trucks may add it
  kg: Size,
  misses: Size,
  days_waited: Int,
  is_due: Bool,  // it's the street's regular day
  is_blocked: Bool,
  can_wait: Bool,  // for its regular day
}

// `truck` is a position in the list of trucks.
pub data Placement { job: Job, truck: Size? }

// Trucks take their own route's streets first, and then fill what's spare.
type Round = regular | spare

pub fn Truck.is_regular_for(self, job: Job) -> Bool { job.is_due and @route == job.route }

pub fn Truck.is_near(self, job: Job) -> Bool { @waste == job.pickup.waste and job.near.has(@route) }

fn Truck.may_take(self, job: Job, round: Round) -> Bool {
  if job.is_blocked or not @is_near(job) { return false }
  match round {
    :regular => @is_regular_for(job)
    :spare => not job.can_wait
  }
}

// Returns the jobs, most missed first, each with its truck if it has one.
pub fn assign(jobs: [Job], trucks: [Truck]) -> List<Placement> {
  var plan = jobs
    .sorted_by(job => (-job.misses, -job.days_waited))
    .map(job => Placement { job, truck: none })
  var room: List<Int> = trucks.map(truck => Int(truck.capacity))
  fill(edit plan, edit room, trucks, :regular)
  fill(edit plan, edit room, trucks, :spare)
  plan
}

// Gives each job that has no truck to the first one that may take it and has room. Taking the first
// keeps a route's streets together.
fn fill(edit plan: List<Placement>, edit room: List<Int>, trucks: [Truck], round: Round) {
  for at in 0..plan.size {
    if plan[at].truck is not none { continue }
    chosen = first_with_room(plan[at].job, room, trucks, round) else continue
    room[chosen] -= plan[at].job.kg
    plan[at].truck = chosen
  }
}

fn first_with_room(job: Job, room: [Int], trucks: [Truck], round: Round) -> Size? {
  for at, truck in trucks {
    if job.kg <= room[at] and truck.may_take(job, round) { return at }
  }

  none
}
