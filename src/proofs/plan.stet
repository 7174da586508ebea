// Terms that carry the planner's claims about jobs over to the plan's entries.
part of plan

spec fn differ_only_in_decisions(now: [Entry], was: [Entry]) -> Bool {
  now.size == was.size
    and every at in 0..now.size { now[at] == Entry { ..was[at], decision: now[at].decision } }
}

spec fn is_job_of(
  job: Job,
  entries: [Entry],
  city: City,
  day: Date,
  blocked: Set<Key>,
  wait_days: Int,
) -> Bool {
  entries.get(job.position) is some(entry)
    and is_needed(entry)
    and job.waste == entry.pickup.waste
    and city.stops.get(entry.pickup) is some(stop)
    and city.routes.position(stop.route) == job.route
    and job.kg == entry.kg
    and job.misses == entry.misses
    and job.has_priority == entry.has_priority
    and job.is_due == entry.is_due
    and job.is_blocked == blocked.has(entry.pickup.street)
    and job.can_wait == may_wait(entry, day, wait_days)
}

spec fn is_hauler_of(hauler: Hauler, truck: Truck, city: City) -> Bool {
  hauler.waste == truck.waste
    and hauler.capacity == truck.capacity
    and city.routes.position(truck.route) == hauler.route
    and every number in 0..city.routes.size {
      hauler.near.has(number) == city.routes.value_at(number).near.has(truck.route)
    }
}

spec fn is_decision_of(decision: Decision, placed: Placement, trucks: [Hauler]) -> Bool {
  match decision {
    :regular(at) =>
      placed.truck == at and at < trucks.size and planner.is_regular(trucks[at], placed.job)
    :added(at) =>
      placed.truck == at and at < trucks.size and not planner.is_regular(trucks[at], placed.job)
    :held(reason) => placed.truck is none and is_reason_of(reason, placed.job, trucks)
    :not_needed => false
  }
}

spec fn is_reason_of(reason: Reason, job: Job, trucks: [Hauler]) -> Bool {
  has_truck = any truck in trucks { planner.can_reach(truck, job) }
  could_fit = any truck in trucks { planner.can_reach(truck, job) and job.kg <= truck.capacity }
  match reason {
    :blocked => job.is_blocked
    :can_wait => not job.is_blocked and job.can_wait
    :no_truck => not job.is_blocked and not job.can_wait and not has_truck
    :too_heavy => not job.can_wait and has_truck and not could_fit
    :no_room => not job.can_wait and could_fit
  }
}

spec fn has_decisions_of(entries: [Entry], placements: [Placement], trucks: [Hauler]) -> Bool {
  (every placed in placements {
    placed.job.position < entries.size
      and is_decision_of(entries[placed.job.position].decision, placed, trucks)
  })
    and every position, entry in entries {
      entry.decision is :not_needed or any placed in placements { placed.job.position == position }
    }
}

spec fn has_loads_of(entries: [Entry], placements: [Placement], trucks: [Hauler]) -> Bool {
  every at, truck in trucks {
    load(entries, at) == planner.load(placements, at) and every rank: Int, round: Round {
      load_ahead(entries, at, rank, round) == planner.load_ahead(placements, at, truck, rank, round)
    }
  }
}
