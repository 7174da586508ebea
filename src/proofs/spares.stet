// Why the greatest score belongs to the best plan.
part of spares

// The same as `is_better`, for the planner's jobs.
spec fn beats(a: [Placement], b: [Placement]) -> Bool {
  opaque

  (any misses: Size {
    planner.pickups(a, misses) > planner.pickups(b, misses) and every more: Size {
      more <= misses or planner.pickups(a, more) == planner.pickups(b, more)
    }
  })
    or (planner.total_kg(a) > planner.total_kg(b)
      and every misses: Size { planner.pickups(a, misses) == planner.pickups(b, misses) })
}

spec fn is_score_of(score: Score, plan: [Placement]) -> Bool {
  is_highest_first(score.misses) and score.kg == planner.total_kg(plan) and every misses: Size {
    score.misses.count_of(misses) == planner.pickups(plan, misses)
  }
}

spec fn is_highest_first(list: [Size]) -> Bool {
  every later in 0..list.size {
    every earlier in 0..later { list[earlier] >= list[later] }
  }
}

spec fn leads_at(a: [Size], b: [Size], misses: Size) -> Bool {
  a.count_of(misses) > b.count_of(misses)
    and every more: Size { more <= misses or a.count_of(more) == b.count_of(more) }
}

proof fn greater_list_leads(a: [Size], b: [Size]) {
  require is_highest_first(a), is_highest_first(b)
  claim if a > b {
    any misses: Size { leads_at(a, b, misses) }
  }
}

proof fn scores_rank_plans(first: Score, a: [Placement], second: Score, b: [Placement]) {
  about is_score_of(first, a), is_score_of(second, b)

  require is_score_of(first, a), is_score_of(second, b)

  claim (first > second) == beats(a, b)

  greater_list_leads(first.misses, second.misses)
  greater_list_leads(second.misses, first.misses)
}

proof fn trial_is_plan(
  route: Key,
  spare: Spare,
  ahead: List<Truck>,
  city: City,
  accounts: Accounts,
  report: Report,
  wait_days: Size,
) {
  require ahead.size < Size.max_items()

  spec jobs = jobs_of_day(city, accounts, report, wait_days)
  spec trucks = ahead + [spare.on(route)]

  require try_on(route, spare, jobs, haulers_for(ahead, city), city) returns _

  claim if typed_plan(trucks, city, accounts, report, wait_days) returns plan {
    collects_as_much(plan.entries, try_on(route, spare, jobs, haulers_for(ahead, city), city))
  }

  prove if haulers_for(trucks, city) returns haulers {
    haulers == haulers_for(ahead, city) + [hauler_for(spare.on(route), city)]
  }
}

proof fn plans_rank_as_jobs(first: Plan, a: [Placement], second: Plan, b: [Placement]) {
  about is_better(first, second), beats(a, b)

  require collects_as_much(first.entries, a), collects_as_much(second.entries, b)

  claim is_better(first, second) == beats(a, b)
}
