import ./accounts { Day, close_day }
import ./helpers {
  garbage, invisible_chars, january, plan_for, recycling, routes_csv, spellings, streets_file, town,
}
import ./problem { Problem }

fn Plan.of(self, pickup: Pickup) -> Entry {
  @entries.first_where(entry => entry.pickup == pickup) else panic("the town has it")
}

test "missed streets join a nearby route, with all that has built up" {
  plan = plan_for(5, "truck 7 garbage 2200 g2")
  expect plan.crews == [Crew { truck: "7", waste: :garbage, capacity: 2200, route: "G2" }]
  expect plan.entries.map(entry => (entry.kg, entry.decision)) == [
    (800, :added(0)),
    (400, :held(:no_room)),
    (700, :regular(0)),
    (700, :regular(0)),
    (600, :not_needed),
    (300, :held(:no_truck)),
  ]
  expect plan.of(recycling("Elm St")).next_regular == january(18)
}

test "a blocked street is held for both kinds of waste" {
  plan = plan_for(5, "blocked Elm St\ntruck 7 garbage 9000 G1\ntruck 8 recycling 9000 R1")
  expect plan.of(garbage("Elm St")).decision == :held(:blocked)
  expect plan.of(recycling("Elm St")).decision == :held(:blocked)
}

// Monday's plan for a street whose garbage row, recycling row and blocked line have these names.
fn plan_when_blocked(names: [Str]) -> Plan {
  city = City.read(routes_csv, streets_file("{names[0]},G1,700\n{names[1]},R1,70"))
  trucks = "truck 7 garbage 9000 G1\ntruck 8 recycling 9000 R1"
  report = Report.read("date 2027-01-03\nblocked {names[2]}\n{trucks}", city)
  sunday = Day { date: report.date, next: report.next, promised: Set(), collected: Set() }
  Plan(city, close_day(Map(), city.stops, sunday), report, 1)
}

test "a blocked street gets no truck, whatever invisible character its name has, and wherever" {
  for invisible in invisible_chars() {
    for name in spellings("A B", invisible) + ["A {invisible} B", "{invisible} A B {invisible}"] {
      for names in [[name, "A B", "A B"], ["A B", "A B", name]] {
        if invisible.is_unsafe_to_print() {
          expect plan_when_blocked(names) fails Problem { .. }
        } else {
          expect plan_when_blocked(names).entries.map(entry => (entry.street, entry.decision))
            == [(names[0], :held(:blocked)), (names[1], :held(:blocked))]
        }
      }
    }
  }
}

test "a route whose truck has broken down is shared with its neighbors" {
  expect plan_for(5, "truck 7 garbage 9000 G3").of(garbage("Oak Ave")).decision == :added(0)
}

test "a street that no truck could ever hold is told apart" {
  expect plan_for(5, "truck 7 garbage 799 G1").of(garbage("Elm St")).decision == :held(:too_heavy)
}

test "a street missed once waits for a regular day that's close" {
  truck = "truck 7 garbage 9000 G1"
  expect plan_for(9, truck).of(garbage("Elm St")).decision == :added(0)
  expect plan_for(9, truck, wait_days: 2).of(garbage("Elm St")).decision == :held(:can_wait)
  expect plan_for(10, truck).of(garbage("Elm St")).decision == :held(:can_wait)
  expect plan_for(10, truck, wait_days: 0).of(garbage("Elm St")).decision == :added(0)
  expect plan_for(11, truck, wait_days: 7).of(garbage("Elm St")).decision == :regular(0)
}

test "a later street goes first if it was missed more often, or has waited longer" {
  var accounts = Map<Pickup, Account>()
  for pickup, _ in town().stops { accounts[pickup] = Account { collected_on: january(4) } }
  accounts[garbage("Elm St")] = Account { collected_on: january(-2), misses: 1 }
  accounts[garbage("Hill Rd")] = each(
    Account { collected_on: january(-1), misses: 2 },
    Account { collected_on: january(-3), misses: 1 },
  )

  plan = Plan(town(), accounts, Report.read("date 2027-01-05\ntruck 7 garbage 900 G1", town()), 1)
  expect plan.of(garbage("Hill Rd")).decision == :added(0)
  expect plan.of(garbage("Elm St")).decision == :held(:no_room)
}

test "a street missed twice doesn't wait" {
  expect plan_for(17, "truck 7 garbage 9000 G1").of(garbage("Elm St")).decision == :added(0)
}
