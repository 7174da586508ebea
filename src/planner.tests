import ./city { key_of }
import ./helpers { garbage, recycling }

fn truck(route: Str, capacity: Kilograms, waste: Waste = :garbage) -> Truck {
  Truck { name: "on {route}", waste, capacity, route: key_of(route) }
}

// A street of route G1, which is near G2.
fn owed(street: Str, kg: Size, misses: Size = 1) -> Job {
  Job {
    position: 0,
    pickup: garbage(street),
    route: key_of("G1"),
    near: [key_of("G1"), key_of("G2")],
    kg,
    misses,
    days_waited: 8,
    is_due: false,
    is_blocked: false,
    can_wait: false,
  }
}

// A street of route G2, on its regular day.
fn due(street: Str, kg: Size, misses: Size = 0) -> Job {
  Job { ..owed(street, kg, misses), route: key_of("G2"), is_due: true }
}

// As in "a:0 b:-", where street a is on the first truck and b is on none.
fn planned(jobs: [Job], trucks: [Truck]) -> Text {
  assign(jobs, trucks)
    .map(placed => "{placed.job.pickup.street}:{placed.truck.map(at => "{at}") else "-"}")
    .sorted()
    .join(" ")
}

test "catch-up work fills the spare capacity exactly, and no further" {
  expect planned([owed("a", 300), due("b", 700)], [truck("G2", 1000)]) == "a:0 b:0"
  expect planned([owed("a", 301, misses: 2), due("b", 700)], [truck("G2", 1000)]) == "a:- b:0"
}

test "a street missed twice goes first, if it fits" {
  jobs = [owed("a", 200), owed("b", 300, misses: 2)]
  expect planned(jobs, [truck("G2", 300)]) == "a:- b:0"
  expect planned(jobs, [truck("G2", 299)]) == "a:0 b:-"
}

test "a tie goes to the longer wait, and then to the earlier street" {
  jobs = [owed("a", 100), owed("b", 100), Job { ..owed("c", 100), days_waited: 9 }]
  expect planned(jobs, [truck("G2", 200)]) == "a:0 b:- c:0"
}

test "a street isn't given to a truck that's far away or of the wrong kind" {
  expect planned([owed("a", 1)], [truck("G3", 900), truck("G1", 900, :recycling)]) == "a:-"
  bottles = Job { ..owed("a", 1), pickup: recycling("a") }
  expect planned([bottles], [truck("G1", 900), truck("G1", 900, :recycling)]) == "a:1"
}

test "blocked streets and those that can wait leave their room to others" {
  jobs = [
    Job { ..due("a", 100, misses: 2), is_blocked: true },
    Job { ..owed("b", 100), can_wait: true },
    owed("c", 100),
  ]
  expect planned(jobs, [truck("G2", 100)]) == "a:- b:- c:0"
}

test "on its regular day, an owed street goes before the rest of its route" {
  jobs = [due("a", 700), due("b", 1400, misses: 1)]
  expect planned(jobs, [truck("G2", 1500)]) == "a:- b:0"
  expect planned(jobs, [truck("G1", 700), truck("G2", 1500)]) == "a:0 b:1"
}

expect planned([], [truck("G1", 1)]) == "" and planned([owed("a", 1)], []) == "a:-"
