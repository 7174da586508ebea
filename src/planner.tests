const routes: List<Text> = ["G1", "G2", "G3"]
const streets: List<Text> = ["a", "b", "c"]

fn number_of(name: Str, names: [Text]) -> Size { names.find(name) else panic("it's listed") }

// G1 is near G2, and G3 is far from both.
fn truck(route: Str, capacity: Kilograms, waste: Waste = :garbage) -> Hauler {
  near: List<Size> = if route == "G3" { [2] } else { [0, 1] }
  Hauler { waste, capacity, route: number_of(route, routes), near }
}

// A street of route G1.
fn owed(street: Str, kg: Size, misses: Size = 1) -> Job {
  Job {
    position: number_of(street, streets),
    waste: :garbage,
    route: number_of("G1", routes),
    kg,
    misses,
    has_priority: false,
    days_waited: 8,
    is_due: false,
    is_blocked: false,
    can_wait: false,
  }
}

// A street of route G2, on its regular day.
fn due(street: Str, kg: Size, misses: Size = 0) -> Job {
  Job { ..owed(street, kg, misses), route: number_of("G2", routes), is_due: true }
}

fn marked(job: Job) -> Job { Job { ..job, has_priority: true } }

// As in "a:0 b:-", where street a is on the first truck and b is on none.
fn planned(jobs: [Job], trucks: [Hauler]) -> Text {
  assign(in_order(jobs), trucks)
    .map(placed => "{streets[placed.job.position]}:{placed.truck.map(at => "{at}") else "-"}")
    .sorted()
    .join(" ")
}

test "catch-up work fills the room that's left exactly, and no further" {
  expect planned([owed("a", 300), due("b", 700)], [truck("G2", 1000)]) == "a:0 b:0"
  expect planned([owed("a", 301, misses: 2), due("b", 700)], [truck("G2", 1000)]) == "a:- b:0"
}

test "a street missed twice goes first, if it fits" {
  jobs = [owed("a", 200), owed("b", 300, misses: 2)]
  expect planned(jobs, [truck("G2", 300)]) == "a:- b:0"
  expect planned(jobs, [truck("G2", 299)]) == "a:0 b:-"
}

test "a tie goes to the longer wait, and then to the earlier street" {
  jobs = [owed("a", 100), owed("b", 100), Job { ..owed("c", 100), days_waited: 9 }]
  expect planned(jobs, [truck("G2", 200)]) == "a:0 b:- c:0"
}

test "a priority street goes before a longer wait, on its regular day and for catch-up" {
  (first, second) = each((owed("a", 100), owed("b", 100)), (due("a", 100), due("b", 100)))
  jobs = [Job { ..first, days_waited: 400 }, marked(second)]
  expect planned(jobs, [truck("G2", 100)]) == "a:- b:0"
}

test "among priority streets, a tie still goes to the longer wait and then the earlier street" {
  jobs = [owed("a", 100), owed("b", 100), Job { ..owed("c", 100), days_waited: 9 }]
  expect planned(jobs.map(job => marked(job)), [truck("G2", 200)]) == "a:0 b:- c:0"
}

test "misses and marks give one order, on the regular day and for catch-up" {
  order: [(Size, Bool)] = [
    (3, true),
    (3, false),
    (2, true),
    (2, false),
    (1, true),
    (0, true),
    (1, false),
    (0, false),
  ]
  later = each(1..order.size)
  (behind, ahead) = (order[later], order[each(0..later)])
  jobs = [
    Job { ..due("a", 100, behind.0), has_priority: behind.1, days_waited: 400 },
    Job { ..due("b", 100, ahead.0), has_priority: ahead.1 },
  ]
  expect planned(jobs, [truck(each("G1", "G2"), 100)]) == "a:- b:0"
}

test "a priority street's catch-up doesn't displace a regular pickup" {
  jobs = [marked(owed("a", 100, misses: 2)), due("b", 100)]
  expect planned(jobs, [truck("G2", 100)]) == "a:- b:0"
}

test "a street isn't given to a truck that's far away or of the wrong kind" {
  expect planned([owed("a", 1)], [truck("G3", 900), truck("G1", 900, :recycling)]) == "a:-"
  bottles = Job { ..owed("a", 1), waste: :recycling }
  expect planned([bottles], [truck("G1", 900), truck("G1", 900, :recycling)]) == "a:1"
}

test "a street goes to the first truck that has room, whichever nearby route it's on" {
  jobs = [owed("a", 100), owed("b", 100), owed("c", 100)]
  expect planned(jobs, [truck("G2", 100), truck("G3", 900), truck("G1", 100), truck("G2", 900)])
    == "a:0 b:2 c:3"
}

test "blocked streets and those that can wait leave their room to others" {
  jobs = [
    Job { ..due("a", 100, misses: 2), is_blocked: true },
    Job { ..owed("b", 100), can_wait: true },
    owed("c", 100),
  ]
  expect planned(jobs, [truck("G2", 100)]) == "a:- b:- c:0"
}

test "on its regular day, an owed street goes before the rest of its route" {
  jobs = [due("a", 700), due("b", 1400, misses: 1)]
  expect planned(jobs, [truck("G2", 1500)]) == "a:- b:0"
  expect planned(jobs, [truck("G1", 700), truck("G2", 1500)]) == "a:0 b:1"
}

expect planned([], [truck("G1", 1)]) == "" and planned([owed("a", 1)], []) == "a:-"
