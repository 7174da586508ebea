import ./accounts { Account }
import ./helpers { january, routes_file, streets_file }

// G1 is near G2, and G3 stands alone. G2 runs on the Tuesday that's planned.
const routes: Str = """
  G1,garbage,Mon,G2,
  G2,garbage,Tue,,
  G3,garbage,Fri,,
  """

// A street's route, the kg that's waiting there, and its misses.
type Street = (Str, Int, Size)

fn plan_with(streets: [Street], lines: Str, wait_days: Size = 1) -> Plan {
  var rows = ""
  for at, (route, kg, _) in streets { rows += "Street {at},{route},{kg}\n" }

  city = City.read(routes_file(routes), streets_file(rows))
  var accounts: Accounts = Map()
  for at, pickup in city.stops.keys() {
    accounts[pickup] = Account { collected_on: january(-2), misses: streets[at].2 }
  }

  plan_day(city, accounts, Report.read("date 2027-01-04\n{lines}", city), wait_days)
}

// As in "7 G2, 9 G3", for the trucks that go out.
fn placed(streets: [Street], lines: Str, wait_days: Size = 1) -> Text {
  plan_with(streets, lines, wait_days).crews.map(crew => "{crew.truck} {crew.route}").join(", ")
}

const spare: Str = "spare 9 garbage 900"

test "one street outweighs any number that were missed less often" {
  misses: Size = each(1, 2, 400_000)
  lesser: Street = ("G1", 300, misses)
  expect placed([lesser, lesser, lesser, ("G3", 1, misses + 1)], spare) == "9 G3"
}

test "streets that are merely due count last, but they count" {
  expect placed([("G2", 400, 0), ("G2", 400, 0), ("G3", 1, 1)], spare) == "9 G3"
  expect placed([("G3", 900, 1), ("G1", 1, 1), ("G2", 1, 0)], spare) == "9 G1"
}

test "more pickups beat more kg, and more kg settle equal counts" {
  expect placed([("G1", 900, 1), ("G3", 1, 1), ("G3", 1, 1)], spare) == "9 G3"
  expect placed([("G1", 500, 1), ("G3", 501, 1)], spare) == "9 G3"
}

test "a tie goes to the route with more of its own streets on the truck, and then to the first" {
  expect placed([("G2", 500, 0)], spare) == "9 G2"
  expect placed([("G3", 500, 1), ("G1", 500, 1)], "{spare} {each("", "G3 G1", "G3 G2 G1 G3")}")
    == "9 G1"
}

test "a spare goes only where it's allowed" {
  streets: [Street] = [("G1", 500, 1), ("G3", 500, 2)]
  expect placed(streets, "{spare} G2") == "9 G2"
  expect placed(streets[1..], "{spare} G1 G2") == ""
  expect placed(streets, "spare 9 recycling 900") == ""
}

test "spares follow the ordinary trucks, and one that stays in doesn't stop the next" {
  lines = "spare a garbage 499\nspare b garbage 500\nspare c garbage 500\ntruck 7 garbage 500 G1"
  expect placed([("G1", 500, 2), ("G3", 500, 1)], lines) == "7 G1, b G3"
}

test "blocked streets and those that can wait don't draw a spare" {
  streets: [Street] = [("G1", 100, 1), ("G3", 500, 1)]
  expect placed(streets, spare) == "9 G3"
  expect placed(streets, "{spare}\nblocked Street 1") == "9 G1"
  expect placed(streets, spare, wait_days: 3) == "9 G1"
  expect placed(streets, spare, wait_days: 6) == ""
}

test "a spare is judged by the whole plan, and not by its own load" {
  // On G2 it would only take over what truck 7 has.
  expect placed([("G2", 500, 0)], "truck 7 garbage 900 G1\n{spare}") == "7 G1"

  // Here that frees truck 7 for a street that's too heavy for the spare.
  expect placed([("G2", 500, 1), ("G1", 1000, 1)], "truck 7 garbage 1000 G1\n{spare}")
    == "7 G1, 9 G2"
}

test "a spare stays in if it would make the plan worse" {
  // Freed of the first street, truck 7 would take the heavy one in place of three light ones.
  light: Street = ("G1", 200, 1)
  streets: [Street] = [("G2", 100, 2), ("G1", 700, 1), light, light, light]
  expect placed(streets, "truck 7 garbage 700 G1\nspare 9 garbage 100") == "7 G1"
}

test "the plan is the one that the chosen routes would give as truck lines" {
  streets: [Street] = [("G1", 500, 1), ("G2", 500, 0), ("G3", 500, 2)]
  typed =
    plan_with(streets, "truck 7 garbage 500 G2\ntruck a garbage 900 G3\ntruck c garbage 900 G1")
  lines = "spare a garbage 900\nspare b garbage 9\ntruck 7 garbage 500 G2\nspare c garbage 900"
  expect plan_with(streets, lines) == Plan { ..typed, spares: ["a", "b", "c"] }
}
