// The city's routes and streets, as routes.csv and streets.csv describe them.
import csv
import time { Date }
import unicode
import ./calendar { Schedule }
import ./problem { Problem, at_line }

pub type Waste = garbage | recycling

// A thousand tonnes is far beyond any street or truck.
pub const max_kg = 1_000_000

// A weight that someone typed.
pub type Kilograms = Int where 1 <= it <= max_kg

// A name without the case, spacing and invisible characters that it was typed with. Names are
// compared only in this form, and never shown in it.
pub type Key = distinct Text

// One kind of waste on one street. This is the thing that's collected, missed and owed.
pub data Pickup { street: Key, waste: Waste }

// `near` has the routes whose trucks may collect this route's streets, including itself.
pub data Route { name: Text, waste: Waste, schedule: Schedule, near: List<Key> }

pub data Stop {
  street: Text,
  route: Key,
  schedule: Schedule,
  kg_per_week: Kilograms,
  has_priority: Bool,
}

// Both are in the order of their files.
pub type City { pub readonly routes: Map<Key, Route>, pub readonly stops: Map<Pickup, Stop> }

pub fn key_of(name: Str) -> Key {
  Key(unicode.name_key(unicode.words(visible(name)).join(" ")))
}

// Leaves out the characters that show as nothing, such as a zero-width space or a soft hyphen.
fn visible(text: Str) -> Text {
  if text.is_ascii() { return text }
  unicode.split_where(text, c => unicode.is_default_ignorable(c)).join("")
}

pub fn read_waste(word: Str) -> Waste? { Waste.from_name(word.lower_ascii()) }

pub fn read_kilograms(word: Str) -> Kilograms? { Kilograms.of(try word.parse_digits(10)) }

pub fn is_printable(name: Str) -> Bool { not name.char_list().any(c => c.is_unsafe_to_print()) }

pub fn City.read(routes_csv: Str, streets_csv: Str) -> City {
  routes = read_routes(routes_csv)
  stops = read_stops(streets_csv, routes)
  City { routes, stops }
}

pub fn City.route(self, key: Key) -> read Route {
  @routes.get(key) else panic("a route is looked up when its name is read")
}

// The route's position in routes.csv.
pub fn City.route_number(self, key: Key) -> Size {
  @routes.position(key) else panic("a route is looked up when its name is read")
}

type Row { file: Text, line: Int, cells: Map<Text, Text> }

fn Row.cell(self, column: Str) -> Str { @cells.get(column) else panic("read_rows checks columns") }

fn Row.problem(self, message: Str) -> Problem { at_line(@file, @line, message) }

// Leaves out other columns, and the rows of empty cells that spreadsheets add. An `optional` column
// that the file lacks is read as empty cells.
fn read_rows(file: Str, text: Str, required: [Str], optional: [Str] = []) -> List<Row> {
  columns = required + optional
  var rows = List<Row>()
  {
    var reader = csv.named_reader(text, ',')
    reader.rename_columns(name => unicode.trim(visible(name)).lower_ascii())
    for column in required {
      if not reader.names.has(column) { fail at_line(file, 1, "there's no column {column}") }
    }

    while reader.next() {
      if reader.row.all(cell => cell.is_blank()) { continue }
      var cells = Map<Text, Text>()
      for column in columns {
        cell = unicode.trim(reader.get(column) else "")
        if not is_printable(cell) {
          fail at_line(file, reader.line, "{column} has a character that can't be printed")
        }

        cells[column] = cell
      }

      rows.push(Row { file, line: reader.line, cells })
    }
  } catch csv.ParseError(e) {
    fail at_line(file, e.line, "{e.kind.message()}")
  }

  rows
}

fn read_schedule(row: Row) -> Schedule {
  var weekdays = List<calendar.Weekday>()
  for word in row.cell("days").words() {
    weekdays.push(calendar.read_weekday(word) else fail row.problem("{word} isn't a weekday"))
  }

  if weekdays.is_empty() { fail row.problem("days needs a weekday, such as Mon") }
  if row.cell("alternate_week").is_empty() { return Schedule(weekdays) }

  week: Date = calendar.read_date(row.cell("alternate_week"))
    else fail row.problem("alternate_week has to be empty, or a date such as 2027-01-04")
  Schedule(weekdays, week)
}

fn read_routes(text: Str) -> Map<Key, Route> {
  rows = read_rows("routes.csv", text, ["route", "waste", "days", "near", "alternate_week"])
  var routes = Map<Key, Route>()
  for row in rows {
    name = row.cell("route")
    key = key_of(name)
    if name.words().count() != 1 or key == Key("") {
      fail row.problem("a route's name has to be one word")
    }

    if routes.has(key) { fail row.problem("route {name} is listed twice") }

    waste =
      read_waste(row.cell("waste")) else fail row.problem("waste has to be garbage or recycling")
    routes[key] = Route { name, waste, schedule: read_schedule(row), near: [key] }
  }

  // Being near goes both ways, so either route's row may say it.
  for row in rows {
    key = key_of(row.cell("route"))
    for name in row.cell("near").words() {
      other = key_of(name)
      if not routes.has(other) { fail row.problem("there's no route {name}") }
      if routes[other].waste != routes[key].waste {
        fail row.problem("route {name} collects another kind of waste")
      }

      routes[key].near.push_unique(other)
      routes[other].near.push_unique(key)
    }
  }

  routes
}

fn read_priority(row: Row) -> Bool {
  match row.cell("priority").lower_ascii() {
    "yes" => true
    "no" | "" => false
    else => fail row.problem("priority has to be yes, no or empty")
  }
}

fn read_stops(text: Str, routes: Map<Key, Route>) -> Map<Pickup, Stop> {
  rows = read_rows("streets.csv", text, ["street", "route", "kg_per_week"], optional: ["priority"])
  var stops = Map<Pickup, Stop>()
  for row in rows {
    street = row.cell("street")
    street_key = key_of(street)
    if street_key == Key("") { fail row.problem("the street has no name") }

    route_key = key_of(row.cell("route"))
    route = routes.get(route_key) else fail row.problem("there's no route {row.cell("route")}")
    kg_per_week = read_kilograms(row.cell("kg_per_week"))
      else fail row.problem("kg_per_week has to be a whole number from 1 to 1000000")
    pickup = Pickup { street: street_key, waste: route.waste }
    if stops.has(pickup) {
      fail row.problem("{street} already has a {route.waste.name} route")
    }

    stops[pickup] = Stop {
      street,
      route: route_key,
      schedule: route.schedule,
      kg_per_week,
      has_priority: read_priority(row),
    }
  }

  stops
}
