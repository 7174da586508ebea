// Towns for the generated winters. They have a calendar of their own, in days of January 2027, and
// share nothing with the program but the text of its two files.
import ./city { City }
import ./helpers { january }

pub table Line | waste: Str {
  g1           | "garbage"
  g2           | "garbage"
  g3           | "garbage"
  r1           | "recycling"
  r2           | "recycling"
}

pub table Bin   | street: Str        | waste: Str {
  elm           | "Elm St"           | "garbage"
  hill          | "Hill Rd"          | "garbage"
  oak           | "Oak Ave"          | "garbage"
  pine          | "Pine St"          | "garbage"
  quay          | "Quay St"          | "garbage"
  elm_north     | "Elm St north"     | "garbage"
  elm_end       | "Elm St north end" | "garbage"
  elm_bottles   | "Elm St"           | "recycling"
  hill_bottles  | "Hill Rd"          | "recycling"
  yew_bottles   | "Yew Way"          | "recycling"
  north_bottles | "Elm St north"     | "recycling"
}

// What's generated for each line or bin is an array of this size, so that none is left without.
pub const line_count = Line.all.size
pub const bin_count = Bin.all.size

// The rows that a bin could have been split off from, longest first.
pub fn Bin.wholes(self) -> List<Bin> {
  match self {
    :elm_north => [:elm]
    :elm_end => [:elm_north, :elm]
    :north_bottles => [:elm_bottles]
    else => []
  }
}

pub type Weekday = mon | tue | wed | thu | fri | sat | sun
pub type SomeDay = Int where -400 <= it <= 400
pub type Weight = Int where 1 <= it <= 1000

// A position among the routes for one kind of waste, which wraps around.
pub type Choice = Int where 0 <= it <= 2

// Rows of routes.csv and streets.csv. A route runs once a week if its two days are the same.
pub data Route {
  days: [Weekday; 2],
  near: Choice?,
  alternate_week: SomeDay? = none,
  is_renamed: Bool = false,
}

pub data Row { route: Choice, kg_per_week: Weight, priority: Bool? = none }

// These are in the order of Line and Bin.
pub data Town { routes: [Route; line_count], rows: [Row?; bin_count] }

// The same as the helpers' town.
pub fn Town.sample() -> Town {
  Town {
    routes: [
      Route { days: [:mon; 2], near: 1 },
      Route { days: [:tue; 2], near: 2 },
      Route { days: [:wed; 2], near: none },
      Route { days: [:mon; 2], near: none, alternate_week: 4 },
      Route { days: [:sun; 2], near: none },
    ],
    rows: [
      Row { route: 0, kg_per_week: 700 },
      Row { route: 0, kg_per_week: 350 },
      Row { route: 1, kg_per_week: 700 },
      Row { route: 1, kg_per_week: 700 },
      Row { route: 2, kg_per_week: 700 },
      none,
      none,
      Row { route: 0, kg_per_week: 140 },
      none,
      none,
      none,
    ],
  }
}

// A change to one row of the city's files. A street with no row is removed.
pub type Edit = route(Line, Route) | street(Bin, Row?)

pub fn Town.apply(edit self, change: Edit) {
  match change {
    :route(line, route) => @routes[Int(line)] = route
    :street(bin, row) => @rows[Int(bin)] = row
  }
}

fn chosen(waste: Str, choice: Choice) -> Line {
  lines = Line.all.filter(line => line.waste == waste)
  lines[choice % lines.size]
}

pub fn Town.bins(self) -> List<Bin> { Bin.all.filter(bin => @rows[Int(bin)] is not none) }

pub fn Town.row(self, bin: Bin) -> Row { @rows[Int(bin)] else panic("the town has this bin") }

pub fn Town.line_of(self, bin: Bin) -> Line { chosen(bin.waste, @row(bin).route) }

pub fn Town.has_priority(self, bin: Bin) -> Bool { @row(bin).priority == true }

pub fn Town.name_of(self, line: Line) -> Text {
  if @routes[Int(line)].is_renamed { "new-{line.name}" } else { "{line.name}" }
}

fn Town.neighbor(self, line: Line) -> Line? { chosen(line.waste, try @routes[Int(line)].near) }

pub fn Town.are_near(self, a: Line, b: Line) -> Bool {
  a == b or @neighbor(a) == b or @neighbor(b) == a
}

// The 4th is a Monday.
fn week_of(day: Int) -> Int { (day - 4).floor_div(7) }

pub fn Town.is_due(self, bin: Bin, day: Int) -> Bool {
  route = @routes[Int(@line_of(bin))]
  route.days.has(Weekday.all[(day - 4).floor_mod(7)])
    and (week_of(day) - week_of(route.alternate_week else day)) % 2 == 0
}

// The nearest regular day after `day`, or before it if `step` is -1.
pub fn Town.regular_day(self, bin: Bin, day: Int, step: Int = 1) -> Int {
  var found = day + step
  while not @is_due(bin, found) { found += step }
  found
}

pub fn Town.city(self) -> City {
  var routes = "route,waste,days,near,alternate_week\n"
  for line in Line.all {
    route = @routes[Int(line)]
    days = route.days.map(day => "{day.name}").join(" ")
    week = route.alternate_week.map(day => "{january(day)}") else ""
    near = @neighbor(line).map(other => @name_of(other)) else ""
    routes += "{@name_of(line)},{line.waste},{days},{near},{week}\n"
  }

  // The column is left out if all its cells would be empty.
  has_column = @bins().any(bin => @row(bin).priority is not none)
  var streets = "street,route,kg_per_week" + if has_column { ",priority\n" } else { "\n" }
  for bin in @bins() {
    mark = @row(bin).priority.map(is_marked => if is_marked { "yes" } else { "no" }) else ""
    streets += "{bin.street},{@name_of(@line_of(bin))},{@row(bin).kg_per_week}"
    streets += if has_column { ",{mark}\n" } else { "\n" }
  }

  City.read(routes, streets)
}
