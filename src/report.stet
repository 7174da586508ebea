// Reads what the supervisor enters each evening. README.md describes its lines.
import time { Date }
import ./calendar
import ./city {
  City, Key, Kilograms, Pickup, Waste, is_printable, key_of, read_kilograms, read_waste,
}
import ./problem { Problem, at_line }

// The number of the line that names something, for a message about it.
type Line = Int

// A name as it was typed.
pub data Mention { name: Text, line: Line }

// Whether the crews had the latest plan's sheets, or those of a plan that a correction replaced.
pub type Sheets = new | old

// What happened on the day.
pub data Work {
  done_trucks: Map<Key, Mention> = Map(),
  done_routes: Map<Key, Line> = Map(),
  done: Set<Pickup> = Set(),
  missed: Map<Pickup, Line> = Map(),
  blocked: Set<Key> = Set(),  // these streets are also out of reach on the next day
  sheets: Sheets? = none,
}

// A pickup on an earlier day that was recorded as done, but wasn't.
pub data Overlooked { pickup: Pickup, date: Date, line: Line }

pub data Truck { name: Text, waste: Waste, capacity: Kilograms, route: Key }

// A truck whose route the program chooses. With no `routes`, it may go on any route of its kind.
pub data Spare { name: Text, waste: Waste, capacity: Kilograms, routes: Set<Key> }

pub fn Spare.on(self, route: Key) -> Truck {
  Truck { name: @name, waste: @waste, capacity: @capacity, route }
}

// `trucks` go out on `next`, and so do the `spares` that would help.
pub data Report {
  date: Date,
  next: Date,
  work: Work,
  overlooked: List<Overlooked>,
  trucks: List<Truck>,
  spares: List<Spare>,
} where date < next

type Draft {
  date: Date? = none,
  next: Date? = none,
  work: Work = Work {},
  overlooked: List<Overlooked> = [],
  trucks: Map<Key, Truck> = Map(),
  spares: Map<Key, Spare> = Map(),
}

type Mistake { message: Text }

pub fn problem_at(line: Line, message: Str) -> Problem { at_line("the report", line, message) }

pub fn Report.read(text: Str, city: City) -> Report {
  var draft = Draft {}
  for index, line in text.trim_prefix("\u{feff}").lines() {
    // Even in a comment, since a stray line break there would hide the line after it.
    if not line.trim().split('\t').all(part => is_printable(part)) {
      fail problem_at(index + 1, "there's a character that can't be printed")
    }

    if line.is_blank() or line.trim().starts_with("#") { continue }
    draft.add(line.words().list(), index + 1, city) catch e {
      fail problem_at(index + 1, e.message)
    }
  }

  date = draft.date
    else fail Problem { message: "the report needs a line such as: date 2027-01-04" }
  next = draft.next else calendar.add_days(date, 1)
  if next <= date {
    fail Problem { message: "the report's next day has to come after its date" }
  }

  Report {
    date,
    next,
    work: draft.work,
    overlooked: draft.overlooked,
    trucks: draft.trucks.values(),
    spares: draft.spares.values(),
  }
}

fn Draft.add(edit self, words: [Str], line: Line, city: City) {
  match words.map(word => word.lower_ascii()) {
    ["date", date] => set_date(edit @date, date)
    ["next", date] => set_date(edit @next, date)
    ["done", "truck", name] => @work.done_trucks[key_of(name)] = Mention { name: words[2], line }
    ["done", "route", _] => @work.done_routes[find_route(words[2], city)] = line
    ["done", _, _, ..] => {
      pickup = find_pickup(words[1], words[2..], city)
      if @work.missed.has(pickup) { fail done_and_missed() }
      @work.done.add(pickup)
    }
    ["missed", _, _, ..] => {
      pickup = find_pickup(words[1], words[2..], city)
      if @work.done.has(pickup) { fail done_and_missed() }
      @work.missed[pickup] = line
    }
    ["overlooked", date, _, _, ..] => {
      pickup = find_pickup(words[2], words[3..], city)
      @overlooked.push(Overlooked { pickup, date: read_date(date), line })
    }
    ["blocked", _, ..] => @work.blocked.add(key_of(find_street(words[1..], city)))
    ["sheets", word] if Sheets.from_name(word) is some(sheets) => {
      if @work.sheets is not none {
        fail Mistake { message: "an earlier line says which sheets the crews had" }
      }

      @work.sheets = sheets
    }
    ["truck", name, _, _, _] => {
      @check_is_new_truck(words[1])
      @trucks[key_of(name)] = read_truck(words[1], words[2], words[3], words[4], city)
    }
    ["spare", name, _, _, ..] => {
      @check_is_new_truck(words[1])
      @spares[key_of(name)] = read_spare(words[1], words[2], words[3], words[4..], city)
    }
    else => fail Mistake { message: "expected {expected_form(words[0].lower_ascii())}" }
  }
}

fn Draft.check_is_new_truck(self, name: Str) {
  if @trucks.has(key_of(name)) or @spares.has(key_of(name)) {
    fail Mistake { message: "truck {name} is listed twice" }
  }
}

table expected_form(first_word: Str) -> Str {
  "date"       => "date YYYY-MM-DD"
  "next"       => "next YYYY-MM-DD"
  "done"       => "done truck NAME, done route NAME or done WASTE STREET"
  "missed"     => "missed WASTE STREET"
  "overlooked" => "overlooked YYYY-MM-DD WASTE STREET"
  "blocked"    => "blocked STREET"
  "sheets"     => "sheets new or sheets old"
  "truck"      => "truck NAME WASTE KG ROUTE"
  "spare"      => "spare NAME WASTE KG, and then any routes that it's limited to"
  else         => "a line that begins with date, next, done, missed, overlooked, blocked, sheets, truck or spare"
}

fn done_and_missed() -> Mistake { Mistake { message: "this street is both done and missed" } }

fn set_date(edit date: Date?, word: Str) {
  if date is not none {
    fail Mistake { message: "an earlier line gives this day already" }
  }

  date = read_date(word)
}

fn read_date(word: Str) -> Date {
  calendar.read_date(word) else fail Mistake { message: "{word} isn't a date like 2027-01-04" }
}

fn find_waste(word: Str) -> Waste {
  read_waste(word) else fail Mistake { message: "expected garbage or recycling, not {word}" }
}

fn find_route(name: Str, city: City) -> Key {
  if not city.routes.has(key_of(name)) { fail Mistake { message: "there's no route {name}" } }
  key_of(name)
}

// Returns the street's name as streets.csv spells it.
fn find_street(words: [Str], city: City) -> Text {
  name = words.join(" ")
  street = key_of(name)
  for waste in Waste.all {
    if city.stops.get(Pickup { street, waste }) is some(stop) { return stop.street }
  }

  fail Mistake { message: "there's no street {name}" }
}

fn find_pickup(waste_word: Str, words: [Str], city: City) -> Pickup {
  waste = find_waste(waste_word)
  street = find_street(words, city)
  pickup = Pickup { street: key_of(street), waste }
  if not city.stops.has(pickup) {
    fail Mistake { message: "{street} has no {waste.name} route" }
  }

  pickup
}

fn read_capacity(kg: Str) -> Kilograms {
  read_kilograms(kg)
    else fail Mistake { message: "a truck's capacity is a whole number of kg from 1 to 1000000" }
}

fn find_route_for(waste: Waste, name: Str, city: City) -> Key {
  route = find_route(name, city)
  if city.route(route).waste != waste {
    fail Mistake { message: "a {waste.name} truck can't work on route {name}" }
  }

  route
}

fn read_truck(name: Str, waste_word: Str, kg: Str, route_name: Str, city: City) -> Truck {
  waste = find_waste(waste_word)
  capacity = read_capacity(kg)
  Truck { name, waste, capacity, route: find_route_for(waste, route_name, city) }
}

fn read_spare(name: Str, waste_word: Str, kg: Str, route_names: [Str], city: City) -> Spare {
  waste = find_waste(waste_word)
  capacity = read_capacity(kg)
  routes = route_names.map(route_name => find_route_for(waste, route_name, city))
  Spare { name, waste, capacity, routes: Set.of(routes) }
}
