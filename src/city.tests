import ./helpers {
  chars_with, garbage, invisible_chars, january, recycling, routes_csv, streets_csv, town,
}

expect key_of(" ÉLM   st ") == key_of("Élm St") and key_of("Elm St") != key_of("Elm Sq")
expect key_of("E\u{200b}\u{301}lm St") == key_of("Élm St")

test "a street has a stop for each kind of waste" {
  city = town()
  expect city.stops.size == 6
  expect city.stops[garbage("elm st")].kg_per_week == 700
  expect city.stops[garbage("elm st")].schedule.next_after(january(4)) == january(11)
  expect city.stops[recycling("elm st")].schedule.next_after(january(4)) == january(18)
}

test "being near goes both ways, but doesn't pass through a third route" {
  city = town()
  expect city.route(key_of("G1")).near == [key_of("G1"), key_of("G2")]
  expect city.route(key_of("G3")).near == [key_of("G3"), key_of("G2")]
}

test "a spreadsheet's export is read" {
  streets = "\u{feff}Ward, Street ,Route,kg_per_week\r\n3,\"Elm St, north\", g1 ,70\r\n,,,\r\n"
  expect City.read(routes_csv, streets).stops.keys() == [garbage("Elm St, north")]
}

fn complaint(routes: Str, streets: Str) -> Text {
  _ = City.read(routes, streets) catch e { return e.message }
  "none"
}

test "a mistake in routes.csv is named with its line" {
  (row, message) = each(
    ("g1,garbage,Mon,,", "route g1 is listed twice"),
    ("G 4,garbage,Mon,,", "a route's name has to be one word"),
    ("G\u{200b}1,garbage,Mon,,", "route G\u{200b}1 is listed twice"),
    ("\u{200b},garbage,Mon,,", "a route's name has to be one word"),
    ("G4,glass,Mon,,", "waste has to be garbage or recycling"),
    ("G4,garbage,,,", "days needs a weekday, such as Mon"),
    ("G4,garbage,Mon Thr,,", "Thr isn't a weekday"),
    ("G4,garbage,Mon,G9,", "there's no route G9"),
    ("G4,garbage,Mon,R1,", "route R1 collects another kind of waste"),
    ("G4,garbage,Mon,,odd", "alternate_week has to be empty, or a date such as 2027-01-04"),
  )
  expect complaint("{routes_csv}\n{row}", streets_csv) == "routes.csv, line 6: {message}"
}

test "a mistake in streets.csv is named with its line" {
  (row, message) = each(
    ("ELM ST,G2,70", "ELM ST already has a garbage route"),
    (",G2,70", "the street has no name"),
    ("Elm St\u{2060},G2,70", "Elm St\u{2060} already has a garbage route"),
    ("\u{200b} \u{feff},G2,70", "the street has no name"),
    ("Ash St\u{200e},G2,70", "street has a character that can't be printed"),
    ("Ash St,G9,70", "there's no route G9"),
    ("Ash St,G2,0", "kg_per_week has to be a whole number from 1 to 1000000"),
    ("Ash St,G2,1000001", "kg_per_week has to be a whole number from 1 to 1000000"),
    ("Ash\u{1b}St,G2,70", "street has a character that can't be printed"),
  )
  expect complaint(routes_csv, "{streets_csv}\n{row}") == "streets.csv, line 8: {message}"
}

expect complaint(routes_csv, "street,route\n")
  == "streets.csv, line 1: there's no column kg_per_week"

expect complaint(routes_csv, "{streets_csv}\nAsh St,G2").starts_with("streets.csv, line 8: ")
expect complaint("", "") == "routes.csv, line 1: there's no column route"

test "only yes gives priority, and only to its own row" {
  (cell, is_marked) = each(
    ("yes", true),
    (" YES ", true),
    ("\u{a0}Yes", true),
    ("no", false),
    (" No ", false),
    ("", false),
    (" ", false),
  )
  streets = "street, Priority ,route,kg_per_week\nElm St,{cell},G1,700\nElm St,,R1,140"
  city = City.read(routes_csv, streets)
  expect city.stops[garbage("Elm St")].has_priority == is_marked
  expect not city.stops[recycling("Elm St")].has_priority
}

expect town().stops.all((_, stop) => not stop.has_priority)

test "any other priority is refused with its line" {
  cell = each("high", "y", "1", "true", "yes please", "y es")
  streets = "street,route,kg_per_week,priority\nElm St,G1,700,no\nClinic Rd,G2,350,{cell}\n"
  expect complaint(routes_csv, streets)
    == "streets.csv, line 3: priority has to be yes, no or empty"
}

// A town with a priority street, whose headings are all spelled by `spell`.
fn with_headings(spell: fn(Str) -> Text) -> City {
  files = [routes_csv, "street,route,kg_per_week,priority\nClinic Rd,G1,700,yes"].map(file => {
    lines = file.lines()
    headings = lines[0].split(',').map(heading => `"` + spell(heading) + `"`)
    "{headings.join(",")}\n{lines[1..].join("\n")}"
  })

  City.read(files[0], files[1])
}

test "no space around a heading, and no invisible character in one, changes the city" {
  plain = with_headings(heading => heading)
  expect plain.stops[garbage("Clinic Rd")].has_priority
  for space in chars_with("White_Space") {
    expect with_headings(heading => "{space}{heading}{space}") == plain
  }

  for mark in invisible_chars() {
    expect with_headings(heading => "{mark} {heading[..2]}{mark}{heading[2..]}\u{a0}{mark}")
      == plain
  }
}
