import ./helpers { garbage, january, recycling, town }

test "every kind of line is read, whatever its case and spacing" {
  text = """
    # Monday
    Date 2027-01-04
    next 2027-01-06

    done truck North
    done route r1
    done garbage   oak AVE
    missed Recycling Elm St
    blocked Hill Rd
    truck North garbage 2000 g2
    overlooked 2026-12-30 garbage Quay St
    SHEETS  Old
    Spare  South GARBAGE 900 g3 G1 G3
    spare 9 recycling 1
    """
  expect Report.read("\u{feff}{text.replace("\n", "\r\n")}", town()) == Report {
    date: january(4),
    next: january(6),
    work: Work {
      done_trucks: Map.of_pairs([(key_of("north"), Mention { name: "North", line: 5 })]),
      done_routes: Map.of_pairs([(key_of("R1"), 6)]),
      done: Set.of([garbage("Oak Ave")]),
      missed: Map.of_pairs([(recycling("Elm St"), 8)]),
      blocked: Set.of([key_of("Hill Rd")]),
      sheets: :old,
    },
    overlooked: [Overlooked { pickup: garbage("Quay St"), date: january(-1), line: 11 }],
    trucks: [Truck { name: "North", waste: :garbage, capacity: 2000, route: key_of("G2") }],
    spares: [
      Spare {
        name: "South",
        waste: :garbage,
        capacity: 900,
        routes: Set.of([key_of("G1"), key_of("G3")]),
      },
      Spare { name: "9", waste: :recycling, capacity: 1, routes: Set() },
    ],
  }
}

expect Report.read("date 2027-01-31", town()).next == january(32)

fn complaint(text: Str) -> Text {
  _ = Report.read(text, town()) catch e { return e.message }
  "none"
}

test "a mistake is named with its line" {
  start = "date 2027-01-04\ntruck a garbage 9 G1\ndone garbage Elm St\nmissed garbage Oak Ave"
  (line, message) = each(
    ("date 2027-01-05", "an earlier line gives this day already"),
    ("next tomorrow", "tomorrow isn't a date like 2027-01-04"),
    ("done route G9", "there's no route G9"),
    ("done Elm St", "expected garbage or recycling, not Elm"),
    ("done recycling Oak Ave", "Oak Ave has no recycling route"),
    ("done garbage Oak Ave", "this street is both done and missed"),
    ("missed garbage Elm St", "this street is both done and missed"),
    ("overlooked garbage Elm", "expected overlooked YYYY-MM-DD WASTE STREET"),
    ("blocked Elm", "there's no street Elm"),
    ("blocked", "expected blocked STREET"),
    ("blocked \u{1b}", "there's a character that can't be printed"),
    ("sheets", "expected sheets new or sheets old"),
    ("sheets both", "expected sheets new or sheets old"),
    ("sheets new 7", "expected sheets new or sheets old"),
    ("truck A garbage 9 G2", "truck A is listed twice"),
    ("truck b garbage -9 G2", "a truck's capacity is a whole number of kg from 1 to 1000000"),
    ("truck b recycling 9 G2", "a recycling truck can't work on route G2"),
    ("truck b garbage 9", "expected truck NAME WASTE KG ROUTE"),
    ("spare A garbage 9", "truck A is listed twice"),
    ("spare b glass 9", "expected garbage or recycling, not glass"),
    ("spare b garbage 0", "a truck's capacity is a whole number of kg from 1 to 1000000"),
    ("spare b garbage G1", "a truck's capacity is a whole number of kg from 1 to 1000000"),
    ("spare b garbage 9 G1 G9", "there's no route G9"),
    ("spare b garbage 9 G1 R1", "a garbage truck can't work on route R1"),
    ("spare b garbage", "expected spare NAME WASTE KG, and then any routes that it's limited to"),
  )
  expect complaint("{start}\n{line}") == "the report, line 5: {message}"
}

test "a mistake spells a street as streets.csv does, or else as it was typed" {
  verb = each("done", "missed", "overlooked 2026-12-30")
  street = each("oak ave", "OAK  AVE")
  expect complaint("{verb} recycling {street}")
    == "the report, line 1: Oak Ave has no recycling route"
  expect complaint("{verb} garbage ASH st") == "the report, line 1: there's no street ASH st"
  expect complaint("blocked ASH st") == "the report, line 1: there's no street ASH st"
}

test "a spare's name can't be used again" {
  again = each("spare NORTH recycling 9", "truck NORTH garbage 9 G1")
  expect complaint("spare North garbage 9\n{again}")
    == "the report, line 2: truck NORTH is listed twice"
}

test "a report says only once which sheets the crews had" {
  expect complaint("date 2027-01-04\nsheets new\nsheets {each("new", "old")}")
    == "the report, line 3: an earlier line says which sheets the crews had"
}

expect complaint("") == "the report needs a line such as: date 2027-01-04"

expect complaint("date 2027-01-04\nnext 2027-01-04")
  == "the report's next day has to come after its date"

test "no line makes the reader panic" (word: Text, rest: Text) {
  _ = complaint(
    "date 2027-01-04\n{each("", "done ", "missed ", "blocked ", "truck ", "spare ")}{word} {rest}"
  )
}

// These are all of Unicode's line breaks but LF.
test "a comment can't swallow what an editor shows as the next line" {
  line_break = each("\r", "\u{b}", "\u{c}", "\u{85}", "\u{2028}", "\u{2029}")
  expect complaint("date 2027-01-04\ndone route G1\n# Ice.{line_break}missed garbage Elm St")
    == "the report, line 3: there's a character that can't be printed"
}

expect complaint("\t#\tIce.\r\r\ndate\t2027-01-04\r") == "none"
