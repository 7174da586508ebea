import time { Date }
import unicode
import ./accounts { Day, close_day }
import ./city { City, Pickup, key_of }
import ./plan { Plan }
import ./report { Report }

// A day of January 2027, in which the 4th, 11th, 18th and 25th are Mondays. Later days run on into
// February.
pub fn january(day: Int) -> Date {
  Date { year: 2027, month: 1, day: 1 }.plus_days(day - 1) else panic("that's a date")
}

// G1 is near G2, and G2 is near G3. Recycling runs on 4 and 18 January.
pub const routes_csv: Str = """
  route,waste,days,near,alternate_week
  G1,garbage,Mon,G2,
  G2,garbage,Tue,G3,
  G3,garbage,Wed,,
  R1,recycling,Mon,,2027-01-04
  """

pub const streets_csv: Str = """
  street,route,kg_per_week
  Elm St,G1,700
  Hill Rd,G1,350
  Oak Ave,G2,700
  Pine St,G2,700
  Quay St,G3,700
  Elm St,R1,140
  """

// The text of routes.csv with these rows.
pub fn routes_file(rows: Str) -> Text { "route,waste,days,near,alternate_week\n{rows}" }

// The text of streets.csv with these rows. It has a `priority` column if they have a fourth cell.
pub fn streets_file(rows: Str) -> Text {
  has_marks = rows.lines().any(row => row.count(",") == 3)
  "street,route,kg_per_week{if has_marks { ",priority" } else { "" }}\n{rows}"
}

pub fn town() -> City { City.read(routes_csv, streets_csv) }

pub fn garbage(street: Str) -> Pickup { Pickup { street: key_of(street), waste: :garbage } }

pub fn recycling(street: Str) -> Pickup { Pickup { street: key_of(street), waste: :recycling } }

// Nothing was collected from Monday the 4th until the day that's planned.
pub fn plan_for(day: Int, lines: Str, wait_days: Size = 1) -> Plan {
  report = Report.read("date 2027-01-04\nnext {january(day)}\n{lines}", town())
  snow = Day { date: report.date, next: report.next, promised: Set(), collected: Set() }
  Plan(town(), close_day(Map(), town().stops, snow), report, wait_days)
}

// Every character that has one of Unicode's properties.
pub fn chars_with(property: Str) -> List<Char> {
  ranges = unicode.property_ranges(property) else panic("Unicode has this property")
  var chars = List<Char>()
  for range in ranges.chunks(2) {
    for code in range[0]..=range[1] {
      chars.push(Char.of(u32(code)) else panic("it's a character"))
    }
  }

  chars
}

pub fn invisible_chars() -> List<Char> { chars_with("Default_Ignorable_Code_Point") }

// The name with `extra` at each place in turn, including both ends.
pub fn spellings(name: Str, extra: Char) -> List<Text> {
  List.filled_by(name.size + 1, at => "{name[..at]}{extra}{name[at..]}")
}
