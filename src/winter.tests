// Runs generated winters through the ledger, beside a model that goes one day at a time. The model
// learns each plan only from the printed papers, as crews and residents do.
import ./crews
import ./helpers { january, town }
import ./ledger { Choices, Ledger }
import ./notice
import ./report { Report }

// The helpers' town, written out again. `first` is a regular day in January.
table Line | waste: Str  | first: Int | period: Int | near: Str {
  g1       | "garbage"   | 4          | 7           | "g1 g2"
  g2       | "garbage"   | 5          | 7           | "g1 g2 g3"
  g3       | "garbage"   | 6          | 7           | "g2 g3"
  r1       | "recycling" | 4          | 14          | "r1"
}

table Bin     | street: Str | line: Line | kg_per_day: Int {
  elm         | "Elm St"    | :g1        | 100
  hill        | "Hill Rd"   | :g1        | 50
  oak         | "Oak Ave"   | :g2        | 100
  pine        | "Pine St"   | :g2        | 100
  quay        | "Quay St"   | :g3        | 100
  elm_bottles | "Elm St"    | :r1        | 20
}

type Hundreds = Int where 1 <= it <= 40
type DaysOff = Int where 0 <= it <= 8
type Luck = usual | also_usual | missed | blocked | done_anyway
type Lorry { line: Line, capacity: Hundreds, finishes: Bool }

// `luck` is for each bin on the day, and `fleet` is for the next working day.
type Turn { luck: [Luck; 6], days_off: DaysOff, fleet: [Lorry?; 3] }

type Curb { kg: Int, misses: Int = 0, truck: Int? = none }
type Model { day: Int, curbs: Map<Bin, Curb>, fleet: List<Lorry> = [], blocked: Set<Text> = Set() }

fn Bin.is_due(self, day: Int) -> Bool { (day - @line.first) % @line.period == 0 }

fn Model.new() -> Model {
  waiting = Bin.all.map(
    bin => (bin, Curb { kg: bin.kg_per_day * (bin.line.period - (bin.line.first - 4)) })
  )
  Model { day: 4, curbs: Map.of_pairs(waiting) }
}

// Lives through the day and the days off after it, and returns the evening's report.
fn Model.live(edit self, turn: Turn) -> Text {
  var lines: List<Text> = ["date {january(@day)}", "next {january(@day + turn.days_off + 1)}"]
  @blocked =
    Set.of(Bin.all.filter(bin => turn.luck[Int(bin)] == :blocked).map(bin => "{bin.street}"))
  for street in @blocked { lines.push("blocked {street}") }
  for at, lorry in @fleet {
    if lorry.finishes { lines.push("done truck {at}") }
  }

  for bin in Bin.all {
    luck = turn.luck[Int(bin)]
    edit curb = @curbs[bin]
    is_promised = bin.is_due(@day) or curb.truck is not none
    if luck == :done_anyway { lines.push("done {bin.line.waste} {bin.street}") }
    if luck == :missed and is_promised { lines.push("missed {bin.line.waste} {bin.street}") }

    truck_came = curb.truck is some(at) and @fleet[at].finishes
    if luck == :done_anyway or (truck_came and luck != :missed and not @blocked.has(bin.street)) {
      curb = Curb { kg: 0 }
    } else if is_promised {
      curb.misses += 1
    }

    curb.kg += bin.kg_per_day
    for day in @day + 1..=@day + turn.days_off {
      curb.kg += bin.kg_per_day
      if bin.is_due(day) { curb.misses += 1 }
    }
  }

  @day += turn.days_off + 1
  @fleet = turn.fleet.filter_map(lorry => lorry)
  for at, lorry in @fleet {
    lines.push("truck {at} {lorry.line.waste} {lorry.capacity * 100} {lorry.line.name}")
  }

  lines.join("\n")
}

// Whether a street is in the indented list under a title.
fn lists(paper: Str, title: Str, street: Str) -> Bool {
  var is_under_title = false
  for line in paper.lines() {
    if not line.starts_with("  ") { is_under_title = line.starts_with(title) }
    if is_under_title and line.starts_with("  {street}") { return true }
  }

  false
}

fn Model.is_regular(self, bin: Bin, at: Int) -> Bool {
  bin.is_due(@day) and @fleet[at].line == bin.line
}

fn Model.read_sheets(edit self, paper: Str) {
  sheets = paper.split_text("\n\n").list()
  for bin in Bin.all {
    var takers = List<Int>()
    for at, lorry in @fleet {
      is_on_route = @is_regular(bin, at) and not lists(sheets[at], "Leave out:", bin.street)
      is_added = lorry.line.waste == bin.line.waste and lists(sheets[at], "Add:", bin.street)
      if is_on_route or is_added { takers.push(at) }
    }

    expect takers.size <= 1
    @curbs[bin].truck = takers.first()
  }
}

fn Model.can_reach(self, bin: Bin, at: Int) -> Bool {
  bin.line.near.contains(@fleet[at].line.name) and not @blocked.has(bin.street)
}

fn Model.load(self, at: Int, counts: fn(Bin) -> Bool) -> Int {
  Bin.all.sum(bin => if @curbs[bin].truck == at and counts(bin) { @curbs[bin].kg } else { 0 })
}

fn Model.check_trucks(self) {
  for at, lorry in @fleet {
    expect @load(at, _ => true) <= lorry.capacity * 100
    for bin, curb in @curbs {
      is_needed =
        bin.is_due(@day) or (curb.misses > 0 and not (curb.misses == 1 and bin.is_due(@day + 1)))
      if curb.truck == at { expect is_needed and @can_reach(bin, at) }
      if curb.truck is none and is_needed and @can_reach(bin, at) {
        ahead = @load(at, other => @is_regular(other, at) or @curbs[other].misses >= curb.misses)
        expect ahead + curb.kg > lorry.capacity * 100
      }
    }
  }
}

fn Model.check_notice(self, paper: Str) {
  for bin, curb in @curbs {
    part = paper.split_text("\n\n")
        .first_where(text => text.starts_with(bin.line.waste.upper_ascii()))
      else panic("each kind of waste has a part")
    keeps_in =
      ["Keep", "We're running late", "We can't"].any(title => lists(part, title, bin.street))
    as_usual = bin.is_due(@day) and part.contains("as usual") and not keeps_in
    expect (as_usual or lists(part, "We're catching up", bin.street)) == (curb.truck is not none)
    expect keeps_in == (curb.truck is none and (curb.misses > 0 or bin.is_due(@day)))
  }
}

fn run_winter(turns: [Turn]) -> Model {
  city = town()
  var model = Model(), kept: Ledger? = none
  for turn in turns {
    recorded = ledger.record(kept, city, Report.read(model.live(turn), city), Choices {})
    plan = recorded.latest.plan
    expect plan.entries.map(entry => (Int(entry.kg), Int(entry.misses)))
      == model.curbs.map((_, curb) => (curb.kg, curb.misses))

    model.read_sheets(crews.supplements(plan))
    model.check_trucks()
    model.check_notice(notice.for_residents(plan))
    kept = recorded
  }

  model
}

test "the papers keep every rule through any winter" (turns: List<Turn>) { _ = run_winter(turns) }

test "the town catches up after a week of snow" {
  var turns: List<Turn> = [Turn { luck: [:blocked; 6], days_off: 6, fleet: [none; 3] }]
  for day in 12..26 {
    line: Line = if day % 7 == 4 { :g1 } else if day % 7 == 6 { :g3 } else { :g2 }
    fleet: [Lorry?; 3] = [
      Lorry { line, capacity: 25, finishes: true },
      Lorry { line: :r1, capacity: 9, finishes: true },
      none,
    ]
    turns.push(Turn { luck: [:usual; 6], days_off: 0, fleet })
  }

  expect run_winter(turns[..1]).curbs.all((_, curb) => curb.misses == 1)
  expect run_winter(turns).curbs.all((_, curb) => curb.misses == 0)
}
