// Runs generated winters through the ledger, beside a model that goes one day at a time. The model
// learns each plan only from the printed papers, as crews and residents do.
import ./calendar { in_words }
import ./crews
import ./helpers { january }
import ./ledger { Choices, Ledger }
import ./notice
import ./papers
import ./report { Report }
import ./towns { Bin, Line, Town }

type Hundreds = Int where 1 <= it <= 40
type DaysOff = Int where 0 <= it <= 8
type WaitDays = Int where 0 <= it <= 14
type Luck = usual | also_usual | missed | blocked | done_anyway
type Lorry { line: Line, capacity: Hundreds, finishes: Bool }

// `luck` is for each bin on the day, and `done_routes` for each line that had no truck. `fleet` is
// for the next working day.
type Turn {
  luck: [Luck; 8],
  done_routes: [Bool; 5] = [false; 5],
  days_off: DaysOff,
  fleet: [Lorry?; 3],
  wait_days: WaitDays = 1,
}

// The model keeps every visit, and works out what's owed from those.
type Visit = emptied(Int) | missed
type Curb { visits: List<Visit>, truck: Int? = none }

type Model {
  town: Town,
  day: Int = 4,
  curbs: Map<Bin, Curb> = Map(),
  fleet: List<Lorry> = [],
  blocked: Set<Text> = Set(),
  wait_days: Int = 1,
}

fn Curb.last_pickup(self) -> (Size, Int) {
  for at, visit in reverse @visits {
    if visit is :emptied(day) { return (at, day) }
  }

  panic("a curb begins with a pickup")
}

fn Curb.emptied_on(self) -> Int { @last_pickup().1 }

fn Curb.misses(self) -> Int { @visits.size - 1 - @last_pickup().0 }

fn Model.is_due(self, bin: Bin) -> Bool { @town.is_due(bin, @day) }

fn Model.kg(self, bin: Bin) -> Int {
  (@town.row(bin).kg_per_week * (@day - @curbs[bin].emptied_on()) + 6) / 7
}

// Lives through the day and the days off after it, and returns the evening's report.
fn Model.live(edit self, turn: Turn) -> Text {
  var lines: List<Text> = ["date {january(@day)}", "next {january(@day + turn.days_off + 1)}"]
  was_blocked = copy @blocked
  @blocked =
    Set.of(@town.bins().filter(bin => turn.luck[Int(bin)] == :blocked).map(bin => "{bin.street}"))
  for street in @blocked { lines.push("blocked {street}") }
  for at, lorry in @fleet {
    if lorry.finishes { lines.push("done truck {at}") }
  }

  done_routes = Line.all.filter(
    line => turn.done_routes[Int(line)] and not @fleet.any(lorry => lorry.line == line)
  )
  for line in done_routes { lines.push("done route {line.name}") }

  for bin in @town.bins() {
    luck = turn.luck[Int(bin)]
    is_due = @is_due(bin)
    edit curb =
      @curbs.get_or_insert(bin, Curb { visits: [:emptied(@town.regular_day(bin, @day, -1))] })
    is_promised = is_due or curb.truck is not none
    truck_came = curb.truck is some(at) and @fleet[at].finishes
    route_came = done_routes.has(@town.line_of(bin)) and not was_blocked.has(bin.street)
    if luck == :done_anyway { lines.push("done {bin.waste} {bin.street}") }
    if luck == :missed and (is_promised or route_came or curb.misses() > 0) {
      lines.push("missed {bin.waste} {bin.street}")
    }

    if luck == :done_anyway
        or ((truck_came or route_came) and luck != :missed and not @blocked.has(bin.street)) {
      curb.visits.push(:emptied(@day))
    } else if is_promised {
      curb.visits.push(:missed)
    }

    for day in @day + 1..=@day + turn.days_off {
      if @town.is_due(bin, day) { curb.visits.push(:missed) }
    }
  }

  @day += turn.days_off + 1
  @wait_days = turn.wait_days
  @fleet = turn.fleet.filter_map(lorry => lorry)
  for at, lorry in @fleet {
    lines.push("truck {at} {lorry.line.waste} {lorry.capacity * 100} {lorry.line.name}")
  }

  lines.join("\n")
}

// A street's row in the indented list under a title.
fn row_under(paper: Str, title: Str, street: Str) -> Text? {
  var is_under_title = false
  for line in paper.lines() {
    if not line.starts_with("  ") { is_under_title = line.starts_with(title) }
    if is_under_title and line.starts_with("  {street}") { return line }
  }

  none
}

fn lists(paper: Str, title: Str, street: Str) -> Bool {
  row_under(paper, title, street) is not none
}

fn Model.is_regular(self, bin: Bin, at: Int) -> Bool {
  @is_due(bin) and @fleet[at].line == @town.line_of(bin)
}

fn Model.read_sheets(edit self, paper: Str) {
  sheets = paper.split_text("\n\n").list()
  for bin in @town.bins() {
    var takers = List<Int>()
    for at, lorry in @fleet {
      is_on_route = @is_regular(bin, at) and not lists(sheets[at], "Leave out:", bin.street)
      is_added = lorry.line.waste == bin.waste and lists(sheets[at], "Add:", bin.street)
      if is_on_route or is_added { takers.push(at) }
    }

    expect takers.size <= 1
    @curbs[bin].truck = takers.first()
  }

  for at, lorry in @fleet {
    expect sheets[at].starts_with(
      "TRUCK {at}, {lorry.line.waste}, route {lorry.line.name}, {in_words(january(@day))}\n"
        + "Planned load: {@load(at, _ => true).with_commas()} of {(lorry.capacity * 100).with_commas()} kg\n"
    )
  }
}

fn Model.can_reach(self, bin: Bin, at: Int) -> Bool {
  @town.are_near(@town.line_of(bin), @fleet[at].line) and not @blocked.has(bin.street)
}

fn Model.load(self, at: Int, counts: fn(Bin) -> Bool) -> Int {
  @town.bins().sum(bin => if @curbs[bin].truck == at and counts(bin) { @kg(bin) } else { 0 })
}

fn Model.check_trucks(self) {
  for at, lorry in @fleet {
    expect @load(at, _ => true) <= lorry.capacity * 100
    for bin, curb in @curbs {
      can_wait = curb.misses() == 1 and @town.regular_day(bin, @day) <= @day + @wait_days
      is_needed = @is_due(bin) or (curb.misses() > 0 and not can_wait)
      if curb.truck == at { expect is_needed and @can_reach(bin, at) }
      if curb.truck is none and is_needed and @can_reach(bin, at) {
        ahead = @load(at, other => {
          is_as_urgent = @curbs[other].misses() >= curb.misses()
          if @is_regular(bin, at) {
            @is_regular(other, at) and is_as_urgent
          } else {
            @is_regular(other, at) or is_as_urgent
          }
        })

        expect ahead + @kg(bin) > lorry.capacity * 100
      }
    }
  }
}

fn Model.check_notice(self, paper: Str) {
  for bin, curb in @curbs {
    part = paper.split_text("\n\n").first_where(text => text.starts_with(bin.waste.upper_ascii()))
      else panic("each kind of waste has a part")
    keep_in = ["Keep", "We're running late", "We can't"].filter_map(
      title => row_under(part, title, bin.street)
    )
    as_usual = @is_due(bin) and part.contains("as usual") and keep_in.is_empty()
    expect (as_usual or lists(part, "We're catching up", bin.street)) == (curb.truck is not none)

    is_held = curb.truck is none and (curb.misses() > 0 or @is_due(bin))
    expect keep_in.size == if is_held { 1 } else { 0 }
    expect lists(part, "We can't", bin.street) == (is_held and @blocked.has(bin.street))
    expect keep_in.all(row => row.ends_with(" {in_words(january(@town.regular_day(bin, @day)))}"))
  }
}

// The supervisor sees every street that's owed.
fn Model.check_status(self, paper: Str) {
  rows = paper.lines().map(line => line.words().list().join(" "))
  for bin, curb in @curbs {
    if curb.misses() == 0 { continue }

    start = "{bin.street} {bin.waste} {@town.line_of(bin).name} {january(curb.emptied_on())}"
    expect rows.any(row => row.starts_with("{start} {curb.misses()} {@kg(bin).with_commas()} "))
  }
}

fn Model.check(edit self, recorded: Ledger) {
  plan = recorded.latest.plan
  expect plan.entries.map(entry => (entry.collected_on, Int(entry.kg), Int(entry.misses)))
    == @town.bins().map(bin => (january(@curbs[bin].emptied_on()), @kg(bin), @curbs[bin].misses()))

  @read_sheets(crews.supplements(plan))
  @check_trucks()
  @check_notice(notice.for_residents(plan))
  @check_status(papers.status(plan))
}

fn run_winter(town: Town, turns: [Turn]) -> Model {
  city = town.city()
  var model = Model { town }, kept: Ledger? = none
  for turn in turns {
    report = Report.read(model.live(turn), city)
    recorded = ledger.record(kept, city, report, Choices { wait_days: turn.wait_days })
    model.check(recorded)
    kept = recorded
  }

  model
}

test "the papers keep every rule through any winter" (turns: List<Turn>) {
  _ = run_winter(Town.sample(), turns)
}

test "and they do in any town" (town: Town, turns: List<Turn>) { _ = run_winter(town, turns) }

test "the town catches up after a week of snow" {
  var turns: List<Turn> = [Turn { luck: [:blocked; 8], days_off: 6, fleet: [none; 3] }]
  for day in 12..26 {
    line: Line = if day % 7 == 4 { :g1 } else if day % 7 == 6 { :g3 } else { :g2 }
    fleet: [Lorry?; 3] = [
      Lorry { line, capacity: 25, finishes: true },
      Lorry { line: :r1, capacity: 9, finishes: true },
      none,
    ]
    turns.push(Turn { luck: [:usual; 8], days_off: 0, fleet })
  }

  expect run_winter(Town.sample(), turns[..1]).curbs.all((_, curb) => curb.misses() == 1)
  expect run_winter(Town.sample(), turns).curbs.all((_, curb) => curb.misses() == 0)
}
