// Runs generated winters through the ledger, beside a model that goes one day at a time. The model
// learns each plan only from the printed papers, as crews and residents do.
import json
import ./calendar { in_words }
import ./crews
import ./helpers { january }
import ./ledger { Choices, Ledger }
import ./notice
import ./tables
import ./problem { Problem }
import ./report { Report }
import ./store
import ./towns { Bin, Edit, Line, Row, Town, bin_count, line_count }

type Hundreds = Int where 1 <= it <= 40
type DaysOff = Int where 0 <= it <= 8
type WaitDays = Int where 0 <= it <= 14
type Lorry { line: Line, capacity: Hundreds, finishes: Bool }
type Answer = new | old

// `also_usual` here and `also_on_time` below mean the same as the cases before them. They make
// those twice as likely to be generated, so that a winter has ordinary days between its troubles.
type Luck = usual | also_usual | missed | blocked | done_anyway

// Its lorry's line only gives its kind. It's limited to any lines of that kind that are `listed`.
type Spare { lorry: Lorry, listed: [Bool; line_count] }

// The day that's reported: the planned one, the first with pickups from then on, or the one after.
type Timing = on_time | also_on_time | after_quiet_days | too_late

// A correction is another try at the latest evening, perhaps with another date.
type Entering = once | twice | as_correction

// `luck` is for each bin on the day, and `done_routes` for each line that had no truck. `fleet` and
// `spares` are for the next working day.
type Turn {
  entering: Entering = :once,
  change: Edit? = none,
  timing: Timing = :on_time,
  overlooked: Bin? = none,
  luck: [Luck; bin_count],
  done_routes: [Bool; line_count] = [false; line_count],
  sheets: Answer? = none,
  days_off: DaysOff,
  fleet: [Lorry?; 3],
  spares: [Spare?; 3] = [none; 3],
  wait_days: WaitDays = 1,
}

// The model keeps every visit, and works out what's owed from those.
type Visit = emptied(Int) | missed

type Curb {
  visits: List<Visit>,
  can_take_back: Bool = true,
  promised_on: Int? = none,  // by the plan
  route: Text? = none,       // its name in the plan
  truck: Int? = none,        // a position in the fleet
}

// A lorry that the plan sends out. `route` is what its line was called in that plan.
type Crew { name: Int, line: Line, route: Text, capacity_kg: Int, finishes: Bool }

fn Lorry.crew(self, name: Int, line: Line, town: Town) -> Crew {
  Crew { name, line, route: town.name_of(line), capacity_kg: @capacity * 100, finishes: @finishes }
}

type Sheet { truck: Int, bins: List<Bin> }

type Model {
  town: Town,
  day: Int = 4,
  reported_on: Int? = none,
  curbs: Map<Bin, Curb> = Map(),
  fleet: List<Crew> = [],
  spares: Map<Int, Lorry> = Map(),  // by name, whether or not they went out
  handed_out: List<Sheet> = [],     // by the latest report and all that it replaced
  blocked: Set<Text> = Set(),
  wait_days: Int = 1,
}

fn Curb.last_pickup(self) -> (Size, Int) {
  for at, visit in reverse @visits {
    if visit is :emptied(day) { return (at, day) }
  }

  panic("a curb begins with a pickup")
}

fn Curb.emptied_on(self) -> Int { @last_pickup().1 }

fn Curb.misses(self) -> Int { @visits.size - 1 - @last_pickup().0 }

fn Model.is_due(self, bin: Bin) -> Bool { @town.is_due(bin, @day) }

fn Model.position_of(self, name: Int) -> Size? { @fleet.find_where(crew => crew.name == name) }

fn Model.kg(self, bin: Bin) -> Int {
  (@town.row(bin).kg_per_week * (@day - @curbs[bin].emptied_on()) + 6) / 7
}

// What the supervisor types, and whether it has to be accepted.
type Told { lines: List<Text> = [], collected: Set<Bin> = Set(), is_valid: Bool = true }

fn Model.has_pickups(self) -> Bool {
  @town.bins().any(bin => @is_due(bin)) or @curbs.any((_, curb) => curb.promised_on == @day)
}

// Lets days go by with no report, which is wrong if any of them had pickups.
fn Model.skip_days(edit self, timing: Timing, edit told: Told) {
  if timing is :on_time | :also_on_time { return }

  planned = @day
  while not @has_pickups() and @day < planned + 14 { @day += 1 }
  if timing == :too_late {
    if @reported_on is not none and @has_pickups() { told.is_valid = false }
    @day += 1
  }

  if @day != planned {
    @fleet = []
    @spares = Map()
  }
}

// A section of an owed street has had that street's visits, but was in no plan. Any other street
// that's new to the record has had its last two regular pickups.
fn Model.add_new_streets(edit self) {
  owed = @curbs.keys().filter(bin => @curbs[bin].misses() > 0)
  for bin in @town.bins() {
    if @curbs.has(bin) { continue }
    if bin.wholes().first_where(whole => owed.has(whole)) is some(whole) {
      @curbs[bin] = Curb {
        visits: @curbs[whole].visits,
        can_take_back: @curbs[whole].can_take_back,
      }

      continue
    }

    last = @town.regular_day(bin, @day, -1)
    @curbs[bin] = Curb { visits: [:emptied(@town.regular_day(bin, last, -1)), :emptied(last)] }
  }
}

fn Model.overlook(edit self, bin: Bin, edit told: Told) {
  if not @town.bins().has(bin) or not @curbs[bin].can_take_back { return }

  edit curb = @curbs[bin]
  (at, day) = curb.last_pickup()
  told.lines.push("overlooked {january(day)} {bin.waste} {bin.street}")
  curb.visits[at] = :missed
  curb.can_take_back = false
}

fn Model.blocked_by(self, turn: Turn) -> Set<Text> {
  Set.of(@town.bins().filter(bin => turn.luck[Int(bin)] == :blocked).map(bin => "{bin.street}"))
}

// The names of the routes that are reported as done, which are never those that had a truck.
fn Model.done_routes(self, turn: Turn) -> List<Text> {
  names = Line.all.filter(line => turn.done_routes[Int(line)]).map(line => @town.name_of(line))
  names.filter(name => not @fleet.any(crew => crew.route == name))
}

// How the day went at one curb.
type Outcome {
  bin: Bin,
  luck: Luck,
  is_listed: Bool,  // in the town's files
  was_owed: Bool,
  is_promised: Bool,
  is_left: Bool,  // it's missed or blocked, whoever came
  truck_finished: Bool,
  is_in_doubt: Bool,
  truck_came: Bool,  // it finished, and surely had the street on its sheet
  route_came: Bool,
  has_moved: Bool,  // the plan had it on a route that isn't done
}

// A plan's crews are dropped if its day is skipped.
fn Model.crew_of(self, curb: Curb) -> Crew? { @fleet.get(try curb.truck) }

fn Model.outcome(self, bin: Bin, turn: Turn) -> Outcome {
  curb = @curbs[bin]
  is_listed = @town.bins().has(bin)
  crew = @crew_of(curb)
  truck_finished = crew?.finishes == true
  is_in_doubt = @handed_out.any(sheet => crew?.name == sheet.truck and not sheet.bins.has(bin))
  done_routes = @done_routes(turn)

  // A street that has left the town's files can't be named in the report.
  luck: Luck = if is_listed { turn.luck[Int(bin)] } else { :usual }
  Outcome {
    bin,
    luck,
    is_listed,
    was_owed: curb.misses() > 0,
    is_promised: curb.promised_on == @day or (is_listed and @is_due(bin)),
    is_left: luck == :missed or @blocked_by(turn).has(bin.street),
    truck_finished,
    is_in_doubt,
    truck_came: truck_finished and (not is_in_doubt or turn.sheets == :new),
    route_came: is_listed
      and done_routes.has(@town.name_of(@town.line_of(bin)))
      and not @blocked.has(bin.street),
    has_moved: curb.route is some(name) and not done_routes.has(name),
  }
}

fn Outcome.is_collected(self) -> Bool {
  @luck == :done_anyway or ((@truck_came or @route_came) and not @is_left)
}

fn Outcome.is_a_miss(self) -> Bool {
  not @is_collected() and (@is_promised or (@luck == :missed and @route_came and not @was_owed))
}

// Whether the report has to be refused for the sake of this curb.
fn Outcome.is_refused(self, sheets: Answer?) -> Bool {
  if not @is_listed and (@was_owed or @is_a_miss()) { return true }
  if @is_left or @luck == :done_anyway { return false }
  if @truck_finished and @is_in_doubt and sheets is none { return true }

  // A route's crew can't be taken to have gone to a street that it has gained since the plan.
  @route_came and @has_moved and not @truck_came
}

// The report's lines about the day's work.
fn Model.work_lines(self, turn: Turn, outcomes: [Outcome]) -> List<Text> {
  var lines = @blocked_by(turn).map(street => "blocked {street}")
  for crew in @fleet {
    if crew.finishes { lines.push("done truck {crew.name}") }
  }

  for name, lorry in @spares {
    if lorry.finishes and @position_of(name) is none { lines.push("done truck {name}") }
  }

  if turn.sheets is some(answer) { lines.push("sheets {answer.name}") }
  for name in @done_routes(turn) { lines.push("done route {name}") }
  for outcome in outcomes {
    named = "{outcome.bin.waste} {outcome.bin.street}"
    was_expected = outcome.is_promised or outcome.route_came or outcome.was_owed
    if outcome.luck == :done_anyway { lines.push("done {named}") }
    if outcome.luck == :missed and was_expected { lines.push("missed {named}") }
  }

  lines
}

fn Model.move_streets_on(edit self, outcomes: [Outcome]) {
  for outcome in outcomes {
    edit curb = @curbs[outcome.bin]
    if outcome.is_a_miss() { curb.visits.push(:missed) }
    if outcome.is_collected() {
      curb.visits.push(:emptied(@day))
      curb.can_take_back = true
    }
  }

  bins = @town.bins()
  @curbs.retain((bin, _) => bins.has(bin))
}

// The trucks go out.
fn Model.work(edit self, turn: Turn, edit told: Told) {
  outcomes = @curbs.keys().map(bin => @outcome(bin, turn))
  told.lines.append(@work_lines(turn, outcomes))
  told.collected.extend(
    outcomes.filter(outcome => outcome.is_collected()).map(outcome => outcome.bin)
  )
  if outcomes.any(outcome => outcome.is_refused(turn.sheets)) { told.is_valid = false }

  @move_streets_on(outcomes)
  @blocked = @blocked_by(turn)
}

// Each regular day before the next working day is a miss.
fn Model.take_days_off(edit self, days_off: DaysOff, edit told: Told) {
  next = @day + days_off + 1
  told.lines.append(["date {january(@day)}", "next {january(next)}"])
  for bin in @town.bins() {
    for day in @day + 1..next {
      if @town.is_due(bin, day) { @curbs[bin].visits.push(:missed) }
    }
  }

  @reported_on = @day
  @day = next
}

// The `truck` lines are typed last, though their trucks come before the spares.
fn Model.line_up_fleet(edit self, turn: Turn, edit told: Told) {
  @wait_days = turn.wait_days
  @fleet = []
  for name, lorry in turn.fleet.filter_map(lorry => lorry) {
    @fleet.push(lorry.crew(name, lorry.line, @town))
  }

  truck_lines =
    @fleet.map(crew => "truck {crew.name} {crew.line.waste} {crew.capacity_kg} {crew.route}")
  @spares = Map()
  for at, spare in turn.spares.filter_map(spare => spare) {
    @add_spare(truck_lines.size + at, spare, edit told)
  }

  told.lines.append(truck_lines)
}

// Lives through the day and the days off after it.
fn Model.live(edit self, turn: Turn) -> Told {
  var told = Told {}
  if turn.change is some(change) { @town.apply(change) }
  @skip_days(turn.timing, edit told)
  @add_new_streets()
  if turn.overlooked is some(bin) { @overlook(bin, edit told) }
  @work(turn, edit told)
  @take_days_off(turn.days_off, edit told)
  @line_up_fleet(turn, edit told)
  told
}

fn Model.can_wait(self, bin: Bin) -> Bool {
  if @town.has_priority(bin) { return false }
  @curbs[bin].misses() == 1 and @town.regular_day(bin, @day) <= @day + @wait_days
}

fn Model.is_needed(self, bin: Bin) -> Bool {
  @is_due(bin) or (@curbs[bin].misses() > 0 and not @can_wait(bin))
}

// Each bin's truck, as README.md's "How it plans" has it.
fn Model.loading(self) -> Map<Bin, Int> {
  var loading = Map<Bin, Int>(), room: List<Int> = @fleet.map(crew => crew.capacity_kg)
  by_wait = @town.bins().sorted_by(bin => @curbs[bin].emptied_on())
  marked = by_wait.filter(bin => @town.has_priority(bin))
  ordinary = by_wait.filter(bin => not @town.has_priority(bin))
  groups = [
    (marked + ordinary).filter(bin => @curbs[bin].misses() >= 2),
    marked.filter(bin => @curbs[bin].misses() < 2),
    ordinary.filter(bin => @curbs[bin].misses() < 2),
  ]
  queue = groups.flat_map(group => group.sorted_by(bin => -@curbs[bin].misses()))
  for is_regular_round in [true, false] {
    for bin in queue {
      for at in 0..@fleet.size {
        is_its_turn = if is_regular_round { @is_regular(bin, at) } else { @is_needed(bin) }
        if is_its_turn and not loading.has(bin) and @can_reach(bin, at) and @kg(bin) <= room[at] {
          loading[bin] = at
          room[at] -= @kg(bin)
        }
      }
    }
  }

  loading
}

fn Model.is_better_than(self, other: Model) -> Bool {
  ours = @loading().keys()
  theirs = other.loading().keys()
  for misses in @curbs.map((_, curb) => curb.misses()).sorted().reversed() {
    lead = ours.count(bin => @curbs[bin].misses() == misses)
      - theirs.count(bin => @curbs[bin].misses() == misses)
    if lead != 0 { return lead > 0 }
  }

  ours.sum(bin => @kg(bin)) > theirs.sum(bin => @kg(bin))
}

fn Model.own_streets_on_last_truck(self) -> Int {
  last = @fleet.size - 1
  @loading().count((bin, at) => at == last and @town.line_of(bin) == @fleet[last].line)
}

fn Model.add_spare(edit self, name: Int, spare: Spare, edit told: Told) {
  lorry = spare.lorry
  of_its_kind = Line.all.filter(line => line.waste == lorry.line.waste)
  listed = of_its_kind.filter(line => spare.listed[Int(line)])
  routes = listed.reversed().map(line => @town.name_of(line)).join(" ")
  told.lines.push("spare {name} {lorry.line.waste} {lorry.capacity * 100} {routes}")
  @spares[name] = lorry

  allowed = if listed.is_empty() { of_its_kind } else { listed }
  trials = allowed.map(line => Model { ..self, fleet: @fleet + [lorry.crew(name, line, @town)] })
  best = trials.filter(
    trial => trial.is_better_than(self) and not trials.any(other => other.is_better_than(trial))
  )
  chosen = best.sorted_by(trial => -trial.own_streets_on_last_truck()).first() else return
  @fleet = chosen.fleet
}

// A street's row in the indented list under a title.
fn row_under(paper: Str, title: Str, street: Str) -> Text? {
  var is_under_title = false
  for line in paper.lines() {
    if not line.starts_with("  ") { is_under_title = line.starts_with(title) }
    if is_under_title and "{line}  ".starts_with("  {street}  ") { return line }
  }

  none
}

fn lists(paper: Str, title: Str, street: Str) -> Bool {
  row_under(paper, title, street) is not none
}

fn Model.is_regular(self, bin: Bin, at: Int) -> Bool {
  @is_due(bin) and @fleet[at].line == @town.line_of(bin)
}

fn Model.read_sheets(edit self, paper: Str) {
  sheets = paper.split_text("\n\n").list()
  for bin in @town.bins() {
    var takers = List<Int>()
    for at, crew in @fleet {
      is_on_route = @is_regular(bin, at) and not lists(sheets[at], "Leave out:", bin.street)
      is_added = crew.line.waste == bin.waste and lists(sheets[at], "Add:", bin.street)
      if is_on_route or is_added { takers.push(at) }
    }

    expect takers.size <= 1
    @curbs[bin].route = @town.name_of(@town.line_of(bin))
    @curbs[bin].truck = takers.first()
    @curbs[bin].promised_on = if @is_due(bin) or not takers.is_empty() {
      @day
    } else {
      @town.regular_day(bin, @day)
    }
  }

  for name, _ in @spares {
    if @position_of(name) is none { @handed_out.push(Sheet { truck: name, bins: [] }) }
  }

  expect paper.count("TRUCK ") == @fleet.size
  for at, crew in @fleet {
    @handed_out.push(Sheet {
      truck: crew.name,
      bins: @town.bins().filter(bin => @curbs[bin].truck == at),
    })

    expect sheets[at].starts_with(
      "TRUCK {crew.name}, {crew.line.waste}, route {crew.route}, {in_words(january(@day))}\n"
        + "Planned load: {@load(at, _ => true).with_commas()} of {crew.capacity_kg.with_commas()} kg\n"
    )
  }
}

fn Model.can_reach(self, bin: Bin, at: Int) -> Bool {
  @town.are_near(@town.line_of(bin), @fleet[at].line) and not @blocked.has(bin.street)
}

fn Model.load(self, at: Int, counts: fn(Bin) -> Bool) -> Int {
  @town.bins().sum(bin => if @curbs[bin].truck == at and counts(bin) { @kg(bin) } else { 0 })
}

// A mark counts for more than misses only if neither street was missed twice.
fn Model.is_as_urgent(self, bin: Bin, other: Bin) -> Bool {
  (ours, theirs) = (@curbs[bin].misses(), @curbs[other].misses())
  if max(ours, theirs) < 2 and @town.has_priority(bin) != @town.has_priority(other) {
    return @town.has_priority(bin)
  }

  ours >= theirs
}

fn Model.check_trucks(self) {
  loading = @loading()
  expect @curbs.all((bin, curb) => curb.truck == loading.get(bin))
  for at, crew in @fleet {
    expect @load(at, _ => true) <= crew.capacity_kg
    for bin, curb in @curbs {
      is_needed = @is_needed(bin)
      if curb.truck == at { expect is_needed and @can_reach(bin, at) }
      if curb.truck is none and is_needed and @can_reach(bin, at) {
        ahead = @load(at, other => {
          is_as_urgent = @is_as_urgent(other, bin)
          if @is_regular(bin, at) {
            @is_regular(other, at) and is_as_urgent
          } else {
            @is_regular(other, at) or is_as_urgent
          }
        })

        expect ahead + @kg(bin) > crew.capacity_kg
      }
    }
  }
}

fn Model.check_notice(self, paper: Str) {
  for bin, curb in @curbs {
    part = paper.split_text("\n\n").first_where(text => text.starts_with(bin.waste.upper_ascii()))
      else panic("each kind of waste has a part")
    keep_in = ["Keep", "We're running late", "We can't"].filter_map(
      title => row_under(part, title, bin.street)
    )
    as_usual = @is_due(bin) and part.contains("as usual") and keep_in.is_empty()
    expect (as_usual or lists(part, "We're catching up", bin.street)) == (curb.truck is not none)

    is_held = curb.truck is none and (curb.misses() > 0 or @is_due(bin))
    expect keep_in.size == if is_held { 1 } else { 0 }
    expect lists(part, "Keep", bin.street)
      == (is_held and not @is_needed(bin) and not @blocked.has(bin.street))
    expect lists(part, "We can't", bin.street) == (is_held and @blocked.has(bin.street))
    expect keep_in.all(row => row.ends_with(" {in_words(january(@town.regular_day(bin, @day)))}"))
  }
}

// The supervisor sees every street that's owed.
fn Model.check_status(self, paper: Str) {
  rows = paper.lines().map(line => line.words().list().join(" "))
  for bin, curb in @curbs {
    if curb.misses() == 0 { continue }

    route = @town.name_of(@town.line_of(bin))
    start = "{bin.street} {bin.waste} {route} {january(curb.emptied_on())}"
    expect rows.any(row => row.starts_with("{start} {curb.misses()} {@kg(bin).with_commas()} "))
  }
}

// A table's row for a street ends with the mark exactly if that street has priority.
fn Model.check_marks(self, paper: Str) {
  rows = paper.lines().map(line => line.words().list().join(" "))
  for bin in @town.bins() {
    row = rows.first_where(line => line.starts_with("{bin.street} {bin.waste} ")) else continue
    expect row.ends_with(" (priority)") == @town.has_priority(bin)
    expect not (@town.has_priority(bin) and row.contains("can wait"))
  }
}

fn Model.check_spares(self, paper: Str) {
  expected = @spares.map((name, _) => {
    at = @position_of(name) else return "Spare truck {name} stays in."
    pickups = @curbs.count((_, curb) => curb.truck == at).with_noun("pickup")
    kg = @load(at, _ => true).with_commas()
    "Spare truck {name} goes to route {@fleet[at].route}: {pickups}, {kg} kg."
  })

  expect paper.split_text("\n\n").list()[0].lines()[2..].join("\n") == expected.join("\n")
}

fn Model.check(edit self, recorded: Ledger) {
  plan = recorded.latest.plan
  expect plan.entries.map(entry => (entry.collected_on, Int(entry.kg), Int(entry.misses)))
    == @town.bins().map(bin => (january(@curbs[bin].emptied_on()), @kg(bin), @curbs[bin].misses()))

  @read_sheets(crews.supplements(plan))
  @check_trucks()
  @check_notice(notice.for_residents(plan))
  @check_status(tables.status(plan))
  @check_spares(tables.status(plan))
  @check_marks(tables.status(plan))
  @check_marks(tables.all_streets(plan))
  expect not (crews.supplements(plan) + notice.for_residents(plan)).contains("priority")
}

// Wherever a refusal names a street, it's spelled as in the town's files.
fn check_spelling(refusal: Str) {
  for bin in Bin.all {
    expect refusal.count(bin.street) == refusal.lower_ascii().count(bin.street.lower_ascii())
  }
}

// Returns none if the report is refused.
fn enter(kept: Ledger?, town: Town, told: Told, choices: Choices) -> Ledger? {
  city = town.city()
  report = Report.read(told.lines.join("\n"), city)
  recorded = ledger.record(kept, city, report, choices) catch Problem(problem) {
    check_spelling(problem.message)
    return none
  }

  store.decode(json.encode(recorded))
}

// Whether putting `corrected` in this model's place would lose a miss that it has no say over.
fn Model.is_forgotten_by(self, corrected: Model, told: Told) -> Bool {
  is_later = (corrected.reported_on else 0) > (@reported_on else 0)
  @curbs.any((bin, was) => {
    if was.misses() == 0 { return false }
    now = corrected.curbs.get(bin) else return true
    if told.collected.has(bin) { return false }

    has_moved = was.route != corrected.town.name_of(corrected.town.line_of(bin))
    (is_later or has_moved) and (now.misses() < was.misses() or now.emptied_on() > was.emptied_on())
  })
}

// A turn that's refused is undone, along with its change to the town.
fn run_winter(town: Town, turns: [Turn]) -> Model {
  var before = Model { town }, model = Model { town }, kept: Ledger? = none
  for turn in turns {
    replace = turn.entering == :as_correction
    var after = if replace { Model { ..before, town: model.town } } else { copy model }
    told = after.live(turn)
    choices = Choices { replace, wait_days: turn.wait_days }
    entered = enter(kept, after.town, told, choices)
    expect (entered is not none)
      == (told.is_valid and not (replace and model.is_forgotten_by(after, told)))

    recorded = entered else continue
    after.handed_out = if replace { model.handed_out } else { [] }
    after.check(recorded)
    if turn.entering != :once {
      expect enter(recorded, after.town, told, choices) == recorded
      expect enter(recorded, after.town, told, Choices { ..choices, replace: not replace })
        == recorded
    }

    if not replace { before = model }
    model = after
    kept = recorded
  }

  model
}

test "the papers keep every rule through any winter" (turns: List<Turn>) {
  _ = run_winter(Town.sample(), turns)
}

test "the papers keep every rule in any town" (town: Town, turns: List<Turn>) {
  _ = run_winter(town, turns)
}

// Few generated winters have marked and ordinary streets competing for the last of the room.
test "whichever streets are marked, they share a truck that's short of room by the rules" {
  marks = each(0..16)
  var town = Town.sample()
  for at in 0..4 {
    town.rows[at] = Row { ..town.row(Bin.all[at]), priority: (marks >> at) % 2 == 1 }
  }

  // The day that's planned is G2's regular day, or the one after, in this week or the next.
  lorry = Lorry { line: each(:g1, :g2), capacity: each(8, 23), finishes: true }
  spare = Spare { lorry: Lorry { ..lorry, capacity: 12 }, listed: [false; line_count] }
  snow = Turn {
    luck: [:usual; bin_count],
    days_off: each(0, 1, 7, 8),
    fleet: [lorry, none, none],
    spares: [each(none, spare), none, none],
    wait_days: each(1, 14),
  }

  _ = run_winter(town, [snow])
}

// Few generated winters add a section while its street is owed.
test "whatever else happens, a street's sections are owed what it was" (
  turns: [Turn; 3],
  rows: [Row; 3],
  is_reversed: Bool,
) {
  var sections: List<Bin> = [:elm_north, :elm_end, :north_bottles]
  if is_reversed { sections.reverse() }

  var winter: List<Turn> = [Turn { luck: [:usual; bin_count], days_off: 0, fleet: turns[0].fleet }]
  for at, turn in turns {
    winter.push(Turn { ..turn, change: :street(sections[at], rows[at]) })
  }

  _ = run_winter(Town.sample(), winter)
}

test "the town catches up after a week of snow" {
  var turns: List<Turn> = [Turn { luck: [:blocked; bin_count], days_off: 6, fleet: [none; 3] }]
  for day in 12..26 {
    line: Line = if day % 7 == 4 { :g1 } else if day % 7 == 6 { :g3 } else { :g2 }
    fleet: [Lorry?; 3] = [
      Lorry { line, capacity: 25, finishes: true },
      Lorry { line: :r1, capacity: 9, finishes: true },
      none,
    ]
    turns.push(Turn { luck: [:usual; bin_count], days_off: 0, fleet })
  }

  expect run_winter(Town.sample(), turns[..1]).curbs.all((_, curb) => curb.misses() == 1)
  expect run_winter(Town.sample(), turns).curbs.all((_, curb) => curb.misses() == 0)
}
