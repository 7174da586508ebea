// The supplement that each crew takes along with its usual route.
import ./calendar { in_words }
import ./layout
import ./plan { Crew, Entry, Plan }

pub fn supplements(plan: Plan) -> Text {
  if plan.crews.is_empty() { return "No trucks go out on {in_words(plan.day)}.\n" }

  var sheets = List<Text>()
  for at, crew in plan.crews { sheets.push(supplement(plan, at, crew)) }
  sheets.join("\n")
}

fn supplement(plan: Plan, at: Size, crew: Crew) -> Text {
  regular = plan.entries.filter(entry => entry.decision == :regular(at))
  added = plan.entries.filter(entry => entry.decision == :added(at))
  left =
    plan.entries.filter(entry => entry.is_due and entry.route == crew.route and entry.truck() != at)
  load = weight(regular) + weight(added)

  var sheet = "TRUCK {crew.truck}, {crew.waste.name}, route {crew.route}, {in_words(plan.day)}\n"
  sheet += "Planned load: {load.with_commas()} of {Int(crew.capacity).with_commas()} kg\n"
  sheet += if regular.is_empty() {
    "Regular route: nothing to collect\n"
  } else {
    "Regular route: {regular.size.with_noun("street")}, {weight(regular).with_commas()} kg\n"
  }

  sheet += street_list(
    "Expect extra on:",
    regular.filter(entry => entry.misses > 0).map(entry => row(entry)),
  )
  sheet += street_list("Leave out:", left.map(entry => [entry.street, why_left(entry, plan)]))
  sheet += street_list("Add:", added.map(entry => row(entry)))
  sheet
}

fn weight(entries: [Entry]) -> Int { entries.sum(entry => entry.kg) }

fn row(entry: Entry) -> List<Text> {
  history = match entry.misses {
    0 => "due today"
    1 => "missed once"
    2 => "missed twice"
    else => "missed {entry.misses} times"
  }

  [entry.street, "route {entry.route}", "{entry.kg.with_commas()} kg", history]
}

fn why_left(entry: Entry, plan: Plan) -> Text {
  if entry.truck() is some(other) { return "truck {plan.crews[other].truck} has it" }
  if entry.decision == :held(:blocked) { "blocked" } else { "no room" }
}

fn street_list(title: Str, rows: [List<Text>]) -> Text {
  layout.titled_table(title, rows, [:left, :left, :right])
}
