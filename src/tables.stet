// The supervisor's tables: the status, and the list of all the streets.
import unicode
import ./calendar { in_words }
import ./plan { Entry, Plan }

// Lists each street that's owed, or that won't get its regular truck, most missed first.
pub fn status(plan: Plan) -> Text {
  owed = plan.entries.filter(entry => entry.misses > 0)
  planned = owed.filter(entry => entry.truck() is not none)
  var heading =
    "PLAN for {in_words(plan.day)}\nOwed: {amount(owed)}. Of those, planned: {amount(planned)}.\n"
  for name in plan.spares {
    heading += "Spare truck {name} {describe_spare(name, plan)}.\n"
  }

  listed = plan.entries.filter(entry => entry.misses > 0 or entry.decision is :added(_) | :held(_))
  if listed.is_empty() { return heading }

  "{heading}\n{street_table(listed.sorted_by(entry => -entry.misses), plan)}"
}

pub fn all_streets(plan: Plan) -> Text {
  "WASTE BUILT UP by {in_words(plan.day)}\n\n{street_table(plan.entries, plan)}"
}

fn describe_spare(name: Str, plan: Plan) -> Text {
  at = plan.crews.find_where(crew => crew.truck == name) else return "stays in"
  load = plan.entries.filter(entry => entry.truck() == at)
  "goes to route {plan.crews[at].route}: {amount(load)}"
}

fn amount(entries: [Entry]) -> Text {
  "{entries.size.with_noun("pickup")}, {entries.sum(entry => entry.kg).with_commas()} kg"
}

fn street_table(entries: [Entry], plan: Plan) -> Text {
  var rows: List<List<Text>> = [["Street", "Waste", "Route", "Collected", "Missed", "kg", "Plan"]]
  for entry in entries {
    rows.push([
      entry.street,
      entry.pickup.waste.name,
      entry.route,
      "{entry.collected_on}",
      "{entry.misses}",
      entry.kg.with_commas(),
      describe(entry, plan) + if entry.has_priority { " (priority)" } else { "" },
    ])
  }

  unicode.format_table(rows, [:left, :left, :left, :left, :right, :right])
}

fn describe(entry: Entry, plan: Plan) -> Text {
  match entry.decision {
    :regular(at) => "regular day, truck {plan.crews[at].truck}"
    :added(at) => "added to truck {plan.crews[at].truck}"
    :held(:blocked) => "blocked"
    :held(:can_wait) => "can wait for {entry.next_regular}"
    :held(:no_truck) => "no truck nearby"
    :held(:no_room) => "no room"
    :held(:too_heavy) => "too heavy for any nearby truck"
    :not_needed => "next due {entry.next_regular}"
  }
}
