// The notice that tells residents when to put out their bins.
import ./calendar { in_words }
import ./city { Waste }
import ./layout
import ./plan { Entry, Plan }

type Advice = as_usual | put_out | wait_for_regular_day | delayed | unreachable | nothing_new

fn advice_for(entry: Entry) -> Advice {
  // Bins go out exactly where a truck is coming.
  claim (result is :as_usual | :put_out) == (entry.decision is :regular(_) | :added(_))

  match entry.decision {
    :regular(_) | :added(_) => if entry.misses == 0 { :as_usual } else { :put_out }
    :held(:can_wait) => :wait_for_regular_day
    :held(:no_truck | :no_room | :too_heavy) => :delayed
    :held(:blocked) => :unreachable
    :not_needed => :nothing_new
  }
}

pub fn for_residents(plan: Plan) -> Text {
  var notice = "NOTICE TO RESIDENTS for {in_words(plan.day)}\n"
  for waste in Waste.all {
    entries = plan.entries.filter(entry => entry.pickup.waste == waste)
    if entries.is_empty() { continue }
    notice += "\n{waste.name.upper_ascii()}\n"
    notice += about_one_kind(entries.sorted_by(entry => entry.pickup.street), in_words(plan.day))
  }

  notice
}

fn about_one_kind(entries: [Entry], day: Str) -> Text {
  lists = [
    street_list(
      entries,
      :put_out,
      "We're catching up here. Put out all your bins by the morning of {day}:",
    ),
    street_list(entries, :wait_for_regular_day, "Keep your bins in until your regular day:"),
    street_list(
      entries,
      :delayed,
      "We're running late here. Keep your bins in until a new notice, or your next regular day:",
    ),
    street_list(
      entries,
      :unreachable,
      "We can't reach these streets. Keep your bins in until a new notice, or your next regular day:",
    ),
  ].join("")

  if entries.any(entry => advice_for(entry) == :as_usual) {
    exception = if lists.is_empty() { "" } else { ", unless your street is below" }
    return "If this is your regular day, put out your bins as usual{exception}.\n{lists}"
  }

  if lists.is_empty() { "There's no pickup on this day.\n" } else { lists }
}

fn street_list(entries: [Entry], advice: Advice, title: Str) -> Text {
  var rows = List<List<Text>>()
  for entry in entries {
    if advice_for(entry) != advice { continue }
    rows.push(
      if advice == :put_out { [entry.street] } else { [entry.street, in_words(entry.next_regular)] }
    )
  }

  layout.titled_table(title, rows)
}
