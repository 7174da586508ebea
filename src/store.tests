import time { Date }
import ./accounts { Account }
import ./crews
import ./helpers { garbage, spellings, town }
import ./ledger { Choices, record }
import ./notice
import ./tables
import ./plan { Crew, Entry }
import ./report { Report }

type Damage = account(Account) | entry(Entry) | crews(List<Crew>) | day(Date)

fn damage(edit evening: Evening, change: Damage) {
  match change {
    :account(account) => evening.accounts[garbage("Quay St")] = account
    :entry(entry) => evening.plan.entries.grow_by(200, entry)
    :crews(others) => evening.plan.crews = others
    :day(day) => evening.plan.day = day
  }
}

fn enter(kept: Ledger?, report: Str, replace: Bool = false) -> Ledger {
  record(kept, town(), Report.read(report, town()), Choices { replace })
}

test "a record that can be read never causes a panic" (change: Damage, replace: Bool) {
  var ledger = enter(none, "date 2027-01-04\ntruck 7 garbage 2200 G2")
  if replace { ledger = enter(ledger, "date 2027-01-05") }
  if edit ledger.previous is some(previous) {
    damage(edit previous, change)
  } else {
    damage(edit ledger.latest, change)
  }

  kept = decode(json.encode(ledger)) catch Damaged(_) { return }
  plan = kept.latest.plan
  _ = tables.status(plan) + tables.all_streets(plan)
  _ = crews.supplements(plan) + notice.for_residents(plan)

  last_pickup = (kept.previous else kept.latest).accounts[garbage("Quay St")].collected_on
  line = each("done truck 7", "overlooked {last_pickup} garbage Quay St")
  _ = enter(kept, "date 2027-01-05\n{line}", replace) catch Problem(_) { return }
}

test "every key in an earlier version's record is read as today's" {
  var ledger: Ledger? = none
  for day in ["date 2027-01-04", "date 2027-01-05\nsheets new\ndone truck North"] {
    lines = "{day}\nblocked Hill Rd\ntruck North garbage"
    ledger = enter(enter(ledger, "{lines} 2200 G2"), "{lines} 9000 G2", replace: true)
  }

  // Names have capitals here, so these can only be keys.
  kept = ledger else panic("there's a report")
  key = each("elm st", "hill rd", "oak ave", "north")
  saved = json.encode(kept)
  expect saved.contains(key)
  for earlier in spellings(key, each('\u{200b}', '\u{ad}', '\u{2060}', '\u{feff}')) {
    expect decode(saved.replace(key, earlier)) == kept
  }
}

test "rows and trucks that turn out to be one keep their misses and their doubt" {
  var ledger = enter(none, "date 2027-01-04")
  (plain, pasted) = (garbage("Oak Ave"), Pickup { street: Key("oak ave\u{200b}"), waste: :garbage })
  owed = ledger.latest.accounts[garbage("Elm St")]
  ledger.latest.accounts[pasted] = ledger.latest.accounts[plain]
  ledger.latest.accounts[each(plain, pasted)] = owed

  (first, second) = each(("7", "7\u{ad}"), ("7\u{ad}", "7"))
  ledger.latest.old_sheets[Key(first)] = Set.of([pasted, garbage("Elm St")])
  ledger.latest.old_sheets[Key(second)] = Set.of([plain, garbage("Hill Rd")])

  kept = decode(json.encode(ledger)).latest
  expect kept.accounts[plain] == owed and kept.accounts.size == town().stops.size
  expect kept.old_sheets == Map.of_pairs([(Key("7"), Set.of([plain]))])
}
