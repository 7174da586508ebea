import time { Date }
import ./accounts { Account }
import ./crews
import ./helpers { garbage, town }
import ./ledger { Choices, record }
import ./notice
import ./papers
import ./plan { Crew, Entry }
import ./report { Report }

type Damage = account(Account) | entry(Entry) | crews(List<Crew>) | day(Date)

fn damage(edit evening: Evening, change: Damage) {
  match change {
    :account(account) => evening.accounts[garbage("Quay St")] = account
    :entry(entry) => evening.plan.entries.grow_by(200, entry)
    :crews(others) => evening.plan.crews = others
    :day(day) => evening.plan.day = day
  }
}

fn enter(kept: Ledger?, report: Str, replace: Bool = false) -> Ledger {
  record(kept, town(), Report.read(report, town()), Choices { replace })
}

test "a record that can be read never causes a panic" (change: Damage, replace: Bool) {
  var ledger = enter(none, "date 2027-01-04\ntruck 7 garbage 2200 G2")
  if replace { ledger = enter(ledger, "date 2027-01-05") }
  if edit ledger.previous is some(previous) {
    damage(edit previous, change)
  } else {
    damage(edit ledger.latest, change)
  }

  kept = decode(json.encode(ledger)) catch Damaged(_) { return }
  plan = kept.latest.plan
  _ = papers.status(plan) + papers.all_streets(plan)
  _ = crews.supplements(plan) + notice.for_residents(plan)

  last_pickup = (kept.previous else kept.latest).accounts[garbage("Quay St")].collected_on
  line = each("done truck 7", "overlooked {last_pickup} garbage Quay St")
  _ = enter(kept, "date 2027-01-05\n{line}", replace) catch Problem(_) { return }
}
