// The files in the supervisor's folder.
import io
import json
import time { Date }
import ./accounts { Account, Accounts }
import ./city { City, Key, Pickup, key_of, max_kg }
import ./evening { Evening }
import ./ledger { Ledger }
import ./plan { Entry, Plan }
import ./problem { Problem }
import ./sheets { OldSheets }

pub data Damaged { reason: Text }

pub fn read_city(folder: Path) -> City {
  City.read(io.read_text("{folder}/routes.csv"), io.read_text("{folder}/streets.csv"))
}

pub fn read_plan(folder: Path) -> Plan {
  saved = io.read("{folder}/catchup.json") catch io.Error { reason: :missing, .. } {
    fail Problem { message: "no evening has been entered in this folder yet" }
  }

  decode(saved).latest.plan
}

// Saves and returns what `change` makes of the ledger. Other runs wait their turn.
pub fn update_ledger(folder: Path, change: fn(take Ledger?) -> Ledger fails Problem) -> Ledger {
  // A save that failed never passes for one that worked.
  claim if succeeds { io.update returned _ }

  var changed: Ledger? = none
  io.update("{folder}/catchup.json", saved => {
    ledger = change(if saved is some(bytes) { decode(bytes) } else { none })
    text = json.encode(ledger)
    changed = ledger
    text.into_bytes()
  })

  changed else panic("an update that succeeds has called its function")
}

pub fn decode(saved: [u8]) -> Ledger {
  var ledger = json.decode_saved<Ledger>(saved) catch e { fail Damaged { reason: "{e}" } }
  if not is_consistent(ledger.latest) or (ledger.previous is some(was) and not is_consistent(was)) {
    fail Damaged { reason: "its trucks, dates or counts don't agree" }
  }

  refresh_keys(edit ledger.latest)
  if edit ledger.previous is some(previous) { refresh_keys(edit previous) }
  ledger
}

fn is_consistent(evening: Evening) -> Bool {
  evening.date < evening.plan.day
    and evening.accounts.all((_, account) => is_possible_account(account, evening.plan.day))
    and evening.plan.entries.all(entry => is_possible_entry(entry, evening.plan))
}

// Pickups are in order, and a street is missed at most once on each day between them.
fn is_possible_account(account: Account, day: Date) -> Bool {
  if account.misses >= time.days_between(account.collected_on, day) { return false }

  earlier = account.earlier else return true
  earlier.misses < time.days_between(earlier.collected_on, account.collected_on)
}

fn is_possible_entry(entry: Entry, plan: Plan) -> Bool {
  if entry.truck() is some(at) and at >= plan.crews.size { return false }
  entry.kg <= max_kg * time.days_between(entry.collected_on, plan.day)
}

// An earlier version's record may have keys with no-break spaces or invisible characters in them.
fn refresh_keys(edit evening: Evening) {
  var refreshed: Accounts = Map()
  for pickup, account in evening.accounts {
    // If two streets turn out to be one, it keeps the higher count of misses.
    edit kept = refreshed.get_or_insert(current_pickup(pickup), account)
    if account.misses > kept.misses { kept = account }
  }

  evening.accounts = refreshed
  evening.plan.blocked = Set.of(evening.plan.blocked.map(street => current(street)))
  for edit entry in evening.plan.entries { entry.pickup = current_pickup(entry.pickup) }

  var sheets: OldSheets = Map()
  for truck, pickups in evening.old_sheets {
    // If two trucks turn out to be one, it was given the sheets of both.
    sheet = Set.of(pickups.map(pickup => current_pickup(pickup)))
    edit common = sheets.get_or_insert(current(truck), sheet)
    common = common.intersection(sheet)
  }

  evening.old_sheets = sheets
}

fn current(key: Key) -> Key { key_of(Text(key)) }

fn current_pickup(pickup: Pickup) -> Pickup { Pickup { ..pickup, street: current(pickup.street) } }
