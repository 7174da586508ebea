// The files in the supervisor's folder.
import io
import json
import ./city { City }
import ./ledger { Ledger }
import ./plan { Plan }
import ./problem { Problem }

pub data Damaged { reason: Text }

pub fn read_city(folder: Path) -> City {
  City.read(io.read_text("{folder}/routes.csv"), io.read_text("{folder}/streets.csv"))
}

pub fn read_plan(folder: Path) -> Plan {
  saved = io.read("{folder}/catchup.json") catch io.Error { reason: :missing, .. } {
    fail Problem { message: "no evening has been entered in this folder yet" }
  }

  decode(saved).latest.plan
}

// Saves and returns what `change` makes of the ledger. Other runs wait their turn.
pub fn update_ledger(folder: Path, change: fn(take Ledger?) -> Ledger fails Problem) -> Ledger {
  var changed: Ledger? = none
  io.update("{folder}/catchup.json", saved => {
    ledger = change(if saved is some(bytes) { decode(bytes) } else { none })
    text = json.encode(ledger)
    changed = ledger
    text.into_bytes()
  })

  changed else panic("an update that succeeds has called its function")
}

fn decode(saved: [u8]) -> Ledger {
  json.decode_saved<Ledger>(saved) catch e { fail Damaged { reason: "{e}" } }
}
