// What's remembered of the crews' sheets once a correction has replaced them.
import ./city { Key, Pickup, key_of }
import ./plan { Entry, Plan }

// For each truck that a replaced plan had, the pickups that were on all of its old sheets.
pub type OldSheets = Map<Key, Set<Pickup>>

// Whether this truck was given an old sheet without this pickup on it.
pub fn lacked(sheets: OldSheets, truck: Key, pickup: Pickup) -> Bool {
  sheets.get(truck) is some(common) and not common.has(pickup)
}

// Adds the sheets of a plan that's being replaced. Trucks that it didn't have keep theirs.
pub fn with_sheets_of(plan: Plan, earlier: OldSheets) -> OldSheets {
  claim every truck: Key, pickup: Pickup {
    lacked(result, truck, pickup)
      == (lacked(earlier, truck, pickup) or leaves_off(plan, truck, pickup))
  }

  trucks = plan.truck_names()
  var sheets = copy earlier
  for next, name in trucks {
    invariant every truck: Key, pickup: Pickup {
      lacked(sheets, truck, pickup) == (lacked(earlier, truck, pickup) or trucks[..next].has(truck))
    }

    sheets[name] = Set()
  }

  names = plan.crews.map(crew => key_of(crew.truck))
  for next, entry in plan.entries {
    invariant every truck: Key, pickup: Pickup {
      lacked(sheets, truck, pickup)
        == (lacked(earlier, truck, pickup)
          or (trucks.has(truck) and not any done in plan.entries[..next] {
            done.pickup == pickup and truck_of(done, plan) == truck
          }))
    }

    if entry.truck() is some(at) and not lacked(earlier, names[at], entry.pickup) {
      sheets[names[at]].add(entry.pickup)
    }
  }

  sheets
}

// The rest of this file defines the claims' terms.

// Whether the plan has a truck of this name, without this pickup on it. A spare that stays in has
// nothing on it.
pub spec fn leaves_off(plan: Plan, truck: Key, pickup: Pickup) -> Bool {
  ((any crew in plan.crews { key_of(crew.truck) == truck })
      or any name in plan.spares { key_of(name) == truck })
    and not any entry in plan.entries { entry.pickup == pickup and truck_of(entry, plan) == truck }
}

pub spec fn truck_of(entry: Entry, plan: Plan) -> Key? {
  if entry.decision is :regular(at) | :added(at) and plan.crews.get(at) is some(crew) {
    return key_of(crew.truck)
  }

  none
}
