// What's on the crews' sheets, and what's remembered of those that a correction has replaced.
import ./city { Key, Pickup, key_of }
import ./plan { Crew, Entry, Plan }

// For each truck that a replaced plan had, the pickups that were on all of its old sheets.
pub type OldSheets = Map<Key, Set<Pickup>>

// A pickup on a truck's new sheet. It's in doubt if the truck was also given an old one without it.
pub data SheetLine { truck: Key, crew: read Crew, entry: read Entry, is_in_doubt: Bool }

// Every pickup that the plan has on a truck, in the plan's order.
pub fn sheet_lines(plan: Plan, old_sheets: OldSheets) -> List<SheetLine> {
  claim every line in result {
    any entry in plan.entries { is_line_of(line, entry, plan, old_sheets) }
  }

  claim every entry in plan.entries {
    if truck_of(entry, plan) is not none {
      any line in result { is_line_of(line, entry, plan, old_sheets) }
    }
  }

  trucks = plan.crews.map(crew => key_of(crew.truck))
  var lines = List<SheetLine>()
  for next, entry in plan.entries {
    invariant every done in plan.entries[..next] {
      if truck_of(done, plan) is not none {
        any line in lines { is_line_of(line, done, plan, old_sheets) }
      }
    }

    at = entry.truck() else continue
    is_in_doubt = old_sheets.get(trucks[at]) is some(common) and not common.has(entry.pickup)
    lines.push(SheetLine { truck: trucks[at], crew: plan.crews[at], entry, is_in_doubt })
  }

  lines
}

// Adds the sheets of a plan that's being replaced. Trucks that it didn't have keep theirs.
pub fn with_sheets_of(plan: Plan, earlier: OldSheets) -> OldSheets {
  claim every truck: Key, pickup: Pickup {
    old_sheet_lacks(result, truck, pickup)
      == (old_sheet_lacks(earlier, truck, pickup) or new_sheet_lacks(plan, truck, pickup))
  }

  trucks = plan.crew_and_spare_names()
  var sheets = copy earlier
  for next, name in trucks {
    invariant every truck: Key, pickup: Pickup {
      old_sheet_lacks(sheets, truck, pickup)
        == (old_sheet_lacks(earlier, truck, pickup) or trucks[..next].has(truck))
    }

    sheets[name] = Set()
  }

  lines = sheet_lines(plan, earlier)
  for next, line in lines {
    invariant every truck: Key, pickup: Pickup {
      old_sheet_lacks(sheets, truck, pickup)
        == (old_sheet_lacks(earlier, truck, pickup)
          or (trucks.has(truck) and not any done in lines[..next] {
            done.truck == truck and done.entry.pickup == pickup
          }))
    }

    if not line.is_in_doubt { sheets[line.truck].add(line.entry.pickup) }
  }

  sheets
}

// The rest of this file defines the claims' terms.

// Whether this truck was given an old sheet without this pickup on it.
pub spec fn old_sheet_lacks(sheets: OldSheets, truck: Key, pickup: Pickup) -> Bool {
  sheets.get(truck) is some(common) and not common.has(pickup)
}

// Whether the plan has a truck of this name, without this pickup on it. A spare that stays in has
// nothing on it.
pub spec fn new_sheet_lacks(plan: Plan, truck: Key, pickup: Pickup) -> Bool {
  ((any crew in plan.crews { key_of(crew.truck) == truck })
      or any name in plan.spares { key_of(name) == truck })
    and not any entry in plan.entries { entry.pickup == pickup and truck_of(entry, plan) == truck }
}

pub spec fn truck_of(entry: Entry, plan: Plan) -> Key? {
  if entry.decision is :regular(at) | :added(at) and plan.crews.get(at) is some(crew) {
    return key_of(crew.truck)
  }

  none
}

spec fn is_line_of(line: SheetLine, entry: Entry, plan: Plan, old_sheets: OldSheets) -> Bool {
  line.entry.pickup == entry.pickup
    and truck_of(entry, plan) == line.truck
    and line.is_in_doubt == old_sheet_lacks(old_sheets, line.truck, entry.pickup)
}
