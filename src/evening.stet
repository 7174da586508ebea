// One evening of the record.
import time { Date }
import ./accounts { Accounts }
import ./city { Key, Pickup }
import ./plan { Plan }
import ./sheets { OldSheets, new_sheet_lacks, old_sheet_lacks }

// How things stood after the report for `date`. The crews may have had `old_sheets`, from the plans
// that this evening's corrections replaced.
pub data Evening { date: Date, accounts: Accounts, plan: Plan, old_sheets: OldSheets = Map() }

// The rest of this file defines the claims' terms.

// Whether any sheet that this truck was given on this evening, old or new, lacked this pickup.
pub spec fn any_sheet_lacks(evening: Evening, truck: Key, pickup: Pickup) -> Bool {
  old_sheet_lacks(evening.old_sheets, truck, pickup) or new_sheet_lacks(evening.plan, truck, pickup)
}
