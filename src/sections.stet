// What a new row owes if it was split off from a street that's owed.
import ./accounts { Account, Accounts }
import ./city { Pickup }

// Whether a row has the waste of `whole`, and its name followed by more words.
pub spec fn is_part_of(row: Pickup, whole: Pickup) -> Bool {
  row.waste == whole.waste and Text(row.street).starts_with(Text(whole.street) + " ")
}

// A row's own account, or else that of the longest owed row that it's part of.
pub spec fn starting_account(accounts: Accounts, row: Pickup) -> Account? {
  if accounts.has(row) { return accounts.get(row) }

  wholes = accounts.entry_list().filter(whole => whole.value.misses > 0 and is_part_of(row, whole.key))
  wholes.max_by(whole => Text(whole.key.street).size)?.value
}
