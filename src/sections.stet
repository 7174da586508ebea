// What a new row owes if it was split off from a street that's owed.
import ./accounts { Account, Accounts }
import ./city { Key, Pickup, Stop }

// Gives each new section the account of the street that it was split off from.
pub fn with_sections(accounts: Accounts, stops: Map<Pickup, Stop>) -> Accounts {
  claim every row: Pickup {
    result.get(row)
      == if stops.has(row) { starting_account(accounts, row) } else { accounts.get(row) }
  }

  var opened = copy accounts
  for row, _ in stops {
    if not accounts.has(row) and owed_whole(accounts, row) is some(whole) { opened[row] = whole }
  }

  opened
}

// Takes words off the end of a row's name until it's that of an owed row.
fn owed_whole(accounts: Accounts, row: Pickup) -> Account? {
  claim if not accounts.has(row) { result == starting_account(accounts, row) }

  name = Text(row.street)
  for end in reverse 0..name.size {
    invariant every whole, account in accounts {
      if account.misses > 0 and is_part_of(row, whole) { Text(whole.street).size < end }
    }

    if name[end] != ' ' { continue }
    whole = Pickup { street: Key(name[..end]), waste: row.waste }
    if accounts.get(whole) is some(account) and account.is_owed() { return account }
  }

  none
}

// The rest of this file defines the claims' terms.

// Whether a row has the waste of `whole`, and its name followed by more words.
pub spec fn is_part_of(row: Pickup, whole: Pickup) -> Bool {
  row.waste == whole.waste and Text(row.street).starts_with(Text(whole.street) + " ")
}

// A row's own account, or else that of the longest owed row that it's part of.
pub spec fn starting_account(accounts: Accounts, row: Pickup) -> Account? {
  if accounts.has(row) { return accounts.get(row) }

  wholes =
    accounts.entry_list().filter(whole => whole.value.misses > 0 and is_part_of(row, whole.key))
  wholes.max_by(whole => Text(whole.key.street).size)?.value
}
