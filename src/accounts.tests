import ./helpers { garbage, january, recycling, town }

fn day(date: Int, next: Int, collected: [Pickup] = [], promised: [Pickup] = []) -> Day {
  Day {
    date: january(date),
    next: january(next),
    promised: Set.of(promised),
    collected: Set.of(collected),
  }
}

fn after_days(days: [Day]) -> Accounts {
  var accounts = Map<Pickup, Account>()
  for one in days { accounts = close_day(accounts, town().stops, one) }
  accounts
}

fn account(collected_on: Date, misses: Size, before: Date) -> Account {
  Account { collected_on, misses, earlier: Earlier { collected_on: before } }
}

test "collecting the garbage doesn't settle the recycling" {
  accounts = after_days([day(4, 5, collected: [garbage("Elm St")])])
  expect accounts[garbage("Elm St")] == account(january(4), 0, before: january(-3))
  expect accounts[recycling("Elm St")] == account(january(-10), 1, before: january(-24))
  expect accounts[garbage("Oak Ave")] == account(january(-2), 0, before: january(-9))
}

test "a failed catch-up is a second miss, but a day of waiting isn't" {
  accounts = after_days([day(4, 5), day(5, 6, promised: [garbage("Elm St")])])
  expect accounts[garbage("Elm St")].misses == 2
  expect accounts[garbage("Hill Rd")].misses == 1
}

test "a regular pickup that was also in the plan is missed only once" {
  expect after_days([day(4, 5, promised: [garbage("Elm St")])])[garbage("Elm St")].misses == 1
}

test "each regular day in a shutdown is a miss" {
  accounts = after_days([day(4, 19, collected: [garbage("Elm St")])])
  expect accounts[garbage("Elm St")].misses == 2
  expect accounts[garbage("Hill Rd")].misses == 3
  expect accounts[garbage("Oak Ave")].misses == 2
}

test "an owed street can leave the city only after the day that it's collected" {
  accounts = after_days([day(4, 5)])
  var stops = copy town().stops
  _ = stops.swap_remove(garbage("Hill Rd"))
  expect close_day(accounts, stops, day(5, 6)) fails StillOwed { pickup: garbage("Hill Rd") }

  caught_up = day(5, 6, collected: [garbage("Hill Rd")])
  expect close_day(accounts, stops, caught_up) fails StillOwed { pickup: garbage("Hill Rd") }
  expect close_day(after_days([day(4, 5), caught_up]), stops, day(6, 7)).size == 5
}

test "a street can't leave the city on the day that it's missed" {
  var stops = copy town().stops
  _ = stops.swap_remove(garbage("Oak Ave"))
  accounts = after_days([day(4, 5)])
  expect close_day(accounts, stops, day(5, 6, promised: [garbage("Oak Ave")])) fails StillOwed {
    pickup: garbage("Oak Ave"),
  }

  on_time = day(5, 6, collected: [garbage("Oak Ave")], promised: [garbage("Oak Ave")])
  expect close_day(accounts, stops, on_time).size == 5
}

test "taking a pickup back keeps the misses from before and after it" {
  accounts = after_days([day(4, 5), day(5, 12, collected: [garbage("Elm St")])])
  reopened = accounts[garbage("Elm St")].without_last_pickup()
  expect reopened == Account { collected_on: january(-3), misses: 3 }
  expect reopened?.without_last_pickup() is none
}

test "waste builds up by the day" {
  emptied = Account { collected_on: january(4) }
  expect emptied.built_up_kg(700, january(11)) == 700
  expect emptied.built_up_kg(700, january(13)) == 900
  expect emptied.built_up_kg(10, january(5)) == 2
}
