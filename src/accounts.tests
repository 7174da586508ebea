import ./helpers { garbage, january, recycling, town }

fn day(date: Int, next: Int, collected: [Pickup] = [], promised: [Pickup] = []) -> Day {
  Day {
    date: january(date),
    next: january(next),
    promised: Set.of(promised),
    collected: Set.of(collected),
  }
}

fn after_days(days: [Day]) -> Accounts {
  var accounts = Map<Pickup, Account>()
  for one in days { accounts = close_day(accounts, town().stops, one) }
  accounts
}

test "collecting the garbage doesn't settle the recycling" {
  accounts = after_days([day(4, 5, collected: [garbage("Elm St")])])
  expect accounts[garbage("Elm St")] == Account { collected_on: january(4) }
  expect accounts[recycling("Elm St")] == Account { collected_on: january(-10), misses: 1 }
  expect accounts[garbage("Oak Ave")] == Account { collected_on: january(-2) }
}

test "a failed catch-up is a second miss, but a day of waiting isn't" {
  accounts = after_days([day(4, 5), day(5, 6, promised: [garbage("Elm St")])])
  expect accounts[garbage("Elm St")].misses == 2
  expect accounts[garbage("Hill Rd")].misses == 1
}

test "a regular pickup that was also in the plan is missed only once" {
  expect after_days([day(4, 5, promised: [garbage("Elm St")])])[garbage("Elm St")].misses == 1
}

test "each regular day in a shutdown is a miss" {
  accounts = after_days([day(4, 19, collected: [garbage("Elm St")])])
  expect accounts[garbage("Elm St")].misses == 2
  expect accounts[garbage("Hill Rd")].misses == 3
  expect accounts[garbage("Oak Ave")].misses == 2
}

test "an owed street can leave the city only once it's collected" {
  accounts = after_days([day(4, 5)])
  var stops = copy town().stops
  _ = stops.swap_remove(garbage("Hill Rd"))
  expect close_day(accounts, stops, day(5, 6)) fails Problem {
    message: "hill rd is still owed a garbage pickup, so it has to stay in streets.csv",
  }

  expect close_day(accounts, stops, day(5, 6, collected: [garbage("Hill Rd")])).size == 5
}

test "waste builds up by the day" {
  account = Account { collected_on: january(4) }
  expect account.built_up_kg(700, january(11)) == 700
  expect account.built_up_kg(700, january(13)) == 900
  expect account.built_up_kg(10, january(5)) == 2
}
