import ./samples { account, locked, person }

fn relieved(team: [Person], accounts: [Account], take owners: List<u32>) -> List<u32> {
  var plan = Plan(team, accounts, owners)
  relieve(team, accounts, edit plan, (wanted, owner) => wanted.place.km_to(team[owner].base))
  expect plan == Plan(team, accounts, plan.owners)
  plan.owners
}

test "overtime goes to the nearest colleague with room, by the account that's cheapest to move" {
  team = [person(0.0, 20), person(50.0, 5), person(2000.0, 20), person(900.0, 20)]
  accounts = [account(0.0, 18), account(0.0, 2), account(10.0, 2), account(50.0, 5)]
  expect relieved(team, accounts, [0, 0, 0, 1]) == [0, 0, 3, 1]
}

test "a colleague takes on a little overtime to spare someone more, and passes it on" {
  team = [person(0.0, 4, ["fr"]), person(50.0, 11, ["fr"]), person(100.0, 9)]
  expect relieved(team, [account(0.0, 10, "fr"), account(50.0, 2)], [0, 1]) == [1, 2]
}

test "overtime stays if a lock or a language holds it, or if it would only change hands" {
  team = [person(0.0, 10, ["fr"]), person(50.0, 10)]
  expect relieved(team, [locked(account(0.0, 8), 0), account(0.0, 8, "fr")], [0, 0]) == [0, 0]
  expect relieved(team, [account(50.0, 12), account(50.0, 0)], [0, 0]) == [0, 0]
}
