import ./revision { revised }
import ./samples { account, held, locked, person }

fn relieved(
  team: [Person],
  accounts: [Account],
  take owners: List<u32>,
  limit: Limit = none,
) -> List<u32> {
  revised(team, accounts, owners, limit, (edit revision) => relieve(edit revision)).owners
}

test "overtime goes to the nearest colleague with room, by the account that's cheapest to move" {
  team = [person(0.0, 20), person(50.0, 5), person(2000.0, 20), person(900.0, 20)]
  accounts = [account(0.0, 18), account(0.0, 2), account(10.0, 2), account(50.0, 5)]
  expect relieved(team, accounts, [0, 0, 0, 1]) == [0, 0, 3, 1]
}

test "a colleague takes on a little overtime to spare someone more, and passes it on" {
  team = [person(0.0, 4, ["fr"]), person(50.0, 11, ["fr"]), person(100.0, 9)]
  expect relieved(team, [account(0.0, 10, "fr"), account(50.0, 2)], [0, 1]) == [1, 2]
}

test "overtime stays if a lock or a language holds it, or if it would only change hands" {
  team = [person(0.0, 10, ["fr"]), person(50.0, 10)]
  expect relieved(team, [locked(account(0.0, 8), 0), account(0.0, 8, "fr")], [0, 0]) == [0, 0]
  expect relieved(team, [account(50.0, 12), account(50.0, 0)], [0, 0]) == [0, 0]
}

test "overtime stays once the limit is used up" {
  team = [person(0.0, 10), person(50.0, 90)]
  accounts = [10.0, 20.0, 15.0].map(km => held(account(km, 10), 0))
  expect relieved(team, accounts, [0, 0, 0], 0) == [0, 0, 0]
  expect relieved(team, accounts, [0, 0, 0], 1) == [0, 1, 0]
  expect relieved(team, accounts, [0, 0, 0], 2) == [0, 1, 1]
}

test "a new or moved account can still move then, and one that goes back frees a move" {
  team = [person(0.0, 10), person(50.0, 10), person(90.0, 20)]
  full_load = locked(account(0.0, 10), 0)
  expect relieved(team, [full_load, account(0.0, 5)], [0, 0], 0) == [0, 1]
  expect relieved(team, [full_load, held(account(0.0, 5), 2)], [0, 0], 1) == [0, 1]

  accounts = [full_load, held(account(90.0, 5), 2), held(account(50.0, 15), 1)]
  expect relieved(team, accounts, [0, 0, 1], 1) == [0, 2, 2]
}
