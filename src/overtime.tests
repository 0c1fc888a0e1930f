import random
import ./plain_rules { expect_no_helpful_move }
import ./planner { plan_for }
import ./revision { revised }
import ./samples { account, held, locked, person }

fn relieved(
  team: [Person],
  accounts: [Account],
  take owners: List<u32>,
  limit: Limit = none,
) -> List<u32> {
  revised(team, accounts, owners, limit, (edit revision) => relieve(edit revision)).owners
}

test "overtime goes to the nearest colleague with room, by the account that's cheapest to move" {
  team = [person(0.0, 20), person(50.0, 5), person(2000.0, 20), person(900.0, 20)]
  accounts = [account(0.0, 18), account(0.0, 2), account(10.0, 2), account(50.0, 5)]
  expect relieved(team, accounts, [0, 0, 0, 1]) == [0, 0, 3, 1]
}

test "a colleague takes on a little overtime to spare someone more, and passes it on" {
  team = [person(0.0, 4, ["fr"]), person(50.0, 11, ["fr"]), person(100.0, 9)]
  expect relieved(team, [account(0.0, 10, "fr"), account(50.0, 2)], [0, 1]) == [1, 2]
}

test "overtime stays if a lock or a language holds it, or if it would only change hands" {
  team = [person(0.0, 10, ["fr"]), person(50.0, 10)]
  expect relieved(team, [locked(account(0.0, 8), 0), account(0.0, 8, "fr")], [0, 0]) == [0, 0]
  expect relieved(team, [account(50.0, 12), account(50.0, 0)], [0, 0]) == [0, 0]
}

test "overtime stays once the limit is used up" {
  team = [person(0.0, 10), person(50.0, 90)]
  accounts = [10.0, 20.0, 15.0].map(km => held(account(km, 10), 0))
  expect relieved(team, accounts, [0, 0, 0], 0) == [0, 0, 0]
  expect relieved(team, accounts, [0, 0, 0], 1) == [0, 1, 0]
  expect relieved(team, accounts, [0, 0, 0], 2) == [0, 1, 1]
}

test "a new or moved account can move at the limit, and one that goes back frees a move" {
  team = [person(0.0, 10), person(50.0, 10), person(90.0, 20)]
  full_load = locked(account(0.0, 10), 0)
  expect relieved(team, [full_load, account(0.0, 5)], [0, 0], 0) == [0, 1]
  expect relieved(team, [full_load, held(account(0.0, 5), 2)], [0, 0], 1) == [0, 1]

  accounts = [full_load, held(account(90.0, 5), 2), held(account(50.0, 15), 1)]
  expect relieved(team, accounts, [0, 0, 1], 1) == [0, 2, 2]
}

fn expect_no_needless_overtime(seed: Int, account_count: Size, busiest: F64) {
  var rng = random.new(seed)
  (drawn, accounts) = samples.draw(seed, account_count / rng.between(20, 80), account_count)
  team = samples.tightened(drawn, accounts, busiest)
  plan =
    plan_for(team, accounts, [100.0, 10.0, 2.0][rng.below(3)], [0.0, 30.0, 150.0][rng.below(3)])
  expect_no_helpful_move(team, accounts, plan.owners)
}

test "a nearly full team has no overtime that moving one account would lessen" (seed: u16) {
  set_time_limit(120s)
  expect_no_needless_overtime(seed, [600, 2500][seed % 2], [0.98, 0.995, 1.0, 1.005, 1.1][seed % 5])
}

test "no move would lessen overtime when the busy people have only full neighbors" {
  expect_no_needless_overtime(2, 600, 1.0)
}

test "a part-timer doesn't keep an account that only a colleague has the capacity for" {
  team = [person(0.0, 800), person(100.0, 1600)]
  small = List.filled_by(25, at => held(account(60.0 + F64(at), 40), 1))
  plan = plan_for(team, small + [held(account(0.0, 1200), 0)], 100.0, each(0.0, 500.0))
  expect plan.overloads == [0, 0]
}
