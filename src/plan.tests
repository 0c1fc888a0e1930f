import sim
import tasks
import ./samples { account, locked, person }

test "an overload is rounded up to whole hours" {
  expect [0, 1000, 1001, 1100, 1101].map(load => overload_hours(load, 1000)) == [0, 0, 1, 1, 2]
}

test "a plan adds up each person's work" {
  team = [person(0.0, 10), person(0.0, 10)]
  accounts = [account(0.0, 8), account(0.0, 5, "fr"), account(0.0, 4)]
  plan = Plan(team, accounts, [1, nobody, 1])
  expect plan.owners == [1, nobody, 1]
  expect plan.loads == [0, 1200] and plan.overloads == [0, 2]
}

test "a proposal that breaks a rule never becomes a plan" {
  team = [person(0.0, 10), person(0.0, 10, ["fr"])]
  proposals: List<(Account, u32)> = [
    (account(0.0, 1, "fr"), 0),
    (locked(account(0.0, 1), 0), 1),
    (account(0.0, 1), 2),
    (account(0.0, 1), nobody),
  ]
  (wanted, proposed) = proposals[each(0..4)]
  sim.allow_panics(1)
  expect tasks.isolated(() => Plan(team, [wanted], [proposed])) fails tasks.StopReport { .. }
}
