import ./samples { account, held, locked, person }

test "new, unassignable and departed owners' accounts aren't moves" {
  accounts = [
    held(account(0.0, 1), 1),
    account(0.0, 1),
    Account { ..account(0.0, 1), incumbent: :departed(1) },
    held(account(0.0, 1, "eu"), 1),
    held(account(0.0, 1), 0),
    held(account(0.0, 0), 0),
  ]
  expect list(accounts, [0, 0, 0, nobody, 0, 2])
    == [Transfer { account: 0, giver: 1, taker: 0 }, Transfer { account: 5, giver: 0, taker: 2 }]
}

// Two people with 100 hours each are 100 km apart. They keep these hours, and the first gives the
// second one more account.
fn reason_for(moved: Account, kept: [Int; 2], fair_hours: [F64; 2] = [50.0, 50.0]) -> Reason {
  team = [person(0.0, 100), person(100.0, 100, ["fr"])]
  accounts = [held(moved, 0), locked(account(0.0, kept[0]), 0), locked(account(0.0, kept[1]), 1)]
  plan = Plan(team, accounts, [1, 0, 1])
  Transfer { account: 0, giver: 0, taker: 1 }.reason(team, accounts, fair_hours, plan)
}

test "the reason is the first that fits" {
  expect reason_for(account(90.0, 10, "fr"), [95, 0]) == :forced
  expect reason_for(account(90.0, 10), [95, 0]) == :overtime
  expect reason_for(account(90.0, 10), [90, 0]) == :nearer
  expect reason_for(account(10.0, 10), [90, 0]) == :balance
  expect reason_for(account(10.0, 10), [0, 90]) == :other
}

test "overtime is the team's, and is exact" {
  expect reason_for(account(90.0, 10), [95, 95]) == :nearer
  expect reason_for(Account { ..account(90.0, 0), work: 1001 }, [90, 0]) == :overtime
}

test "an account is only nearer if its printed distance is negative" {
  expect reason_for(account(50.03, 10), [45, 45]) == :nearer
  expect reason_for(account(50.02, 10), [45, 45]) == :other
}

test "a gap has to widen by more than a billionth" {
  expect reason_for(account(10.0, 10), [50, 50], [50.0, 50.0 + 1e-8]) == :other
  expect reason_for(account(10.0, 10), [50, 50], [50.0, 50.0 + 1e-7]) == :balance
  expect reason_for(account(10.0, 0), [0, 0], [0.0, 0.0]) == :other
}
