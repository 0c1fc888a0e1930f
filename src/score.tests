import ./samples { account, held, key, person }

test "a plan is measured by its owners" {
  team = [person(0.0, 20), person(100.0, 50)]
  accounts = [
    held(account(10.0, 20), 0),
    held(account(40.0, 10), 1),
    Account { ..account(70.0, 10), incumbent: :departed(0) },
    held(account(50.0, 99, "eu"), 1),
  ]
  score = Score(team, accounts, [24.0, 16.0], Plan(team, accounts, [0, 0, 1, sales.nobody]))
  expect score.travel_km.is_near((20.0 * 10.0 + 10.0 * 40.0 + 10.0 * 30.0) / 40.0, 1e-6)
  expect score.uneven_hours == 6.0 and score.widest_gap == 6.0 / 16.0
  expect score.cost(7.0).is_near(900.0 + 7.0 * 10.0, 1e-6)
  expect score.moved == 1 and score.overload_hours == 10
  expect score.territories.map(one => (one.accounts, one.gained, one.lost))
    == [(2, 1, 0), (1, 0, 1)]
}

test "a plan with no work scores 0" {
  team = [person(0.0, 20)]
  score = Score(team, [], [0.0], Plan(team, [], []))
  expect score.travel_km == 0.0 and score.uneven_hours == 0.0 and score.widest_gap == 0.0
}

test "a key account only counts as moved if it leaves a member of the team" {
  team = [person(0.0, 20), person(100.0, 20)]
  one = account(0.0, 1)
  accounts = [key(one, 0), key(one, 1), held(one, 0), Account { ..one, is_key: true }]
  expect Score(team, accounts, [2.0, 2.0], Plan(team, accounts, [1, 1, 1, 1])).moved_keys == 1
}

test "a key account's forced move isn't counted with those that a plan could spare" {
  team = [person(0.0, 20), person(100.0, 20, ["fr"]), person(200.0, 0)]
  accounts = [key(account(0.0, 1, "fr"), 0), key(account(0.0, 1), 2), key(account(0.0, 1), 0)]
  score = Score(team, accounts, [1.5, 1.5, 0.0], Plan(team, accounts, [1, 1, 1]))
  expect score.moved == 3 and score.moved_keys == 1
}
