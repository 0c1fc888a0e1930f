import ./samples { account, held, key, person }

fn goal_pairs(goals: [Goal]) -> List<(F64, F64)> { goals.map(goal => (goal.move_km, goal.within)) }

test "the default move costs follow the map, and are left out if nothing can move" {
  team = [person(0.0, 10)]
  expect default_move_costs(Planner(team, [held(account(34.0, 1), 0)])) == [0.0, 30.0, 150.0]
  expect default_move_costs(Planner(team, [held(account(0.0, 1), 0)])) == [0.0, 1.0, 5.0]
  expect default_move_costs(Planner(team, [account(34.0, 1)])) == [0.0]
}

test "the default move costs leave out a key account that stays" {
  (team, far) = ([person(0.0, 10)], key(account(900.0, 5), 0))
  expect default_move_costs(Planner(team, [far])) == [0.0]
  expect default_move_costs(Planner(team, [far, held(account(34.0, 1), 0)])) == [0.0, 30.0, 150.0]
}

test "chosen goals are put in order, once each" {
  goals = choose_goals(Planner([], []), [5.0, 30.0, 5.0], [9.0, 0.0])
  expect goal_pairs(goals) == [(0.0, 30.0), (0.0, 5.0), (9.0, 30.0), (9.0, 5.0)]
}
