import ./samples { account, held, person }

fn goal_pairs(goals: [Goal]) -> List<(F64, F64)> { goals.map(goal => (goal.move_km, goal.within)) }

test "the default move costs follow the map, and are left out if nothing can move" {
  team = [person(0.0, 10)]
  expect default_move_costs(Planner(team, [held(account(34.0, 1), 0)])) == [0.0, 30.0, 150.0]
  expect default_move_costs(Planner(team, [held(account(0.0, 1), 0)])) == [0.0, 1.0, 5.0]
  expect default_move_costs(Planner(team, [account(34.0, 1)])) == [0.0]
}

test "chosen goals are put in order, once each" {
  goals = choose_goals(Planner([], []), [5.0, 30.0, 5.0], [9.0, 0.0])
  expect goal_pairs(goals) == [(0.0, 30.0), (0.0, 5.0), (9.0, 30.0), (9.0, 5.0)]
}

test "fairness costs travel, and a dearer move means fewer moves" {
  (team, accounts) = samples.draw(5, 8, 1500)
  planner = Planner(team, accounts)
  scores = run(planner, choose_goals(planner, [100.0, 2.0], [0.0, 200.0])).map(entry => entry.score)
  [loose, fair, loyal_loose, loyal_fair] = scores else panic("there are four goals")
  expect fair.uneven_hours < loose.uneven_hours and fair.travel_km > loose.travel_km
  expect loyal_loose.moved < loose.moved and loyal_loose.travel_km > loose.travel_km
  expect loyal_fair.moved < fair.moved and loyal_fair.travel_km > fair.travel_km
}

test "no plan is beaten on every count by another that's shown" (seed: u16) {
  (team, accounts) = samples.draw(seed, 4, 25)
  planner = Planner(team, accounts)
  entries = run(planner, choose_goals(planner, [], []))
  for entry in entries {
    own = entry.score
    for rival in entries.map(other => other.score) {
      expect rival.cost(entry.goal.move_km) >= own.cost(entry.goal.move_km)
        or rival.overload_hours > own.overload_hours
        or rival.uneven_hours > own.uneven_hours
        or rival.widest_gap > own.widest_gap
    }
  }
}

test "a goal that takes another's plan takes its score too" {
  var taken = 0
  for seed in 0..10 {
    (team, accounts) = samples.draw(seed, 4, 25)
    planner = Planner(team, accounts)
    for entry in run(planner, choose_goals(planner, [], [])) {
      remade = Plan(team, accounts, entry.plan.owners)
      expect entry.score == Score(team, accounts, planner.shares.fair_hours, remade)
      taken += Int(entry.plan.owners != planner.attempt(entry.goal).plan.owners)
    }
  }

  expect taken > 0
}
