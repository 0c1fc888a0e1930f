import random
import ./plan { Outcome }
import ./samples { account, held, locked, person }

fn plan_for(team: [Person], accounts: [Account], within: Percent, move_km: MoveCost) -> Plan {
  Planner(copy team, copy accounts).attempt(Goal { within, move_km }).plan
}

fn owned_by(owners: [Size]) -> List<Outcome> { owners.map(owner => Outcome.owner(owner)) }

test "a tighter band moves the accounts that are cheapest to move" {
  team = [person(0.0, 100), person(100.0, 100)]
  accounts = [10.0, 40.0, 20.0, 30.0].map(km => account(km, 10))
  expect plan_for(team, accounts, 100.0, 0.0).outcomes == owned_by([0, 0, 0, 0])
  expect plan_for(team, accounts, 50.0, 0.0).outcomes == owned_by([0, 1, 0, 0])
  expect plan_for(team, accounts, 0.0, 0.0).outcomes == owned_by([0, 1, 0, 1])
}

test "an account only moves if that saves more than the move costs, and a locked one never does" {
  team = [person(0.0, 100), person(100.0, 100)]
  accounts = [held(account(30.0, 10), 1), locked(account(100.0, 10), 0)]
  expect plan_for(team, accounts, 100.0, 39.0).outcomes == owned_by([0, 0])
  expect plan_for(team, accounts, 100.0, 41.0).outcomes == owned_by([1, 0])
}

test "people who share an office share its work" {
  team = [100, 200, 300, 100, 100, 100, 100].map(hours => person(0.0, hours))
  plan = plan_for(team, List.filled(500, account(0.0, 1)), 0.0, 0.0)
  expect plan.loads == [5000, 10_000, 15_000, 5000, 5000, 5000, 5000]
}

test "an account that fits nobody is still assigned, and its overload reported" {
  plan = plan_for([person(0.0, 10), person(9.0, 20)], [account(0.0, 25)], 10.0, 0.0)
  expect plan.outcomes == owned_by([1]) and plan.overloads == [0, 5]
}

test "with many small accounts, every load ends in its band" {
  (team, accounts) = samples.draw(each(1, 2, 3), 12, 3000)
  planner = Planner(team, accounts)
  within = each(20.0, 5.0, 1.0)
  plan = planner.attempt(Goal { within, move_km: 50.0 }).plan
  for at, fair in planner.shares.fair_hours {
    expect (F64(plan.loads[at]) / 100.0 - fair).abs() <= fair * within / 100.0 + 0.01
  }
}

// Any breach of the rules would panic in Plan.new.
test "any input settles and gives a plan" (seed: u16, within: Percent, move_km: MoveCost) {
  var rng = random.new(seed)
  (team, accounts) = samples.draw(seed, rng.below(20), rng.below(80))
  attempt = Planner(team, accounts).attempt(Goal { within, move_km })
  expect attempt.is_settled and attempt.plan.outcomes.size == accounts.size
}
