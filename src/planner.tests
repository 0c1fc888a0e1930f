import random
import tasks
import ./earth
import ./samples { account, held, locked, person }
import ./score
import ./table { dense_shares }

pub fn plan_for(team: [Person], accounts: [Account], within: Percent, move_km: MoveCost) -> Plan {
  Planner(copy team, copy accounts).attempt(Goal { within, move_km }).plan
}

test "a tighter band moves the accounts that are cheapest to move" {
  team = [person(0.0, 100), person(100.0, 100)]
  accounts = [10.0, 40.0, 20.0, 30.0].map(km => account(km, 10))
  expect plan_for(team, accounts, 100.0, 0.0).owners == [0, 0, 0, 0]
  expect plan_for(team, accounts, 50.0, 0.0).owners == [0, 1, 0, 0]
  expect plan_for(team, accounts, 0.0, 0.0).owners == [0, 1, 0, 1]
}

test "an account only moves if that saves more than the move costs, and a locked one never does" {
  team = [person(0.0, 100), person(100.0, 100)]
  accounts = [held(account(30.0, 10), 1), locked(account(100.0, 10), 0)]
  expect plan_for(team, accounts, 100.0, 39.0).owners == [0, 0]
  expect plan_for(team, accounts, 100.0, 41.0).owners == [1, 0]
}

test "people who share an office share its work" {
  team = [100, 200, 300, 100, 100, 100, 100].map(hours => person(0.0, hours))
  plan = plan_for(team, List.filled(500, account(0.0, 1)), 0.0, 0.0)
  expect plan.loads == [5000, 10_000, 15_000, 5000, 5000, 5000, 5000]
}

test "one person's surplus is spread over a large office, even if moves are dear" {
  team = List.filled(100, person(0.0, 25))
  accounts =
    List.filled_by(2000, at => held(account(10.0, 1), if at < 1000 { at / 40 } else { at % 100 }))
  plan = plan_for(team, accounts, 10.0, 500.0)
  expect plan.loads.all(load => 1800 <= load <= 2200)
}

test "an account that fits nobody is still assigned, and its overload reported" {
  plan = plan_for([person(0.0, 10), person(9.0, 20)], [account(0.0, 25)], 10.0, 0.0)
  expect plan.owners == [1] and plan.overloads == [0, 5]
}

test "with many small accounts, every load ends in its band" {
  (team, accounts) = samples.draw(each(1, 2, 3), 12, 3000)
  planner = Planner(team, accounts)
  within = each(20.0, 5.0, 1.0)
  plan = planner.attempt(Goal { within, move_km: 50.0 }).plan
  for at, fair in planner.shares.fair_hours {
    expect (F64(plan.loads[at]) / 100.0 - fair).abs() <= fair * within / 100.0 + 0.01
  }
}

test "a vast account that nobody can serve adds nothing to the others' travel" {
  (team, accounts) = samples.draw_towns(1, 20, 600)
  travel_km = [0, 1_000_000].map(hours => {
    planner = Planner(team, accounts + [account(0.0, hours, "eu")])
    plan = planner.attempt(Goal { within: 20.0, move_km: 0.0 }).plan
    score.Score(team, planner.accounts, planner.shares.fair_hours, plan).travel_km
  })

  expect travel_km[1] == travel_km[0]
}

// The last person is overbooked by a lock, so they take no other work either way.
test "hours that nobody else could be given don't change anyone's owner" (seed: u16) {
  var rng = random.new(seed)
  (drawn, accounts) = samples.draw_towns(seed, rng.between(2, 20), rng.between(1, 300))
  team = drawn + [person(0.0, 9000, ["en", "fr"]), person(0.0, 1)]
  idle = [
    account(0.0, 2, "eu"),
    locked(account(0.0, 2, "fr"), team.size - 1),
    locked(account(0.0, 2), team.size - 1),
  ][rng.below(3)]
  goal = Goal { within: [100.0, 20.0, 10.0][rng.below(3)], move_km: [0.0, 50.0][rng.below(2)] }
  owners = [idle, Account { ..idle, work: 100_000_000 }].map(
    extra => Planner(team, accounts + [extra]).attempt(goal).plan.owners
  )
  expect owners[0] == owners[1]
}

// Allows a megabyte, and a kilobyte for each line of the input.
fn expect_modest_memory(team: [Person], accounts: [Account], goal: Goal) {
  planner = Planner(copy team, copy accounts)
  limits = tasks.Limits { memory: 1024 * (1024 + team.size + accounts.size) }
  expect tasks.isolated(limits: limits, () => planner.attempt(goal).is_settled)
}

test "one large office doesn't take memory for each of its people in each account" {
  set_time_limit(120s)
  (team, accounts) = (List.filled(400, person(0.0, 20)), List.filled(4000, account(10.0, 1)))
  expect_modest_memory(team, accounts, Goal { within: 10.0, move_km: 0.0 })
}

// Without digests, the scaling keeps its table, which has a column for each address.
test "memory follows the size of the input, if there are digests or few addresses" {
  set_time_limit(120s)
  (office_count, account_count) = each((1, 2000), (3, 2000), (1, 5000), (3, 5000), (600, 5000))
  team = List.filled_by(600, at => person(10.0 * F64(at % office_count), 20))
  accounts = List.filled_by(account_count, at => account(F64(at * 7 % (10 * office_count)), 1))
  expect_modest_memory(team, accounts, Goal { within: 10.0, move_km: each(0.0, 50.0) })
}

// With two people, the best split gives the first the accounts that they're relatively nearest to.
test "a plan costs little more than the best one could" (seed: u16) {
  var rng = random.new(seed)
  team = [person(0.0, 9000), person(300.0, 9000)]
  accounts = List.filled_by(300, _ => Account {
    ..account(0.0, rng.between(1, 20)),
    place: earth.place(2.0 * rng.float(), 2.0 * rng.float()),
  })

  km = accounts.map(one => team.map(member => one.place.km_to(member.base)))
  plan = plan_for(team, accounts, 2.0, 0.0)

  var cost = 0.0, best = 0.0, room = 0.51 * F64(accounts.sum(one => Int(one.work)))
  for index in List.filled_by(300, at => at).sorted_by(at => km[at][0] - km[at][1]) {
    work = F64(accounts[index].work)
    first_part = if km[index][0] < km[index][1] { min(work, room) } else { 0.0 }
    room -= first_part
    best += first_part * km[index][0] + (work - first_part) * km[index][1]
    cost += work * km[index][if plan.owners[index] == 0 { 0 } else { 1 }]
  }

  expect best * 0.9999 <= cost <= best * 1.002
}

test "the shortcuts give a plan that's as good as the one without them" {
  set_time_limit(120s)
  (team, accounts) = samples.draw(each(1, 2), 16, 4000)
  quick = Planner(team, accounts)
  thorough = Planner {
    ..quick,
    atlas: Atlas(Layout(team, accounts, quick.shares.pools)),
    queue: Queue(team, accounts, quick.shares, 0.0),
  }

  goal = each(Goal { within: 100.0, move_km: 0.0 }, Goal { within: 2.0, move_km: 300.0 })
  scores = [quick, thorough].map(
    planner => score.Score(team, accounts, quick.shares.fair_hours, planner.attempt(goal).plan)
  )
  expect scores[0].cost(goal.move_km) <= 1.002 * scores[1].cost(goal.move_km)
  expect scores[0].overload_hours <= scores[1].overload_hours + team.size  // Each is rounded up.
  expect scores[0].widest_gap <= goal.within / 100.0 + 1e-5
}

// The rest lets settling.tests and tolerance.tests see what a planner keeps to itself.

pub const most_without_shortcuts = few_accounts

pub fn atlas_of(planner: Planner) -> read Atlas { planner.atlas }

pub fn problem_for(planner: Planner, goal: Goal) -> Problem { planner.problem(goal) }

// The shares of the very table that `attempt` rounds.
pub fn rounded_shares(planner: Planner, problem: Problem, solution: Solution) -> List<List<F64>> {
  expect solution.is_settled
  dense_shares(planner.solved_table(problem, solution), solution.scales, planner.accounts.size)
}
