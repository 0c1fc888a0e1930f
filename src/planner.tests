import random
import tasks
import ./descent
import ./earth
import ./plain
import ./plain_rules { added_overtime, excesses_of, expect_no_helpful_move }
import ./samples { account, held, locked, person }
import ./score
import ./table { dense_shares }

fn plan_for(team: [Person], accounts: [Account], within: Percent, move_km: MoveCost) -> Plan {
  Planner(copy team, copy accounts).attempt(Goal { within, move_km }).plan
}

test "a tighter band moves the accounts that are cheapest to move" {
  team = [person(0.0, 100), person(100.0, 100)]
  accounts = [10.0, 40.0, 20.0, 30.0].map(km => account(km, 10))
  expect plan_for(team, accounts, 100.0, 0.0).owners == [0, 0, 0, 0]
  expect plan_for(team, accounts, 50.0, 0.0).owners == [0, 1, 0, 0]
  expect plan_for(team, accounts, 0.0, 0.0).owners == [0, 1, 0, 1]
}

test "an account only moves if that saves more than the move costs, and a locked one never does" {
  team = [person(0.0, 100), person(100.0, 100)]
  accounts = [held(account(30.0, 10), 1), locked(account(100.0, 10), 0)]
  expect plan_for(team, accounts, 100.0, 39.0).owners == [0, 0]
  expect plan_for(team, accounts, 100.0, 41.0).owners == [1, 0]
}

test "people who share an office share its work" {
  team = [100, 200, 300, 100, 100, 100, 100].map(hours => person(0.0, hours))
  plan = plan_for(team, List.filled(500, account(0.0, 1)), 0.0, 0.0)
  expect plan.loads == [5000, 10_000, 15_000, 5000, 5000, 5000, 5000]
}

test "one person's surplus is spread over a large office, even if moves are dear" {
  team = List.filled(100, person(0.0, 25))
  accounts =
    List.filled_by(2000, at => held(account(10.0, 1), if at < 1000 { at / 40 } else { at % 100 }))
  plan = plan_for(team, accounts, 10.0, 500.0)
  expect plan.loads.all(load => 1800 <= load <= 2200)
}

test "an account that fits nobody is still assigned, and its overload reported" {
  plan = plan_for([person(0.0, 10), person(9.0, 20)], [account(0.0, 25)], 10.0, 0.0)
  expect plan.owners == [1] and plan.overloads == [0, 5]
}

test "with many small accounts, every load ends in its band" {
  (team, accounts) = samples.draw(each(1, 2, 3), 12, 3000)
  planner = Planner(team, accounts)
  within = each(20.0, 5.0, 1.0)
  plan = planner.attempt(Goal { within, move_km: 50.0 }).plan
  for at, fair in planner.shares.fair_hours {
    expect (F64(plan.loads[at]) / 100.0 - fair).abs() <= fair * within / 100.0 + 0.01
  }
}

test "a vast account that nobody can serve adds nothing to the others' travel" {
  (team, accounts) = samples.draw_towns(1, 20, 600)
  travel_km = [0, 1_000_000].map(hours => {
    planner = Planner(team, accounts + [account(0.0, hours, "eu")])
    plan = planner.attempt(Goal { within: 20.0, move_km: 0.0 }).plan
    score.Score(team, planner.accounts, planner.shares.fair_hours, plan).travel_km
  })

  expect travel_km[1] == travel_km[0]
}

// The last person is overbooked by a lock, so they take no other work either way.
test "hours that nobody else could be given don't change anyone's owner" (seed: u16) {
  var rng = random.new(seed)
  (drawn, accounts) = samples.draw_towns(seed, rng.between(2, 20), rng.between(1, 300))
  team = drawn + [person(0.0, 9000, ["en", "fr"]), person(0.0, 1)]
  idle = [
    account(0.0, 2, "eu"),
    locked(account(0.0, 2, "fr"), team.size - 1),
    locked(account(0.0, 2), team.size - 1),
  ][rng.below(3)]
  goal = Goal { within: [100.0, 20.0, 10.0][rng.below(3)], move_km: [0.0, 50.0][rng.below(2)] }
  owners = [idle, Account { ..idle, work: 100_000_000 }].map(
    extra => Planner(team, accounts + [extra]).attempt(goal).plan.owners
  )
  expect owners[0] == owners[1]
}

// Allows a megabyte, and a kilobyte for each line of the input.
fn expect_modest_memory(team: [Person], accounts: [Account], goal: Goal) {
  planner = Planner(copy team, copy accounts)
  limits = tasks.Limits { memory: 1024 * (1024 + team.size + accounts.size) }
  expect tasks.isolated(limits: limits, () => planner.attempt(goal).is_settled)
}

test "one large office doesn't take memory for each of its people in each account" {
  set_time_limit(120s)
  (team, accounts) = (List.filled(400, person(0.0, 20)), List.filled(4000, account(10.0, 1)))
  expect_modest_memory(team, accounts, Goal { within: 10.0, move_km: 0.0 })
}

// Without digests, the scaling keeps its table, which has a column for each address.
test "memory follows the size of the input, if there are digests or few addresses" {
  set_time_limit(120s)
  (office_count, account_count) = each((1, 2000), (3, 2000), (1, 5000), (3, 5000), (600, 5000))
  team = List.filled_by(600, at => person(10.0 * F64(at % office_count), 20))
  accounts = List.filled_by(account_count, at => account(F64(at * 7 % (10 * office_count)), 1))
  expect_modest_memory(team, accounts, Goal { within: 10.0, move_km: each(0.0, 50.0) })
}

// Any breach of the rules would panic in Plan.new.
test "any input settles and gives a plan" (seed: u16, within: Percent, move_km: MoveCost) {
  var rng = random.new(seed)
  (team, accounts) = samples.draw(seed, rng.below(20), rng.below(80))
  attempt = Planner(team, accounts).attempt(Goal { within, move_km })
  expect attempt.is_settled and attempt.plan.owners.size == accounts.size
}

// Each type has a few values, so that places coincide or are opposite, and sizes are far apart.
table Spot   | latitude: F64 | longitude: F64 {
  home       | 10.0          | 20.0
  next_door  | 10.0          | 20.0001
  next_town  | 10.2          | 20.0
  antipode   | -10.0         | -160.0
  north_pole | 90.0          | 0.0
  date_line  | 0.0           | 180.0
}

table Amount | work: sales.Work {
  nothing    | 0
  least      | 1
  usual      | 5000
  large      | 10_000_000
  most       | 100_000_000_000
}

data OddPerson { spot: Spot, amount: Amount, speaks: Bool }
data OddAccount { spot: Spot, amount: Amount, needs: Bool, holder: u8?, is_locked: Bool }

fn odd_input(people: [OddPerson], odd_accounts: [OddAccount]) -> (List<Person>, List<Account>) {
  team = people.map(odd => Person {
    id: "",
    base: earth.place(odd.spot.latitude, odd.spot.longitude),
    capacity: odd.amount.work,
    languages: samples.speaking(if odd.speaks { ["fr"] } else { [] }),
  })

  accounts = odd_accounts.map(odd => Account {
    place: earth.place(odd.spot.latitude, odd.spot.longitude),
    work: odd.amount.work,
    language: samples.language(if odd.needs { "fr" } else { "" }),
    incumbent: if odd.holder is some(holder) and holder < team.size {
      :person(u32(holder))
    } else {
      :nobody
    },
    is_locked: odd.is_locked,
  })

  (team, accounts)
}

fn attempt_odd(people: [OddPerson], odd_accounts: [OddAccount], goal: Goal) -> Attempt {
  (team, accounts) = odd_input(people, odd_accounts)
  Planner(team, accounts).attempt(goal)
}

test "extreme places and sizes settle and give a plan" (
  people: List<OddPerson>,
  accounts: List<OddAccount>,
  goal: Goal,
) {
  set_time_limit(120s)
  attempt = attempt_odd(people, accounts, goal)
  expect attempt.plan.owners.size == accounts.size
  expect attempt.is_settled
}

type FewPeople = List<OddPerson> where it.size <= 12
type FewAccounts = List<OddAccount> where 1 <= it.size <= 12

test "so do they when there are enough accounts for the shortcuts" (
  people: FewPeople,
  accounts: FewAccounts,
  goal: Goal,
) {
  set_time_limit(120s)
  expect attempt_odd(people, accounts.repeat(few_accounts / accounts.size + 1), goal).is_settled
}

test "a full person's sliver of a vast account doesn't keep the scaling from settling" {
  people = [
    OddPerson { spot: :antipode, amount: :least, speaks: false },
    OddPerson { spot: :next_town, amount: :large, speaks: false },
  ]
  accounts = [
    OddAccount { spot: :home, amount: :nothing, needs: false, holder: none, is_locked: false },
    OddAccount { spot: :date_line, amount: :most, needs: false, holder: none, is_locked: false },
    OddAccount { spot: :date_line, amount: :large, needs: false, holder: 0, is_locked: true },
  ]
  expect attempt_odd(people, accounts, Goal { within: 12.0, move_km: 0.0 }).is_settled
}

test "nor does the price of someone with no room, when the blur is tiny" {
  people = [
    OddPerson { spot: :north_pole, amount: :most, speaks: false },
    OddPerson { spot: :next_town, amount: :most, speaks: false },
    OddPerson { spot: :date_line, amount: :least, speaks: false },
    OddPerson { spot: :antipode, amount: :most, speaks: false },
  ]
  accounts = [
    OddAccount { spot: :date_line, amount: :large, needs: false, holder: none, is_locked: false },
    OddAccount { spot: :antipode, amount: :nothing, needs: false, holder: none, is_locked: false },
  ]
  expect attempt_odd(people, accounts, Goal { within: 44.0, move_km: 0.0 }).is_settled
}

test "nor do prices that all slide together" {
  amounts = List.filled(4, Amount.least) + List.filled(7, Amount.large) + [Amount.most]
  people = amounts.map(amount => OddPerson { spot: :home, amount, speaks: false })
    + [OddPerson { spot: :north_pole, amount: :most, speaks: false }]
  only = OddAccount {
    spot: :next_door,
    amount: :usual,
    needs: false,
    holder: none,
    is_locked: false,
  }

  expect attempt_odd(people, [only], Goal { within: 0.0, move_km: 0.0 }).is_settled
}

test "nor does a share that's only just more than negligible" {
  people = [
    OddPerson { spot: :next_town, amount: :least, speaks: false },
    OddPerson { spot: :north_pole, amount: :large, speaks: false },
  ]
  vast = OddAccount { spot: :home, amount: :most, needs: false, holder: none, is_locked: false }
  expect attempt_odd(people, List.filled(75, vast), Goal { within: 0.0, move_km: 0.0 }).is_settled
}

test "nor does an imbalance that's nearly negligible, far from everyone else" {
  bases: List<(Spot, Amount)> = [
    (:home, :most),
    (:next_town, :usual),
    (:next_door, :most),
    (:north_pole, :usual),
    (:north_pole, :least),
  ]
  places: List<(Spot, Amount)> = [
    (:next_town, :large),
    (:north_pole, :usual),
    (:north_pole, :usual),
    (:north_pole, :usual),
    (:next_door, :most),
  ]
  people = bases.map(((spot, amount)) => OddPerson { spot, amount, speaks: false })
  accounts = places.map(((spot, amount)) => OddAccount {
    spot,
    amount,
    needs: false,
    holder: none,
    is_locked: false,
  })

  expect attempt_odd(people, accounts, Goal { within: 0.0, move_km: 0.0 }).is_settled
}

test "nor do many shares of a few minutes each, spread over the world" {
  spots: List<Spot> = [:antipode, :home, :date_line, :home, :antipode]
  people = List.filled_by(each(150, 195, 260), at => OddPerson {
    spot: spots[at % 5],
    amount: if at % 7 < 2 { :least } else { :usual },
    speaks: false,
  })

  only = OddAccount {
    spot: :antipode,
    amount: :usual,
    needs: false,
    holder: none,
    is_locked: false,
  }

  expect attempt_odd(people, [only], Goal { within: 0.0, move_km: 0.0 }).is_settled
}

test "nor does a price that has far to go, but only creeps" {
  rows: List<(Spot, Amount, Bool)> = [
    (:next_door, :large, true),
    (:next_door, :large, false),
    (:next_town, :least, true),
    (:home, :large, true),
    (:antipode, :large, false),
    (:home, :large, false),
    (:home, :most, false),
    (:home, :large, false),
    (:next_door, :large, false),
    (:next_door, :large, false),
    (:next_door, :large, false),
    (:north_pole, :large, false),
    (:home, :large, false),
    (:date_line, :large, true),
    (:home, :large, false),
  ]
  people = rows.map(((spot, amount, speaks)) => OddPerson { spot, amount, speaks })
  places: List<(Spot, Amount, Bool)> = [
    (:antipode, :usual, false),
    (:date_line, :large, true),
    (:next_town, :large, true),
  ]
  accounts = places.map(((spot, amount, needs)) => OddAccount {
    spot,
    amount,
    needs,
    holder: none,
    is_locked: false,
  })

  expect attempt_odd(people, accounts, Goal { within: 0.0, move_km: 0.0 }).is_settled
}

// With two people, the best split gives the first the accounts that they're relatively nearest to.
test "a plan costs little more than the best one could" (seed: u16) {
  var rng = random.new(seed)
  team = [person(0.0, 9000), person(300.0, 9000)]
  accounts = List.filled_by(300, _ => Account {
    ..account(0.0, rng.between(1, 20)),
    place: earth.place(2.0 * rng.float(), 2.0 * rng.float()),
  })

  km = accounts.map(one => team.map(member => one.place.km_to(member.base)))
  plan = plan_for(team, accounts, 2.0, 0.0)

  var cost = 0.0, best = 0.0, room = 0.51 * F64(accounts.sum(one => Int(one.work)))
  for index in List.filled_by(300, at => at).sorted_by(at => km[at][0] - km[at][1]) {
    work = F64(accounts[index].work)
    first_part = if km[index][0] < km[index][1] { min(work, room) } else { 0.0 }
    room -= first_part
    best += first_part * km[index][0] + (work - first_part) * km[index][1]
    cost += work * km[index][if plan.owners[index] == 0 { 0 } else { 1 }]
  }

  expect best * 0.9999 <= cost <= best * 1.002
}

test "the shortcuts give a plan that's as good as the one without them" {
  set_time_limit(120s)
  (team, accounts) = samples.draw(each(1, 2), 16, 4000)
  quick = Planner(team, accounts)
  thorough = Planner {
    ..quick,
    atlas: Atlas(Layout(team, accounts, quick.shares.pools)),
    queue: Queue(team, accounts, quick.shares, 0.0),
  }

  goal = each(Goal { within: 100.0, move_km: 0.0 }, Goal { within: 2.0, move_km: 300.0 })
  scores = [quick, thorough].map(
    planner => score.Score(team, accounts, quick.shares.fair_hours, planner.attempt(goal).plan)
  )
  expect scores[0].cost(goal.move_km) <= 1.002 * scores[1].cost(goal.move_km)
  expect scores[0].overload_hours <= scores[1].overload_hours + team.size  // Each is rounded up.
  expect scores[0].widest_gap <= goal.within / 100.0 + 1e-5
}

fn expect_no_needless_overtime(seed: Int, account_count: Size, busiest: F64) {
  var rng = random.new(seed)
  (drawn, accounts) = samples.draw(seed, account_count / rng.between(20, 80), account_count)
  team = samples.tightened(drawn, accounts, busiest)
  plan =
    plan_for(team, accounts, [100.0, 10.0, 2.0][rng.below(3)], [0.0, 30.0, 150.0][rng.below(3)])
  expect_no_helpful_move(team, accounts, plan.owners)
}

test "a nearly full team has no overtime that moving one account would lessen" (seed: u16) {
  set_time_limit(120s)
  expect_no_needless_overtime(seed, [600, 2500][seed % 2], [0.98, 0.995, 1.0, 1.005, 1.1][seed % 5])
}

test "nor does one whose busy people have only full neighbors" {
  expect_no_needless_overtime(2, 600, 1.0)
}

test "a part-timer doesn't keep an account that only a colleague has the capacity for" {
  team = [person(0.0, 800), person(100.0, 1600)]
  small = List.filled_by(25, at => held(account(60.0 + F64(at), 40), 1))
  plan = plan_for(team, small + [held(account(0.0, 1200), 0)], 100.0, each(0.0, 500.0))
  expect plan.overloads == [0, 0]
}

// Tries each account whose owner has overtime with every colleague, in return for any
// one of theirs, or for any number of their smallest.
fn count_helpful_trades(team: [Person], accounts: [Account], plan: Plan) -> Int {
  excesses = excesses_of(team, accounts, plan.owners)
  var count = 0
  for index, owner in plan.owners {
    work = accounts[index].work
    if owner == sales.nobody or excesses[owner] <= 0 { continue }
    for other in 0..u32(team.size) {
      if other == owner or not sales.may_own(team, other, accounts[index]) { continue }
      var theirs = List<Int>()
      for at, one in accounts {
        if plan.owners[at] == other and sales.may_own(team, owner, one) { theirs.push(one.work) }
      }

      theirs.sort()
      for back in theirs + List.filled_by(theirs.size, at => theirs[..at + 1].sum()) {
        count += Int(added_overtime(excesses, owner, other, work - back) < 0)
      }
    }
  }

  count
}

test "a small team has no overtime that a trade would lessen" (seed: u16) {
  var rng = random.new(seed)
  (drawn, even) = samples.draw(seed, rng.between(2, 16), rng.between(2, 150))
  accounts =
    even.map(one => Account { ..one, work: one.work * (if rng.chance(0.05) { 20 } else { 1 }) })
  team = samples.tightened(drawn, accounts, [0.8, 0.95, 1.0, 1.05][rng.below(4)])
  plan = plan_for(team, accounts, [100.0, 10.0, 2.0][rng.below(3)], [0.0, 150.0][rng.below(2)])
  expect count_helpful_trades(team, accounts, plan) == 0
}

// The shares of the very table that `attempt` rounds.
fn rounded_shares(planner: Planner, problem: Problem, solution: Solution) -> List<List<F64>> {
  expect solution.is_settled
  dense_shares(planner.solved_table(problem, solution), solution.scales, planner.accounts.size)
}

fn plain_costs(planner: Planner, problem: Problem) -> List<List<F64>> {
  plain.costs(planner.team, planner.accounts, planner.shares.pools, problem.move_km)
}

// One of twelve problems like the command's default ones, with its own blur and bands.
fn usual_problem(planner: Planner, number: Size) -> Problem {
  move_km = min(planner.typical_km, 4000.0) * [0.0, 1.0, 5.0][number / 4 % 3]
  planner.problem(Goal { within: [100.0, 20.0, 10.0, 2.0][number % 4], move_km })
}

// Plain scaling is too slow for every input. But it only stops at prices that balance the plain
// table, so this checks that the command's prices do, and that the two tables agree at them.
// `drift` is how much more than usual each cell may be off.
fn expect_plain_fixed_point(
  planner: Planner,
  problem: Problem,
  solution: Solution,
  drift: F64 = 0.0,
) {
  expected = plain_costs(planner, problem)
    .map(row => plain.row_shares(row, solution.prices, problem.blur_km))
  expect plain.largest_difference(rounded_shares(planner, problem, solution), expected)
    < 0.0005 + drift
  least_slack = 0.01 + (2e-7 + drift) * planner.hours
  for at, band in problem.bands {
    load = plain.column_hours(planner.accounts, expected, at)
    plain.expect_balanced(load, solution.prices[at], band, least_slack)
    expect solution.loads[at].is_near(load, 0.001 * load + least_slack)
  }
}

test "the command's table is the plain one for its prices, and they balance it" (seed: u16) {
  set_time_limit(120s)
  var rng = random.new(seed)
  (team_size, count) = (rng.between(1, 40), [40, 600, 2000, 2001, 4000][rng.below(5)])
  (team, accounts) = if rng.chance(0.5) {
    samples.draw(seed, team_size, count)
  } else {
    samples.draw_towns(seed, team_size, count)
  }

  planner = Planner(team, accounts)
  problem = usual_problem(planner, rng.below(12))
  expect planner.atlas.is_sketched() == (count > 2000)
  expect_plain_fixed_point(planner, problem, sinkhorn.solve(planner.atlas, problem))
}

test "so is one for two people who are a few streets apart" {
  team = [(40.75, -73.99), (40.76, -73.98)].map(((latitude, longitude)) => Person {
    ..person(0.0, 1600),
    base: earth.place(latitude, longitude),
  })

  planner = Planner(team, [Account { place: earth.place(40.755, -73.985), work: 10_000 }])
  problem = planner.problem(Goal { within: 100.0, move_km: 0.0 })
  expect_plain_fixed_point(planner, problem, sinkhorn.solve(planner.atlas, problem))
}

test "so is any within one city" (seed: u16) {
  set_time_limit(120s)
  var rng = random.new(seed)
  (team_size, count) = (rng.between(2, 20), [1, 40, 600, 2001][rng.below(4)])
  (team, accounts) = samples.draw_cities(seed, team_size, count, degrees_apart: 0.0)
  planner = Planner(team, accounts)
  problem = usual_problem(planner, rng.below(12))
  expect_plain_fixed_point(planner, problem, sinkhorn.solve(planner.atlas, problem))
}

test "so is a large one that digests alone have scaled" {
  set_time_limit(120s)
  (team, accounts) = samples.draw_towns(1, 150, 30_000)
  planner = Planner(team, accounts)
  problem = usual_problem(planner, each(0, 6, 11))
  expect_plain_fixed_point(planner, problem, descent.solve(planner.atlas, problem))
}

// Single precision holds a cost to a part of the longest trip, which matters beside a small blur.
test "between distant cities, it's as near as README.md says" (seed: u16) {
  set_time_limit(120s)
  var rng = random.new(seed)
  (team_size, count) = (rng.between(2, 20), [1, 40, 600, 2001][rng.below(4)])
  degrees_apart = [1.0, 6.0, 30.0, 75.0, 130.0][rng.below(5)]
  (team, accounts) = samples.draw_cities(seed, team_size, count, degrees_apart)
  planner = Planner(team, accounts)
  problem = usual_problem(planner, rng.below(12))

  trips = team.flat_map(member => accounts.map(one => one.place.km_to(member.base)))
  longest_km = trips.max() else panic("there's a person and an account")
  drift = max(0.0005 * longest_km / (125.0 * max(planner.typical_km, 1.6)) - 0.0005, 0.0)
  expect_plain_fixed_point(planner, problem, sinkhorn.solve(planner.atlas, problem), drift)
}

test "the command's table matches plain scaling that starts from scratch" {
  set_time_limit(120s)
  number = each(0, 1, 3, 5, 7, 8, 10)
  (count, limit) = each((300, 0.005), (2500, 0.002))
  (team, accounts) = samples.draw(number, [5, 12, 20][number % 3], count)
  planner = Planner(team, accounts)
  problem = usual_problem(planner, number)
  expected = plain.scale(accounts, plain_costs(planner, problem), problem.bands, problem.blur_km)

  // The command stops when the loads are right to 0.1%. What's left is passed from neighbor to
  // neighbor, and one account on a border may take up all of it. So these limits are on sums.
  usual = rounded_shares(planner, problem, sinkhorn.solve(planner.atlas, problem))
  errors = List.filled_by(accounts.size, index => {
    List.filled_by(team.size, at => (usual[index][at] - expected[index][at]).abs())
  })

  misplaced = List.filled_by(team.size, at => plain.column_hours(accounts, errors, at))
  expect misplaced.sum() <= limit * planner.shares.fair_hours.sum()
  for at, hours in misplaced { expect hours <= 5.0 * limit * planner.shares.fair_hours[at] }

  // With a hundredth of that tolerance, every cell is right to 0.5% of its own account.
  strict = Problem { ..problem, accuracy: problem.accuracy / 100.0 }
  precise = rounded_shares(planner, strict, sinkhorn.solve(planner.atlas, strict))
  expect plain.largest_difference(precise, expected) < 0.005
}

// A proposal that broke a rule or the limit would panic in `ration`.
test "extreme places and sizes give a plan within a limit" (
  people: FewPeople,
  odd_accounts: FewAccounts,
  goal: Goal,
  extra: u8,
) {
  set_time_limit(120s)
  (team, accounts) = odd_input(people, odd_accounts.repeat(3))
  planner = Planner(team, accounts, moves.count_forced(team, accounts) + extra % 5)
  attempt = planner.attempt(goal)
  expect planner.ration(goal, attempt.plan.owners, attempt.prices).owners.size == accounts.size
}
