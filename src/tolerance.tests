// The command's own fractional table has to match the plain one, within README.md's tolerances.
import random
import ./descent
import ./earth
import ./plain
import ./planner { Goal, Planner, atlas_of, problem_for, rounded_shares }
import ./sales { Account, Person }
import ./samples { person }
import ./sinkhorn { Problem, Solution }

fn plain_costs(planner: Planner, problem: Problem) -> List<List<F64>> {
  plain.costs(planner.team, planner.accounts, planner.shares.pools, problem.move_km)
}

// One of twelve problems like the command's default ones, with its own blur and bands.
fn usual_problem(planner: Planner, number: Size) -> Problem {
  move_km = min(planner.typical_km, 4000.0) * [0.0, 1.0, 5.0][number / 4 % 3]
  problem_for(planner, Goal { within: [100.0, 20.0, 10.0, 2.0][number % 4], move_km })
}

// Plain scaling is too slow for every input. But it only stops at prices that balance the plain
// table, so this checks that the command's prices do, and that the two tables agree at them.
// `drift` is how much more than usual each cell may be off.
fn expect_plain_fixed_point(
  planner: Planner,
  problem: Problem,
  solution: Solution,
  drift: F64 = 0.0,
) {
  expected = plain_costs(planner, problem)
    .map(row => plain.row_shares(row, solution.prices, problem.blur_km))
  expect plain.largest_difference(rounded_shares(planner, problem, solution), expected)
    < 0.0005 + drift
  least_slack = 0.01 + (2e-7 + drift) * planner.hours
  for at, band in problem.bands {
    load = plain.column_hours(planner.accounts, expected, at)
    plain.expect_balanced(load, solution.prices[at], band, least_slack)
    expect solution.loads[at].is_near(load, 0.001 * load + least_slack)
  }
}

test "the command's table is the plain one for its prices, and they balance it" (seed: u16) {
  set_time_limit(120s)
  var rng = random.new(seed)
  (team_size, count) = (rng.between(1, 40), [40, 600, 2000, 2001, 4000][rng.below(5)])
  (team, accounts) = if rng.chance(0.5) {
    samples.draw(seed, team_size, count)
  } else {
    samples.draw_towns(seed, team_size, count)
  }

  planner = Planner(team, accounts)
  problem = usual_problem(planner, rng.below(12))
  expect atlas_of(planner).is_sketched() == (count > 2000)
  expect_plain_fixed_point(planner, problem, sinkhorn.solve(atlas_of(planner), problem))
}

test "the table is the plain one for two people who are a few streets apart" {
  team = [(40.75, -73.99), (40.76, -73.98)].map(((latitude, longitude)) => Person {
    ..person(0.0, 1600),
    base: earth.place(latitude, longitude),
  })

  planner = Planner(team, [Account { place: earth.place(40.755, -73.985), work: 10_000 }])
  problem = problem_for(planner, Goal { within: 100.0, move_km: 0.0 })
  expect_plain_fixed_point(planner, problem, sinkhorn.solve(atlas_of(planner), problem))
}

test "the table is the plain one within any one city" (seed: u16) {
  set_time_limit(120s)
  var rng = random.new(seed)
  (team_size, count) = (rng.between(2, 20), [1, 40, 600, 2001][rng.below(4)])
  (team, accounts) = samples.draw_cities(seed, team_size, count, degrees_apart: 0.0)
  planner = Planner(team, accounts)
  problem = usual_problem(planner, rng.below(12))
  expect_plain_fixed_point(planner, problem, sinkhorn.solve(atlas_of(planner), problem))
}

test "a large table that digests alone have scaled is the plain one" {
  set_time_limit(120s)
  (team, accounts) = samples.draw_towns(1, 150, 30_000)
  planner = Planner(team, accounts)
  problem = usual_problem(planner, each(0, 6, 11))
  expect_plain_fixed_point(planner, problem, descent.solve(atlas_of(planner), problem))
}

// Single precision holds a cost to a part of the longest trip, which matters beside a small blur.
test "between distant cities, the table is as near the plain one as README.md says" (seed: u16) {
  set_time_limit(120s)
  var rng = random.new(seed)
  (team_size, count) = (rng.between(2, 20), [1, 40, 600, 2001][rng.below(4)])
  degrees_apart = [1.0, 6.0, 30.0, 75.0, 130.0][rng.below(5)]
  (team, accounts) = samples.draw_cities(seed, team_size, count, degrees_apart)
  planner = Planner(team, accounts)
  problem = usual_problem(planner, rng.below(12))

  trips = team.flat_map(member => accounts.map(one => one.place.km_to(member.base)))
  longest_km = trips.max() else panic("there's a person and an account")
  drift = max(0.0005 * longest_km / (125.0 * max(planner.typical_km, 1.6)) - 0.0005, 0.0)
  expect_plain_fixed_point(planner, problem, sinkhorn.solve(atlas_of(planner), problem), drift)
}

test "the command's table matches plain scaling that starts from scratch" {
  set_time_limit(120s)
  number = each(0, 1, 3, 5, 7, 8, 10)
  (count, limit) = each((300, 0.005), (2500, 0.002))
  (team, accounts) = samples.draw(number, [5, 12, 20][number % 3], count)
  planner = Planner(team, accounts)
  problem = usual_problem(planner, number)
  expected = plain.scale(accounts, plain_costs(planner, problem), problem.bands, problem.blur_km)

  // The command stops when the loads are right to 0.1%. What's left is passed from neighbor to
  // neighbor, and one account on a border may take up all of it. So these limits are on sums.
  usual = rounded_shares(planner, problem, sinkhorn.solve(atlas_of(planner), problem))
  errors = List.filled_by(accounts.size, index => {
    List.filled_by(team.size, at => (usual[index][at] - expected[index][at]).abs())
  })

  misplaced = List.filled_by(team.size, at => plain.column_hours(accounts, errors, at))
  expect misplaced.sum() <= limit * planner.shares.fair_hours.sum()
  for at, hours in misplaced { expect hours <= 5.0 * limit * planner.shares.fair_hours[at] }

  // With a hundredth of that tolerance, every cell is right to 0.5% of its own account.
  strict = Problem { ..problem, accuracy: problem.accuracy / 100.0 }
  precise = rounded_shares(planner, strict, sinkhorn.solve(atlas_of(planner), strict))
  expect plain.largest_difference(precise, expected) < 0.005
}
