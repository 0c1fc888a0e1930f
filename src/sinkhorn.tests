import random
import ./fairness { Shares }
import ./plain
import ./sales { Account }
import ./samples { account, person }
import ./table { dense_shares }

fn in_hours(accounts: [Account], shares: [List<F64>]) -> List<List<F64>> {
  List.filled_by(
    accounts.size,
    at => shares[at].map(share => share * F64(accounts[at].work) / 100.0),
  )
}

fn solved_shares(accounts: [Account], arranged: Layout, problem: Problem) -> List<List<F64>> {
  atlas = Atlas(arranged)
  solution = solve(atlas, problem)
  if not solution.is_settled { panic("the scaling didn't settle") }

  dense_shares(atlas.table(solution.built_at, solution.terms), solution.scales, accounts.size)
}

fn compare_with_plain(seed: Int) {
  var rng = random.new(seed)
  (team, accounts) = samples.draw(seed, rng.between(1, 7), rng.between(1, 40))
  shares = Shares(team, accounts)
  bands = shares.unlocked_bands(shares.bands(team, [1.0, 0.1, 0.02][rng.below(3)]))
  move_km = [0.0, 40.0, 300.0][rng.below(3)]
  blur_km = [3.0, 10.0, 30.0][rng.below(3)]
  problem = Problem { bands, move_km, blur_km }
  arranged = Layout(team, accounts, shares.pools)
  costs = plain.costs(team, accounts, shares.pools, move_km)
  expected = in_hours(accounts, plain.scale(accounts, costs, bands, blur_km))

  // As the command runs it, no cell is off by more than 0.2% of all the work.
  usual = in_hours(accounts, solved_shares(accounts, arranged, problem))
  expect plain.largest_difference(usual, expected) <= 0.002 * shares.fair_hours.sum() + 0.005

  // Run further, it reaches the same table to within a minute of work in every cell.
  precise =
    in_hours(accounts, solved_shares(accounts, arranged, Problem { ..problem, accuracy: 1e-6 }))
  expect plain.largest_difference(precise, expected) < 1.0 / 60.0
}

test "the fractional table matches the plain version" (seed: u16) {
  set_time_limit(120s)
  compare_with_plain(seed)
}

test "the table matches the plain one where the bands' edges add up to almost exactly the work" {
  set_time_limit(120s)
  compare_with_plain(each(5132, 6955))
}

test "work crosses a gap of a hundred thousand blurs if the bands need it to" {
  team = [person(0.0, 100), person(5000.0, 100)]
  accounts = [account(0.0, 30), account(10.0, 30), account(20.0, 40)]
  shares = Shares(team, accounts)
  bands = shares.unlocked_bands(shares.bands(team, 0.0))
  problem = Problem { bands, move_km: 0.0, blur_km: 0.05 }
  solved = solved_shares(accounts, Layout(team, accounts, shares.pools), problem)
  expect plain.largest_difference(solved, [[1.0, 0.0], [2.0 / 3.0, 1.0 / 3.0], [0.0, 1.0]]) < 0.005
}

test "bands that can't be reached are reported as unsettled" {
  team = [person(0.0, 100)]
  accounts = [account(0.0, 30)]
  problem = Problem { bands: [Band { least: 0.0, most: 10.0 }], move_km: 0.0, blur_km: 0.05 }
  arranged = Layout(team, accounts, Shares(team, accounts).pools)
  expect not solve(Atlas(arranged), problem).is_settled
}
