import random
import ./fairness { Shares }
import ./layout { Layout }
import ./plain
import ./samples
import ./table { dense_shares }

// The balanced table is the only one whose prices hold its loads in their bands. So this builds the
// plain table from the prices, and checks both that it's balanced and that it's the fast one.
test "the prices balance the plain table, which matches the fast one" (seed: u16) {
  set_time_limit(120s)
  var rng = random.new(seed)
  (team, accounts) = samples.draw(seed, rng.between(1, 20), rng.between(500, 1000))
  shares = Shares(team, accounts)
  bands = shares.unlocked_bands(shares.bands(team, [1.0, 0.1, 0.02][rng.below(3)]))
  problem = Problem { bands, move_km: [0.0, 40.0, 300.0][rng.below(3)], blur_km: 3.0 }
  var atlas = Atlas(Layout(team, accounts, shares.pools))
  atlas.sketch(problem.blur_km)
  solution = sinkhorn.solve(atlas, problem)
  expect solution.is_settled

  expected = plain.costs(team, accounts, shares.pools, problem.move_km)
    .map(row => plain.row_shares(row, solution.prices, problem.blur_km))
  for person, band in bands {
    load = plain.column_hours(accounts, expected, person)
    plain.expect_balanced(load, solution.prices[person], band, 0.01)
  }

  found =
    dense_shares(atlas.table(solution.built_at, solution.terms), solution.scales, accounts.size)
  expect plain.largest_difference(found, expected) < 0.002
}

test "digests settle without falling back on the slower scaling" {
  (team, accounts) = samples.draw(4, 24, 3000)
  shares = Shares(team, accounts)
  bands = shares.unlocked_bands(shares.bands(team, each(1.0, 0.02)))
  var atlas = Atlas(Layout(team, accounts, shares.pools))
  atlas.sketch(2.0)
  expect solve(atlas, Problem { bands, move_km: each(0.0, 100.0), blur_km: 2.0 }).is_settled
}
