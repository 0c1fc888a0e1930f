import random
import ./earth
import ./fairness { Shares }
import ./plain
import ./sales
import ./samples
import ./sweep { Kept, blocks_per_sum }

// Visits each account in the table with its parts, whose shares add up to 1.
simd fn Table.each_row(self, scales: [F32], visit: fn(Size, [Part])) {
  var parts = List<Part>()
  @each_block(@layout.patches, (block, cells) => {
    for lane in 0..block.count() {
      @find_parts(block, cells, lane, scales, edit parts)
      visit(block.accounts[lane], parts)
    }
  })
}

// Returns each account's share for each person, to compare with the plain table.
pub fn dense_shares(table: Table, scales: [F32], account_count: Size) -> List<List<F64>> {
  var shares = List.filled(account_count, List.filled(scales.size, 0.0))
  table.each_row(scales, (account, parts) => {
    for part in parts { shares[account][part.person] += F64(part.share) }
  })

  shares
}

// Teams of up to 40 fill several vectors of bases, and end partway through one.
type TeamSize = Int where 0 <= it <= 40
type AccountCount = Int where 0 <= it <= 150

test "building and sweeping the table match the plain version" (
  seed: u16,
  team_size: TeamSize,
  account_count: AccountCount,
) {
  var rng = random.new(seed)
  move_km = [0.0, 30.0, 1000.0][rng.below(3)]
  blur_km = [1.0, 5.0, 100.0][rng.below(3)]
  (team, accounts) = samples.draw(seed, team_size, account_count)
  pools = Shares(team, accounts).pools
  arranged = Layout(team, accounts, pools)
  prices = team.map(_ => 200.0 * (rng.float() - 0.5))
  scales = team.map(_ => F32(0.2 + 5.0 * rng.float()))

  sites = Sites(arranged)
  fast = Table(arranged, sites, prices, Terms { move_km, blur_km })
  shares = dense_shares(fast, scales, accounts.size)
  scaled_prices = List.filled_by(team.size, at => prices[at] - blur_km * F64(scales[at]).ln())
  expected = plain.costs(team, accounts, pools, move_km)
    .map(row => plain.row_shares(row, scaled_prices, blur_km))
  expect plain.largest_difference(shares, expected) < 0.001

  // Building again leaves nothing of the first table.
  first = Table(arranged, sites, team.map(_ => 0.0), Terms { move_km: 0.0, blur_km: 50.0 })
  for person, hours in Kept(first).refilled(fast).sweep(scales) {
    expect (hours - plain.column_hours(accounts, expected, person)).abs() < 0.001 * (hours + 20.0)
  }
}

// With many accounts the blocks are small, so most people are ruled out from a block's center.
test "leaving out tiles loses no weight, and a long sweep loses no hours" {
  (team, accounts) = samples.draw(7, 20, 24_000)
  pools = Shares(team, accounts).pools
  arranged = Layout(team, accounts, pools)
  prices = List.filled_by(team.size, person => F64(person * 5))
  scales = team.map(_ => F32(1))
  sites = Sites(arranged)
  fast = Table(arranged, sites, prices, Terms { move_km: 20.0, blur_km: 2.0 })
  expect arranged.patches.sum(patch => patch.blocks.size) > blocks_per_sum

  expected = plain.costs(team, accounts, pools, 20.0).map(row => plain.row_shares(row, prices, 2.0))
  for person, hours in Kept(fast).sweep(scales) {
    expect (hours - plain.column_hours(accounts, expected, person)).abs() < 1e-4 * (hours + 20.0)
  }
}

// Vector distances jump by kilometers there, which once ruled out an account's cheapest person.
test "nobody is wrongly left out on the far side of the world" (seed: u16) {
  var rng = random.new(seed)
  team = List.filled_by(20, _ => sales.Person {
    ..samples.person(0.0, 1),
    base: earth.place(10.0 + 0.003 * rng.float(), 20.0 + 0.003 * rng.float()),
  })

  accounts = List.filled_by(30, _ => sales.Account {
    place: earth.place(-10.0 - 0.003 * rng.float(), -160.0 + 0.003 * rng.float()),
    work: 1,
  })

  arranged = Layout(team, accounts, Shares(team, accounts).pools)
  sites = Sites(arranged)
  prices = team.map(_ => 3.0 * rng.float())
  fast = Table(arranged, sites, prices, Terms { move_km: 0.0, blur_km: 0.05 })
  fast.each_row(team.map(_ => F32(1)), (account, parts) => {
    place = kernels.to_points([kernels.to_point(accounts[account].place, arranged.origin)])
    km = team.map(
      person => F64(kernels.distances(kernels.to_point(person.base, arranged.origin), place)[0])
    )
    cheapest = List.filled_by(team.size, at => km[at] + prices[at]).find_min_by(cost => cost)
    expect parts.any(part => Int(part.person) == cheapest)
  })
}
