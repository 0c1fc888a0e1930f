import random
import ./atlas { Atlas }
import ./fairness { Shares }
import ./layout { Layout }
import ./plain
import ./samples
import ./table { Terms }

test "picks are stored whole, in a team of any size" (people: [u32; 4]) {
  picks = Picks { likely: [people[0], people[1], people[2]], outsider: people[3] }
  var list = PickList(2, Int(people.max() else 0) + 1)
  list.set(1, picks)
  expect list.at(1) == picks and list.at(0) == Picks { likely: [0, 0, 0], outsider: 0 }
}

// That they're eligible is proved, but a lane's stand-in for an incumbent would be eligible too.
test "every pick has a share of its account in the plain table" (seed: u16) {
  var rng = random.new(seed)
  (team, accounts) = samples.draw_towns(seed, rng.between(1, 40), rng.below(400))
  pools = Shares(team, accounts).pools
  prices = team.map(_ => 60.0 * rng.float())
  terms = Terms { move_km: [0.0, 30.0, 1000.0][rng.below(3)], blur_km: [1.0, 10.0][rng.below(2)] }
  shares = plain.costs(team, accounts, pools, terms.move_km)
    .map(row => plain.row_shares(row, prices, terms.blur_km))

  atlas = Atlas(Layout(team, accounts, pools))
  fast = atlas.table(prices, terms)
  var lottery = Lottery(fast)

  // A pick's office has at least the least weight, and so does their fraction of it.
  least_share = F64(fast.least_weight).powi(2) / F64(team.size + 1)
  fast.each_block(atlas.layout.patches, (block, cells) => {
    drawn = lottery.draw(block, cells)
    for lane, account in block.accounts {
      expect drawn.at(lane).people().all(person => shares[account][person] >= least_share)
    }
  })
}
