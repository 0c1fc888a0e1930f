import random
import ./goals { choose_goals }
import ./key_accounts
import ./moves
import ./sales { Account, Person }
import ./samples

test "fairness costs travel, and a dearer move means fewer moves" {
  (team, accounts) = samples.draw(5, 8, 1500)
  planner = Planner(team, accounts)
  scores = run(planner, choose_goals(planner, [100.0, 2.0], [0.0, 200.0])).map(row => row.score)
  [loose, fair, loyal_loose, loyal_fair] = scores else panic("there are four goals")
  expect fair.uneven_hours < loose.uneven_hours and fair.travel_km > loose.travel_km
  expect loyal_loose.moved < loose.moved and loyal_loose.travel_km > loose.travel_km
  expect loyal_fair.moved < fair.moved and loyal_fair.travel_km > fair.travel_km
}

// Draws one goal for a team that may be roomy or overfull, with a few accounts that are far larger
// than the rest, and perhaps key accounts. Returns its row, when it's run by itself.
pub fn draw_row(
  seed: u16,
  team_size: Size,
  account_count: Size,
  is_limited: Bool,
) -> (Planner, Row) {
  var rng = random.new(seed)
  (drawn_team, drawn) = if rng.chance(0.5) {
    samples.draw(seed, team_size, account_count)
  } else {
    samples.draw_towns(seed, team_size, account_count)
  }

  var accounts = drawn.map(one => {
    is_large = rng.below(account_count) < team_size
    Account { ..one, work: one.work * (if is_large { 1 + account_count / team_size } else { 1 }) }
  })

  team = samples.tightened(drawn_team, accounts, [0.6, 0.9, 0.99, 1.0, 1.1][rng.below(5)])
  if rng.chance(0.5) { key_accounts.mark(edit accounts, rng.below(3000)) }
  most = moves.count_forced(team, accounts) + rng.below(account_count / 2 + 1)
  planner = Planner(team, accounts, if is_limited { most } else { none })
  within = [100.0, 20.0, 10.0, 2.0, 0.0][rng.below(5)]
  row = run(planner, [Goal { within, move_km: [0.0, 100.0, 5000.0][rng.below(3)] }])[0]
  (planner, row)
}
