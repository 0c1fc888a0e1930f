import random
import ./goals { choose_goals }
import ./key_accounts
import ./moves
import ./plain_rules {
  added_overtime, each_single_move, excesses_of, expect_no_helpful_move, is_pinned,
}
import ./plan { Plan }
import ./sales { Account, Person }
import ./samples

test "fairness costs travel, and a dearer move means fewer moves" {
  (team, accounts) = samples.draw(5, 8, 1500)
  planner = Planner(team, accounts)
  scores = run(planner, choose_goals(planner, [100.0, 2.0], [0.0, 200.0])).map(row => row.score)
  [loose, fair, loyal_loose, loyal_fair] = scores else panic("there are four goals")
  expect fair.uneven_hours < loose.uneven_hours and fair.travel_km > loose.travel_km
  expect loyal_loose.moved < loose.moved and loyal_loose.travel_km > loose.travel_km
  expect loyal_fair.moved < fair.moved and loyal_fair.travel_km > fair.travel_km
}

fn expect_unbeaten(seed: u16) {
  (team, accounts) = samples.draw(seed, 4, 25)
  planner = Planner(team, accounts)
  rows = run(planner, choose_goals(planner, [], []))
  for row in rows {
    own = row.score
    for rival in rows.map(other => other.score) {
      // A tie goes to the lowest plan number, though its sum may end in a higher digit.
      expect rival.cost(row.goal.move_km) >= own.cost(row.goal.move_km) * (1.0 - 1e-15)
        or rival.overload_hours > own.overload_hours
        or rival.uneven_hours > own.uneven_hours
        or rival.widest_gap > own.widest_gap
    }
  }
}

test "no plan is beaten on every count by another that's shown" (seed: u16) {
  expect_unbeaten(seed)
}

test "nor is one whose cost ties with another's, because people share an office" {
  expect_unbeaten(each(12485, 25849, 37028, 49924, 58339, 63273, 63573, 63689))
}

test "a goal that takes another's plan takes its score too" {
  var taken = 0
  for seed in 0..10 {
    (team, accounts) = samples.draw(seed, 4, 25)
    planner = Planner(team, accounts)
    for row in run(planner, choose_goals(planner, [], [])) {
      remade = Plan(team, accounts, row.plan.owners)
      expect row.score == Score(team, accounts, planner.shares.fair_hours, remade)
      taken += Int(row.plan.owners != planner.attempt(row.goal).plan.owners)
    }
  }

  expect taken > 0
}

test "no row passes the limit, or has overtime that a move within it would lessen" (seed: u16) {
  set_time_limit(120s)
  var rng = random.new(seed)
  (drawn, accounts) = samples.draw(seed, rng.below(8), rng.below(40))
  team = samples.tightened(drawn, accounts, [0.7, 0.95, 1.0, 1.2][rng.below(4)])
  limit = moves.count_forced(team, accounts) + rng.below(8)
  planner = Planner(team, accounts, limit)
  for row in run(planner, choose_goals(planner, [100.0, 5.0], [0.0, 300.0])) {
    expect_no_helpful_move(team, accounts, row.plan.owners, limit)
  }
}

test "a limit that no row would pass changes no plan" (seed: u16) {
  (team, accounts) = samples.draw(seed, 4, 25)
  free = Planner(team, accounts)
  goals = choose_goals(free, [], [])
  rows = run(free, goals)
  limited = run(Planner(team, accounts, rows.map(row => row.score.moved).max()), goals)
  expect limited.map(row => row.plan.owners) == rows.map(row => row.plan.owners)
}

fn owners_by_row(planner: Planner) -> List<List<u32>> {
  run(planner, choose_goals(planner, [100.0, 5.0], [])).map(row => row.plan.owners)
}

test "with room to spare, key accounts give the plans that locking them would" (seed: u16) {
  set_time_limit(120s)
  var rng = random.new(seed)
  (drawn_team, drawn) = samples.draw(seed, rng.below(6), rng.below(40))
  team = drawn_team.map(member => Person { ..member, capacity: 1000 * member.capacity })
  least = rng.below(2000)
  limit: Int? = if rng.chance(0.5) { moves.count_forced(team, drawn) + rng.below(8) } else { none }

  var marked = copy drawn
  key_accounts.mark(edit marked, least)
  edited = drawn.map(one => {
    may_stay = one.incumbent is :person(holder) and sales.may_own(team, holder, one)
    Account { ..one, is_locked: one.is_locked or (one.work >= least and may_stay) }
  })

  expect owners_by_row(Planner(team, marked, limit)) == owners_by_row(Planner(team, edited, limit))
}

// Draws one goal for a team that may be roomy or overfull, with a few accounts that are far larger
// than the rest, and perhaps key accounts. Returns its row, when it's run by itself.
fn draw_row(seed: u16, team_size: Size, account_count: Size, is_limited: Bool) -> (Planner, Row) {
  var rng = random.new(seed)
  (drawn_team, drawn) = if rng.chance(0.5) {
    samples.draw(seed, team_size, account_count)
  } else {
    samples.draw_towns(seed, team_size, account_count)
  }

  var accounts = drawn.map(one => {
    is_large = rng.below(account_count) < team_size
    Account { ..one, work: one.work * (if is_large { 1 + account_count / team_size } else { 1 }) }
  })

  team = samples.tightened(drawn_team, accounts, [0.6, 0.9, 0.99, 1.0, 1.1][rng.below(5)])
  if rng.chance(0.5) { key_accounts.mark(edit accounts, rng.below(3000)) }
  most = moves.count_forced(team, accounts) + rng.below(account_count / 2 + 1)
  planner = Planner(team, accounts, if is_limited { most } else { none })
  within = [100.0, 20.0, 10.0, 2.0, 0.0][rng.below(5)]
  row = run(planner, [Goal { within, move_km: [0.0, 100.0, 5000.0][rng.below(3)] }])[0]
  (planner, row)
}

// The hours by which someone would be farther outside the row's band, with this much more work.
fn added_miss(planner: Planner, row: Row, member: u32, work: Int) -> F64 {
  (fair, load) = (planner.shares.fair_hours[member], row.plan.loads[member])
  misses = [load, load + work].map(
    total => max((F64(total) / 100.0 - fair).abs() - fair * row.goal.within / 100.0, 0.0)
  )
  misses[1] - misses[0]
}

fn is_far_off(planner: Planner, row: Row, member: u32) -> Bool {
  (fair, load) = (planner.shares.fair_hours[member], F64(row.plan.loads[member]) / 100.0)
  (load - fair).abs() > fair * (row.goal.within + 1.0) / 100.0 + 1e-4
}

// Tries every account with every other person, by the words of the rule.
fn expect_no_harmless_move(planner: Planner, row: Row) {
  has_spare = row.score.moved != planner.limit
  each_single_move(planner.team, planner.accounts, row.plan.owners, move => {
    (one, giver, taker) = (move.account, move.giver, move.taker)
    if is_pinned(planner.team, one) or (one.is_held_by(giver) and not has_spare) { return }
    (from, to) =
      (added_miss(planner, row, giver, -one.work), added_miss(planner, row, taker, one.work))
    helps = (from < -1e-4 and is_far_off(planner, row, giver))
      or (to < -1e-4 and is_far_off(planner, row, taker))
    expect not helps or max(from, to) > 1e-9 or move.added_overtime > 0
  })
}

test "a goal by itself leaves nobody over a point out while a harmless move would help" (
  seed: u16,
  is_limited: Bool,
) {
  set_time_limit(120s)
  (planner, row) = draw_row(seed, 2 + seed % 11, [8, 30, 150][seed % 3], is_limited)
  expect_no_harmless_move(planner, row)
}

test "nor does one for a large team, with enough accounts for the shortcuts" {
  set_time_limit(120s)
  (planner, row) = draw_row(u16(each(0..6)), 50, 2600, each(false, true))
  expect_no_harmless_move(planner, row)
}

// Tries every two accounts that are free to move.
fn expect_no_helpful_swap(team: [Person], accounts: [Account], plan: Plan) {
  excesses = excesses_of(team, accounts, plan.owners)
  free = List
    .filled_by(accounts.size, at => at)
    .filter(at => plan.owners[at] != sales.nobody and not is_pinned(team, accounts[at]))
  for first in free {
    for second in free {
      (giver, taker) = (plan.owners[first], plan.owners[second])
      if giver == taker or not sales.may_own(team, taker, accounts[first]) { continue }
      if not sales.may_own(team, giver, accounts[second]) { continue }
      work = accounts[first].work - accounts[second].work
      expect added_overtime(excesses, giver, taker, work) >= 0
    }
  }
}

// Today's owners would all be within 2% of their capacities, but most accounts are placed afresh.
test "with no limit and up to 17 people, no swap would lessen a plan's overtime" (seed: u16) {
  set_time_limit(120s)
  var rng = random.new(seed)
  team_size = rng.between(2, 17)
  var (team, accounts) = samples.draw_towns(seed, team_size, team_size * rng.between(2, 8))
  for at, edit member in team {
    load = accounts.sum(one => if one.is_held_by(at) { Int(one.work) } else { 0 })
    member.capacity = load * rng.between(98, 102) / 100
  }

  for edit one in accounts {
    if not one.is_locked and rng.chance(0.6) { one.incumbent = :nobody }
    if rng.chance(0.8) { one.language = sales.any_language }
  }

  if rng.chance(0.5) { key_accounts.mark(edit accounts, rng.below(2000)) }
  planner = Planner(team, accounts)
  for row in run(planner, choose_goals(planner, [100.0, 2.0], [[0.0, 300.0][rng.below(2)]])) {
    expect_no_helpful_swap(team, accounts, row.plan)
  }
}

test "nor would one where a few accounts are far larger than the rest" (seed: u16) {
  set_time_limit(120s)
  (planner, row) = draw_row(seed, 17 - seed % 16, [8, 30, 150][seed % 3], is_limited: false)
  expect_no_helpful_swap(planner.team, planner.accounts, row.plan)
}

test "an account of 0 hours stays if it may, or else goes to the nearest who may have it" (
  seed: u16,
  is_limited: Bool,
) {
  set_time_limit(120s)
  (planner, row) = draw_row(seed, 2 + seed % 11, [40, 200, 200, 2100][seed % 4], is_limited)
  team = planner.team[..]
  for index, one in planner.accounts {
    if one.work > 0 { continue }
    takers = List.filled_by(team.size, at => u32(at)).filter(at => sales.may_own(team, at, one))
    owner = row.plan.owners[index]
    if takers.first_where(at => one.is_held_by(at)) is some(holder) {
      expect owner == holder
    } else {
      expect takers.all(at => one.place.km_to(team[at].base) >= one.place.km_to(team[owner].base))
    }
  }
}
