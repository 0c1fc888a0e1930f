import random
import sim
import ./key_accounts
import ./sales { Account, Person }
import ./samples { account, held, key, person }

fn goal_pairs(goals: [Goal]) -> List<(F64, F64)> { goals.map(goal => (goal.move_km, goal.within)) }

test "the default move costs follow the map, and are left out if nothing can move" {
  team = [person(0.0, 10)]
  expect default_move_costs(Planner(team, [held(account(34.0, 1), 0)])) == [0.0, 30.0, 150.0]
  expect default_move_costs(Planner(team, [held(account(0.0, 1), 0)])) == [0.0, 1.0, 5.0]
  expect default_move_costs(Planner(team, [account(34.0, 1)])) == [0.0]
}

test "the default move costs leave out a key account that stays" {
  (team, far) = ([person(0.0, 10)], key(account(900.0, 5), 0))
  expect default_move_costs(Planner(team, [far])) == [0.0]
  expect default_move_costs(Planner(team, [far, held(account(34.0, 1), 0)])) == [0.0, 30.0, 150.0]
}

test "chosen goals are put in order, once each" {
  goals = choose_goals(Planner([], []), [5.0, 30.0, 5.0], [9.0, 0.0])
  expect goal_pairs(goals) == [(0.0, 30.0), (0.0, 5.0), (9.0, 30.0), (9.0, 5.0)]
}

test "fairness costs travel, and a dearer move means fewer moves" {
  (team, accounts) = samples.draw(5, 8, 1500)
  planner = Planner(team, accounts)
  scores = run(planner, choose_goals(planner, [100.0, 2.0], [0.0, 200.0])).map(row => row.score)
  [loose, fair, loyal_loose, loyal_fair] = scores else panic("there are four goals")
  expect fair.uneven_hours < loose.uneven_hours and fair.travel_km > loose.travel_km
  expect loyal_loose.moved < loose.moved and loyal_loose.travel_km > loose.travel_km
  expect loyal_fair.moved < fair.moved and loyal_fair.travel_km > fair.travel_km
}

fn expect_unbeaten(seed: u16) {
  (team, accounts) = samples.draw(seed, 4, 25)
  planner = Planner(team, accounts)
  rows = run(planner, choose_goals(planner, [], []))
  for row in rows {
    own = row.score
    for rival in rows.map(other => other.score) {
      // A tie goes to the lowest plan number, though its sum may end in a higher digit.
      expect rival.cost(row.goal.move_km) >= own.cost(row.goal.move_km) * (1.0 - 1e-15)
        or rival.overload_hours > own.overload_hours
        or rival.uneven_hours > own.uneven_hours
        or rival.widest_gap > own.widest_gap
    }
  }
}

test "no plan is beaten on every count by another that's shown" (seed: u16) {
  expect_unbeaten(seed)
}

test "nor is one whose cost ties with another's, because people share an office" {
  expect_unbeaten(each(12485, 25849, 37028, 49924, 58339, 63273, 63573, 63689))
}

test "a goal that takes another's plan takes its score too" {
  var taken = 0
  for seed in 0..10 {
    (team, accounts) = samples.draw(seed, 4, 25)
    planner = Planner(team, accounts)
    for row in run(planner, choose_goals(planner, [], [])) {
      remade = Plan(team, accounts, row.plan.owners)
      expect row.score == Score(team, accounts, planner.shares.fair_hours, remade)
      taken += Int(row.plan.owners != planner.attempt(row.goal).plan.owners)
    }
  }

  expect taken > 0
}

// A row in whole numbers, whose ties are exact. Its band and its gap are in halves of a point.
data ModelRow {
  band: Int,
  move_km: Int,
  overload: Int,
  gap: Int,
  hour_km: Int,
  moved_hours: Int,
  keys: Int = 0,
}

// Returns the position of the plan that the row should have, by the words of the rule.
fn model_choice(own: Size, models: [ModelRow]) -> Int {
  model = models[own]
  costs = models.map(other => other.hour_km + model.move_km * other.moved_hours)
  all: List<Int> = List.filled_by(models.size, at => at)
  without_overload = all.filter(at => models[at].overload == 0)
  in_band = all.filter(at => models[at].gap <= model.band and models[at].overload <= model.overload)
  if model.overload > 0 and not without_overload.is_empty() {
    return in_band
        .filter(at => models[at].overload == 0)
        .min_by(at => (models[at].keys, costs[at], at))
      else without_overload.min_by(at => (models[at].keys, models[at].gap, costs[at], at))
      else panic("there's one")
  }

  if model.gap <= model.band + 2 {
    own
  } else {
    in_band.min_by(at => (models[at].keys, costs[at], at)) else own
  }
}

// Changes the last digits, as adding up in another order would.
fn blurred(exact: F64) -> F64 {
  (exact + sim.one_of([0.0, 1e-16])) * sim.one_of([1.0, 1.0 + 1e-15])
}

// The row's count of moves is its position, which shows whose score a row has.
fn row_for(at: Size, model: ModelRow) -> Row {
  Row {
    number: at + 1,
    goal: Goal { within: F64(model.band) / 2.0, move_km: F64(model.move_km) },
    plan: Frozen.of(Plan([], [], [])),
    score: Score {
      territories: [],
      travel_km: 0.0,
      uneven_hours: 0.0,
      widest_gap: F64(model.gap) / 200.0,
      moved: at,
      moved_keys: model.keys,
      moved_hours: F64(model.moved_hours),
      hour_km: F64(model.hour_km),
      overload_hours: model.overload,
    },
    prices: [],
    is_settled: true,
  }
}

fn draw_model_row(has_keys: Bool) -> ModelRow {
  ModelRow {
    band: Sim.below(6),
    move_km: Sim.below(3),
    overload: Sim.below(3),
    gap: Sim.below(8),
    hour_km: 1 + Sim.below(3),
    moved_hours: Sim.below(2),
    keys: if has_keys { Sim.below(3) } else { 0 },
  }
}

test "rows that fall short change as a plain model says, ties and all" (size: u8) {
  has_keys = each(false, true)
  for _ in 0..20 {
    models = List.filled_by(1 + size % 7, _ => draw_model_row(has_keys))
    var rows = List.filled_by(models.size, at => row_for(at, models[at]))
    for edit row in rows {
      row.score.widest_gap = blurred(row.score.widest_gap)
      row.score.hour_km = blurred(row.score.hour_km)
    }

    for at, row in rows {
      mended = mend_shortfall(row, rows)
      expect mended.score.moved == model_choice(at, models)
      expect mended.number == row.number and mended.goal == row.goal
    }
  }
}

test "a row only gets dearer or less fair to move no key account at all, or for rule 8" (size: u8) {
  for _ in 0..20 {
    models = List.filled_by(1 + size % 7, _ => draw_model_row(has_keys: true))
    for at, row in share_plans(List.filled_by(models.size, at => row_for(at, models[at]))) {
      (own, taken) = (models[at], models[row.score.moved])
      costs = [own, taken].map(model => model.hour_km + own.move_km * model.moved_hours)
      is_no_worse = costs[1] <= costs[0] and taken.gap <= max(own.gap, own.band)
      could_spare =
        own.keys > 0 and models.any(model => model.keys == 0 and model.overload <= own.overload)
      expect is_no_worse or could_spare or model_choice(at, models) != at
      expect taken.overload <= own.overload
    }
  }
}

test "gaps are compared before they're rounded for printing" {
  model = ModelRow { band: 4, move_km: 0, overload: 0, gap: 0, hour_km: 1, moved_hours: 0 }
  (own_gap, other_gap, chosen) = each((0.030001, 0.02, 1), (0.03, 0.02, 0), (0.05, 0.020001, 0))
  var rows = List.filled_by(2, at => row_for(at, model))
  (rows[0].score.widest_gap, rows[1].score.widest_gap) = (own_gap, other_gap)
  expect mend_shortfall(rows[0], rows).score.moved == chosen
}

// Each row has a band of 2%, and is given as its overload, gap, cost and moved key accounts.
fn shared_from(models: [(Int, Int, Int, Int)]) -> List<Int> {
  rows = List.filled_by(models.size, at => {
    (overload, gap, hour_km, keys) = models[at]
    row_for(at, ModelRow { band: 4, move_km: 0, overload, gap, hour_km, moved_hours: 0, keys })
  })

  share_plans(rows).map(row => row.score.moved)
}

test "a row keeps a key account if another shows that it can, whatever the cost and the gap" {
  expect shared_from([(0, 0, 1, 2), (0, 0, 1, 1), (0, 50, 9, 0)]) == [2, 2, 2]
  expect shared_from([(0, 0, 1, 1), (0, 50, 1, 0), (0, 4, 9, 0)]) == [2, 2, 2]
}

test "a row doesn't take a dearer plan that only moves fewer key accounts" {
  expect shared_from([(0, 0, 1, 47), (0, 44, 900, 46)]) == [0, 0]
  expect shared_from([(0, 0, 1, 47), (0, 0, 900, 46)]) == [0, 1]
}

test "a row only gives up a key account for a plan that rule 8 calls for" {
  expect shared_from([(9, 0, 9, 0), (5, 0, 1, 1)]) == [0, 1]
  expect shared_from([(9, 0, 9, 0), (0, 0, 1, 1)]) == [1, 1]
  expect shared_from([(9, 50, 9, 0), (5, 0, 9, 1), (3, 0, 1, 2)]) == [1, 1, 2]
}

fn overtime_of(team: [Person], accounts: [Account], owners: [u32]) -> Int {
  var excess = team.map(member => -member.capacity)
  for index, owner in owners {
    if owner != sales.nobody { excess[owner] += accounts[index].work }
  }

  excess.sum(work => max(work, 0))
}

// Tries every account with every other person, and counts for itself.
fn expect_rules_of_limit(team: [Person], accounts: [Account], owners: [u32], limit: Int) {
  expect moves.list(accounts, owners).size <= limit
  before = overtime_of(team, accounts, owners)
  var changed = copy owners
  for index, one in accounts {
    for other in 0..u32(team.size) {
      if not sales.may_own(team, other, one) { continue }
      changed[index] = other
      expect overtime_of(team, accounts, changed) >= before
        or moves.list(accounts, changed).size > limit
    }

    changed[index] = owners[index]
  }
}

test "no row passes the limit, or has overtime that a move within it would lessen" (seed: u16) {
  set_time_limit(120s)
  var rng = random.new(seed)
  (drawn, accounts) = samples.draw(seed, rng.below(8), rng.below(40))
  team = samples.tightened(drawn, accounts, [0.7, 0.95, 1.0, 1.2][rng.below(4)])
  limit = moves.count_forced(team, accounts) + rng.below(8)
  planner = Planner(team, accounts, limit)
  for row in run(planner, choose_goals(planner, [100.0, 5.0], [0.0, 300.0])) {
    expect_rules_of_limit(team, accounts, row.plan.owners, limit)
  }
}

test "a limit that no row would pass changes no plan" (seed: u16) {
  (team, accounts) = samples.draw(seed, 4, 25)
  free = Planner(team, accounts)
  goals = choose_goals(free, [], [])
  rows = run(free, goals)
  limited = run(Planner(team, accounts, rows.map(row => row.score.moved).max()), goals)
  expect limited.map(row => row.plan.owners) == rows.map(row => row.plan.owners)
}

fn owners_by_row(planner: Planner) -> List<List<u32>> {
  run(planner, choose_goals(planner, [100.0, 5.0], [])).map(row => row.plan.owners)
}

test "with room to spare, key accounts give the plans that locking them would" (seed: u16) {
  set_time_limit(120s)
  var rng = random.new(seed)
  (drawn_team, drawn) = samples.draw(seed, rng.below(6), rng.below(40))
  team = drawn_team.map(member => Person { ..member, capacity: 1000 * member.capacity })
  least = rng.below(2000)
  limit: Int? = if rng.chance(0.5) { moves.count_forced(team, drawn) + rng.below(8) } else { none }

  var marked = copy drawn
  key_accounts.mark(edit marked, least)
  edited = drawn.map(one => {
    may_stay = one.incumbent is :person(holder) and sales.may_own(team, holder, one)
    Account { ..one, is_locked: one.is_locked or (one.work >= least and may_stay) }
  })

  expect owners_by_row(Planner(team, marked, limit)) == owners_by_row(Planner(team, edited, limit))
}

// Draws one goal for a team that may be roomy or overfull, with a few accounts that are far larger
// than the rest, and perhaps key accounts. Returns its row, when it's run by itself.
fn draw_row(seed: u16, team_size: Size, account_count: Size, is_limited: Bool) -> (Planner, Row) {
  var rng = random.new(seed)
  (drawn_team, drawn) = if rng.chance(0.5) {
    samples.draw(seed, team_size, account_count)
  } else {
    samples.draw_towns(seed, team_size, account_count)
  }

  var accounts = drawn.map(one => {
    is_large = rng.below(account_count) < team_size
    Account { ..one, work: one.work * (if is_large { 1 + account_count / team_size } else { 1 }) }
  })

  team = samples.tightened(drawn_team, accounts, [0.6, 0.9, 0.99, 1.0, 1.1][rng.below(5)])
  if rng.chance(0.5) { key_accounts.mark(edit accounts, rng.below(3000)) }
  most = moves.count_forced(team, accounts) + rng.below(account_count / 2 + 1)
  planner = Planner(team, accounts, if is_limited { most } else { none })
  within = [100.0, 20.0, 10.0, 2.0, 0.0][rng.below(5)]
  row = run(planner, [Goal { within, move_km: [0.0, 100.0, 5000.0][rng.below(3)] }])[0]
  (planner, row)
}

// Whether it's locked, or is a key account whose present owner may keep it.
fn is_pinned(team: [Person], one: Account) -> Bool {
  one.is_locked
    or (one.is_key and one.incumbent is :person(holder) and sales.may_own(team, holder, one))
}

// The overtime that two people would gain between them, if the taker got this much more work.
fn added_overtime(team: [Person], plan: Plan, giver: u32, taker: u32, work: Int) -> Int {
  (from, to) = (plan.loads[giver] - team[giver].capacity, plan.loads[taker] - team[taker].capacity)
  max(from - work, 0) + max(to + work, 0) - max(from, 0) - max(to, 0)
}

// The hours by which someone would be farther outside the row's band, with this much more work.
fn added_miss(planner: Planner, row: Row, member: u32, work: Int) -> F64 {
  (fair, load) = (planner.shares.fair_hours[member], row.plan.loads[member])
  misses = [load, load + work].map(
    total => max((F64(total) / 100.0 - fair).abs() - fair * row.goal.within / 100.0, 0.0)
  )
  misses[1] - misses[0]
}

fn is_far_off(planner: Planner, row: Row, member: u32) -> Bool {
  (fair, load) = (planner.shares.fair_hours[member], F64(row.plan.loads[member]) / 100.0)
  (load - fair).abs() > fair * (row.goal.within + 1.0) / 100.0 + 1e-4
}

// Tries every account with every other person, by the words of the rule.
fn expect_no_harmless_move(planner: Planner, row: Row) {
  (team, accounts) = (planner.team[..], planner.accounts[..])
  has_spare = row.score.moved != planner.limit
  for index, giver in row.plan.owners {
    one = accounts[index]
    if is_pinned(team, one) or (one.is_held_by(giver) and not has_spare) { continue }
    for taker in 0..u32(team.size) {
      if taker == giver or not sales.may_own(team, taker, one) { continue }
      (from, to) =
        (added_miss(planner, row, giver, -one.work), added_miss(planner, row, taker, one.work))
      helps = (from < -1e-4 and is_far_off(planner, row, giver))
        or (to < -1e-4 and is_far_off(planner, row, taker))
      expect not helps
        or max(from, to) > 1e-9
        or added_overtime(team, row.plan, giver, taker, one.work) > 0
    }
  }
}

test "a goal by itself leaves nobody over a point out while a harmless move would help" (
  seed: u16,
  is_limited: Bool,
) {
  set_time_limit(120s)
  (planner, row) = draw_row(seed, 2 + seed % 11, [8, 30, 150][seed % 3], is_limited)
  expect_no_harmless_move(planner, row)
}

test "nor does one for a large team, with enough accounts for the shortcuts" {
  set_time_limit(120s)
  (planner, row) = draw_row(u16(each(0..6)), 50, 2600, each(false, true))
  expect_no_harmless_move(planner, row)
}

// Tries every two accounts that are free to move.
fn expect_no_helpful_swap(team: [Person], accounts: [Account], plan: Plan) {
  free = List
    .filled_by(accounts.size, at => at)
    .filter(at => plan.owners[at] != sales.nobody and not is_pinned(team, accounts[at]))
  for first in free {
    for second in free {
      (giver, taker) = (plan.owners[first], plan.owners[second])
      if giver == taker or not sales.may_own(team, taker, accounts[first]) { continue }
      if not sales.may_own(team, giver, accounts[second]) { continue }
      work = accounts[first].work - accounts[second].work
      expect added_overtime(team, plan, giver, taker, work) >= 0
    }
  }
}

// Today's owners would all be within 2% of their capacities, but most accounts are placed afresh.
test "with no limit and up to 17 people, no swap would lessen a plan's overtime" (seed: u16) {
  set_time_limit(120s)
  var rng = random.new(seed)
  team_size = rng.between(2, 17)
  var (team, accounts) = samples.draw_towns(seed, team_size, team_size * rng.between(2, 8))
  for at, edit member in team {
    load = accounts.sum(one => if one.is_held_by(at) { Int(one.work) } else { 0 })
    member.capacity = load * rng.between(98, 102) / 100
  }

  for edit one in accounts {
    if not one.is_locked and rng.chance(0.6) { one.incumbent = :nobody }
    if rng.chance(0.8) { one.language = sales.any_language }
  }

  if rng.chance(0.5) { key_accounts.mark(edit accounts, rng.below(2000)) }
  planner = Planner(team, accounts)
  for row in run(planner, choose_goals(planner, [100.0, 2.0], [[0.0, 300.0][rng.below(2)]])) {
    expect_no_helpful_swap(team, accounts, row.plan)
  }
}

test "nor would one where a few accounts are far larger than the rest" (seed: u16) {
  set_time_limit(120s)
  (planner, row) = draw_row(seed, 17 - seed % 16, [8, 30, 150][seed % 3], is_limited: false)
  expect_no_helpful_swap(planner.team, planner.accounts, row.plan)
}

test "an account of 0 hours stays if it may, or else goes to the nearest who may have it" (
  seed: u16,
  is_limited: Bool,
) {
  set_time_limit(120s)
  (planner, row) = draw_row(seed, 2 + seed % 11, [40, 200, 200, 2100][seed % 4], is_limited)
  team = planner.team[..]
  for index, one in planner.accounts {
    if one.work > 0 { continue }
    takers = List.filled_by(team.size, at => u32(at)).filter(at => sales.may_own(team, at, one))
    owner = row.plan.owners[index]
    if takers.first_where(at => one.is_held_by(at)) is some(holder) {
      expect owner == holder
    } else {
      expect takers.all(at => one.place.km_to(team[at].base) >= one.place.km_to(team[owner].base))
    }
  }
}
