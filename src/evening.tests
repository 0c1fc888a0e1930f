import random
import server/scenarios { CommandResult }
import ./main { distant_pair, run_on, with_tool }
import ./moves { Limit }
import ./plain_rules { each_single_move, is_pinned }
import ./planner { Planner }
import ./revision { revised }
import ./row { Row }
import ./sales { Account }
import ./samples { account, held, key, locked, pair, person }
import ./study { draw_row }

// Everyone's fair share is 100 h, and the band is 10%.
fn evened(
  team: [Person],
  accounts: [Account],
  take owners: List<u32>,
  limit: Limit = none,
) -> List<u32> {
  edges = team.map(_ => Edges(100.0, 0.1))
  revised(team, accounts, owners, limit, (edit revision) => {
    _ = make_moves(edit revision, edges)
  }).owners
}

// A locked account for each person.
fn locked_loads(hours: [Int]) -> List<Account> {
  List.filled_by(hours.size, at => locked(account(0.0, hours[at]), at))
}

test "harmless moves go from the cheapest, until the band is met or the limit is used up" {
  accounts = [10.0, 40.0, 20.0, 30.0].map(km => held(account(km, 5), 0)) + locked_loads([100, 80])
  expect evened(pair(200, 200), accounts, [0, 0, 0, 0, 0, 1])[..4] == [0, 1, 0, 1]
  expect evened(pair(200, 200), accounts, [0, 0, 0, 0, 0, 1], 1)[..4] == [0, 1, 0, 0]
  expect evened(pair(200, 200), accounts, [0, 0, 0, 0, 0, 1], 0)[..4] == [0, 0, 0, 0]
}

test "a nearer account that overshoots costs more for what it mends" {
  accounts = [account(10.0, 35), account(0.0, 10)] + locked_loads([75, 80])
  expect evened(pair(200, 200), accounts, [0, 0, 0, 1])[..2] == [0, 1]
}

test "a miss of a point is left alone, but a wider one is mended all the way" {
  small = List.filled(3, account(0.0, 1))
  expect evened(pair(200, 200), small + locked_loads([108, 89]), [0, 0, 0, 0, 1])[..3] == [0, 0, 0]
  expect evened(pair(200, 200), small + locked_loads([109, 88]), [0, 0, 0, 0, 1])[..3] == [1, 1, 0]
}

test "a harmless move may leave the other person as far out as they were, but no farther" {
  (hours, owner) = each((30, u32(1)), (31, u32(0)))
  expect evened(pair(200, 200), [account(0.0, hours)] + locked_loads([120, 85]), [0, 0, 1])[0]
    == owner
}

test "a lock, a key account, a language or overtime stops a harmless move" {
  one = account(0.0, 10)
  (offered, capacity, owner) = each(
    (one, 90, u32(1)),
    (one, 89, u32(0)),
    (locked(one, 0), 90, u32(0)),
    (key(one, 0), 90, u32(0)),
    (account(0.0, 10, "fr"), 90, u32(0)),
  )
  team = [person(0.0, 200, ["fr"]), person(100.0, capacity)]
  expect evened(team, [offered] + locked_loads([110, 80]), [0, 0, 1])[0] == owner
}

// The whole hours by which a load misses the band, if it's one of those that are far off.
fn far_miss(before: Int, after: Int) -> Int {
  if 89 <= before <= 111 { 0 } else { max((after - 100).abs() - 10, 0) }
}

test "an account's best move is the cheapest for what it mends, of all that are harmless" (
  seed: u16,
) {
  var rng = random.new(seed)
  team = List.filled_by(rng.between(2, 20), _ => person(500.0 * rng.float(), 1000))
  owners = List.filled_by(8 * team.size, _ => u32(rng.below(team.size)))
  accounts = owners.map(owner => held(account(500.0 * rng.float(), rng.between(1, 24)), owner))
  loads = Plan(team, accounts, owners).loads.map(load => load / 100)

  var prices = Map<(Int, u32), F64>()
  for index, one in accounts {
    for taker in 0..u32(team.size) {
      (giver, hours) = (owners[index], one.work / 100)
      changes = [(loads[giver], loads[giver] - hours), (loads[taker], loads[taker] + hours)]
      does_harm = changes.any(((from, to)) => (to - 100).abs() > max((from - 100).abs(), 10))
      mended = changes.sum(((from, to)) => far_miss(from, from) - far_miss(from, to))
      if taker == giver or does_harm or mended == 0 { continue }
      added = one.place.km_to(team[taker].base) - one.place.km_to(team[giver].base)
      prices[(index, taker)] = max(added, 0.0) * F64(hours) / F64(mended)
    }
  }

  plan = Plan(team, accounts, owners)
  edges = team.map(_ => Edges(100.0, 0.1))
  round = start_round(team, plan, edges) else return
  _ = revised(team, accounts, owners, none, (edit revision) => {
    for index in 0..accounts.size {
      least = prices.filter_map(((at, _), price) => if at == index { price } else { none }).min()
      move = round.best_move(revision, edges, index)
      expect (move is none) == (least is none)
      if move is some(best) and least is some(price) {
        expect prices[(index, best.taker)].is_near(price, 1e-6) and best.rank.0.is_near(price, 1e-6)
      }
    }
  })
}

test "a smaller account evens the loads if the cheapest one is too large" with scenarios {
  accounts = """
    bank,47.5,5,600,,ann,
    shop,47,5,300,,ann,
    mill,47,5,500,,ann,yes
    port,53,9,800,,bob,
    """
  expected = """
    4 accounts with 2,200.0 h of work, for 2 salespeople with 3,200.0 h of capacity

    Plan  Move cost  Within  Widest gap  Uneven    Travel  Moved  Overload
    1          0 km     10%        0.0%   0.0 h  114.1 km      1       0 h

    Plan 1 moves 1 account
    Account  From  To     Hours   Distance  Reason
    shop     ann   bob  300.0 h  +725.6 km  balance

    """
  options = "--within 10 --move-cost 0 --moves 1"
  with_tool(() => {
    expect run_on(accounts, distant_pair, options) == CommandResult { stdout: expected }
  })
}

// Ann has 1,400 h and bob 800 h. The bank is the cheapest to move, but would only swap their loads.
fn bank_and_shops() -> Text {
  var accounts = "bank,47.5,5,600,,ann,\n"
  for number in 1..=80 {
    accounts.add("a{number},47,5,10,,ann,\nb{number},53,9,10,,bob,\n")
  }

  accounts
}

test "each band gets as many small accounts as it needs" with scenarios {
  expected = """
    161 accounts with 2,200.0 h of work, for 2 salespeople with 3,200.0 h of capacity

    Plan  Move cost  Within  Widest gap   Uneven    Travel  Moved  Overload
    1          0 km     20%       20.0%  220.0 h   41.5 km      8       0 h
    2          0 km     10%       10.0%  110.0 h   77.8 km     19       0 h
    3          0 km      2%        1.8%   20.0 h  107.5 km     28       0 h

    What each step in fairness costs
    Plans     Uneven    Travel  Moved  Cost per hour evened
    1 to 2  -110.0 h  +36.3 km    +11               +726 km
    2 to 3   -90.0 h  +29.7 km     +9               +726 km

    """
  options = "--within 20 --within 10 --within 2 --move-cost 0"
  with_tool(() => {
    expect run_on(bank_and_shops(), distant_pair, options) == CommandResult { stdout: expected }
  })
}

test "small accounts even the loads as far as a limit allows" with scenarios {
  expected = """
    161 accounts with 2,200.0 h of work, for 2 salespeople with 3,200.0 h of capacity
    Move limit: 10, of which 0 forced

    Plan  Move cost  Within  Widest gap   Uneven   Travel  Moved  Overload
    1          0 km     10%       18.2%  200.0 h  48.1 km     10       0 h

    """
  options = "--within 10 --move-cost 0 --max-moves 10"
  with_tool(() => {
    expect run_on(bank_and_shops(), distant_pair, options) == CommandResult { stdout: expected }
  })
}

// The hours by which someone would be farther outside the row's band, with this much more work.
fn added_miss(planner: Planner, row: Row, member: u32, work: Int) -> F64 {
  (fair, load) = (planner.shares.fair_hours[member], row.plan.loads[member])
  misses = [load, load + work].map(
    total => max((F64(total) / 100.0 - fair).abs() - fair * row.goal.within / 100.0, 0.0)
  )
  misses[1] - misses[0]
}

fn is_far_off(planner: Planner, row: Row, member: u32) -> Bool {
  (fair, load) = (planner.shares.fair_hours[member], F64(row.plan.loads[member]) / 100.0)
  (load - fair).abs() > fair * (row.goal.within + 1.0) / 100.0 + 1e-4
}

// Tries every account with every other person, by the words of the rule.
fn expect_no_harmless_move(planner: Planner, row: Row) {
  has_spare = row.score.moved != planner.limit
  each_single_move(planner.team, planner.accounts, row.plan.owners, move => {
    (one, giver, taker) = (move.account, move.giver, move.taker)
    if is_pinned(planner.team, one) or (one.is_held_by(giver) and not has_spare) { return }
    (from, to) =
      (added_miss(planner, row, giver, -one.work), added_miss(planner, row, taker, one.work))
    helps = (from < -1e-4 and is_far_off(planner, row, giver))
      or (to < -1e-4 and is_far_off(planner, row, taker))
    expect not helps or max(from, to) > 1e-9 or move.added_overtime > 0
  })
}

test "a goal by itself leaves nobody over a point out while a harmless move would help" (
  seed: u16,
  is_limited: Bool,
) {
  set_time_limit(120s)
  (planner, row) = draw_row(seed, 2 + seed % 11, [8, 30, 150][seed % 3], is_limited)
  expect_no_harmless_move(planner, row)
}

test "no harmless move would help a large team, with enough accounts for the shortcuts" {
  set_time_limit(120s)
  (planner, row) = draw_row(u16(each(0..6)), 50, 2600, each(false, true))
  expect_no_harmless_move(planner, row)
}
