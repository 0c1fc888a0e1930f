import random
import server/scenarios { CommandResult }
import ./goals { choose_goals }
import ./key_accounts
import ./main { run_on, with_tool }
import ./plain_rules { added_overtime, excesses_of, is_pinned }
import ./planner { Planner, plan_for }
import ./revision { revised }
import ./samples { account, key, locked, person }
import ./study { draw_row, run }

fn traded(team: [Person], accounts: [Account], take owners: List<u32>) -> Plan {
  revised(team, accounts, owners, none, (edit revision) => { _ = make_trades(edit revision) })
}

test "in a trade, the nearest colleague hands back as little as is needed, from the border" {
  team = [person(0.0, 8), person(900.0, 16), person(100.0, 16)]
  accounts = [account(0.0, 12), account(900.0, 6)] + [90.0, 60.0, 70.0].map(km => account(km, 3))
  expect traded(team, accounts, [0, 1, 2, 2, 2]).owners == [2, 1, 2, 0, 0]
}

test "a lock, a key account or a language on either side stops a trade" {
  team = [person(0.0, 8, ["fr"]), person(100.0, 16, ["de"])]
  (large, small) = each(
    (locked(account(0.0, 12), 0), account(90.0, 8)),
    (account(0.0, 12), locked(account(90.0, 8), 1)),
    (key(account(0.0, 12), 0), account(90.0, 8)),
    (account(0.0, 12), key(account(90.0, 8), 1)),
    (account(0.0, 12, "fr"), account(90.0, 8)),
    (account(0.0, 12), account(90.0, 8, "de")),
  )
  expect traded(team, [large, small], [0, 1]).owners == [0, 1]
}

test "two small accounts are handed back if a larger, nearer one won't do" {
  team = [person(0.0, 8), person(100.0, 15)]
  accounts = [account(0.0, 9), account(60.0, 6), account(90.0, 4), account(90.0, 4)]
  expect traded(team, accounts, [0, 1, 1, 1]).owners == [1, 1, 0, 0]
}

test "overtime of any size is traded away" {
  (work, owner) = each((10_000, u32(0)), (10_001, u32(1)), (10_200, u32(1)), (10_300, u32(1)))
  team = [person(0.0, 100), person(100.0, 110)]
  accounts = [Account { ..account(0.0, 0), work }, account(100.0, 90)]
  expect traded(team, accounts, [0, 1]).owners[0] == owner
}

test "of many accounts of one size, the cheapest are traded" {
  team = [person(0.0, 29), person(100.0, 22)]
  ours = [10.0, 30.0, 20.0].map(km => account(km, 10))
  theirs = [90.0, 60.0, 80.0, 70.0, 95.0, 65.0, 85.0].map(km => account(km, 3))
  expect traded(team, ours + theirs, [0, 0, 0, 1, 1, 1, 1, 1, 1, 1]).owners
    == [0, 1, 0, 1, 0, 1, 0, 1, 0, 1]
}

// The planner trades until nothing changes, so this is why it ends.
test "a trade is only made if it lessens the overtime" (seed: u16) {
  var rng = random.new(seed)
  team = List.filled_by(rng.between(1, 30), _ => person(F64(rng.below(9)), rng.between(1, 60)))
  accounts = List.filled_by(3 * team.size, _ => account(F64(rng.below(9)), rng.below(20)))
  before = Plan(team, accounts, accounts.map(_ => u32(rng.below(team.size))))
  after = traded(team, accounts, before.owners)
  overtimes = [before, after].map(plan => {
    excesses_of(team, accounts, plan.owners).sum(work => max(work, 0))
  })

  expect after == before or overtimes[1] < overtimes[0]
}

const unequal_pair = "ann,47,5,1600,\nbob,53,9,800,"

test "new accounts are swapped before a key account moves, however little the overtime"
    with scenarios {
  accounts = """
    bank,47,5,1380,,ann,
    port,53,9,570,,bob,
    mill,53,9,100,,bob,
    new1,53,7,140,,,
    new2,47,3,120,,,
    """
  expected = """
    5 accounts with 2,310.0 h of work, for 2 salespeople with 2,400.0 h of capacity
    Key accounts: 5, with 2,310.0 h of work

    Plan  Move cost  Within  Widest gap  Uneven   Travel  Moved  Overload
    1          0 km    100%        2.6%  20.0 h  82.5 km      0       0 h

    Plan 1 moves 0 accounts

    """
  options = "--key-hours 100 --within 100 --move-cost 0 --moves 1"
  with_tool(() => {
    expect run_on(accounts, unequal_pair, options) == CommandResult { stdout: expected }
  })
}

test "overload of under 2% doesn't stay if a swap clears it" with scenarios {
  accounts = """
    bank,47,5,1380,,ann,yes
    port,53,9,570,,bob,yes
    mill,53,9,100,,bob,yes
    new1,53,7,140,,,
    new2,47,3,120,,,
    """
  expected = """
    5 accounts with 2,310.0 h of work, for 2 salespeople with 2,400.0 h of capacity

    Plan  Move cost  Within  Widest gap  Uneven   Travel  Moved  Overload
    1          0 km    100%        2.6%  20.0 h  82.5 km      0       0 h

    """
  options = "--within 100 --move-cost 0"
  with_tool(() => {
    expect run_on(accounts, unequal_pair, options) == CommandResult { stdout: expected }
  })
}

// Tries each account whose owner has overtime with every colleague, in return for any
// one of theirs, or for any number of their smallest.
fn count_helpful_trades(team: [Person], accounts: [Account], plan: Plan) -> Int {
  excesses = excesses_of(team, accounts, plan.owners)
  var count = 0
  for index, owner in plan.owners {
    work = accounts[index].work
    if owner == sales.nobody or excesses[owner] <= 0 { continue }
    for other in 0..u32(team.size) {
      if other == owner or not sales.may_own(team, other, accounts[index]) { continue }
      var theirs = List<Int>()
      for at, one in accounts {
        if plan.owners[at] == other and sales.may_own(team, owner, one) { theirs.push(one.work) }
      }

      theirs.sort()
      for back in theirs + List.filled_by(theirs.size, at => theirs[..at + 1].sum()) {
        count += Int(added_overtime(excesses, owner, other, work - back) < 0)
      }
    }
  }

  count
}

test "a small team has no overtime that a trade would lessen" (seed: u16) {
  var rng = random.new(seed)
  (drawn, even) = samples.draw(seed, rng.between(2, 16), rng.between(2, 150))
  accounts =
    even.map(one => Account { ..one, work: one.work * (if rng.chance(0.05) { 20 } else { 1 }) })
  team = samples.tightened(drawn, accounts, [0.8, 0.95, 1.0, 1.05][rng.below(4)])
  plan = plan_for(team, accounts, [100.0, 10.0, 2.0][rng.below(3)], [0.0, 150.0][rng.below(2)])
  expect count_helpful_trades(team, accounts, plan) == 0
}

// Tries every two accounts that are free to move.
fn expect_no_helpful_swap(team: [Person], accounts: [Account], plan: Plan) {
  excesses = excesses_of(team, accounts, plan.owners)
  free = List
    .filled_by(accounts.size, at => at)
    .filter(at => plan.owners[at] != sales.nobody and not is_pinned(team, accounts[at]))
  for first in free {
    for second in free {
      (giver, taker) = (plan.owners[first], plan.owners[second])
      if giver == taker or not sales.may_own(team, taker, accounts[first]) { continue }
      if not sales.may_own(team, giver, accounts[second]) { continue }
      work = accounts[first].work - accounts[second].work
      expect added_overtime(excesses, giver, taker, work) >= 0
    }
  }
}

// Today's owners would all be within 2% of their capacities, but most accounts are placed afresh.
test "with no limit and up to 17 people, no swap would lessen a plan's overtime" (seed: u16) {
  set_time_limit(120s)
  var rng = random.new(seed)
  team_size = rng.between(2, 17)
  var (team, accounts) = samples.draw_towns(seed, team_size, team_size * rng.between(2, 8))
  for at, edit member in team {
    load = accounts.sum(one => if one.is_held_by(at) { Int(one.work) } else { 0 })
    member.capacity = load * rng.between(98, 102) / 100
  }

  for edit one in accounts {
    if not one.is_locked and rng.chance(0.6) { one.incumbent = :nobody }
    if rng.chance(0.8) { one.language = sales.any_language }
  }

  if rng.chance(0.5) { key_accounts.mark(edit accounts, rng.below(2000)) }
  planner = Planner(team, accounts)
  for row in run(planner, choose_goals(planner, [100.0, 2.0], [[0.0, 300.0][rng.below(2)]])) {
    expect_no_helpful_swap(team, accounts, row.plan)
  }
}

test "no swap would lessen overtime where a few accounts are far larger than the rest" (seed: u16) {
  set_time_limit(120s)
  (planner, row) = draw_row(seed, 17 - seed % 16, [8, 30, 150][seed % 3], is_limited: false)
  expect_no_helpful_swap(planner.team, planner.accounts, row.plan)
}
