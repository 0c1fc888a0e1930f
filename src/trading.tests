import random
import server/scenarios { CommandResult }
import ./main { run_on, with_tool }
import ./plain_rules { excesses_of }
import ./revision { revised }
import ./samples { account, key, locked, person }

fn traded(team: [Person], accounts: [Account], take owners: List<u32>) -> Plan {
  revised(team, accounts, owners, none, (edit revision) => { _ = make_trades(edit revision) })
}

test "the nearest colleague hands back as little as is needed, from the border" {
  team = [person(0.0, 8), person(900.0, 16), person(100.0, 16)]
  accounts = [account(0.0, 12), account(900.0, 6)] + [90.0, 60.0, 70.0].map(km => account(km, 3))
  expect traded(team, accounts, [0, 1, 2, 2, 2]).owners == [2, 1, 2, 0, 0]
}

test "a lock, a key account or a language on either side stops a trade" {
  team = [person(0.0, 8, ["fr"]), person(100.0, 16, ["de"])]
  (large, small) = each(
    (locked(account(0.0, 12), 0), account(90.0, 8)),
    (account(0.0, 12), locked(account(90.0, 8), 1)),
    (key(account(0.0, 12), 0), account(90.0, 8)),
    (account(0.0, 12), key(account(90.0, 8), 1)),
    (account(0.0, 12, "fr"), account(90.0, 8)),
    (account(0.0, 12), account(90.0, 8, "de")),
  )
  expect traded(team, [large, small], [0, 1]).owners == [0, 1]
}

test "two small accounts are handed back if a larger, nearer one won't do" {
  team = [person(0.0, 8), person(100.0, 15)]
  accounts = [account(0.0, 9), account(60.0, 6), account(90.0, 4), account(90.0, 4)]
  expect traded(team, accounts, [0, 1, 1, 1]).owners == [1, 1, 0, 0]
}

test "overtime of any size is traded away" {
  (work, owner) = each((10_000, u32(0)), (10_001, u32(1)), (10_200, u32(1)), (10_300, u32(1)))
  team = [person(0.0, 100), person(100.0, 110)]
  accounts = [Account { ..account(0.0, 0), work }, account(100.0, 90)]
  expect traded(team, accounts, [0, 1]).owners[0] == owner
}

test "of many accounts of one size, the cheapest are traded" {
  team = [person(0.0, 29), person(100.0, 22)]
  ours = [10.0, 30.0, 20.0].map(km => account(km, 10))
  theirs = [90.0, 60.0, 80.0, 70.0, 95.0, 65.0, 85.0].map(km => account(km, 3))
  expect traded(team, ours + theirs, [0, 0, 0, 1, 1, 1, 1, 1, 1, 1]).owners
    == [0, 1, 0, 1, 0, 1, 0, 1, 0, 1]
}

// The planner trades until nothing changes, so this is why it ends.
test "owners only change if that lessens the overtime" (seed: u16) {
  var rng = random.new(seed)
  team = List.filled_by(rng.between(1, 30), _ => person(F64(rng.below(9)), rng.between(1, 60)))
  accounts = List.filled_by(3 * team.size, _ => account(F64(rng.below(9)), rng.below(20)))
  before = Plan(team, accounts, accounts.map(_ => u32(rng.below(team.size))))
  after = traded(team, accounts, before.owners)
  overtimes = [before, after].map(plan => {
    excesses_of(team, accounts, plan.owners).sum(work => max(work, 0))
  })

  expect after == before or overtimes[1] < overtimes[0]
}

const unequal_pair = "ann,47,5,1600,\nbob,53,9,800,"

test "new accounts are swapped before a key account moves, however little the overtime"
    with scenarios {
  accounts = """
    bank,47,5,1380,,ann,
    port,53,9,570,,bob,
    mill,53,9,100,,bob,
    new1,53,7,140,,,
    new2,47,3,120,,,
    """
  expected = """
    5 accounts with 2,310.0 h of work, for 2 salespeople with 2,400.0 h of capacity
    Key accounts: 5, with 2,310.0 h of work

    Plan  Move cost  Within  Widest gap  Uneven   Travel  Moved  Overload
    1          0 km    100%        2.6%  20.0 h  82.5 km      0       0 h

    Plan 1 moves 0 accounts

    """
  options = "--key-hours 100 --within 100 --move-cost 0 --moves 1"
  with_tool(() => {
    expect run_on(accounts, unequal_pair, options) == CommandResult { stdout: expected }
  })
}

test "overload of under 2% doesn't stay if a swap clears it" with scenarios {
  accounts = """
    bank,47,5,1380,,ann,yes
    port,53,9,570,,bob,yes
    mill,53,9,100,,bob,yes
    new1,53,7,140,,,
    new2,47,3,120,,,
    """
  expected = """
    5 accounts with 2,310.0 h of work, for 2 salespeople with 2,400.0 h of capacity

    Plan  Move cost  Within  Widest gap  Uneven   Travel  Moved  Overload
    1          0 km    100%        2.6%  20.0 h  82.5 km      0       0 h

    """
  options = "--within 100 --move-cost 0"
  with_tool(() => {
    expect run_on(accounts, unequal_pair, options) == CommandResult { stdout: expected }
  })
}
