import random
import server/scenarios { CommandResult, run_command }
import ./goals { choose_goals }
import ./main { distant_pair, lopsided_accounts, run_on, with_tool }
import ./plain_rules { each_single_move, expect_no_helpful_move }
import ./planner { Goal, Planner }
import ./revision { revised }
import ./samples { account, held, key, pair }
import ./study

fn planned_owners(team: [Person], accounts: [Account], limit: Int? = none) -> List<u32> {
  planner = Planner(copy team, copy accounts, limit)
  study.run(planner, [Goal { within: 100.0, move_km: 0.0 }])[0].plan.owners
}

test "overtime is relieved by other accounts, though a key account is cheaper to move" {
  accounts = [key(account(100.0, 90), 0), held(account(0.0, 20), 0)]
  expect planned_owners(pair(100, 200), accounts, each(none, 1, 2)) == [0, 1]
}

test "a key account moves if nothing else lessens the overtime, and the limit allows it" {
  accounts = [key(account(0.0, 60), 0), key(account(10.0, 60), 0)]
  expect planned_owners(pair(100, 200), accounts, each(none, 1)) == [0, 1]
  expect planned_owners(pair(100, 200), accounts, 0) == [0, 0]
  expect planned_owners(pair(100, 40), accounts) == [0, 0]
}

test "the other accounts get a limit's moves first" {
  accounts = [key(account(0.0, 98), 0), key(account(10.0, 22), 0), held(account(0.0, 5), 0)]
  expect planned_owners(pair(100, 200), accounts, 1) == [0, 0, 1]
  expect planned_owners(pair(100, 200), accounts, 2) == [0, 1, 1]
}

test "the loads are evened again after a key account has moved" {
  accounts = [key(account(0.0, 60), 0), key(account(10.0, 60), 0), held(account(0.0, 5), 0)]
  expect planned_owners(pair(100, 200), accounts, each(none, 1, 2)) == [0, 1, 0]
}

test "one key account moves instead of two that are cheaper" {
  accounts = [(90.0, 20), (90.0, 20), (0.0, 90)].map(((km, hours)) => key(account(km, hours), 0))
  expect planned_owners(pair(100, 200), accounts) == [0, 0, 1]
}

test "whoever takes a key account passes on smaller ones, and keeps their own key account" {
  accounts = [
    key(account(0.0, 60), 0),
    key(account(10.0, 60), 0),
    key(account(0.0, 30), 1),
    held(account(100.0, 20), 1),
  ]
  expect planned_owners(pair(100, 100), accounts) == [0, 1, 1, 0]
}

test "a key account goes back if that adds no overtime" {
  (hours, owner) = each((100, u32(0)), (99, u32(1)))
  (team, accounts) = (pair(hours, 100), [key(account(100.0, 60), 0), key(account(0.0, 40), 0)])
  plan = revised(team, accounts, [1, 0], none, (edit revision) => {
    expect give_back(edit revision, [0, 1]) == (owner == 0)
  })

  expect plan.owners == [owner, 0]
}

test "a key account moves if overtime calls for it, and for nothing else" (seed: u16) {
  set_time_limit(120s)
  var rng = random.new(seed)
  (drawn_team, drawn) = samples.draw(seed, rng.below(8), rng.below(40))
  team = samples.tightened(drawn_team, drawn, [0.7, 0.95, 1.0, 1.2][rng.below(4)])
  (least, most) = (rng.below(2000), moves.count_forced(team, drawn) + rng.below(12))
  limit: Int? = if rng.chance(0.5) { most } else { none }
  var accounts = copy drawn
  mark(edit accounts, least)

  planner = Planner(team, accounts, limit)
  for row in study.run(planner, choose_goals(planner, [100.0, 5.0], [0.0, 300.0])) {
    expect_no_helpful_move(team, drawn, row.plan.owners, limit)
    each_single_move(team, drawn, row.plan.owners, move => {
      expect move.added_overtime > 0
        or move.account.work < least
        or not move.account.is_held_by(move.taker)
    })
  }
}

const roomy_team = "ann,48.9,2.3,900,en\nbob,50.9,4.4,900,en"

test "a limited plan is made around an account of exactly --key-hours" with scenarios {
  expected = """
    6 accounts with 840.0 h of work, for 2 salespeople with 1,800.0 h of capacity
    Move limit: 1, of which 0 forced
    Key accounts: 3, with 720.0 h of work

    Plan  Move cost  Within  Widest gap  Uneven   Travel  Moved  Overload
    1          0 km      2%       17.9%  75.0 h  40.5 km      1       0 h

    Plan 1 moves 1 account
    Account  From  To    Hours   Distance  Reason
    a3       ann   bob  45.0 h  -242.2 km  nearer

    """
  options = "--key-hours 120 --within 2 --move-cost 0 --max-moves 1 --moves 1"
  with_tool(() => {
    expect run_on(lopsided_accounts, roomy_team, options) == CommandResult { stdout: expected }
  })
}

test "an account that's a hundredth short of --key-hours may move" with scenarios {
  expected = """
    6 accounts with 840.0 h of work, for 2 salespeople with 1,800.0 h of capacity
    Move limit: 1, of which 0 forced
    Key accounts: 2, with 600.0 h of work

    Plan  Move cost  Within  Widest gap  Uneven   Travel  Moved  Overload
    1          0 km      2%        0.0%   0.0 h  67.9 km      1       0 h

    Plan 1 moves 1 account
    Account  From  To     Hours   Distance  Reason
    a2       ann   bob  120.0 h  +100.9 km  balance

    """
  options = "--key-hours 120.01 --within 2 --move-cost 0 --max-moves 1 --moves 1"
  with_tool(() => {
    expect run_on(lopsided_accounts, roomy_team, options) == CommandResult { stdout: expected }
  })
}

test "the line on key accounts is printed even if there are none" with scenarios {
  expected = """
    6 accounts with 840.0 h of work, for 2 salespeople with 1,800.0 h of capacity
    Key accounts: 0, with 0.0 h of work

    Plan  Move cost  Within  Widest gap  Uneven   Travel  Moved  Overload
    1          0 km      2%        0.0%   0.0 h  27.8 km      3       0 h

    """
  options = "--key-hours 1000 --within 2 --move-cost 0"
  with_tool(() => {
    expect run_on(lopsided_accounts, roomy_team, options) == CommandResult { stdout: expected }
  })
}

test "a key account stays, though a colleague is nearer" with scenarios {
  accounts = """
    a1,50.8,4.3,200,,ann,
    a2,48.8,2.2,90,,ann,
    a3,49.0,2.6,60,,bob,
    a4,51.0,4.5,150,,bob,
    a5,50.6,4.1,50,,ann,
    a6,50.9,4.2,150,,bob,
    """
  expected = """
    6 accounts with 700.0 h of work, for 2 salespeople with 1,800.0 h of capacity
    Key accounts: 3, with 500.0 h of work

    Plan  Move cost  Within  Widest gap  Uneven   Travel  Moved  Overload
    1          0 km    100%        0.0%   0.0 h  85.4 km      2       0 h
    2          0 km      2%        0.0%   0.0 h  85.4 km      2       0 h

    What each step in fairness costs
    Plans   Uneven   Travel  Moved  Cost per hour evened
    1 to 2  +0.0 h  +0.0 km     +0             no fairer

    Plan 2 moves 2 accounts
    Account  From  To    Hours   Distance  Reason
    a3       bob   ann  60.0 h  -222.8 km  nearer
    a5       ann   bob  50.0 h  -189.5 km  nearer

    """
  options = "--key-hours 150 --within 100 --within 2 --move-cost 0 --moves 2"
  with_tool(() => {
    expect run_on(accounts, roomy_team, options) == CommandResult { stdout: expected }
  })
}

test "a key account is part of its owner's fair share" with scenarios {
  accounts = """
    a1,48.8,2.2,300,,ann,
    a2,50.5,4.0,200,,ann,
    a3,49.0,2.6,60,,ann,
    a4,51.0,4.5,90,,bob,
    a5,50.6,4.1,50,,ann,
    """
  expected = """
    5 accounts with 700.0 h of work, for 2 salespeople with 1,800.0 h of capacity
    Key accounts: 2, with 500.0 h of work

    Plan  Move cost  Within  Widest gap  Uneven   Travel  Moved  Overload
    1          0 km      2%        0.0%   0.0 h  93.1 km      2       0 h

    Plan 1 by person
    Person  Accounts     Load  Fair share  Capacity  Overload   Travel  Gained  Lost
    ann            2  500.0 h     500.0 h   900.0 h       0 h  94.3 km       0     2
    bob            3  200.0 h     200.0 h   900.0 h       0 h  90.0 km       2     0

    Plan 1 moves 2 accounts
    Account  From  To    Hours   Distance  Reason
    a3       ann   bob  60.0 h  +222.8 km  balance
    a5       ann   bob  50.0 h  -189.5 km  nearer

    """
  options = "--key-hours 200 --within 2 --move-cost 0 --show 1 --moves 1"
  with_tool(() => {
    expect run_on(accounts, roomy_team, options) == CommandResult { stdout: expected }
  })
}

test "a key account that's new, or whose owner has left, is placed as usual" with scenarios {
  accounts = """
    a1,50.8,4.3,200,,,
    a2,48.8,2.2,180,,zoe,
    a3,50.5,4.0,40,,ann,yes
    a4,49.0,2.6,110,,bob,
    a5,49.2,2.1,90,,bob,
    """
  expected = """
    5 accounts with 620.0 h of work, for 2 salespeople with 1,800.0 h of capacity
    Key accounts: 3, with 490.0 h of work

    Plan  Move cost  Within  Widest gap  Uneven   Travel  Moved  Overload
    1          0 km     10%        0.0%   0.0 h  71.2 km      1       0 h

    Owners who aren't on the team
    zoe  1 account

    Plan 1 moves 1 account
    Account  From  To    Hours   Distance  Reason
    a5       bob   ann  90.0 h  -214.0 km  nearer

    """
  options = "--key-hours 100 --within 10 --move-cost 0 --moves 1"
  with_tool(() => {
    expect run_on(accounts, roomy_team, options) == CommandResult { stdout: expected }
  })
}

test "with --key-hours 0, even an account with no hours stays" with scenarios {
  accounts = """
    a1,50.8,4.3,100,,ann,
    a2,48.8,2.2,80,,bob,
    a3,50.5,4.0,0,,ann,
    a4,51.0,4.5,20,,,
    """
  expected = """
    4 accounts with 200.0 h of work, for 2 salespeople with 1,800.0 h of capacity
    Key accounts: 4, with 200.0 h of work

    Plan  Move cost  Within  Widest gap  Uneven    Travel  Moved  Overload
    1          0 km     10%        0.0%   0.0 h  241.7 km      0       0 h

    Plan 1 moves 0 accounts

    """
  options = "--key-hours 0 --within 10 --move-cost 0 --moves 1"
  with_tool(() => {
    expect run_on(accounts, roomy_team, options) == CommandResult { stdout: expected }
  })
}

test "--key-hours is from 0 to a billion, with up to two decimals" with scenarios {
  with_tool(() => {
    for hours in ["120.005", "-0.01", "1000000000.01", "1e3", "1,000", "NaN", "many", ""] {
      refused = run_on(lopsided_accounts, roomy_team, "--key-hours={hours}")
      expect refused.exit_code == 2 and refused.stdout == ""
      expect refused.stderr.contains("--key-hours")
    }

    expect run_command("accounts team --key-hours 1000000000").exit_code == 0
  })
}

test "a key account that its owner may not keep is a forced move, and a lock still holds"
    with scenarios {
  accounts = """
    a1,0,0,50,fr,ann,
    a2,0,0,50,,cy,
    a3,0,0,50,fr,ann,yes
    a4,0,0,50,es,ann,
    """
  team = "ann,0,0,100,\nbo,0,1,100,fr\ncy,0,0,0,"
  expected = """
    4 accounts with 200.0 h of work, for 3 salespeople with 200.0 h of capacity
    Move limit: 2, of which 2 forced
    Key accounts: 4, with 200.0 h of work

    Plan  Move cost  Within  Widest gap  Uneven   Travel  Moved  Overload
    1          0 km     10%        0.0%   0.0 h  55.6 km      2       0 h

    Unassignable accounts
    a3  50.0 h  locked to ann, who doesn't speak fr
    a4  50.0 h  nobody with capacity speaks es

    Plan 1 moves 2 accounts
    Account  From  To    Hours   Distance  Reason
    a1       ann   bo   50.0 h  +111.2 km  forced
    a2       cy    ann  50.0 h    +0.0 km  forced

    """
  options = "--key-hours 50 --within 10 --move-cost 0 --moves 1"
  with_tool(() => {
    expect run_on(accounts, team, "{options} --max-moves 2") == CommandResult { stdout: expected }
    expect run_on(accounts, team, "{options} --max-moves 1").exit_code == 2
  })
}

test "a key account that has to move for overtime is listed with that reason" with scenarios {
  accounts = "a1,0,0,60,,ann,\na2,0,0.9,60,,ann,"
  listed =
    "Account  From  To   Hours  Distance  Reason\na2       ann   bo  60.0 h  -89.0 km  overtime\n"
  with_tool(() => {
    options = "--key-hours 60 --within 10 --moves 1"
    expect run_on(accounts, "ann,0,0,100,\nbo,0,1,100,", options).stdout.ends_with(listed)
  })
}

fn owners_by_row(planner: Planner) -> List<List<u32>> {
  study.run(planner, choose_goals(planner, [100.0, 5.0], [])).map(row => row.plan.owners)
}

test "with room to spare, key accounts give the plans that locking them would" (seed: u16) {
  set_time_limit(120s)
  var rng = random.new(seed)
  (drawn_team, drawn) = samples.draw(seed, rng.below(6), rng.below(40))
  team = drawn_team.map(member => Person { ..member, capacity: 1000 * member.capacity })
  least = rng.below(2000)
  limit: Int? = if rng.chance(0.5) { moves.count_forced(team, drawn) + rng.below(8) } else { none }

  var marked = copy drawn
  mark(edit marked, least)
  edited = drawn.map(one => {
    may_stay = one.incumbent is :person(holder) and sales.may_own(team, holder, one)
    Account { ..one, is_locked: one.is_locked or (one.work >= least and may_stay) }
  })

  expect owners_by_row(Planner(team, marked, limit)) == owners_by_row(Planner(team, edited, limit))
}

test "a key account moves for overtime, even if that takes the loads far out of the band"
    with scenarios {
  accounts = """
    bank,47,5,1000,,ann,
    mill,49,6,700,,ann,
    port,53,9,500,,bob,
    """
  expected = """
    3 accounts with 2,200.0 h of work, for 2 salespeople with 3,200.0 h of capacity
    Key accounts: 3, with 2,200.0 h of work

    Plan  Move cost  Within  Widest gap   Uneven    Travel  Moved  Overload
    1          0 km     10%      140.0%  700.0 h  156.5 km      1       0 h

    Plan 1 moves 1 account
    Account  From  To     Hours   Distance  Reason
    mill     ann   bob  700.0 h  +257.2 km  overtime

    """
  options = "--key-hours 500 --within 10 --move-cost 0 --moves 1"
  with_tool(() => {
    expect run_on(accounts, distant_pair, options) == CommandResult { stdout: expected }
  })
}
