// What `--max-moves` promises. The search for a plan within it is tested in rationing.tests.
import random
import server/scenarios { CommandResult, read_file, run_command }
import ./goals { choose_goals }
import ./main { busy_accounts, busy_team, lopsided_accounts, run_on, with_tool }
import ./moves
import ./plain_rules { expect_no_helpful_move }
import ./planner { Planner }
import ./samples
import ./study { run }

test "a limit of 0 outranks capacity, and new and departed owners' accounts still help"
    with scenarios {
  accounts = """
    a1,48.8,2.2,250.5,,ann,
    a2,50.5,4.0,90,,ann,
    a3,49.0,2.6,60,,,
    a4,49.2,2.1,40,,zoe,
    a5,51.0,4.5,60.5,,bob,
    """
  team = "ann,48.9,2.3,300,en\nbob,50.9,4.4,300,en"
  expected = """
    5 accounts with 501.0 h of work, for 2 salespeople with 600.0 h of capacity
    Move limit: 0, of which 0 forced

    Plan  Move cost  Within  Widest gap  Uneven   Travel  Moved  Overload
    1          0 km     10%       35.9%  90.0 h  96.6 km      0      41 h

    Overloads, rounded up to whole hours
    Plan 1: ann 41 h

    Owners who aren't on the team
    zoe  1 account

    Plan 1 moves 0 accounts

    """
  with_tool(() => {
    expect run_on(accounts, team, "--within 10 --move-cost 0 --max-moves 0 --moves 1")
      == CommandResult { stdout: expected }
  })
}

test "forced moves count, and a limit that's too low for them saves nothing" with scenarios {
  accounts = """
    a1,49.1,2.5,100,nl,ann,
    a2,49.2,4.0,80,fr,cy,
    a3,48.6,2.6,50,fr,bob,
    a4,50.8,4.2,120,,ann,
    a5,48.8,2.2,90,fr,ann,
    a6,50.0,8.0,30,,cy,yes
    a7,43.3,-2.9,20,es,ann,
    """
  team = "ann,48.9,2.3,600,fr\nbob,50.9,4.4,600,nl\ncy,50.1,8.7,0,fr"
  expected = """
    7 accounts with 490.0 h of work, for 3 salespeople with 1,200.0 h of capacity
    Move limit: 3, of which 3 forced

    Plan  Move cost  Within  Widest gap   Uneven    Travel  Moved  Overload
    1          0 km     10%       54.5%  120.0 h  154.1 km      3       0 h

    Unassignable accounts
    a6  30.0 h  locked to cy, who has no capacity
    a7  20.0 h  nobody with capacity speaks es

    Plan 1 moves 3 accounts
    Account  From  To     Hours   Distance  Reason
    a1       ann   bob  100.0 h  +215.3 km  forced
    a2       cy    ann   80.0 h  -224.5 km  forced
    a3       bob   ann   50.0 h  -246.6 km  forced

    """
  with_tool(() => {
    expect run_on(accounts, team, "--within 10 --move-cost 0 --max-moves 3 --moves 1")
      == CommandResult { stdout: expected }
    expect run_on(accounts, team, "--within 10 --move-cost 0 --max-moves 2 --out o")
      == CommandResult {
        exit_code: 2,
        stderr: "territories: --max-moves must be at least 3, since that many moves are forced\n",
      }

    expect read_file("o") is none
  })
}

test "the only move goes to lessening overtime" with scenarios {
  expected = """
    6 accounts with 920.0 h of work, for 3 salespeople with 1,200.0 h of capacity
    Move limit: 1, of which 0 forced

    Plan  Move cost  Within  Widest gap  Uneven   Travel  Moved  Overload
    1          0 km     20%       21.7%  66.7 h  92.6 km      1       0 h
    2        100 km     20%       21.7%  66.7 h  92.6 km      1       0 h

    Plan 1 moves 1 account
    Account  From  To     Hours   Distance  Reason
    a2       ann   bob  110.0 h  +153.9 km  overtime

    """
  options = "--within 20 --move-cost 0 --move-cost 100 --max-moves 1 --moves 1"
  with_tool(() => {
    expect run_on(busy_accounts, busy_team, options) == CommandResult { stdout: expected }
  })
}

test "a limit has to be a whole number, 0 or more" with scenarios {
  with_tool(() => {
    for limit in ["-1", "1.5", "1e3", "many", ""] {
      refused = run_command("accounts team --max-moves={limit}")
      expect refused.exit_code == 2 and refused.stdout == ""
      expect refused.stderr.contains("--max-moves")
    }
  })
}

const lopsided_team = "ann,48.9,2.3,600,en\nbob,50.9,4.4,600,en"

test "a limit that isn't reached only adds its line, and the lists come last" with scenarios {
  expected = """
    6 accounts with 840.0 h of work, for 2 salespeople with 1,200.0 h of capacity
    Move limit: 1,000, of which 0 forced

    Plan  Move cost  Within  Widest gap  Uneven   Travel  Moved  Overload
    1          0 km      2%        0.0%   0.0 h  27.8 km      3       0 h

    Plan 1 by person
    Person  Accounts     Load  Fair share  Capacity  Overload   Travel  Gained  Lost
    ann            2  420.0 h     420.0 h   600.0 h       0 h  33.5 km       0     3
    bob            4  420.0 h     420.0 h   600.0 h       0 h  22.1 km       3     0

    Plan 1 moves 3 accounts
    Account  From  To    Hours   Distance  Reason
    a3       ann   bob  45.0 h  -242.2 km  nearer
    a4       ann   bob  40.0 h  -163.2 km  nearer
    a5       ann   bob  35.0 h  -118.2 km  nearer

    """
  options = "--within 2 --move-cost 0 --max-moves 1000 --moves 1 --show 1"
  with_tool(() => {
    expect run_on(lopsided_accounts, lopsided_team, options) == CommandResult { stdout: expected }
    expect run_command("accounts team --within 2 --move-cost 0 --max-moves 1 --moves 2")
      == CommandResult { exit_code: 2, stderr: "territories: --moves must be from 1 to 1\n" }
  })
}

test "one large account may do the work of several small ones" with scenarios {
  expected = """
    6 accounts with 840.0 h of work, for 2 salespeople with 1,200.0 h of capacity
    Move limit: 1, of which 0 forced

    Plan  Move cost  Within  Widest gap  Uneven   Travel  Moved  Overload
    1          0 km    100%       17.9%  75.0 h  40.5 km      1       0 h
    2          0 km      2%        0.0%   0.0 h  67.9 km      1       0 h

    What each step in fairness costs
    Plans    Uneven    Travel  Moved  Cost per hour evened
    1 to 2  -75.0 h  +27.4 km     +0               +307 km

    Plan 2 moves 1 account
    Account  From  To     Hours   Distance  Reason
    a2       ann   bob  120.0 h  +100.9 km  balance

    Plan 1 moves 1 account
    Account  From  To    Hours   Distance  Reason
    a3       ann   bob  45.0 h  -242.2 km  nearer

    """
  options = "--within 100 --within 2 --move-cost 0 --max-moves 1 --moves 2 --moves 1"
  with_tool(() => {
    expect run_on(lopsided_accounts, lopsided_team, options) == CommandResult { stdout: expected }
  })
}

test "no row passes the limit, or has overtime that a move within it would lessen" (seed: u16) {
  set_time_limit(120s)
  var rng = random.new(seed)
  (drawn, accounts) = samples.draw(seed, rng.below(8), rng.below(40))
  team = samples.tightened(drawn, accounts, [0.7, 0.95, 1.0, 1.2][rng.below(4)])
  limit = moves.count_forced(team, accounts) + rng.below(8)
  planner = Planner(team, accounts, limit)
  for row in run(planner, choose_goals(planner, [100.0, 5.0], [0.0, 300.0])) {
    expect_no_helpful_move(team, accounts, row.plan.owners, limit)
  }
}

test "a limit that no row would pass changes no plan" (seed: u16) {
  (team, accounts) = samples.draw(seed, 4, 25)
  free = Planner(team, accounts)
  goals = choose_goals(free, [], [])
  rows = run(free, goals)
  limited = run(Planner(team, accounts, rows.map(row => row.score.moved).max()), goals)
  expect limited.map(row => row.plan.owners) == rows.map(row => row.plan.owners)
}
