// These tests run the real main on a simulated machine.
import server/scenarios { CommandResult, read_file, run_command, write_file }

// On the equator, a degree is 111.2 km.
pub const team_csv = """
  id,latitude,longitude,capacity,languages
  ann,0,0,100,en
  bo,0,1,100,en;fr
  """

pub const accounts_csv = """
  id,latitude,longitude,hours,language,owner,locked
  a,0,0.1,10,en,ann,
  b,0,0.2,10,,zed,
  c,0,0.3,10,en,ann,
  d,0,0.4,10,en,ann,yes
  e,0,0.5,7,eu,bo,
  f,0,0.5,8,fr,ann,yes
  """

pub const account_header = "id,latitude,longitude,hours,language,owner,locked\n"
pub const team_header = "id,latitude,longitude,capacity,languages\n"

// Runs the scene on a machine whose files `team` and `accounts` start as those above.
pub fn with_tool(scene: fn()) {
  scenarios.run(
    main,
    autostart: false,
    files: [("team", team_csv), ("accounts", accounts_csv)],
    scene,
  )
}

// Writes the two files, each as a header and these rows, and runs the command on them.
pub fn run_on(
  accounts: Str,
  team: Str,
  options: Str,
  headers: (Str, Str) = (account_header, team_header),
) -> CommandResult {
  write_file("accounts", headers.0 + accounts)
  write_file("team", headers.1 + team)
  run_command("accounts team {options}")
}

test "each kind of mistake has its message and exit code" with scenarios {
  with_tool(() => {
    expect run_command("team team")
      == CommandResult { exit_code: 1, stderr: "territories: team: there's no hours column\n" }
    expect run_command("x team")
      == CommandResult { exit_code: 2, stderr: "territories: \"x\": no such file or folder\n" }
    for option in ["--within 101", "--within NaN", "--move-cost -1"] {
      refused = run_command("accounts team {option}")
      expect refused.exit_code == 2 and refused.stdout == ""
    }
  })
}

pub const busy_accounts = """
  a1,50.6,4.0,120,fr,ann,yes
  a2,49.3,2.8,110,fr,ann,
  a3,48.8,2.2,220,fr,ann,
  a4,51.0,4.5,140,fr,bob,
  a5,50.2,8.5,90,de,bob,
  a6,50.0,8.6,240,de,cy,
  """

pub const busy_team = """
  ann,48.9,2.3,400,fr
  bob,50.9,4.4,400,fr;de
  cy,50.1,8.7,400,de
  """

test "a limit of 0 outranks capacity, and new and departed owners' accounts still help"
    with scenarios {
  accounts = """
    a1,48.8,2.2,250.5,,ann,
    a2,50.5,4.0,90,,ann,
    a3,49.0,2.6,60,,,
    a4,49.2,2.1,40,,zoe,
    a5,51.0,4.5,60.5,,bob,
    """
  team = "ann,48.9,2.3,300,en\nbob,50.9,4.4,300,en"
  expected = """
    5 accounts with 501.0 h of work, for 2 salespeople with 600.0 h of capacity
    Move limit: 0, of which 0 forced

    Plan  Move cost  Within  Widest gap  Uneven   Travel  Moved  Overload
    1          0 km     10%       35.9%  90.0 h  96.6 km      0      41 h

    Overloads, rounded up to whole hours
    Plan 1: ann 41 h

    Owners who aren't on the team
    zoe  1 account

    Plan 1 moves 0 accounts

    """
  with_tool(() => {
    expect run_on(accounts, team, "--within 10 --move-cost 0 --max-moves 0 --moves 1")
      == CommandResult { stdout: expected }
  })
}

test "forced moves count, and a limit that's too low for them saves nothing" with scenarios {
  accounts = """
    a1,49.1,2.5,100,nl,ann,
    a2,49.2,4.0,80,fr,cy,
    a3,48.6,2.6,50,fr,bob,
    a4,50.8,4.2,120,,ann,
    a5,48.8,2.2,90,fr,ann,
    a6,50.0,8.0,30,,cy,yes
    a7,43.3,-2.9,20,es,ann,
    """
  team = "ann,48.9,2.3,600,fr\nbob,50.9,4.4,600,nl\ncy,50.1,8.7,0,fr"
  expected = """
    7 accounts with 490.0 h of work, for 3 salespeople with 1,200.0 h of capacity
    Move limit: 3, of which 3 forced

    Plan  Move cost  Within  Widest gap   Uneven    Travel  Moved  Overload
    1          0 km     10%       54.5%  120.0 h  154.1 km      3       0 h

    Unassignable accounts
    a6  30.0 h  locked to cy, who has no capacity
    a7  20.0 h  nobody with capacity speaks es

    Plan 1 moves 3 accounts
    Account  From  To     Hours   Distance  Reason
    a1       ann   bob  100.0 h  +215.3 km  forced
    a2       cy    ann   80.0 h  -224.5 km  forced
    a3       bob   ann   50.0 h  -246.6 km  forced

    """
  with_tool(() => {
    expect run_on(accounts, team, "--within 10 --move-cost 0 --max-moves 3 --moves 1")
      == CommandResult { stdout: expected }
    expect run_on(accounts, team, "--within 10 --move-cost 0 --max-moves 2 --out o")
      == CommandResult {
        exit_code: 2,
        stderr: "territories: --max-moves must be at least 3, since that many moves are forced\n",
      }

    expect read_file("o") is none
  })
}

test "the only move goes to lessening overtime" with scenarios {
  expected = """
    6 accounts with 920.0 h of work, for 3 salespeople with 1,200.0 h of capacity
    Move limit: 1, of which 0 forced

    Plan  Move cost  Within  Widest gap  Uneven   Travel  Moved  Overload
    1          0 km     20%       21.7%  66.7 h  92.6 km      1       0 h
    2        100 km     20%       21.7%  66.7 h  92.6 km      1       0 h

    Plan 1 moves 1 account
    Account  From  To     Hours   Distance  Reason
    a2       ann   bob  110.0 h  +153.9 km  overtime

    """
  options = "--within 20 --move-cost 0 --move-cost 100 --max-moves 1 --moves 1"
  with_tool(() => {
    expect run_on(busy_accounts, busy_team, options) == CommandResult { stdout: expected }
  })
}

test "a limit has to be a whole number, 0 or more" with scenarios {
  with_tool(() => {
    for limit in ["-1", "1.5", "1e3", "many", ""] {
      refused = run_command("accounts team --max-moves={limit}")
      expect refused.exit_code == 2 and refused.stdout == ""
      expect refused.stderr.contains("--max-moves")
    }
  })
}

const lopsided_accounts = """
  a1,48.8,2.2,300,,ann,
  a2,49.5,3.0,120,,ann,
  a3,50.8,4.3,45,,ann,
  a4,50.5,4.0,40,,ann,
  a5,50.3,3.9,35,,ann,
  a6,51.0,4.5,300,,bob,
  """

const lopsided_team = "ann,48.9,2.3,600,en\nbob,50.9,4.4,600,en"

test "a limit that isn't reached only adds its line, and the lists come last" with scenarios {
  expected = """
    6 accounts with 840.0 h of work, for 2 salespeople with 1,200.0 h of capacity
    Move limit: 1,000, of which 0 forced

    Plan  Move cost  Within  Widest gap  Uneven   Travel  Moved  Overload
    1          0 km      2%        0.0%   0.0 h  27.8 km      3       0 h

    Plan 1 by person
    Person  Accounts     Load  Fair share  Capacity  Overload   Travel  Gained  Lost
    ann            2  420.0 h     420.0 h   600.0 h       0 h  33.5 km       0     3
    bob            4  420.0 h     420.0 h   600.0 h       0 h  22.1 km       3     0

    Plan 1 moves 3 accounts
    Account  From  To    Hours   Distance  Reason
    a3       ann   bob  45.0 h  -242.2 km  nearer
    a4       ann   bob  40.0 h  -163.2 km  nearer
    a5       ann   bob  35.0 h  -118.2 km  nearer

    """
  options = "--within 2 --move-cost 0 --max-moves 1000 --moves 1 --show 1"
  with_tool(() => {
    expect run_on(lopsided_accounts, lopsided_team, options) == CommandResult { stdout: expected }
    expect run_command("accounts team --within 2 --move-cost 0 --max-moves 1 --moves 2")
      == CommandResult { exit_code: 2, stderr: "territories: --moves must be from 1 to 1\n" }
  })
}

test "one large account may do the work of several small ones" with scenarios {
  expected = """
    6 accounts with 840.0 h of work, for 2 salespeople with 1,200.0 h of capacity
    Move limit: 1, of which 0 forced

    Plan  Move cost  Within  Widest gap  Uneven   Travel  Moved  Overload
    1          0 km    100%       17.9%  75.0 h  40.5 km      1       0 h
    2          0 km      2%        0.0%   0.0 h  67.9 km      1       0 h

    What each step in fairness costs
    Plans    Uneven    Travel  Moved  Cost per hour evened
    1 to 2  -75.0 h  +27.4 km     +0               +307 km

    Plan 2 moves 1 account
    Account  From  To     Hours   Distance  Reason
    a2       ann   bob  120.0 h  +100.9 km  balance

    Plan 1 moves 1 account
    Account  From  To    Hours   Distance  Reason
    a3       ann   bob  45.0 h  -242.2 km  nearer

    """
  options = "--within 100 --within 2 --move-cost 0 --max-moves 1 --moves 2 --moves 1"
  with_tool(() => {
    expect run_on(lopsided_accounts, lopsided_team, options) == CommandResult { stdout: expected }
  })
}

const roomy_team = "ann,48.9,2.3,900,en\nbob,50.9,4.4,900,en"

test "a limited plan is made around an account of exactly --key-hours" with scenarios {
  expected = """
    6 accounts with 840.0 h of work, for 2 salespeople with 1,800.0 h of capacity
    Move limit: 1, of which 0 forced
    Key accounts: 3, with 720.0 h of work

    Plan  Move cost  Within  Widest gap  Uneven   Travel  Moved  Overload
    1          0 km      2%       17.9%  75.0 h  40.5 km      1       0 h

    Plan 1 moves 1 account
    Account  From  To    Hours   Distance  Reason
    a3       ann   bob  45.0 h  -242.2 km  nearer

    """
  options = "--key-hours 120 --within 2 --move-cost 0 --max-moves 1 --moves 1"
  with_tool(() => {
    expect run_on(lopsided_accounts, roomy_team, options) == CommandResult { stdout: expected }
  })
}

test "an account that's a hundredth short of --key-hours may move" with scenarios {
  expected = """
    6 accounts with 840.0 h of work, for 2 salespeople with 1,800.0 h of capacity
    Move limit: 1, of which 0 forced
    Key accounts: 2, with 600.0 h of work

    Plan  Move cost  Within  Widest gap  Uneven   Travel  Moved  Overload
    1          0 km      2%        0.0%   0.0 h  67.9 km      1       0 h

    Plan 1 moves 1 account
    Account  From  To     Hours   Distance  Reason
    a2       ann   bob  120.0 h  +100.9 km  balance

    """
  options = "--key-hours 120.01 --within 2 --move-cost 0 --max-moves 1 --moves 1"
  with_tool(() => {
    expect run_on(lopsided_accounts, roomy_team, options) == CommandResult { stdout: expected }
  })
}

test "the line on key accounts is printed even if there are none" with scenarios {
  expected = """
    6 accounts with 840.0 h of work, for 2 salespeople with 1,800.0 h of capacity
    Key accounts: 0, with 0.0 h of work

    Plan  Move cost  Within  Widest gap  Uneven   Travel  Moved  Overload
    1          0 km      2%        0.0%   0.0 h  27.8 km      3       0 h

    """
  options = "--key-hours 1000 --within 2 --move-cost 0"
  with_tool(() => {
    expect run_on(lopsided_accounts, roomy_team, options) == CommandResult { stdout: expected }
  })
}

test "a key account stays, though a colleague is nearer" with scenarios {
  accounts = """
    a1,50.8,4.3,200,,ann,
    a2,48.8,2.2,90,,ann,
    a3,49.0,2.6,60,,bob,
    a4,51.0,4.5,150,,bob,
    a5,50.6,4.1,50,,ann,
    a6,50.9,4.2,150,,bob,
    """
  expected = """
    6 accounts with 700.0 h of work, for 2 salespeople with 1,800.0 h of capacity
    Key accounts: 3, with 500.0 h of work

    Plan  Move cost  Within  Widest gap  Uneven   Travel  Moved  Overload
    1          0 km    100%        0.0%   0.0 h  85.4 km      2       0 h
    2          0 km      2%        0.0%   0.0 h  85.4 km      2       0 h

    What each step in fairness costs
    Plans   Uneven   Travel  Moved  Cost per hour evened
    1 to 2  +0.0 h  +0.0 km     +0             no fairer

    Plan 2 moves 2 accounts
    Account  From  To    Hours   Distance  Reason
    a3       bob   ann  60.0 h  -222.8 km  nearer
    a5       ann   bob  50.0 h  -189.5 km  nearer

    """
  options = "--key-hours 150 --within 100 --within 2 --move-cost 0 --moves 2"
  with_tool(() => {
    expect run_on(accounts, roomy_team, options) == CommandResult { stdout: expected }
  })
}

test "a key account is part of its owner's fair share" with scenarios {
  accounts = """
    a1,48.8,2.2,300,,ann,
    a2,50.5,4.0,200,,ann,
    a3,49.0,2.6,60,,ann,
    a4,51.0,4.5,90,,bob,
    a5,50.6,4.1,50,,ann,
    """
  expected = """
    5 accounts with 700.0 h of work, for 2 salespeople with 1,800.0 h of capacity
    Key accounts: 2, with 500.0 h of work

    Plan  Move cost  Within  Widest gap  Uneven   Travel  Moved  Overload
    1          0 km      2%        0.0%   0.0 h  93.1 km      2       0 h

    Plan 1 by person
    Person  Accounts     Load  Fair share  Capacity  Overload   Travel  Gained  Lost
    ann            2  500.0 h     500.0 h   900.0 h       0 h  94.3 km       0     2
    bob            3  200.0 h     200.0 h   900.0 h       0 h  90.0 km       2     0

    Plan 1 moves 2 accounts
    Account  From  To    Hours   Distance  Reason
    a3       ann   bob  60.0 h  +222.8 km  balance
    a5       ann   bob  50.0 h  -189.5 km  nearer

    """
  options = "--key-hours 200 --within 2 --move-cost 0 --show 1 --moves 1"
  with_tool(() => {
    expect run_on(accounts, roomy_team, options) == CommandResult { stdout: expected }
  })
}

test "a key account that's new, or whose owner has left, is placed as usual" with scenarios {
  accounts = """
    a1,50.8,4.3,200,,,
    a2,48.8,2.2,180,,zoe,
    a3,50.5,4.0,40,,ann,yes
    a4,49.0,2.6,110,,bob,
    a5,49.2,2.1,90,,bob,
    """
  expected = """
    5 accounts with 620.0 h of work, for 2 salespeople with 1,800.0 h of capacity
    Key accounts: 3, with 490.0 h of work

    Plan  Move cost  Within  Widest gap  Uneven   Travel  Moved  Overload
    1          0 km     10%        0.0%   0.0 h  71.2 km      1       0 h

    Owners who aren't on the team
    zoe  1 account

    Plan 1 moves 1 account
    Account  From  To    Hours   Distance  Reason
    a5       bob   ann  90.0 h  -214.0 km  nearer

    """
  options = "--key-hours 100 --within 10 --move-cost 0 --moves 1"
  with_tool(() => {
    expect run_on(accounts, roomy_team, options) == CommandResult { stdout: expected }
  })
}

test "with --key-hours 0, even an account with no hours stays" with scenarios {
  accounts = """
    a1,50.8,4.3,100,,ann,
    a2,48.8,2.2,80,,bob,
    a3,50.5,4.0,0,,ann,
    a4,51.0,4.5,20,,,
    """
  expected = """
    4 accounts with 200.0 h of work, for 2 salespeople with 1,800.0 h of capacity
    Key accounts: 4, with 200.0 h of work

    Plan  Move cost  Within  Widest gap  Uneven    Travel  Moved  Overload
    1          0 km     10%        0.0%   0.0 h  241.7 km      0       0 h

    Plan 1 moves 0 accounts

    """
  options = "--key-hours 0 --within 10 --move-cost 0 --moves 1"
  with_tool(() => {
    expect run_on(accounts, roomy_team, options) == CommandResult { stdout: expected }
  })
}

test "--key-hours is from 0 to a billion, with up to two decimals" with scenarios {
  with_tool(() => {
    for hours in ["120.005", "-0.01", "1000000000.01", "1e3", "1,000", "NaN", "many", ""] {
      refused = run_on(lopsided_accounts, roomy_team, "--key-hours={hours}")
      expect refused.exit_code == 2 and refused.stdout == ""
      expect refused.stderr.contains("--key-hours")
    }

    expect run_command("accounts team --key-hours 1000000000").exit_code == 0
  })
}

test "a key account that its owner may not keep is a forced move, and a lock still holds"
    with scenarios {
  accounts = """
    a1,0,0,50,fr,ann,
    a2,0,0,50,,cy,
    a3,0,0,50,fr,ann,yes
    a4,0,0,50,es,ann,
    """
  team = "ann,0,0,100,\nbo,0,1,100,fr\ncy,0,0,0,"
  expected = """
    4 accounts with 200.0 h of work, for 3 salespeople with 200.0 h of capacity
    Move limit: 2, of which 2 forced
    Key accounts: 4, with 200.0 h of work

    Plan  Move cost  Within  Widest gap  Uneven   Travel  Moved  Overload
    1          0 km     10%        0.0%   0.0 h  55.6 km      2       0 h

    Unassignable accounts
    a3  50.0 h  locked to ann, who doesn't speak fr
    a4  50.0 h  nobody with capacity speaks es

    Plan 1 moves 2 accounts
    Account  From  To    Hours   Distance  Reason
    a1       ann   bo   50.0 h  +111.2 km  forced
    a2       cy    ann  50.0 h    +0.0 km  forced

    """
  options = "--key-hours 50 --within 10 --move-cost 0 --moves 1"
  with_tool(() => {
    expect run_on(accounts, team, "{options} --max-moves 2") == CommandResult { stdout: expected }
    expect run_on(accounts, team, "{options} --max-moves 1").exit_code == 2
  })
}

test "a key account that has to move for overtime is listed with that reason" with scenarios {
  accounts = "a1,0,0,60,,ann,\na2,0,0.9,60,,ann,"
  listed =
    "Account  From  To   Hours  Distance  Reason\na2       ann   bo  60.0 h  -89.0 km  overtime\n"
  with_tool(() => {
    options = "--key-hours 60 --within 10 --moves 1"
    expect run_on(accounts, "ann,0,0,100,\nbo,0,1,100,", options).stdout.ends_with(listed)
  })
}

const distant_pair = "ann,47,5,1600,\nbob,53,9,1600,"

test "a smaller account evens the loads if the cheapest one is too large" with scenarios {
  accounts = """
    bank,47.5,5,600,,ann,
    shop,47,5,300,,ann,
    mill,47,5,500,,ann,yes
    port,53,9,800,,bob,
    """
  expected = """
    4 accounts with 2,200.0 h of work, for 2 salespeople with 3,200.0 h of capacity

    Plan  Move cost  Within  Widest gap  Uneven    Travel  Moved  Overload
    1          0 km     10%        0.0%   0.0 h  114.1 km      1       0 h

    Plan 1 moves 1 account
    Account  From  To     Hours   Distance  Reason
    shop     ann   bob  300.0 h  +725.6 km  balance

    """
  options = "--within 10 --move-cost 0 --moves 1"
  with_tool(() => {
    expect run_on(accounts, distant_pair, options) == CommandResult { stdout: expected }
  })
}

// Ann has 1,400 h and bob 800 h. The bank is the cheapest to move, but would only swap their loads.
fn bank_and_shops() -> Text {
  var accounts = "bank,47.5,5,600,,ann,\n"
  for number in 1..=80 {
    accounts.add("a{number},47,5,10,,ann,\nb{number},53,9,10,,bob,\n")
  }

  accounts
}

test "each band gets as many small accounts as it needs" with scenarios {
  expected = """
    161 accounts with 2,200.0 h of work, for 2 salespeople with 3,200.0 h of capacity

    Plan  Move cost  Within  Widest gap   Uneven    Travel  Moved  Overload
    1          0 km     20%       20.0%  220.0 h   41.5 km      8       0 h
    2          0 km     10%       10.0%  110.0 h   77.8 km     19       0 h
    3          0 km      2%        1.8%   20.0 h  107.5 km     28       0 h

    What each step in fairness costs
    Plans     Uneven    Travel  Moved  Cost per hour evened
    1 to 2  -110.0 h  +36.3 km    +11               +726 km
    2 to 3   -90.0 h  +29.7 km     +9               +726 km

    """
  options = "--within 20 --within 10 --within 2 --move-cost 0"
  with_tool(() => {
    expect run_on(bank_and_shops(), distant_pair, options) == CommandResult { stdout: expected }
  })
}

test "small accounts even the loads as far as a limit allows" with scenarios {
  expected = """
    161 accounts with 2,200.0 h of work, for 2 salespeople with 3,200.0 h of capacity
    Move limit: 10, of which 0 forced

    Plan  Move cost  Within  Widest gap   Uneven   Travel  Moved  Overload
    1          0 km     10%       18.2%  200.0 h  48.1 km     10       0 h

    """
  options = "--within 10 --move-cost 0 --max-moves 10"
  with_tool(() => {
    expect run_on(bank_and_shops(), distant_pair, options) == CommandResult { stdout: expected }
  })
}

const unequal_pair = "ann,47,5,1600,\nbob,53,9,800,"

test "new accounts are swapped before a key account moves, however little the overtime"
    with scenarios {
  accounts = """
    bank,47,5,1380,,ann,
    port,53,9,570,,bob,
    mill,53,9,100,,bob,
    new1,53,7,140,,,
    new2,47,3,120,,,
    """
  expected = """
    5 accounts with 2,310.0 h of work, for 2 salespeople with 2,400.0 h of capacity
    Key accounts: 5, with 2,310.0 h of work

    Plan  Move cost  Within  Widest gap  Uneven   Travel  Moved  Overload
    1          0 km    100%        2.6%  20.0 h  82.5 km      0       0 h

    Plan 1 moves 0 accounts

    """
  options = "--key-hours 100 --within 100 --move-cost 0 --moves 1"
  with_tool(() => {
    expect run_on(accounts, unequal_pair, options) == CommandResult { stdout: expected }
  })
}

test "overload of under 2% doesn't stay if a swap clears it" with scenarios {
  accounts = """
    bank,47,5,1380,,ann,yes
    port,53,9,570,,bob,yes
    mill,53,9,100,,bob,yes
    new1,53,7,140,,,
    new2,47,3,120,,,
    """
  expected = """
    5 accounts with 2,310.0 h of work, for 2 salespeople with 2,400.0 h of capacity

    Plan  Move cost  Within  Widest gap  Uneven   Travel  Moved  Overload
    1          0 km    100%        2.6%  20.0 h  82.5 km      0       0 h

    """
  options = "--within 100 --move-cost 0"
  with_tool(() => {
    expect run_on(accounts, unequal_pair, options) == CommandResult { stdout: expected }
  })
}

test "an account of 0 hours stays with its owner, or else goes to the nearest who may have it"
    with scenarios {
  accounts = """
    a1,47,5,400,,ann,
    b1,53,9,400,,bob,
    c1,50,15,400,,cy,
    idle,53,9,0,,ann,
    asleep,48,6,0,de,ann,
    """
  team = """
    ann,47,5,1600,fr
    bob,53,9,1600,de
    cy,50,15,1600,de
    """
  expected = """
    5 accounts with 1,200.0 h of work, for 3 salespeople with 4,800.0 h of capacity

    Plan  Move cost  Within  Widest gap  Uneven  Travel  Moved  Overload
    1          0 km     10%        0.0%   0.0 h  0.0 km      1       0 h

    Plan 1 moves 1 account
    Account  From  To   Hours   Distance  Reason
    asleep   ann   bob  0.0 h  +460.8 km  forced

    """
  options = "--within 10 --move-cost 0 --moves 1"
  with_tool(() => {
    expect run_on(accounts, team, options) == CommandResult { stdout: expected }
  })
}

test "an account of 0 hours doesn't use up a spare move" with scenarios {
  accounts = """
    a1,47,5,400,,ann,
    b1,53,9,400,,bob,
    idle,53,9,0,,ann,
    """
  expected = """
    3 accounts with 800.0 h of work, for 2 salespeople with 3,200.0 h of capacity
    Move limit: 1, of which 0 forced

    Plan  Move cost  Within  Widest gap  Uneven  Travel  Moved  Overload
    1          0 km     10%        0.0%   0.0 h  0.0 km      0       0 h

    Plan 1 moves 0 accounts

    """
  options = "--within 10 --move-cost 0 --max-moves 1 --moves 1"
  with_tool(() => {
    expect run_on(accounts, distant_pair, options) == CommandResult { stdout: expected }
  })
}
