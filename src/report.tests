import server/scenarios { CommandResult, run_command, write_file }
import ./main { account_header, distant_pair, run_on, with_tool }

// Evening out 20 hours sends b and c to bo, which is 0.6 and 0.4 degrees farther.
test "the overview has the plans, their costs and what's left over" with scenarios {
  expected = """
    6 accounts with 55.0 h of work, for 2 salespeople with 200.0 h of capacity

    Plan  Move cost  Within  Widest gap  Uneven   Travel  Moved  Overload
    1          0 km    100%      100.0%  20.0 h  27.8 km      0       0 h
    2          0 km      0%        0.0%   0.0 h  55.6 km      1       0 h

    What each step in fairness costs
    Plans    Uneven    Travel  Moved  Cost per hour evened
    1 to 2  -20.0 h  +27.8 km     +1                +56 km

    Unassignable accounts
    e  7.0 h  nobody with capacity speaks eu
    f  8.0 h  locked to ann, who doesn't speak fr

    Owners who aren't on the team
    zed  1 account

    """
  with_tool(() => {
    expect run_command("accounts team --within 0 --within 100 --move-cost 0")
      == CommandResult { stdout: expected }
  })
}

test "overloads are listed by person, rounded up" with scenarios {
  with_tool(() => {
    write_file("accounts", account_header + "a,0,0,100.01,,ann,yes\nb,0,0,102,fr,,")
    output = run_command("accounts team --within 10").stdout
    expect output.contains("Overloads, rounded up to whole hours\nPlan 1: ann 1 h, bo 2 h\n")
  })
}

test "there may be no accounts, or no team" with scenarios {
  with_tool(() => {
    write_file("no-accounts", account_header)
    write_file("no-team", "id,latitude,longitude,capacity,languages")
    expect run_command("no-accounts team").stdout.contains("no fairer")
    expect run_command("accounts no-team").stdout.contains("b  10.0 h  nobody has any capacity\n")
  })
}

test "an id can't forge a line of the report" with scenarios {
  with_tool(() => {
    write_file("team", "id,latitude,longitude,capacity,languages\n\"x\nPlan 9\u{1b}\",0,0,1,")
    output = run_command("accounts team").stdout
    expect output.contains("Plan 9") and not output.contains("\nPlan 9")
    expect not output.contains("\u{1b}")
  })
}

test "a plan can be shown person by person" with scenarios {
  expected = """

    Plan 1 by person
    Person  Accounts    Load  Fair share  Capacity  Overload   Travel  Gained  Lost
    ann            2  20.0 h      20.0 h   100.0 h       0 h  27.8 km       0     1
    bo             2  20.0 h      20.0 h   100.0 h       0 h  83.4 km       1     0

    """
  with_tool(() => {
    expect run_command("accounts team --within 0 --move-cost 0 --show 1").stdout.ends_with(expected)
    expect run_command("accounts team --show 13")
      == CommandResult { exit_code: 2, stderr: "territories: --show must be from 1 to 12\n" }
  })
}

test "an account whose lock can't be kept is listed, and counts toward no load" with scenarios {
  accounts = """
    a1,47,5,100,,ann,
    a2,53,9,100,,bob,
    a3,50,7,70,,zoe,yes
    a4,50,7,5.5,de,ann,yes
    """
  expected = """
    4 accounts with 275.5 h of work, for 2 salespeople with 3,200.0 h of capacity

    Plan  Move cost  Within  Widest gap  Uneven  Travel  Moved  Overload
    1          0 km     10%        0.0%   0.0 h  0.0 km      0       0 h

    Unassignable accounts
    a3  70.0 h  locked to zoe, who isn't on the team
    a4   5.5 h  locked to ann, who doesn't speak de

    Owners who aren't on the team
    zoe  1 account

    """
  options = "--within 10 --move-cost 0"
  with_tool(() => {
    expect run_on(accounts, distant_pair, options) == CommandResult { stdout: expected }
  })
}
