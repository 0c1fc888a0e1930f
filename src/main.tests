// These tests run the real main on a simulated machine.
import server/scenarios {
  CommandResult, check_all_or_nothing, read_file, read_file_bytes, run_command, write_file,
}

// On the equator, a degree is 111.2 km.
const team_csv = """
  id,latitude,longitude,capacity,languages
  ann,0,0,100,en
  bo,0,1,100,en;fr
  """

const accounts_csv = """
  id,latitude,longitude,hours,language,owner,locked
  a,0,0.1,10,en,ann,
  b,0,0.2,10,,zed,
  c,0,0.3,10,en,ann,
  d,0,0.4,10,en,ann,yes
  e,0,0.5,7,eu,bo,
  f,0,0.5,8,fr,ann,yes
  """

const account_header = "id,latitude,longitude,hours,language,owner,locked\n"

fn with_tool(scene: fn()) {
  scenarios.run(
    main,
    autostart: false,
    files: [("team", team_csv), ("accounts", accounts_csv)],
    scene,
  )
}

// Evening out 20 hours sends b and c to bo, which is 0.6 and 0.4 degrees farther.
test "the overview has the plans, their costs and what's left over" with scenarios {
  expected = """
    6 accounts with 55.0 h of work, for 2 salespeople with 200.0 h of capacity

    Plan  Move cost  Within  Widest gap  Uneven   Travel  Moved  Overload
    1          0 km    100%      100.0%  20.0 h  27.8 km      0       0 h
    2          0 km      0%        0.0%   0.0 h  55.6 km      1       0 h

    What each step in fairness costs
    Plans    Uneven    Travel  Moved  Cost per hour evened
    1 to 2  -20.0 h  +27.8 km     +1                +56 km

    Unassignable accounts
    e  7.0 h  nobody with capacity speaks eu
    f  8.0 h  locked to ann, who doesn't speak fr

    Owners who aren't on the team
    zed  1 account

    """
  with_tool(() => {
    expect run_command("accounts team --within 0 --within 100 --move-cost 0")
      == CommandResult { stdout: expected }
  })
}

test "overloads are listed by person, rounded up" with scenarios {
  with_tool(() => {
    write_file("accounts", account_header + "a,0,0,100.01,,ann,yes\nb,0,0,102,fr,,")
    output = run_command("accounts team --within 10").stdout
    expect output.contains("Overloads, rounded up to whole hours\nPlan 1: ann 1 h, bo 2 h\n")
  })
}

test "there may be no accounts, or no team" with scenarios {
  with_tool(() => {
    write_file("no-accounts", account_header)
    write_file("no-team", "id,latitude,longitude,capacity,languages")
    expect run_command("no-accounts team").stdout.contains("no fairer")
    expect run_command("accounts no-team").stdout.contains("b  10.0 h  nobody has any capacity\n")
  })
}

test "an id can't forge a line of the report" with scenarios {
  with_tool(() => {
    write_file("team", "id,latitude,longitude,capacity,languages\n\"x\nPlan 9\u{1b}\",0,0,1,")
    output = run_command("accounts team").stdout
    expect output.contains("Plan 9") and not output.contains("\nPlan 9")
    expect not output.contains("\u{1b}")
  })
}

test "each kind of mistake has its message and exit code" with scenarios {
  with_tool(() => {
    expect run_command("team team")
      == CommandResult { exit_code: 1, stderr: "territories: team: there's no hours column\n" }
    expect run_command("x team")
      == CommandResult { exit_code: 2, stderr: "territories: \"x\": no such file or folder\n" }
    for option in ["--within 101", "--within NaN", "--move-cost -1"] {
      refused = run_command("accounts team {option}")
      expect refused.exit_code == 2 and refused.stdout == ""
    }
  })
}

test "a plan can be shown person by person" with scenarios {
  expected = """

    Plan 1 by person
    Person  Accounts    Load  Fair share  Capacity  Overload   Travel  Gained  Lost
    ann            2  20.0 h      20.0 h   100.0 h       0 h  27.8 km       0     1
    bo             2  20.0 h      20.0 h   100.0 h       0 h  83.4 km       1     0

    """
  with_tool(() => {
    expect run_command("accounts team --within 0 --move-cost 0 --show 1").stdout.ends_with(expected)
    expect run_command("accounts team --show 13")
      == CommandResult { exit_code: 2, stderr: "territories: --show must be from 1 to 12\n" }
  })
}

test "the saved sheet is marked as UTF-8, and has every account's owner in every plan"
    with scenarios {
  expected = """
    id,owner,plan 1,plan 2,unassignable
    a,ann,ann,ann,
    b,zed,ann,bo,
    c,ann,ann,bo,
    d,ann,ann,ann,
    e,bo,,,nobody with capacity speaks eu
    f,ann,,,"locked to ann, who doesn't speak fr"

    """
  with_tool(() => {
    expect run_command("accounts team --within 0 --within 100 --move-cost 0 --out o").exit_code == 0
    expect read_file_bytes("o") == concat(["\u{feff}", expected.replace("\n", "\r\n")])
  })
}

test "the sheet never replaces an input" with scenarios {
  with_tool(() => {
    expect run_command("accounts team --out {each("accounts", "./team")}")
      == CommandResult { exit_code: 2, stderr: "territories: --out would overwrite an input\n" }
    expect read_file("accounts") == accounts_csv and read_file("team") == team_csv
  })
}

test "whatever fails, the sheet is the old one or the new one" with scenarios {
  with_tool(() => {
    write_file("o", "last year's")
    check_all_or_nothing("accounts team --within 5 --move-cost 0 --out o")
  })
}
