import server/scenarios { CommandResult, run_command }
import ./main { busy_accounts, busy_team, run_on, with_tool }
import ./samples { account, held, locked, person }

test "new, unassignable and departed owners' accounts aren't moves" {
  accounts = [
    held(account(0.0, 1), 1),
    account(0.0, 1),
    Account { ..account(0.0, 1), incumbent: :departed(1) },
    held(account(0.0, 1, "eu"), 1),
    held(account(0.0, 1), 0),
    held(account(0.0, 0), 0),
  ]
  expect list(accounts, [0, 0, 0, nobody, 0, 2])
    == [Transfer { account: 0, giver: 1, taker: 0 }, Transfer { account: 5, giver: 0, taker: 2 }]
}

// Two people with 100 hours each are 100 km apart. They keep these hours, and the first gives the
// second one more account.
fn reason_for(moved: Account, kept: [Int; 2], fair_hours: [F64; 2] = [50.0, 50.0]) -> Reason {
  team = [person(0.0, 100), person(100.0, 100, ["fr"])]
  accounts = [held(moved, 0), locked(account(0.0, kept[0]), 0), locked(account(0.0, kept[1]), 1)]
  plan = Plan(team, accounts, [1, 0, 1])
  Transfer { account: 0, giver: 0, taker: 1 }.reason(team, accounts, fair_hours, plan)
}

test "a move's reason is the first that fits" {
  expect reason_for(account(90.0, 10, "fr"), [95, 0]) == :forced
  expect reason_for(account(90.0, 10), [95, 0]) == :overtime
  expect reason_for(account(90.0, 10), [90, 0]) == :nearer
  expect reason_for(account(10.0, 10), [90, 0]) == :balance
  expect reason_for(account(10.0, 10), [0, 90]) == :other
}

test "the overtime that explains a move is the team's, and is exact" {
  expect reason_for(account(90.0, 10), [95, 95]) == :nearer
  expect reason_for(Account { ..account(90.0, 0), work: 1001 }, [90, 0]) == :overtime
}

test "an account is only nearer if its printed distance is negative" {
  expect reason_for(account(50.03, 10), [45, 45]) == :nearer
  expect reason_for(account(50.02, 10), [45, 45]) == :other
}

test "a move is only for balance if undoing it widens a gap by more than a billionth" {
  expect reason_for(account(10.0, 10), [50, 50], [50.0, 50.0 + 1e-8]) == :other
  expect reason_for(account(10.0, 10), [50, 50], [50.0, 50.0 + 1e-7]) == :balance
  expect reason_for(account(10.0, 0), [0, 0], [0.0, 0.0]) == :other
}

test "a plan's moves can be listed, with a reason for each" with scenarios {
  expected = """
    6 accounts with 920.0 h of work, for 3 salespeople with 1,200.0 h of capacity

    Plan  Move cost  Within  Widest gap  Uneven   Travel  Moved  Overload
    1          0 km     20%       18.5%  56.7 h  65.0 km      2       0 h

    Plan 1 moves 2 accounts
    Account  From  To     Hours   Distance  Reason
    a2       ann   bob  110.0 h  +153.9 km  overtime
    a5       bob   cy    90.0 h  -281.8 km  nearer

    """
  with_tool(() => {
    expect run_on(busy_accounts, busy_team, "--within 20 --move-cost 0 --moves 1")
      == CommandResult { stdout: expected }
    expect run_command("accounts team --moves 13")
      == CommandResult { exit_code: 2, stderr: "territories: --moves must be from 1 to 12\n" }
    expect run_command("accounts team --moves 0").exit_code == 2
  })
}

test "a listed distance is never -0.0, and a listed id can't forge a line" with scenarios {
  with_tool(() => {
    output = run_on("\"a\nb\",0,0.5001,5,fr,ann,", "ann,0,0,9,\nbo,0,1,9,fr", "--moves 1").stdout
    expect output.ends_with("\na\u{fffd}b      ann   bo  5.0 h   +0.0 km  forced\n")
  })
}
