import server/scenarios { CommandResult }
import ./main { distant_pair, run_on, with_tool }
import ./study { draw_row }

test "an account of 0 hours stays with its owner, or else goes to the nearest who may have it"
    with scenarios {
  accounts = """
    a1,47,5,400,,ann,
    b1,53,9,400,,bob,
    c1,50,15,400,,cy,
    idle,53,9,0,,ann,
    asleep,48,6,0,de,ann,
    """
  team = """
    ann,47,5,1600,fr
    bob,53,9,1600,de
    cy,50,15,1600,de
    """
  expected = """
    5 accounts with 1,200.0 h of work, for 3 salespeople with 4,800.0 h of capacity

    Plan  Move cost  Within  Widest gap  Uneven  Travel  Moved  Overload
    1          0 km     10%        0.0%   0.0 h  0.0 km      1       0 h

    Plan 1 moves 1 account
    Account  From  To   Hours   Distance  Reason
    asleep   ann   bob  0.0 h  +460.8 km  forced

    """
  options = "--within 10 --move-cost 0 --moves 1"
  with_tool(() => {
    expect run_on(accounts, team, options) == CommandResult { stdout: expected }
  })
}

test "an account of 0 hours doesn't use up a spare move" with scenarios {
  accounts = """
    a1,47,5,400,,ann,
    b1,53,9,400,,bob,
    idle,53,9,0,,ann,
    """
  expected = """
    3 accounts with 800.0 h of work, for 2 salespeople with 3,200.0 h of capacity
    Move limit: 1, of which 0 forced

    Plan  Move cost  Within  Widest gap  Uneven  Travel  Moved  Overload
    1          0 km     10%        0.0%   0.0 h  0.0 km      0       0 h

    Plan 1 moves 0 accounts

    """
  options = "--within 10 --move-cost 0 --max-moves 1 --moves 1"
  with_tool(() => {
    expect run_on(accounts, distant_pair, options) == CommandResult { stdout: expected }
  })
}

test "an account of 0 hours stays if it may, or else goes to the nearest who may have it" (
  seed: u16,
  is_limited: Bool,
) {
  set_time_limit(120s)
  (planner, row) = draw_row(seed, 2 + seed % 11, [40, 200, 200, 2100][seed % 4], is_limited)
  team = planner.team[..]
  for index, one in planner.accounts {
    if one.work > 0 { continue }
    takers = List.filled_by(team.size, at => u32(at)).filter(at => sales.may_own(team, at, one))
    owner = row.plan.owners[index]
    if takers.first_where(at => one.is_held_by(at)) is some(holder) {
      expect owner == holder
    } else {
      expect takers.all(at => one.place.km_to(team[at].base) >= one.place.km_to(team[owner].base))
    }
  }
}
