import server/scenarios { CommandResult }
import ./main { distant_pair, run_on, with_tool }
import ./samples { account, held, key, person }

fn goal_pairs(goals: [Goal]) -> List<(F64, F64)> { goals.map(goal => (goal.move_km, goal.within)) }

test "the default move costs follow the map, and are left out if nothing can move" {
  team = [person(0.0, 10)]
  expect default_move_costs(Planner(team, [held(account(34.0, 1), 0)])) == [0.0, 30.0, 150.0]
  expect default_move_costs(Planner(team, [held(account(0.0, 1), 0)])) == [0.0, 1.0, 5.0]
  expect default_move_costs(Planner(team, [account(34.0, 1)])) == [0.0]
}

test "the default move costs leave out a key account that stays" {
  (team, far) = ([person(0.0, 10)], key(account(900.0, 5), 0))
  expect default_move_costs(Planner(team, [far])) == [0.0]
  expect default_move_costs(Planner(team, [far, held(account(34.0, 1), 0)])) == [0.0, 30.0, 150.0]
}

test "chosen goals are put in order, once each" {
  goals = choose_goals(Planner([], []), [5.0, 30.0, 5.0], [9.0, 0.0])
  expect goal_pairs(goals) == [(0.0, 30.0), (0.0, 5.0), (9.0, 30.0), (9.0, 5.0)]
}

test "by default there are four bands for each of three move costs" with scenarios {
  accounts = """
    a1,47.2,5.1,300,,ann,
    a2,47.5,5.4,100,,ann,
    a3,49.2,6.4,70,,ann,
    a4,49.6,6.8,46,,ann,
    a5,50.4,7.2,34,,ann,
    a6,52.7,8.9,250,,bob,
    """
  expected = """
    6 accounts with 800.0 h of work, for 2 salespeople with 3,200.0 h of capacity

    Plan  Move cost  Within  Widest gap   Uneven    Travel  Moved  Overload
    1          0 km    100%       29.0%  116.0 h   82.3 km      1       0 h
    2          0 km     20%       17.5%   70.0 h   87.4 km      2       0 h
    3          0 km     10%        0.0%    0.0 h  104.4 km      3       0 h
    4          0 km      2%        0.0%    0.0 h  104.4 km      3       0 h
    5        200 km    100%       37.5%  150.0 h   86.4 km      0       0 h
    6        200 km     20%       17.5%   70.0 h   87.4 km      2       0 h
    7        200 km     10%        8.5%   34.0 h  108.5 km      2       0 h
    8        200 km      2%        0.0%    0.0 h  104.4 km      3       0 h
    9       1000 km    100%       37.5%  150.0 h   86.4 km      0       0 h
    10      1000 km     20%       17.5%   70.0 h   87.4 km      2       0 h
    11      1000 km     10%        8.5%   34.0 h  108.5 km      2       0 h
    12      1000 km      2%        0.0%    0.0 h  104.4 km      3       0 h

    What each step in fairness costs
    Plans      Uneven    Travel  Moved  Cost per hour evened
    1 to 2    -46.0 h   +5.1 km     +1                +90 km
    2 to 3    -70.0 h  +17.0 km     +1               +194 km
    3 to 4     +0.0 h   +0.0 km     +0             no fairer
    5 to 6    -80.0 h   +1.0 km     +2               +210 km
    6 to 7    -36.0 h  +21.1 km     +0               +668 km
    7 to 8    -34.0 h   -4.1 km     +1               +104 km
    9 to 10   -80.0 h   +1.0 km     +2             +1,010 km
    10 to 11  -36.0 h  +21.1 km     +0             +1,468 km
    11 to 12  -34.0 h   -4.1 km     +1               +904 km

    """
  with_tool(() => {
    expect run_on(accounts, distant_pair, "") == CommandResult { stdout: expected }
  })
}
