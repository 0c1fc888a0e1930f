import ./planner { Goal, MoveCost, Percent, Planner }
import ./sales { Account, Person }
import ./samples { account, held, locked, person }

fn owners_for(
  team: [Person],
  accounts: [Account],
  limit: Int,
  within: Percent,
  move_km: MoveCost = 0.0,
) -> List<u32> {
  (planner, goal) = (Planner(copy team, copy accounts, limit), Goal { within, move_km })
  attempt = planner.attempt(goal)
  planner.ration(goal, attempt.plan.owners, attempt.prices).owners
}

// Accounts with these hours, all at their owner's base. People are 100 km apart.
fn book(holder: Size, hours: [Int], needs: Str = "") -> List<Account> {
  hours.map(size => held(account(100.0 * F64(holder), size, needs), holder))
}

fn fixed(holder: Size, hours: Int) -> List<Account> { [locked(account(0.0, hours), holder)] }

fn equals(count: Size, hours: Int) -> List<Person> {
  List.filled_by(count, at => person(100.0 * F64(at), hours))
}

test "a move goes where it saves the most overtime, and not to whoever has the most" {
  accounts = book(0, [10, 10, 10, 10]) + book(1, [20]) + fixed(0, 100) + fixed(1, 100)
  expect owners_for(equals(3, 100), accounts, 1, 10.0) == [0, 0, 0, 0, 2, 0, 1]
}

test "overtime comes before a wider gap, and a wider gap before a narrower one" {
  team = [
    person(0.0, 100, ["fr"]),
    person(100.0, 100, ["fr"]),
    person(200.0, 100),
    person(300.0, 100),
  ]
  accounts = book(0, [5], "fr") + book(2, [40]) + fixed(0, 96) + fixed(1, 80) + fixed(2, 50)
  expect owners_for(team, accounts, 1, 0.0)[..2] == [1, 2]

  roomy = team.map(member => Person { ..member, capacity: 2 * member.capacity })
  expect owners_for(roomy, accounts, 1, 0.0)[..2] == [0, 3]
}

test "new and departed owners' accounts even the loads for free" {
  left = Account { ..account(0.0, 20), incumbent: :departed(0) }
  accounts = book(0, [25, 25]) + [account(0.0, 30), left]
  expect owners_for(equals(2, 100), accounts, 0, 2.0) == [0, 0, 1, 1]
}

test "work is passed on through a full colleague who has the language" {
  team = [person(0.0, 100, ["fr"]), person(100.0, 100, ["fr"]), person(200.0, 100)]
  accounts = book(0, [30], "fr") + book(1, [30, 10, 10, 10]) + fixed(0, 100) + fixed(1, 40)
  expect owners_for(team, accounts, 2, 100.0) == [1, 2, 1, 1, 1, 0, 1]
}

test "a part-timer's large account is traded for several small ones, as far as the limit allows" {
  team = [person(0.0, 800), person(100.0, 1600)]
  accounts = book(0, [1200]) + book(1, List.filled(25, 40))
  (limit, returned) = each((6, 0), (12, 11), (16, 15))
  owners = owners_for(team, accounts, limit, 100.0)
  expect owners[0] == u32(Int(returned > 0)) and owners[1..].count(owner => owner == 0) == returned
}

test "two accounts are swapped if neither can move by itself" {
  accounts = book(0, [60, 50]) + book(1, [50]) + fixed(1, 40)
  expect owners_for(equals(2, 200), accounts, 2, 2.0) == [1, 0, 0, 1]
  expect owners_for(equals(2, 200), accounts, 1, 2.0) == [0, 0, 1, 1]
}
