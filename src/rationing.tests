import random
import ./atlas { Atlas }
import ./fairness { Shares }
import ./idle
import ./layout { Layout }
import ./odd_samples { FewAccounts, FewPeople, odd_input }
import ./plan { Plan }
import ./planner { Goal, MoveCost, Percent, Planner }
import ./sales { Account, Person, may_own }
import ./samples { account, held, locked, person }
import ./score { Score }

fn rationed_owners(
  team: [Person],
  accounts: [Account],
  limit: Int,
  within: Percent,
  move_km: MoveCost = 0.0,
) -> List<u32> {
  (planner, goal) = (Planner(copy team, copy accounts, limit), Goal { within, move_km })
  attempt = planner.attempt(goal)
  planner.ration(goal, attempt.plan.owners, attempt.prices).owners
}

// Accounts with these hours, all at their owner's base. People are 100 km apart.
fn book(holder: Size, hours: [Int], needs: Str = "") -> List<Account> {
  hours.map(size => held(account(100.0 * F64(holder), size, needs), holder))
}

fn one_locked(holder: Size, hours: Int) -> List<Account> { [locked(account(0.0, hours), holder)] }

fn equals(count: Size, hours: Int) -> List<Person> {
  List.filled_by(count, at => person(100.0 * F64(at), hours))
}

test "a move goes where it saves the most overtime, and not to whoever has the most" {
  accounts = book(0, [10, 10, 10, 10]) + book(1, [20]) + one_locked(0, 100) + one_locked(1, 100)
  expect rationed_owners(equals(3, 100), accounts, 1, 10.0) == [0, 0, 0, 0, 2, 0, 1]
}

test "overtime comes before a wider gap, and a wider gap before a narrower one" {
  team = [
    person(0.0, 100, ["fr"]),
    person(100.0, 100, ["fr"]),
    person(200.0, 100),
    person(300.0, 100),
  ]
  accounts =
    book(0, [5], "fr") + book(2, [40]) + one_locked(0, 96) + one_locked(1, 80) + one_locked(2, 50)
  expect rationed_owners(team, accounts, 1, 0.0)[..2] == [1, 2]

  roomy = team.map(member => Person { ..member, capacity: 2 * member.capacity })
  expect rationed_owners(roomy, accounts, 1, 0.0)[..2] == [0, 3]
}

test "new and departed owners' accounts even the loads for free" {
  left = Account { ..account(0.0, 20), incumbent: :departed(0) }
  accounts = book(0, [25, 25]) + [account(0.0, 30), left]
  expect rationed_owners(equals(2, 100), accounts, 0, 2.0) == [0, 0, 1, 1]
}

test "work is passed on through a full colleague who has the language" {
  team = [person(0.0, 100, ["fr"]), person(100.0, 100, ["fr"]), person(200.0, 100)]
  accounts =
    book(0, [30], "fr") + book(1, [30, 10, 10, 10]) + one_locked(0, 100) + one_locked(1, 40)
  expect rationed_owners(team, accounts, 2, 100.0) == [1, 2, 1, 1, 1, 0, 1]
}

test "a part-timer's large account is traded for several small ones, as far as the limit allows" {
  team = [person(0.0, 800), person(100.0, 1600)]
  accounts = book(0, [1200]) + book(1, List.filled(25, 40))
  (limit, returned) = each((6, 0), (12, 11), (16, 15))
  owners = rationed_owners(team, accounts, limit, 100.0)
  expect owners[0] == u32(Int(returned > 0)) and owners[1..].count(owner => owner == 0) == returned
}

test "two accounts are swapped if neither can move by itself" {
  accounts = book(0, [60, 50]) + book(1, [50]) + one_locked(1, 40)
  expect rationed_owners(equals(2, 200), accounts, 2, 2.0) == [1, 0, 0, 1]
  expect rationed_owners(equals(2, 200), accounts, 1, 2.0) == [0, 0, 1, 1]
}

test "moves that are left go to the greatest savings that keep everyone in their band" {
  strays = [(100.0, 30), (100.0, 4), (90.0, 6), (60.0, 9)].map(
    ((km, hours)) => held(account(km, hours), 0)
  )
  accounts = strays + book(1, [30]) + one_locked(0, 51) + one_locked(1, 70)
  expect rationed_owners(equals(2, 200), accounts, 1, 10.0)[..5] == [0, 0, 1, 0, 1]
  expect rationed_owners(equals(2, 200), accounts, 2, 10.0)[..5] == [0, 1, 1, 0, 1]
  expect rationed_owners(equals(2, 200), accounts, 2, 10.0, 90.0)[..5] == [0, 1, 0, 0, 1]
}

// The people's misses, from the widest.
fn misses(roster: Roster) -> List<F64> { roster.desks.map(desk => desk.miss()).sorted().reversed() }

test "mending is never less fair, and saving never dearer or out of the band" (seed: u16) {
  set_time_limit(120s)
  var rng = random.new(seed)
  (drawn, accounts) = samples.draw(seed, [1, 3, 6, 9, 60][rng.below(5)], rng.below(120))
  team = samples.tightened(drawn, accounts, [0.6, 0.97, 1.2][rng.below(3)])
  shares = Shares(team, accounts)
  atlas = Atlas(Layout(team, accounts, shares.pools))
  holders = accounts.map(one => sales.eligible_holder(team, one) else nobody)

  market = Market { team, accounts, holders, atlas, prices: [], move_km: 20.0, blur_km: 1.0 }
  var owners = accounts.map(one => {
    takers = List.filled_by(team.size, at => u32(at)).filter(at => may_own(team, at, one))
    rng.choice(takers) else nobody
  })

  for assignment in idle.assign(team, accounts) { owners[assignment.account] = assignment.owner }

  start = Roster(market, shares.fair_hours, [0.0, 0.05, 0.3][rng.below(3)], owners)
  var mended = copy start, circles = Circles(team)
  granted = rng.below(10)
  mended.grant(granted)
  mending.mend(edit mended, edit circles)
  expect (unfairness(mended).0, misses(mended)) <= (unfairness(start).0, misses(start))

  var saved = copy mended
  saving.save(edit saved, edit circles, owners, Search {
    passes: 2,
    takers: 6,
    swaps: 4,
    toll: 0.0,
  })

  expect saved.cost() <= mended.cost() and misses(saved)[0] <= misses(mended)[0]
  expect unfairness(saved).0 <= unfairness(mended).0
  for at, desk in mended.desks { expect desk.miss() > 0.0 or saved.desks[at].miss() == 0.0 }

  expect saved.desks.map(desk => desk.load) == Plan.checked(team, accounts, saved.owners).loads
  spent = moves.count(accounts, saved.owners) - moves.count(accounts, owners)
  expect saved.spare == granted - spent and saved.spare >= 0
}

// The plain way: from today's owners, or else the nearest ones, it makes the one move that best
// evens the loads until they're all in the band. Returns none if it gets stuck.
fn plain_owners(planner: Planner, tolerance: F64) -> List<u32>? {
  (team, accounts) = (planner.team[..], planner.accounts[..])
  fair = planner.shares.fair_hours.map(hours => 100.0 * hours)
  people = List.filled_by(team.size, at => u32(at)).filter(at => fair[at] > 0.0)
  takers = accounts.map(one => people.filter(at => may_own(team, at, one)))
  var plan = Plan.checked(team, accounts, List.filled_by(accounts.size, index => {
    one = accounts[index]
    takers[index].min_by(at => (not one.is_held_by(at), one.place.km_to(team[at].base))) else nobody
  }))

  loop {
    gaps = List.filled_by(team.size, at => F64(plan.loads[at]) / fair[at] - 1.0)
    if people.all(at => gaps[at].abs() <= tolerance) { return plan.owners }
    var best = (0.0, 0, nobody)
    for index, giver in plan.owners {
      work = F64(accounts[index].work)
      for taker in takers[index] {
        added = work * (2.0 * (gaps[taker] - gaps[giver]) + work / fair[taker] + work / fair[giver])
        if added < best.0 - 1e-9 { best = (added, index, taker) }
      }
    }

    if best.2 == nobody { return none }
    plan.reassign(team, accounts, best.1, best.2)
  }
}

test "with a tenth more moves than the plain way, a plan meets the band at no more cost" {
  set_time_limit(120s)
  (seed, team_size, within) =
    each((1, 8, 10.0), (2, 8, 2.0), (3, 16, 10.0), (4, 16, 2.0), (5, 60, 10.0))
  (drawn_team, drawn) = samples.draw_towns(seed, team_size, 25 * team_size)
  team = drawn_team.map(member => Person { ..member, capacity: max(2 * member.capacity, 50_000) })

  // Forced moves would only pad the allowance.
  accounts = drawn.map(
    one => if one.incumbent is :person(holder) and not may_own(team, holder, one) {
      Account { ..one, language: sales.any_language }
    } else {
      one
    }
  )

  plain = plain_owners(Planner(team, accounts), within / 100.0) else panic("these can be evened")
  limit = moves.count(accounts, plain) * 11 / 10
  move_km = each(0.0, 1000.0)
  [own, rival] = [rationed_owners(team, accounts, limit, within, move_km), plain].map(owners => {
    Score(team, accounts, Shares(team, accounts).fair_hours, Plan.checked(team, accounts, owners))
  }) else panic("there are two")

  expect own.widest_gap <= within / 100.0 + 1e-9 and own.cost(move_km) <= rival.cost(move_km)
}

// A proposal that broke a rule or the limit would panic in `ration`.
test "extreme places and sizes give a plan within a limit" (
  people: FewPeople,
  odd_accounts: FewAccounts,
  goal: Goal,
  extra: u8,
) {
  set_time_limit(120s)
  (team, accounts) = odd_input(people, odd_accounts.repeat(3))
  planner = Planner(team, accounts, moves.count_forced(team, accounts) + extra % 5)
  attempt = planner.attempt(goal)
  expect planner.ration(goal, attempt.plan.owners, attempt.prices).owners.size == accounts.size
}
