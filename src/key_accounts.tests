import random
import ./goals { choose_goals }
import ./planner { Goal, Planner }
import ./revision { revised }
import ./sales { nobody }
import ./samples { account, held, key, person }
import ./study

fn owners_for(team: [Person], accounts: [Account], limit: Int? = none) -> List<u32> {
  planner = Planner(copy team, copy accounts, limit)
  study.run(planner, [Goal { within: 100.0, move_km: 0.0 }])[0].plan.owners
}

fn pair(first_hours: Int, second_hours: Int) -> List<Person> {
  [person(0.0, first_hours), person(100.0, second_hours)]
}

test "overtime is relieved by other accounts, though a key account is cheaper to move" {
  accounts = [key(account(100.0, 90), 0), held(account(0.0, 20), 0)]
  expect owners_for(pair(100, 200), accounts, each(none, 1, 2)) == [0, 1]
}

test "a key account moves if nothing else lessens the overtime, and the limit allows it" {
  accounts = [key(account(0.0, 60), 0), key(account(10.0, 60), 0)]
  expect owners_for(pair(100, 200), accounts, each(none, 1)) == [0, 1]
  expect owners_for(pair(100, 200), accounts, 0) == [0, 0]
  expect owners_for(pair(100, 40), accounts) == [0, 0]
}

test "the other accounts get a limit's moves first" {
  accounts = [key(account(0.0, 98), 0), key(account(10.0, 22), 0), held(account(0.0, 5), 0)]
  expect owners_for(pair(100, 200), accounts, 1) == [0, 0, 1]
  expect owners_for(pair(100, 200), accounts, 2) == [0, 1, 1]
}

test "the loads are evened again after a key account has moved" {
  accounts = [key(account(0.0, 60), 0), key(account(10.0, 60), 0), held(account(0.0, 5), 0)]
  expect owners_for(pair(100, 200), accounts, each(none, 1, 2)) == [0, 1, 0]
}

test "one key account moves instead of two that are cheaper" {
  accounts = [(90.0, 20), (90.0, 20), (0.0, 90)].map(((km, hours)) => key(account(km, hours), 0))
  expect owners_for(pair(100, 200), accounts) == [0, 0, 1]
}

test "whoever takes a key account passes on smaller ones, and keeps their own key account" {
  accounts = [
    key(account(0.0, 60), 0),
    key(account(10.0, 60), 0),
    key(account(0.0, 30), 1),
    held(account(100.0, 20), 1),
  ]
  expect owners_for(pair(100, 100), accounts) == [0, 1, 1, 0]
}

test "a key account goes back if that adds no overtime" {
  (hours, owner) = each((100, u32(0)), (99, u32(1)))
  (team, accounts) = (pair(hours, 100), [key(account(100.0, 60), 0), key(account(0.0, 40), 0)])
  plan = revised(team, accounts, [1, 0], none, (edit revision) => {
    expect give_back(edit revision, [0, 1]) == (owner == 0)
  })

  expect plan.owners == [owner, 0]
}

fn overtime_of(team: [Person], accounts: [Account], owners: [u32]) -> Int {
  var excess = team.map(member => -member.capacity)
  for index, owner in owners {
    if owner != nobody { excess[owner] += accounts[index].work }
  }

  excess.sum(work => max(work, 0))
}

test "a key account moves if overtime calls for it, and for nothing else" (seed: u16) {
  set_time_limit(120s)
  var rng = random.new(seed)
  (drawn_team, drawn) = samples.draw(seed, rng.below(8), rng.below(40))
  team = samples.tightened(drawn_team, drawn, [0.7, 0.95, 1.0, 1.2][rng.below(4)])
  (least, most) = (rng.below(2000), moves.count_forced(team, drawn) + rng.below(12))
  limit: Int? = if rng.chance(0.5) { most } else { none }
  var accounts = copy drawn
  mark(edit accounts, least)

  planner = Planner(team, accounts, limit)
  for row in study.run(planner, choose_goals(planner, [100.0, 5.0], [0.0, 300.0])) {
    owners = row.plan.owners[..]
    before = overtime_of(team, drawn, owners)
    for index, one in drawn {
      for other in 0..u32(team.size) {
        if other == owners[index] or not may_own(team, other, one) { continue }
        var changed = copy owners
        changed[index] = other
        after = overtime_of(team, drawn, changed)
        expect after >= before or (limit is not none and moves.count(drawn, changed) > most)
        expect after > before or one.work < least or not one.is_held_by(other)
      }
    }
  }
}
