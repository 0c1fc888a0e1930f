// The scaling has to settle on any input, as the planner runs it.
import random
import ./odd_samples { Amount, FewAccounts, FewPeople, OddAccount, OddPerson, Spot, odd_input }
import ./planner { Attempt, Goal, MoveCost, Percent, Planner, most_without_shortcuts }
import ./samples

// Any breach of the rules would panic in Plan.new.
test "any input settles and gives a plan" (seed: u16, within: Percent, move_km: MoveCost) {
  var rng = random.new(seed)
  (team, accounts) = samples.draw(seed, rng.below(20), rng.below(80))
  attempt = Planner(team, accounts).attempt(Goal { within, move_km })
  expect attempt.is_settled and attempt.plan.owners.size == accounts.size
}

fn attempt_odd(people: [OddPerson], odd_accounts: [OddAccount], goal: Goal) -> Attempt {
  (team, accounts) = odd_input(people, odd_accounts)
  Planner(team, accounts).attempt(goal)
}

test "extreme places and sizes settle and give a plan" (
  people: List<OddPerson>,
  accounts: List<OddAccount>,
  goal: Goal,
) {
  set_time_limit(120s)
  attempt = attempt_odd(people, accounts, goal)
  expect attempt.plan.owners.size == accounts.size
  expect attempt.is_settled
}

test "extreme places and sizes settle with enough accounts for the shortcuts" (
  people: FewPeople,
  accounts: FewAccounts,
  goal: Goal,
) {
  set_time_limit(120s)
  expect attempt_odd(
    people,
    accounts.repeat(most_without_shortcuts / accounts.size + 1),
    goal,
  ).is_settled
}

test "the scaling settles though a full person has a sliver of a vast account" {
  people = [
    OddPerson { spot: :antipode, amount: :least, speaks: false },
    OddPerson { spot: :next_town, amount: :large, speaks: false },
  ]
  accounts = [
    OddAccount { spot: :home, amount: :nothing, needs: false, holder: none, is_locked: false },
    OddAccount { spot: :date_line, amount: :most, needs: false, holder: none, is_locked: false },
    OddAccount { spot: :date_line, amount: :large, needs: false, holder: 0, is_locked: true },
  ]
  expect attempt_odd(people, accounts, Goal { within: 12.0, move_km: 0.0 }).is_settled
}

test "the scaling settles though someone has no room and the blur is tiny" {
  people = [
    OddPerson { spot: :north_pole, amount: :most, speaks: false },
    OddPerson { spot: :next_town, amount: :most, speaks: false },
    OddPerson { spot: :date_line, amount: :least, speaks: false },
    OddPerson { spot: :antipode, amount: :most, speaks: false },
  ]
  accounts = [
    OddAccount { spot: :date_line, amount: :large, needs: false, holder: none, is_locked: false },
    OddAccount { spot: :antipode, amount: :nothing, needs: false, holder: none, is_locked: false },
  ]
  expect attempt_odd(people, accounts, Goal { within: 44.0, move_km: 0.0 }).is_settled
}

test "the scaling settles though all the prices slide together" {
  amounts = List.filled(4, Amount.least) + List.filled(7, Amount.large) + [Amount.most]
  people = amounts.map(amount => OddPerson { spot: :home, amount, speaks: false })
    + [OddPerson { spot: :north_pole, amount: :most, speaks: false }]
  only = OddAccount {
    spot: :next_door,
    amount: :usual,
    needs: false,
    holder: none,
    is_locked: false,
  }

  expect attempt_odd(people, [only], Goal { within: 0.0, move_km: 0.0 }).is_settled
}

test "the scaling settles though a share is only just more than negligible" {
  people = [
    OddPerson { spot: :next_town, amount: :least, speaks: false },
    OddPerson { spot: :north_pole, amount: :large, speaks: false },
  ]
  vast = OddAccount { spot: :home, amount: :most, needs: false, holder: none, is_locked: false }
  expect attempt_odd(people, List.filled(75, vast), Goal { within: 0.0, move_km: 0.0 }).is_settled
}

test "the scaling settles though a nearly negligible imbalance is far from everyone else" {
  bases: List<(Spot, Amount)> = [
    (:home, :most),
    (:next_town, :usual),
    (:next_door, :most),
    (:north_pole, :usual),
    (:north_pole, :least),
  ]
  places: List<(Spot, Amount)> = [
    (:next_town, :large),
    (:north_pole, :usual),
    (:north_pole, :usual),
    (:north_pole, :usual),
    (:next_door, :most),
  ]
  people = bases.map(((spot, amount)) => OddPerson { spot, amount, speaks: false })
  accounts = places.map(((spot, amount)) => OddAccount {
    spot,
    amount,
    needs: false,
    holder: none,
    is_locked: false,
  })

  expect attempt_odd(people, accounts, Goal { within: 0.0, move_km: 0.0 }).is_settled
}

test "the scaling settles though many shares of a few minutes are spread over the world" {
  spots: List<Spot> = [:antipode, :home, :date_line, :home, :antipode]
  people = List.filled_by(each(150, 195, 260), at => OddPerson {
    spot: spots[at % 5],
    amount: if at % 7 < 2 { :least } else { :usual },
    speaks: false,
  })

  only = OddAccount {
    spot: :antipode,
    amount: :usual,
    needs: false,
    holder: none,
    is_locked: false,
  }

  expect attempt_odd(people, [only], Goal { within: 0.0, move_km: 0.0 }).is_settled
}

test "the scaling settles though a price has far to go, and only creeps" {
  rows: List<(Spot, Amount, Bool)> = [
    (:next_door, :large, true),
    (:next_door, :large, false),
    (:next_town, :least, true),
    (:home, :large, true),
    (:antipode, :large, false),
    (:home, :large, false),
    (:home, :most, false),
    (:home, :large, false),
    (:next_door, :large, false),
    (:next_door, :large, false),
    (:next_door, :large, false),
    (:north_pole, :large, false),
    (:home, :large, false),
    (:date_line, :large, true),
    (:home, :large, false),
  ]
  people = rows.map(((spot, amount, speaks)) => OddPerson { spot, amount, speaks })
  places: List<(Spot, Amount, Bool)> = [
    (:antipode, :usual, false),
    (:date_line, :large, true),
    (:next_town, :large, true),
  ]
  accounts = places.map(((spot, amount, needs)) => OddAccount {
    spot,
    amount,
    needs,
    holder: none,
    is_locked: false,
  })

  expect attempt_odd(people, accounts, Goal { within: 0.0, move_km: 0.0 }).is_settled
}
