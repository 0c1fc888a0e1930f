// A plan gives whole accounts to people. The optimizer only proposes owners. This module is the one
// way to turn them into a plan, and it checks each of them.
import ./sales { Account, Obstacle, Person, may_own, work_per_hour }

pub type Outcome = owner(Size) | unassignable(Obstacle)

pub type Plan {
  pub readonly outcomes: List<Outcome>,  // one for each account
  pub readonly loads: List<Int>,         // each person's work
  pub readonly overloads: List<Int>,     // each person's whole hours over capacity
}

spec fn follows_rules(team: [Person], account: Account, outcome: Outcome) -> Bool {
  match outcome {
    :owner(person) => may_own(team, person, account)
    :unassignable(_) => every person in 0..team.size { not may_own(team, person, account) }
  }
}

spec fn work_for(person: Int, account: Account, outcome: Outcome) -> Int {
  if outcome is :owner(owner) and owner == person { account.work } else { 0 }
}

// The work of the first `count` accounts that goes to this person.
spec fn load_of(person: Int, accounts: [Account], outcomes: [Outcome], count: Int) -> Int {
  if count <= 0 or count > accounts.size or count > outcomes.size { return 0 }
  last = count - 1
  load_of(person, accounts, outcomes, last) + work_for(person, accounts[last], outcomes[last])
}

// Rounds up, so that even a minute too much is reported.
pub fn overload_hours(load: Int, capacity: Int) -> Int {
  claim if load <= capacity { result == 0 }
  claim load <= capacity + result * 100
  claim if load > capacity { load > capacity + (result - 1) * 100 }

  max(load - capacity, 0).ceil_div(work_per_hour)
}

fn checked_outcome(team: [Person], account: Account, proposed: Size?) -> Outcome {
  claim follows_rules(team, account, result)

  if proposed is some(person) {
    if not may_own(team, person, account) { panic("the proposed owner may not own the account") }
    return :owner(person)
  }

  :unassignable(sales.obstacle(team, account) else panic("an assignable account has no owner"))
}

fn add_up_loads(team_size: Size, accounts: [Account], outcomes: [Outcome]) -> List<Int> {
  require outcomes.size == accounts.size
  claim result.size == team_size
  claim every person, load in result { load == load_of(person, accounts, outcomes, accounts.size) }

  var loads = List.filled(team_size, 0)
  for index, outcome in outcomes {
    if outcome is :owner(person) { loads[person] += accounts[index].work }
  }

  loads
}

// Panics if a proposal breaks a rule, which only a bug in the optimizer can cause.
pub fn Plan.new(team: [Person], accounts: [Account], proposed: [Size?]) -> Plan {
  require proposed.size == accounts.size

  // Every account has one eligible owner, or there's nobody who may have it.
  claim result.outcomes.size == accounts.size
  claim every index, account in accounts { follows_rules(team, account, result.outcomes[index]) }

  // A locked account never goes to anyone else.
  claim every index, account in accounts {
    if account.is_locked and result.outcomes[index] is :owner(owner) {
      account.incumbent is :person(holder) and holder == owner
    }
  }

  // Each person's load is the work of their accounts, and their overload is worked out from it.
  claim result.loads.size == team.size and result.overloads.size == team.size
  claim every index, person in team {
    result.loads[index] == load_of(index, accounts, result.outcomes, accounts.size)
      and result.overloads[index] == overload_hours(result.loads[index], person.capacity)
  }

  outcomes = List.filled_by(accounts.size, at => checked_outcome(team, accounts[at], proposed[at]))
  loads = add_up_loads(team.size, accounts, outcomes)
  overloads = List.filled_by(team.size, at => overload_hours(loads[at], team[at].capacity))
  Plan { outcomes, loads, overloads }
}
