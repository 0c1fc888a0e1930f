// A plan gives whole accounts to people. The optimizer only proposes owners. This module is the one
// way to turn them into a plan, and it checks each of them.
import ./sales { Account, Person, may_own, nobody, work_per_hour }

pub type Plan {
  pub readonly owners: List<u32>,     // for each account, or nobody if it's unassignable
  pub readonly loads: List<Int>,      // each person's work
  pub readonly overloads: List<Int>,  // each person's whole hours over capacity
}

pub spec fn follows_rules(team: [Person], account: Account, owner: u32) -> Bool {
  if owner == nobody {
    every person in 0..team.size { not may_own(team, person, account) }
  } else {
    may_own(team, owner, account)
  }
}

// Whether the account is with its present owner, if it has 0 hours and they may keep it.
pub spec fn leaves_idle_alone(team: [Person], account: Account, owner: u32) -> Bool {
  if account.work == 0 and account.incumbent is :person(holder) and may_own(team, holder, account) {
    owner == holder
  } else {
    true
  }
}

pub spec fn work_for(person: Int, account: Account, owner: u32) -> Int {
  if owner != nobody and owner == person { account.work } else { 0 }
}

// The work of the first `count` accounts that goes to this person.
spec fn load_of(person: Int, accounts: [Account], owners: [u32], count: Int) -> Int {
  if count <= 0 or count > accounts.size or count > owners.size { return 0 }
  last = count - 1
  load_of(person, accounts, owners, last) + work_for(person, accounts[last], owners[last])
}

// Whether these are the fewest whole hours that cover what's over the capacity.
spec fn covers_excess(hours: Int, load: Int, capacity: Int) -> Bool {
  if load <= capacity { hours == 0 } else { (hours - 1) * 100 < load - capacity <= hours * 100 }
}

// Whether the owners follow the rules for this input, and the loads and overloads are theirs.
pub spec fn Plan.is_valid(self, team: [Person], accounts: [Account]) -> Bool {
  @owners.size == accounts.size
    and @loads.size == team.size
    and @overloads.size == team.size
    and (every index, account in accounts { follows_rules(team, account, @owners[index]) })
    and (every index, account in accounts { leaves_idle_alone(team, account, @owners[index]) })
    and (every person, load in @loads { load == load_of(person, accounts, @owners, accounts.size) })
    and every at, hours in @overloads { covers_excess(hours, @loads[at], team[at].capacity) }
}

// Rounds up, so that even a minute too much is reported.
pub fn overload_hours(load: Int, capacity: Int) -> Int {
  claim if load <= capacity { result == 0 }
  claim load <= capacity + result * 100
  claim if load > capacity { load > capacity + (result - 1) * 100 }

  max(load - capacity, 0).ceil_div(work_per_hour)
}

fn check_owner(team: [Person], account: Account, proposed: u32) {
  claim follows_rules(team, account, proposed)

  if proposed == nobody {
    if sales.obstacle(team, account) is none { panic("an assignable account has no owner") }
  } else if not may_own(team, proposed, account) {
    panic("the proposed owner may not own the account")
  }
}

// Checks each owner on the way, since reading the accounts takes longer than either job.
fn add_up_loads(team: [Person], accounts: [Account], owners: [u32]) -> List<Int> {
  require owners.size == accounts.size
  claim every index, account in accounts { follows_rules(team, account, owners[index]) }
  claim result.size == team.size
  claim every person, load in result { load == load_of(person, accounts, owners, accounts.size) }

  var loads = List.filled(team.size, 0)
  for index, owner in owners {
    check_owner(team, accounts[index], owner)
    if owner != nobody { loads[owner] += accounts[index].work }
  }

  loads
}

// Callers have to prove that their owners follow the rules. It checks them all the same, and panics
// if one doesn't, since a plain build isn't proved.
pub fn Plan.new(team: [Person], accounts: [Account], take owners: List<u32>) -> Plan {
  require owners.size == accounts.size
  proved require every index, account in accounts { follows_rules(team, account, owners[index]) }
  proved require every index, account in accounts {
    leaves_idle_alone(team, account, owners[index])
  }

  claim result.is_valid(team, accounts) and result.owners == old owners

  // Every account has one eligible owner, or there's nobody who may have it.
  claim result.owners.size == accounts.size
  claim every index, account in accounts { follows_rules(team, account, result.owners[index]) }

  // A locked account never goes to anyone else.
  claim every index, account in accounts {
    if account.is_locked and result.owners[index] != nobody {
      account.incumbent is :person(holder) and holder == result.owners[index]
    }
  }

  // Each person's load is the work of their accounts, and their overload is worked out from it.
  claim result.loads.size == team.size and result.overloads.size == team.size
  claim every index, person in team {
    result.loads[index] == load_of(index, accounts, result.owners, accounts.size)
      and result.overloads[index] == overload_hours(result.loads[index], person.capacity)
  }

  loads = add_up_loads(team, accounts, owners)
  overloads = List.filled_by(team.size, at => overload_hours(loads[at], team[at].capacity))
  Plan { owners, loads, overloads }
}

// Makes a plan of owners that aren't proved to follow the rules, and panics if one doesn't.
pub fn Plan.checked(team: [Person], accounts: [Account], take owners: List<u32>) -> Plan {
  require owners.size == accounts.size
  claim result.is_valid(team, accounts) and result.owners == old owners

  for index, account in accounts {
    check_owner(team, account, owners[index])
    if account.work == 0 and sales.eligible_holder(team, account) is some(holder) {
      if holder != owners[index] { panic("an account of 0 hours has left its owner") }
    }
  }

  Plan(team, accounts, owners)
}

// The work that someone can still take on. It's negative if they have overtime.
pub fn Plan.room(self, team: [Person], person: Size) -> Int {
  team[person].capacity - @loads[person]
}

// Gives an account that has hours and an owner to someone else who may own it.
pub fn Plan.reassign(edit self, team: [Person], accounts: [Account], index: Size, taker: u32) {
  require taker != nobody and may_own(team, taker, accounts[index]) and accounts[index].work > 0
  proved require @is_valid(team, accounts) and index < accounts.size
  claim @is_valid(team, accounts)
  claim @owners == (old @owners).with_item_at(index, taker)
  claim every person, load in old @loads {
    @loads[person]
      == load
        - work_for(person, accounts[index], (old @owners)[index])
        + work_for(person, accounts[index], taker)
  }

  giver = replace(edit @owners[index], taker)
  @loads[giver] -= accounts[index].work
  @loads[taker] += accounts[index].work
  @overloads[giver] = overload_hours(@loads[giver], team[giver].capacity)
  @overloads[taker] = overload_hours(@loads[taker], team[taker].capacity)
}
