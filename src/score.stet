// Measures a finished plan from its whole accounts, and never from the fractional table.
import ./fairness { to_hours }
import ./plan { Plan }
import ./sales { Account, Person }

// Gaps and costs are floats, so two that are really equal can differ in their last digits. They
// count as equal if they're within this part of a fair share, or of the cost.
pub const noise = 1e-9

pub data Territory {
  accounts: Int = 0,
  hour_km: F64 = 0.0,  // each account's hours times its distance from the base
  gained_hours: F64 = 0.0,
  gained: Int = 0,     // accounts that came from a colleague
  lost: Int = 0,       // accounts that went to a colleague
  lost_keys: Int = 0,  // those of them that are key accounts, and weren't forced to go
}

pub data Score {
  territories: List<Territory>,
  travel_km: F64,     // the distance from the base of the average hour of work
  uneven_hours: F64,  // the hours that people have beyond their fair shares
  widest_gap: F64,    // the farthest that a load is from its fair share, as a part of that share
  moved: Int,         // accounts, including forced moves
  moved_keys: Int,    // those of them that are key accounts, leaving out forced moves
  moved_hours: F64,
  hour_km: F64,  // the territories' total
  overload_hours: Int,
}

// Whether the account goes from one member of the team to another.
pub spec fn is_moved(account: Account, owner: u32) -> Bool {
  owner != sales.nobody and account.incumbent is :person(holder) and holder != owner
}

// What a Territory should hold.
spec data Tally {
  accounts: Int,
  hour_km: F64,
  gained_hours: F64,
  gained: Int,
  lost: Int,
  lost_keys: Int,
}

// Adds up what the first `count` accounts mean for one person.
spec fn tally(
  person: Int,
  member: Person,
  accounts: [Account],
  owners: [u32],
  count: Int,
) -> Tally {
  if count <= 0 or count > accounts.size or count > owners.size {
    return Tally { accounts: 0, hour_km: 0.0, gained_hours: 0.0, gained: 0, lost: 0, lost_keys: 0 }
  }

  before = tally(person, member, accounts, owners, count - 1)
  (account, owner) = (accounts[count - 1], owners[count - 1])
  hours = F64(account.work) / 100.0
  owns = owner != sales.nobody and owner == person
  gains = owns and is_moved(account, owner)
  loses = is_moved(account, owner) and account.is_held_by(person)
  Tally {
    accounts: before.accounts + Int(owns),
    hour_km: if owns {
      before.hour_km + hours * account.place.km_to(member.base)
    } else {
      before.hour_km
    },
    gained_hours: if gains { before.gained_hours + hours } else { before.gained_hours },
    gained: before.gained + Int(gains),
    lost: before.lost + Int(loses),
    lost_keys: before.lost_keys
      + Int(loses and account.is_key and member.can_serve(account.language)),
  }
}

spec fn Territory.matches(self, expected: Tally) -> Bool {
  @accounts == expected.accounts
    and @gained == expected.gained
    and @lost == expected.lost
    and @lost_keys == expected.lost_keys
    and identical(@hour_km, expected.hour_km)
    and identical(@gained_hours, expected.gained_hours)
}

pub spec fn count_moved(accounts: [Account], owners: [u32], count: Int) -> Int {
  if count <= 0 or count > accounts.size or count > owners.size { return 0 }
  count_moved(accounts, owners, count - 1) + Int(is_moved(accounts[count - 1], owners[count - 1]))
}

// The uneven hours and the widest gap of the first `count` people.
spec fn balance(plan: Plan, fair_hours: [F64], count: Int) -> (F64, F64) {
  if count <= 0 or count > plan.loads.size or count > fair_hours.size { return (0.0, 0.0) }
  (uneven, widest) = balance(plan, fair_hours, count - 1)
  fair = fair_hours[count - 1]
  beyond = F64(plan.loads[count - 1]) / 100.0 - fair
  (uneven + max(beyond, 0.0), if fair > 0.0 { max(widest, beyond.abs() / fair) } else { widest })
}

// Whether every figure is that of this plan's owners.
pub spec fn Score.measures(
  self,
  team: [Person],
  accounts: [Account],
  fair_hours: [F64],
  plan: Plan,
) -> Bool {
  work = plan.loads.sum()
  @territories.size == team.size
    and (every at, person in team {
      @territories[at].matches(tally(at, person, accounts, plan.owners, accounts.size))
    })
    and identical(@hour_km, @territories.sum(territory => territory.hour_km))
    and Int.min_value() <= work <= Int.max_value()
    and identical(@travel_km, if work == 0 { 0.0 } else { @hour_km / (F64(work) / 100.0) })
    and identical((@uneven_hours, @widest_gap), balance(plan, fair_hours, fair_hours.size))
    and @moved == count_moved(accounts, plan.owners, accounts.size)
    and @moved_keys == @territories.sum(territory => territory.lost_keys)
    and identical(@moved_hours, @territories.sum(territory => territory.gained_hours))
    and @overload_hours == plan.overloads.sum()
}

pub fn average_km(hour_km: F64, work: Int) -> F64 {
  if work == 0 { 0.0 } else { hour_km / to_hours(work) }
}

fn find_territories(team: [Person], accounts: [Account], plan: Plan) -> List<Territory> {
  proved require plan.is_valid(team, accounts)
  claim result.size == team.size
  claim every at, person in team {
    result[at].matches(tally(at, person, accounts, plan.owners, accounts.size))
  }

  claim result.sum(territory => territory.lost) == count_moved(accounts, plan.owners, accounts.size)
  claim result.sum(territory => territory.gained) == result.sum(territory => territory.lost)

  var territories = List.filled(team.size, Territory {})
  for index, account in accounts {
    invariant every at, person in team {
      territories[at].matches(tally(at, person, accounts, plan.owners, index))
    }

    invariant territories.sum(territory => territory.lost)
      == count_moved(accounts, plan.owners, index)

    owner = plan.owners[index]
    if owner == sales.nobody { continue }
    territories[owner].accounts += 1
    territories[owner].hour_km += to_hours(account.work) * account.place.km_to(team[owner].base)
    if account.incumbent is :person(holder) and holder != owner {
      territories[owner].gained += 1
      territories[owner].gained_hours += to_hours(account.work)
      territories[holder].lost += 1
      territories[holder].lost_keys += Int(
        account.is_key and sales.eligible_holder(team, account) is not none
      )
    }
  }

  territories
}

pub fn Score.new(team: [Person], accounts: [Account], fair_hours: [F64], plan: Plan) -> Score {
  require fair_hours.size == team.size
  proved require plan.is_valid(team, accounts)
  claim result.measures(team, accounts, fair_hours, plan)

  // What one person loses, another gains.
  claim result.territories.sum(territory => territory.gained) == result.moved
  claim result.territories.sum(territory => territory.lost) == result.moved

  // A plan that's shown with no overload gives nobody more than their capacity.
  claim if result.overload_hours <= 0 {
    every at, person in team { plan.loads[at] <= person.capacity }
  }

  var uneven_hours = 0.0, widest_gap = 0.0
  for person, fair in fair_hours {
    // So far, the figures are those of the people before this one.
    invariant identical((uneven_hours, widest_gap), balance(plan, fair_hours, person))

    excess = to_hours(plan.loads[person]) - fair
    uneven_hours += max(excess, 0.0)
    if fair > 0.0 { widest_gap = max(widest_gap, excess.abs() / fair) }
  }

  territories = find_territories(team, accounts, plan)
  hour_km = territories.sum(territory => territory.hour_km)
  Score {
    hour_km,
    travel_km: average_km(hour_km, plan.loads.sum()),
    uneven_hours,
    widest_gap,
    moved: territories.sum(territory => territory.lost),
    moved_keys: territories.sum(territory => territory.lost_keys),
    moved_hours: territories.sum(territory => territory.gained_hours),
    overload_hours: plan.overloads.sum(),
    territories,
  }
}

// What a plan tries to keep low: each hour's distance, plus the move cost for each hour that moved.
pub fn Score.cost(self, move_km: F64) -> F64 { @hour_km + move_km * @moved_hours }
