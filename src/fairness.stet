// Works out each person's fair share of the work: the loads that are as even, in proportion to
// capacity, as languages and locks allow. Sinkhorn scaling only converges on loads that can be
// reached, so it aims at these and not at the team's average. Here and in rounding, a key account
// that can stay with its owner counts as locked.
import ./band { Band }
import ./sales { Account, Language, Person, counts_as_locked, work_per_hour }

// Unlocked accounts that need the same language, or none, and so can go to the same people.
pub data Pool { language: Language, accounts: List<u32>, hours: F64, takers: List<Size> }

pub data Shares {
  pools: List<Pool>,
  locked_work: List<Int>,  // for each person
  fair_hours: List<F64>,   // for each person, including the locked ones
}

pub fn to_hours(work: Int) -> F64 { F64(work) / F64(work_per_hour) }

// Whether each of the takers may own each of the accounts.
pub spec fn Pool.fits(self, team: [Person], accounts: [Account]) -> Bool {
  sales.all_serve(team, @takers, @language) and are_open(accounts, @accounts, @language)
}

spec fn are_open(accounts: [Account], members: [u32], language: Language) -> Bool {
  every index in members {
    index < accounts.size and not accounts[index].is_locked and accounts[index].language == language
  }
}

pub spec fn is_pooled(pools: [Pool], index: Int) -> Bool {
  any pool in pools {
    any member in pool.accounts { member == index }
  }
}

// Whether the pools fit, and have every unlocked account that somebody can serve.
pub spec fn are_pools_of(pools: [Pool], team: [Person], accounts: [Account]) -> Bool {
  (every pool in pools { pool.fits(team, accounts) }) and every index, account in accounts {
    if not counts_as_locked(team, account)
        and (any person in team { person.can_serve(account.language) }) {
      is_pooled(pools, index)
    }
  }
}

// Lists the unlocked accounts that need each language.
fn group_by_language(team: [Person], accounts: [Account]) -> Map<Language, List<u32>> {
  claim every language, members in result { are_open(accounts, members, language) }
  claim every index, account in accounts {
    counts_as_locked(team, account)
      or (result.get(account.language) is some(members)
        and any member in members { member == index })
  }

  var groups = Map<Language, List<u32>>()
  for index, account in accounts {
    if counts_as_locked(team, account) { continue }
    groups.get_or_insert(account.language, []).push(u32(index))
  }

  groups
}

fn find_takers(team: [Person], language: Language) -> List<Size> {
  claim sales.all_serve(team, result, language)
  claim if result.is_empty() {
    every person in team { not person.can_serve(language) }
  }

  var takers = List<Size>()
  for index, person in team {
    if person.can_serve(language) { takers.push(index) }
  }

  takers
}

// Leaves out the accounts that nobody can serve.
fn find_pools(team: [Person], accounts: [Account]) -> List<Pool> {
  claim are_pools_of(result, team, accounts)

  groups = group_by_language(team, accounts)
  var pools = List<Pool>()
  for language, members in groups {
    invariant every done, listed in groups {
      if not _rest.has(done) and (any person in team { person.can_serve(done) }) {
        any pool in pools { pool.accounts == listed }
      }
    }

    takers = find_takers(team, language)
    hours = to_hours(members.sum(index => Int(accounts[index].work)))
    if not takers.is_empty() {
      pools.push(Pool { language, accounts: members, hours, takers })
    }
  }

  pools
}

fn find_locked_work(team: [Person], accounts: [Account]) -> List<Int> {
  var locked = List.filled(team.size, 0)
  for account in accounts {
    if sales.locked_owner(team, account) is some(holder) { locked[holder] += account.work }
  }

  locked
}

// Pours hours over the takers like water, so that the least busy fill first and rise together.
// Returns what each taker gets.
fn pour(hours: F64, takers: [Size], loads: [F64], capacities: [F64]) -> List<F64> {
  var volume = hours, width = 0.0, level = F64.infinity()
  for person in takers.sorted_by(taker => loads[taker] / capacities[taker]) {
    if loads[person] / capacities[person] >= level { break }
    volume += loads[person]
    width += capacities[person]
    level = volume / width
  }

  takers.map(person => max(level * capacities[person] - loads[person], 0.0))
}

// The margin keeps a team that's exactly full from being overbooked by a rounding error.
fn is_overbooked(fair_hours: F64, capacity: F64) -> Bool { fair_hours > capacity * 1.000001 }

// Pouring ends when a round moves no more than this part of any pool.
const settled_part = 1e-10

// Long chains of shared languages even out slowly. The loads can be reached after any round, so
// stopping here only leaves them a little less even.
const max_rounds = 5000

pub fn Shares.new(team: [Person], accounts: [Account]) -> Shares {
  claim are_pools_of(result.pools, team, accounts)

  var pools = find_pools(team, accounts)
  capacities = team.map(person => to_hours(person.capacity))
  locked_work = find_locked_work(team, accounts)
  locked_hours = locked_work.map(work => to_hours(work))

  // Each pool in turn is taken back and poured again, which can only make the loads more even.
  var loads = copy locked_hours
  var poured = pools.map(pool => List.filled(pool.takers.size, 0.0))
  for _ in 0..max_rounds {
    var has_moved = false
    for index, pool in pools {
      for at, person in pool.takers {
        loads[person] = max(loads[person] - poured[index][at], locked_hours[person])
      }

      portions = pour(pool.hours, pool.takers, loads, capacities)
      for at, person in pool.takers {
        loads[person] += portions[at]
        change = (portions[at] - poured[index][at]).abs()
        if change > settled_part * (pool.hours + loads[person]) { has_moved = true }
      }

      poured[index] = portions
    }

    if not has_moved { break }
  }

  // Someone who's overbooked anyway takes no work that a colleague has room for.
  for index, edit pool in pools {
    invariant are_pools_of(pools, team, accounts)

    is_full = pool.takers.map(person => is_overbooked(loads[person], capacities[person]))
    if is_full.all(full => full) { continue }

    var takers = List<Size>()
    for at, person in pool.takers {
      if not is_full[at] or poured[index][at] > 0.0 { takers.push(person) }
    }

    pool.takers = takers
  }

  Shares { pools, locked_work, fair_hours: loads }
}

// The number of accounts that a plan has to place. It leaves out locked and unassignable ones.
pub fn Shares.open_count(self) -> Int { @pools.sum(pool => pool.accounts.size) }

pub fn Shares.open_hours(self) -> F64 { @pools.sum(pool => pool.hours) }

// Returns the hours that a plan aims to give someone. They stop at the capacity, so that nobody is
// given overtime while a colleague could do the work.
pub fn target_band(fair_hours: F64, capacity: F64, tolerance: F64) -> Band {
  Band { least, most } = Band.around(fair_hours, tolerance)
  if is_overbooked(fair_hours, capacity) { return Band { least: max(least, capacity), most } }
  Band { least, most: min(most, max(capacity, fair_hours)) }
}

// The least that a band leaves room for, so that no price has to be infinite.
const spare_hours = 0.005

// Returns each person's band, less their locked hours.
pub fn Shares.unlocked_bands(self, bands: [Band]) -> List<Band> {
  List.filled_by(bands.size, at => Band {
    least: max(bands[at].least - to_hours(@locked_work[at]) - spare_hours, 0.0),
    most: max(bands[at].most - to_hours(@locked_work[at]), 0.0) + spare_hours,
  })
}

pub fn Shares.bands(self, team: [Person], tolerance: F64) -> List<Band> {
  List.filled_by(
    team.size,
    at => target_band(@fair_hours[at], to_hours(team[at].capacity), tolerance),
  )
}
