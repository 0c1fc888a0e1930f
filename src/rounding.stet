// Turns the fractional table into whole accounts. Taking each largest share would give everything
// to one of two people who share an office. So this tracks how far each person is behind their
// fractional load, and goes from large accounts to small ones, which make up the difference.
import sorted/numbers
import ./earth { Place }
import ./fairness { Pool, Shares }
import ./kernels { lane_count }
import ./layout { Block, Layout, has_lane }
import ./lottery { Drawn, Lottery, PickList, Picks }
import ./sales { Account, Person, nobody }
import ./table { Cells, Part, Table, Workspace, cells_are_eligible }

// The table's accounts, in the order in which they're rounded. A large one is rounded by its whole
// row, and a small one by its picks.
pub type Queue {
  pub readonly is_small: List<Bool>,       // for each account
  pub readonly large_by_place: List<u32>,  // Repair breaks ties in this order.
  large: List<u32>,
  small: List<u32>,
  small_works: List<Int>,
  least_large_hours: F32,
  locked_owners: List<(u32, u32)>,  // each account with its owner
  locked_work: List<Int>,           // for each person
}

// Whether it has every assignable account, and leaves each lock with its holder.
pub spec fn Queue.fits(self, team: [Person], accounts: [Account]) -> Bool {
  @is_small.size == accounts.size
    and (every index, is_small in @is_small { not (is_small and accounts[index].is_locked) })
    and (every index in @small { @is_small.get(index) == true })
    and (every index in @large_by_place { index < accounts.size and not accounts[index].is_locked })
    and (every lock in @locked_owners { sales.may_take(team, accounts, lock.1, lock.0) })
    and every index, account in accounts {
      if sales.is_assignable(team, account) { @has(index) }
    }
}

spec fn Queue.has(self, index: Int) -> Bool {
  (any account in @small { account == index })
    or (any account in @large { account == index })
    or any lock in @locked_owners { lock.0 == index }
}

pub spec fn Queue.is_within(self, layout: Layout) -> Bool {
  every index, is_small in @is_small {
    if is_small {
      u32.of(index) is some(account) and has_lane(layout.patches, account)
    }
  }
}

// Interleaves the bits of the coordinates, so that sorting by the result keeps neighbors together.
// `layout.curve_position` does that too, but in another order. Repair breaks its ties in this one,
// so using that here would change the plans.
fn morton_code(place: Place) -> Int {
  var code = 0
  for x in place.axes() {
    cell = ((x + 1.0) * 524_288.0).to_int_clamped(0, 0xfffff)
    code *= 2
    for bit in 0..20 { code |= ((cell >> bit) & 1) << (3 * bit) }
  }

  code
}

fn find_locked_owners(team: [Person], accounts: [Account]) -> List<(u32, u32)> {
  claim every lock in result { sales.may_take(team, accounts, lock.1, lock.0) }
  claim every index, account in accounts {
    if sales.counts_as_locked(team, account) and sales.is_assignable(team, account) {
      any lock in result { lock.0 == index }
    }
  }

  var locked_owners = List<(u32, u32)>()
  for index, account in accounts {
    if sales.locked_owner(team, account) is some(owner) { locked_owners.push((u32(index), owner)) }
  }

  locked_owners
}

fn single_hours(account: Account) -> F32 { F32(fairness.to_hours(account.work)) }

// Returns the pools' small accounts, and their large ones with neighbors together.
fn divide(accounts: [Account], pools: [Pool], least_large_hours: F32) -> (List<u32>, List<u32>) {
  claim every index: u32 {
    (result.0.has(index) or result.1.has(index)) == fairness.is_pooled(pools, index)
  }

  var small = List<u32>(), large = List<u32>()
  for at, pool in pools {
    var coded = List<(Int, u32)>()
    for position, index in pool.accounts {
      invariant every other: u32 {
        (small.has(other) or large.has(other) or any pair in coded { pair.1 == other })
          == (fairness.is_pooled(pools[..at], other) or pool.accounts[..position].has(other))
      }

      if single_hours(accounts[index]) < least_large_hours {
        small.push(index)
      } else {
        coded.push((morton_code(accounts[index].place), index))
      }
    }

    coded.sort_by_int(pair => pair.0)
    large.append(coded.map(pair => pair.1))
  }

  (small, large)
}

fn largest_first(accounts: [Account], members: [u32]) -> List<u32> {
  claim every index in result { members.has(index) }
  claim every index in members { result.has(index) }

  var keys = members.map(index => (u64(~single_hours(accounts[index]).bits()) << 32) | u64(index))
  prove every at, key in keys { key & 0xffff_ffff == members[at] }
  numbers.sort_u64s(edit keys)
  keys.map(key => u32(key & 0xffff_ffff))
}

pub fn Queue.new(
  team: [Person],
  accounts: [Account],
  shares: Shares,
  least_large_hours: F32,
) -> Queue {
  proved require fairness.are_pools_of(shares.pools, team, accounts)
  claim result.fits(team, accounts)
  claim every index, is_set in result.is_small {
    if is_set { fairness.is_pooled(shares.pools, index) }
  }

  (unsorted, large_by_place) = divide(accounts, shares.pools, least_large_hours)
  var is_small = List.filled(accounts.size, false)
  for at, account in unsorted {
    // The flags mark just the small accounts.
    invariant every index, is_set in is_small {
      is_set == any done in unsorted[..at] { done == index }
    }

    is_small[account] = true
  }

  small = largest_first(accounts, unsorted)
  locked_owners = find_locked_owners(team, accounts)
  large = large_by_place.sorted_by(index => (-accounts[index].work, index))

  // The queue has what the pools have, which is every assignable account that has no lock.
  prove every index, is_set in is_small {
    is_set == any account in small { account == index }
  }

  // A pooled account is unlocked, and is in one of the two lists.
  prove every index: u32 {
    if fairness.is_pooled(shares.pools, index) {
      index < accounts.size
        and not accounts[index].is_locked
        and (small.has(index) or large.has(index))
    }
  }

  // Any other assignable account counts as locked.
  prove every index, account in accounts {
    if not sales.counts_as_locked(team, account) and sales.is_assignable(team, account) {
      fairness.is_pooled(shares.pools, index)
    }
  }

  Queue {
    is_small,
    large,
    large_by_place,
    small_works: small.map(index => Int(accounts[index].work)),
    small,
    least_large_hours,
    locked_owners,
    locked_work: shares.locked_work,
  }
}

pub data Rounded {
  owners: List<u32>,  // for each account, or nobody if it's unassignable
  picks: PickList,    // for each account, if it's in the table
  loads: List<Int>,   // for each person
}

pub spec fn Queue.fits_picks(self, team: [Person], accounts: [Account], picks: PickList) -> Bool {
  every index, is_small in @is_small {
    if is_small { picks.fits(team, accounts, index) }
  }
}

// A share that's less than this part of the account's largest is a sliver.
const least_relative_share: F32 = 0.02

// Returns the person who's owed the most, among those with at least this share.
fn farthest_behind(parts: [Part], least_share: F32, behind: [F64]) -> u32 {
  claim any part in parts { part.person == result }

  owed = parts.max_by(
    part => (part.share >= least_share, behind[part.person], part.share, ~part.person)
  ) else panic("the account has parts")
  owed.person
}

fn round_large(parts: [Part], hours: F64, edit behind: [F64]) -> u32 {
  claim any part in parts { part.person == result }

  var largest = F32(0)
  for part in parts {
    behind[part.person] += F64(part.share) * hours
    largest = max(largest, part.share)
  }

  var owner = farthest_behind(parts, least_relative_share * largest, behind)

  // In a large office, one person's surplus may be spread over the others in nothing but slivers.
  if behind[owner] < 0.0 { owner = farthest_behind(parts, 0.0, behind) }
  behind[owner] -= hours
  owner
}

// While there's plenty of work left to make up for it, the likeliest person has a head start of
// some times the account's hours. That saves about as much as swapping small accounts afterward
// would.
fn head_start(part_left: F64) -> F64 { (8.0 * (part_left - 0.3)).clamp(0.0, 2.0) }

// Rounds as `round_large` would if the likely people had a third each, and the outsider a sliver.
inline fn round_small(picks: Picks, work: F64, lead: F64, edit behind: [F64]) -> u32 {
  claim picks.people().has(result)

  for person in picks.likely { behind[person] += work * (1.0 / 3.0) }

  // Which of them is farthest behind is a toss-up, so this is written with no branches.
  people = picks.people()
  (a, b, c, d) =
    (behind[people[0]] + lead * work, behind[people[1]], behind[people[2]], behind[people[3]])
  pair = if a > b { a } else { b }
  most = if pair > c { pair } else { c }
  owner = people[max(max(Int(b > a), 2 * Int(c > pair)), 3 * Int((most < 0.0) & (d > most)))]
  behind[owner] -= work
  owner
}

// Where an account's row is in the layout.
data Spot { patch: Size, block: Size, lane: Size }

spec fn Spot.has(self, layout: Layout, account: u32) -> Bool {
  @patch < layout.patches.size
    and @block < layout.patches[@patch].blocks.size
    and @lane < lane_count
    and layout.patches[@patch].blocks[@block].accounts[@lane] == account
}

// Builds the row again. It may have a part for everyone, so the rows are too large to keep.
simd fn Spot.find_parts(
  self,
  table: Table,
  scales: [F32],
  edit space: Workspace,
  edit parts: List<Part>,
  team: ProofOnly<[Person]>,
  accounts: ProofOnly<[Account]>,
) {
  proved require table.sites.fit(table.layout) and table.layout.fits(team, accounts)
  claim every account: u32 {
    if @has(table.layout, account) {
      every part in parts { sales.may_take(team, accounts, part.person, account) }
    }
  }

  patch = table.layout.patches[@patch]
  block = patch.blocks[@block]
  table.enter(patch, edit space)
  built = table.build(patch, @block, edit space)
  cells = built.cells(space)
  proof cells_are_eligible(team, accounts, table, patch.section, block, cells)
  table.find_parts(block, cells, @lane, scales, edit parts)
}

// What rounding needs from the table.
data Rows {
  picks: PickList,
  spots: Map<u32, Spot>,    // for each large account
  picked_hours: List<F64>,  // for each person, the small accounts in which they're a likely pick
}

spec fn Rows.are_within(self, layout: Layout) -> Bool {
  every account, spot in @spots { spot.has(layout, account) }
}

// Whether the blocks' accounts all have eligible picks.
spec fn Rows.cover(self, team: [Person], accounts: [Account], blocks: [Block]) -> Bool {
  every block in blocks {
    every account in block.accounts { @picks.fits(team, accounts, account) }
  }
}

inline fn Rows.add_picks(
  edit self,
  block: Block,
  drawn: Drawn,
  least_large_hours: F32,
  team: ProofOnly<[Person]>,
  accounts: ProofOnly<[Account]>,
) {
  proved require @picks.can_hold(team.size - 1)
  proved require every lane in 0..lane_count {
    every person in drawn.at(lane).people() { block.is_open_to(team, accounts, person) }
  }

  claim @picks.can_hold(team.size - 1) and identical(@spots, old @spots)
  claim every account in block.accounts { @picks.fits(team, accounts, account) }
  claim every account: u32 {
    if (old @picks).fits(team, accounts, account) { @picks.fits(team, accounts, account) }
  }

  for lane, account in block.accounts {
    // Setting one account's picks leaves room for the others', and doesn't change them.
    invariant @picks.can_hold(team.size - 1)
    invariant every done in 0..lane { @picks.fits(team, accounts, block.accounts[done]) }
    invariant every other: u32 {
      if (old @picks).fits(team, accounts, other) { @picks.fits(team, accounts, other) }
    }

    hours = if block.hours[lane] < least_large_hours { F64(block.hours[lane]) } else { 0.0 }
    @picks.set(account, drawn.at(lane))
    for person in drawn.at(lane).likely { @picked_hours[person] += hours }
  }
}

inline fn Rows.add_spots(
  edit self,
  layout: Layout,
  patch: Size,
  number: Size,
  least_large_hours: F32,
) {
  proved require @are_within(layout)
  claim @are_within(layout) and identical(@picks, old @picks)

  block = layout.patches[patch].blocks[number]
  var mask = ~kernels.lanes_below(block.hours, [least_large_hours; lane_count]) & 0xffff
  while mask != 0 {
    lane = mask.trailing_zeros()
    mask &= mask - 1
    @spots[block.accounts[lane]] = Spot { patch, block: number, lane }
  }
}

simd fn Queue.read_rows(
  self,
  table: Table,
  team: ProofOnly<[Person]>,
  accounts: ProofOnly<[Account]>,
) -> Rows {
  proved require table.sites.fit(table.layout) and table.layout.fits(team, accounts)
  claim result.are_within(table.layout)
  claim every patch in table.layout.patches { result.cover(team, accounts, patch.blocks) }

  var lottery = Lottery(table), space = Workspace(table.sites)
  var rows = Rows {
    picks: PickList(@is_small.size, table.sites.team_size),
    spots: Map(),
    picked_hours: List.filled(table.sites.team_size, 0.0),
  }

  for at, patch in table.layout.patches {
    // Picks start as person 0, so they're only eligible once their block has been read.
    invariant every done in table.layout.patches[..at] { rows.cover(team, accounts, done.blocks) }

    table.enter(patch, edit space)
    for number, block in patch.blocks {
      invariant every done in table.layout.patches[..at] { rows.cover(team, accounts, done.blocks) }
      invariant rows.cover(team, accounts, patch.blocks[..number])

      built = table.build(patch, number, edit space)
      cells = built.cells(space)
      for account in block.accounts { rows.picks.prefetch(account) }
      proof cells_are_eligible(team, accounts, table, patch.section, block, cells)
      rows.add_picks(block, lottery.draw(block, cells), @least_large_hours, team, accounts)
      rows.add_spots(table.layout, at, number, @least_large_hours)
    }
  }

  rows
}

// How many accounts ahead their picks are fetched.
const lookahead = 24

// `owed` is the work that each person should get from the small accounts, less a third of each
// account for each time that they're a likely pick.
fn Queue.round_all_small(self, take owed: List<F64>, edit rounded: Rounded) {
  claim identical(rounded.picks, old rounded.picks)
    and rounded.owners.size == old rounded.owners.size
  claim every index, owner in rounded.owners {
    if any account in @small { account == index } {
      rounded.picks.stored(index).people().has(owner)
    } else {
      owner == (old rounded.owners)[index]
    }
  }

  var part_left = 1.0
  part_per_work = 1.0 / F64(max(@small_works.sum(), 1))
  for at, account in @small {
    if @small.get(at + lookahead) is some(later) { rounded.picks.prefetch(later) }
    work = @small_works[at]
    part_left -= F64(work) * part_per_work
    owner = round_small(rounded.picks.at(account), F64(work), head_start(part_left), edit owed)
    rounded.owners[account] = owner
    rounded.loads[owner] += work
  }
}

spec fn is_placed(team: [Person], accounts: [Account], owners: [u32], index: Int) -> Bool {
  owners.get(index) is some(owner) and sales.may_take(team, accounts, owner, index)
}

spec fn are_allowed_so_far(team: [Person], accounts: [Account], owners: [u32]) -> Bool {
  every index, owner in owners { owner == nobody or is_placed(team, accounts, owners, index) }
}

// `loads` are the people's totals in the scaled table.
pub fn Queue.round(
  self,
  team: ProofOnly<[Person]>,
  accounts: [Account],
  table: Table,
  scales: [F32],
  loads: [F64],
) -> Rounded {
  proved require table.sites.fit(table.layout) and table.layout.fits(team, accounts)
  proved require @fits(team, accounts) and @is_within(table.layout)
  claim sales.are_allowed(team, accounts, result.owners)
  claim @fits_picks(team, accounts, result.picks)

  Rows { picks, spots, picked_hours, .. } = take @read_rows(table, team, proof_only(accounts))
  var rounded = Rounded { owners: List.filled(accounts.size, nobody), picks, loads: @locked_work }
  for at, (account, owner) in @locked_owners {
    // Nobody has an account that they may not own, and the earlier locks are placed.
    invariant are_allowed_so_far(team, accounts, rounded.owners)
    invariant every lock in @locked_owners[..at] {
      is_placed(team, accounts, rounded.owners, lock.0)
    }

    rounded.owners[account] = owner
  }

  var behind = loads.map(_ => 0.0), space = Workspace(table.sites), row = List<Part>()
  var owed = List.filled_by(
    loads.size,
    at => (loads[at] - picked_hours[at] / 3.0) * F64(sales.work_per_hour),
  )
  for at, account in @large {
    invariant are_allowed_so_far(team, accounts, rounded.owners)
    invariant every lock in @locked_owners { is_placed(team, accounts, rounded.owners, lock.0) }
    invariant every done in @large[..at] { is_placed(team, accounts, rounded.owners, done) }

    (spot, work) = (spots.get(account) else panic("it's in the table"), accounts[account].work)
    spot.find_parts(table, scales, edit space, edit row, team, proof_only(accounts))
    owner = round_large(row, fairness.to_hours(work), edit behind)
    rounded.owners[account] = owner
    rounded.loads[owner] += work
    owed[owner] -= F64(work)
  }

  @round_all_small(owed, edit rounded)
  rounded
}
