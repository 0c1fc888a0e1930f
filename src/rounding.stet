// Turns the fractional table into whole accounts. Taking each largest share would give everything
// to one of two people who share an office. So this tracks how far each person is behind their
// fractional load, and goes from large accounts to small ones, which make up the difference.
import sorted/numbers
import ./earth { Place }
import ./fairness { Shares }
import ./kernels { lane_count }
import ./lottery { Lottery, PickList, Picks }
import ./sales { Account, Person, nobody }
import ./table { Part, Table }

// The table's accounts, in the order in which they're rounded. A large one is rounded by its whole
// row, and a small one by its picks.
pub type Queue {
  pub readonly is_small: List<Bool>,       // for each account
  pub readonly large_by_place: List<u32>,  // Repair breaks ties in this order.
  large: List<u32>,
  small: List<u32>,
  small_works: List<Int>,
  least_large_hours: F32,
  locked_owners: List<(u32, u32)>,  // each account with its owner
  locked_work: List<Int>,           // for each person
}

// Interleaves the bits of the coordinates, so that sorting by the result keeps neighbors together.
fn morton_code(place: Place) -> Int {
  var code = 0
  for x in place.axes() {
    cell = ((x + 1.0) * 524_288.0).to_int_clamped(0, 0xfffff)
    code *= 2
    for bit in 0..20 { code |= ((cell >> bit) & 1) << (3 * bit) }
  }

  code
}

pub fn Queue.new(
  team: [Person],
  accounts: [Account],
  shares: Shares,
  least_large_hours: F32,
) -> Queue {
  var is_small = List.filled(accounts.size, false), large_by_place = List<u32>(), keys = List<u64>()
  for pool in shares.pools {
    var coded = List<(Int, u32)>()
    for index in pool.accounts {
      hours = F32(fairness.to_hours(accounts[index].work))
      is_small[index] = hours < least_large_hours
      if is_small[index] {
        keys.push((u64(~hours.bits()) << 32) | u64(index))
      } else {
        coded.push((morton_code(accounts[index].place), index))
      }
    }

    coded.sort_by_int(pair => pair.0)
    for (_, index) in coded { large_by_place.push(index) }
  }

  var locked_owners = List<(u32, u32)>()
  for index, account in accounts {
    if sales.locked_owner(team, account) is some(owner) { locked_owners.push((u32(index), owner)) }
  }

  numbers.sort_u64s(edit keys)
  small = keys.map(key => u32(key & 0xffff_ffff))
  Queue {
    is_small,
    large: large_by_place.sorted_by(index => (-accounts[index].work, index)),
    large_by_place,
    small_works: small.map(index => Int(accounts[index].work)),
    small,
    least_large_hours,
    locked_owners,
    locked_work: shares.locked_work,
  }
}

pub data Rounded {
  owners: List<u32>,  // for each account, or nobody if it's unassignable
  picks: PickList,    // for each account, if it's in the table
  loads: List<Int>,   // for each person
}

// A share that's less than this part of the account's largest is a sliver.
const least_relative_share: F32 = 0.02

// Returns the person who's owed the most, among those with at least this share.
fn farthest_behind(parts: [Part], least_share: F32, behind: [F64]) -> u32 {
  owed = parts.max_by(
    part => (part.share >= least_share, behind[part.person], part.share, ~part.person)
  ) else panic("the account has parts")
  owed.person
}

fn round_large(parts: [Part], hours: F64, edit behind: [F64]) -> u32 {
  var largest = F32(0)
  for part in parts {
    behind[part.person] += F64(part.share) * hours
    largest = max(largest, part.share)
  }

  var owner = farthest_behind(parts, least_relative_share * largest, behind)

  // In a large office, one person's surplus may be spread over the others in nothing but slivers.
  if behind[owner] < 0.0 { owner = farthest_behind(parts, 0.0, behind) }
  behind[owner] -= hours
  owner
}

// While there's plenty of work left to make up for it, the likeliest person has a head start of
// some times the account's hours. That saves about as much as swapping small accounts afterward
// would.
fn head_start(part_left: F64) -> F64 { (8.0 * (part_left - 0.3)).clamp(0.0, 2.0) }

// Rounds as `round_large` would if the likely people had a third each, and the outsider a sliver.
inline fn round_small(picks: Picks, work: F64, lead: F64, edit behind: [F64]) -> u32 {
  for person in picks.likely { behind[person] += work * (1.0 / 3.0) }

  // Which of them is farthest behind is a toss-up, so this is written with no branches.
  people = picks.people()
  (a, b, c, d) =
    (behind[people[0]] + lead * work, behind[people[1]], behind[people[2]], behind[people[3]])
  pair = if a > b { a } else { b }
  most = if pair > c { pair } else { c }
  owner = people[max(max(Int(b > a), 2 * Int(c > pair)), 3 * Int((most < 0.0) & (d > most)))]
  behind[owner] -= work
  owner
}

// What rounding needs from the table.
data Rows {
  picks: PickList,
  parts: Map<u32, List<Part>>,  // for each large account
  picked_hours: List<F64>,  // for each person, the small accounts in which they're a likely pick
}

simd fn Queue.read_rows(self, table: Table, scales: [F32]) -> Rows {
  var picks = PickList(@is_small.size, scales.size)
  var parts = Map<u32, List<Part>>(), lottery = Lottery(table), row = List<Part>()
  var picked_hours = scales.map(_ => 0.0)
  table.each_block(table.layout.patches, (block, cells) => {
    for account in block.accounts { picks.prefetch(account) }
    drawn = lottery.draw(block, cells)
    for lane, account in block.accounts {
      hours = if block.hours[lane] < @least_large_hours { F64(block.hours[lane]) } else { 0.0 }
      picks.set(account, drawn.at(lane))
      for person in drawn.at(lane).likely { picked_hours[person] += hours }
    }

    var mask = ~kernels.lanes_below(block.hours, [@least_large_hours; lane_count]) & 0xffff
    while mask != 0 {
      lane = mask.trailing_zeros()
      mask &= mask - 1
      table.find_parts(block, cells, lane, scales, edit row)
      parts[block.accounts[lane]] = row
    }
  })

  Rows { picks, parts, picked_hours }
}

// How many accounts ahead their picks are fetched.
const lookahead = 24

// `owed` is the work that each person should get from the small accounts, less a third of each
// account for each time that they're a likely pick.
fn Queue.round_all_small(self, take owed: List<F64>, edit rounded: Rounded) {
  var part_left = 1.0
  part_per_work = 1.0 / F64(max(@small_works.sum(), 1))
  for at, account in @small {
    if @small.get(at + lookahead) is some(later) { rounded.picks.prefetch(later) }
    work = @small_works[at]
    part_left -= F64(work) * part_per_work
    owner = round_small(rounded.picks.at(account), F64(work), head_start(part_left), edit owed)
    rounded.owners[account] = owner
    rounded.loads[owner] += work
  }
}

// `loads` are the people's totals in the scaled table.
pub fn Queue.round(
  self,
  accounts: [Account],
  table: Table,
  scales: [F32],
  loads: [F64],
) -> Rounded {
  Rows { picks, parts, picked_hours } = take @read_rows(table, scales)
  var rounded = Rounded { owners: List.filled(accounts.size, nobody), picks, loads: @locked_work }
  for (account, owner) in @locked_owners { rounded.owners[account] = owner }

  var behind = loads.map(_ => 0.0)
  var owed = List.filled_by(
    loads.size,
    at => (loads[at] - picked_hours[at] / 3.0) * F64(sales.work_per_hour),
  )
  for account in @large {
    (row, work) = (parts.get(account) else panic("it's in the table"), accounts[account].work)
    owner = round_large(row, fairness.to_hours(work), edit behind)
    rounded.owners[account] = owner
    rounded.loads[owner] += work
    owed[owner] -= F64(work)
  }

  @round_all_small(owed, edit rounded)
  rounded
}
