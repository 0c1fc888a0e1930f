// Turns the fractional table into whole accounts. Taking each largest share would give everything
// to one of two people who share an office. So this tracks how far each person is behind their
// fractional load, and goes from large accounts to small ones, which make up the difference.
import sorted/numbers
import ./fairness
import ./kernels { lane_count }
import ./layout { Layout }
import ./lottery { Lottery, Picks }
import ./sales { Account, nobody }
import ./table { Part, Table }

pub data Sized { account: u32, hours: F32 }

// The table's accounts, from the largest to the smallest. A large one is rounded by its whole row,
// and a small one by its picks.
pub type Queue {
  pub readonly is_large: List<Bool>,  // for each account
  large: List<u32>,
  small: List<Sized>,
  small_hours: F64,
  least_large_hours: F32,
}

pub fn Queue.new(accounts: [Account], layout: Layout, least_large_hours: F32) -> Queue {
  var large = List<u32>(), keys = List<u64>()
  keys.reserve_exact(accounts.size)
  for patch in layout.patches {
    for block in patch.blocks {
      for lane in 0..block.count() {
        (account, hours) = (block.accounts[lane], block.hours[lane])
        if hours >= least_large_hours {
          large.push(account)
        } else {
          keys.push((u64(~hours.bits()) << 32) | u64(account))
        }
      }
    }
  }

  large.sort_by(account => (-accounts[account].work, account))
  numbers.sort_u64s(edit keys)
  small = keys.map(key => Sized {
    account: u32(key & 0xffff_ffff),
    hours: F32.from_bits(~u32(key >> 32)),
  })

  var is_large = List.filled(accounts.size, false)
  for account in large { is_large[account] = true }
  Queue {
    is_large,
    large,
    small_hours: small.sum(sized => F64(sized.hours)),
    small,
    least_large_hours,
  }
}

// Both lists have an item for each account.
pub data Rounded {
  owners: List<u32>,  // nobody, for an account that isn't in the table
  picks: List<Picks>,
}

// A share that's less than this part of the account's largest is a sliver.
const least_relative_share: F32 = 0.02

// Returns the person who's owed the most, among those with at least this share.
fn farthest_behind(parts: [Part], least_share: F32, behind: [F64]) -> u32 {
  owed = parts.max_by(
    part => (part.share >= least_share, behind[part.person], part.share, ~part.person)
  ) else panic("the account has parts")
  owed.person
}

fn round_large(parts: [Part], hours: F64, edit behind: [F64]) -> u32 {
  var largest = F32(0)
  for part in parts {
    behind[part.person] += F64(part.share) * hours
    largest = max(largest, part.share)
  }

  var owner = farthest_behind(parts, least_relative_share * largest, behind)

  // In a large office, one person's surplus may be spread over the others in nothing but slivers.
  if behind[owner] < 0.0 { owner = farthest_behind(parts, 0.0, behind) }
  behind[owner] -= hours
  owner
}

// While there's plenty of work left to make up for it, the likeliest person has a head start of
// some times the account's hours. That saves about as much as swapping small accounts afterward
// would.
fn head_start(part_left: F64) -> F64 { (8.0 * (part_left - 0.3)).clamp(0.0, 2.0) }

// Does the same as if the likely people had a third each, and the outsider a sliver.
inline fn round_small(picks: Picks, hours: F64, lead: F64, edit behind: [F64]) -> u32 {
  for person in picks.likely { behind[person] += hours * (1.0 / 3.0) }

  // Which of them is farthest behind is a toss-up, so this is written with no branches.
  people = [picks.likely[0], picks.likely[1], picks.likely[2], picks.outsider]
  (a, b, c, d) =
    (behind[people[0]] + lead * hours, behind[people[1]], behind[people[2]], behind[people[3]])
  pair = if a > b { a } else { b }
  most = if pair > c { pair } else { c }
  owner = people[max(max(Int(b > a), 2 * Int(c > pair)), 3 * Int((most < 0.0) & (d > most)))]
  behind[owner] -= hours
  owner
}

// What rounding needs from the table.
data Rows { picks: List<Picks>, parts: Map<u32, List<Part>> }

simd fn Queue.read_rows(self, table: Table, scales: [F32]) -> Rows {
  var picks = List.filled(@is_large.size, Picks { likely: [0, 0, 0], outsider: 0 })
  var parts = Map<u32, List<Part>>(), lottery = Lottery(table), row = List<Part>()
  table.each_block(table.layout.patches, (block, cells) => {
    for account in block.accounts { picks.prefetch(account) }
    drawn = lottery.draw(block, cells)
    for lane in 0..lane_count { picks[block.accounts[lane]] = drawn.at(lane) }

    var mask = ~kernels.lanes_below(block.hours, [@least_large_hours; lane_count]) & 0xffff
    while mask != 0 {
      lane = mask.trailing_zeros()
      mask &= mask - 1
      table.find_parts(block, cells, lane, scales, edit row)
      parts[block.accounts[lane]] = row
    }
  })

  Rows { picks, parts }
}

// How many accounts ahead their picks are fetched.
const lookahead = 24

inline fn Queue.each_small(self, picks: [Picks], visit: fn(Sized, Picks)) {
  for at, sized in @small {
    if @small.get(at + lookahead) is some(later) { picks.prefetch(later.account) }
    visit(sized, picks[sized.account])
  }
}

// `loads` are the people's totals in the scaled table.
pub fn Queue.round(
  self,
  accounts: [Account],
  table: Table,
  scales: [F32],
  loads: [F64],
) -> Rounded {
  Rows { picks, parts } = take @read_rows(table, scales)
  var owners = List.filled(@is_large.size, nobody), behind = loads.map(_ => 0.0), left = copy loads
  for account in @large {
    hours = fairness.to_hours(accounts[account].work)
    owners[account] =
      round_large(parts.get(account) else panic("it's in the table"), hours, edit behind)
    left[owners[account]] -= hours
  }

  // People start behind by whatever their thirds won't bring them.
  @each_small(
    picks,
    (sized, drawn) => for person in drawn.likely { left[person] -= F64(sized.hours) * (1.0 / 3.0) },
  )

  var part_left = 1.0
  part_per_hour = 1.0 / max(@small_hours, 1.0)
  @each_small(picks, (sized, drawn) => {
    part_left -= F64(sized.hours) * part_per_hour
    owners[sized.account] = round_small(drawn, F64(sized.hours), head_start(part_left), edit left)
  })

  Rounded { owners, picks }
}
