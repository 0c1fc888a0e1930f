// A small account's whole row of the table is more than rounding needs. This draws a few people
// from it, for 16 accounts at a time.
import ./kernels { Indexes, Lanes, lane_count }
import ./layout { Block }
import ./sales { Account, Person }
import ./sites { Sites }
import ./table { Cells, Table }

pub data Picks {
  likely: [u32; 3],  // someone from the row's largest cell, and two who were drawn by their shares
  outsider: u32,     // someone with any share at all
}

pub inline fn Picks.people(self) -> [u32; 4] { [@likely[0], @likely[1], @likely[2], @outsider] }

// Each account's picks. They're read at random, so they're stored in halves, and the upper halves
// are left out unless the team is large enough to need them.
pub type PickList { lower: List<[u16; 4]>, upper: List<[u16; 4]> }

pub spec fn PickList.can_hold(self, person: Int) -> Bool {
  person < 1 << 16 or @upper.size == @lower.size
}

// What was last set for the account.
pub spec fn PickList.stored(self, account: Int) -> Picks {
  (lower, upper) = (@lower.get(account) else [u16(0); 4], @upper.get(account) else [u16(0); 4])
  Picks {
    likely: [whole(lower[0], upper[0]), whole(lower[1], upper[1]), whole(lower[2], upper[2])],
    outsider: whole(lower[3], upper[3]),
  }
}

pub spec fn PickList.fits(self, team: [Person], accounts: [Account], index: Int) -> Bool {
  every person in @stored(index).people() { sales.may_take(team, accounts, person, index) }
}

spec fn whole(lower: u16, upper: u16) -> u32 { u32(lower + 65_536 * upper) }

pub fn PickList.new(account_count: Size, team_size: Size) -> PickList {
  claim result.can_hold(team_size - 1)

  upper_count = if team_size > 1 << 16 { account_count } else { 0 }
  PickList {
    lower: List.filled(account_count, [u16(0); 4]),
    upper: List.filled(upper_count, [u16(0); 4]),
  }
}

inline fn half(person: u32, shift: Int) -> u16 { u16((person >> shift) & 0xffff) }

inline fn Picks.halves(self, shift: Int) -> [u16; 4] {
  [
    half(@likely[0], shift),
    half(@likely[1], shift),
    half(@likely[2], shift),
    half(@outsider, shift),
  ]
}

pub inline fn PickList.set(edit self, account: Size, picks: Picks) {
  claim if every person in picks.people() { @can_hold(person) } { @stored(account) == picks }
  claim every other: Int {
    other == account or @stored(other) == (old self).stored(other)
  }

  claim every person: Int { @can_hold(person) == (old self).can_hold(person) }

  @lower[account] = picks.halves(0)
  if not @upper.is_empty() { @upper[account] = picks.halves(16) }
}

pub inline fn PickList.at(self, account: Size) -> Picks {
  claim result == @stored(account)

  lower = @lower[account]
  var people = [u32(lower[0]), u32(lower[1]), u32(lower[2]), u32(lower[3])]
  if not @upper.is_empty() {
    for slot in 0..4 { people[slot] |= u32(@upper[account][slot]) << 16 }
  }

  Picks { likely: [people[0], people[1], people[2]], outsider: people[3] }
}

pub inline fn PickList.prefetch(self, account: Size) { @lower.prefetch(account) }

// The picks of a block's rows.
pub data Drawn { likeliest: Indexes, first: Indexes, second: Indexes, outsiders: Indexes }

pub fn Drawn.at(self, lane: Size) -> Picks {
  Picks { likely: [@likeliest[lane], @first[lane], @second[lane]], outsider: @outsiders[lane] }
}

// Each column has a run of tickets, which its people hold in proportion to their fractions.
pub type Lottery {
  tickets: List<u32>,
  starts: List<u32>,  // for each column, and one more for the end
  pub readonly sites: read Sites,
  prices: [F32],  // for each column
  blur_km: F32,
  least_weight: F32,
  keys: Indexes = kernels.counting_from(0),  // for the next block's draws
}
  claim are_runs(@tickets, @starts, @sites)

spec fn are_runs(tickets: [u32], starts: [u32], sites: Sites) -> Bool {
  every column in 0..starts.size - 1 {
    starts[column] < starts[column + 1] <= tickets.size
      and every at in Int(starts[column])..Int(starts[column + 1]) {
        sites.is_at(tickets[at], column)
      }
  }
}

const tickets_per_person: F32 = 16.0

fn office_tickets(people: [Size], fractions: [F32], least_weight: F32) -> List<u32> {
  claim not result.is_empty() and every person in result { people.has(person) }

  var tickets = List<u32>()
  for at, fraction in fractions {
    if fraction < least_weight { continue }
    count = (fraction * tickets_per_person * F32(people.size)).ceil().to_int()
    tickets.grow_by(count else panic("a fraction is at most 1"), u32(people[at]))
  }

  if tickets.is_empty() { panic("an office's fractions add up to 1") }
  tickets
}

pub fn Lottery.new(table: Table) -> Lottery {
  claim identical(result.sites, table.sites)

  var tickets = List.filled_by(table.sites.team_size, person => u32(person))
  var starts = tickets + [u32(tickets.size)]
  for office, people in table.sites.offices {
    invariant starts.size == table.sites.team_size + office + 1
      and starts[starts.size - 1] == tickets.size

    tickets.extend(office_tickets(people, table.fractions[office], table.least_weight))
    starts.push(u32(tickets.size))
  }

  Lottery {
    tickets,
    starts,
    sites: table.sites,
    prices: table.column_prices,
    blur_km: F32(table.terms.blur_km),
    least_weight: table.least_weight,
  }
}

// Draws one of each column's people.
inline fn Lottery.people(self, columns: Indexes, stride: u32) -> Indexes {
  claim every lane in 0..lane_count { @sites.is_at(result[lane], columns[lane]) }

  var positions = kernels.gather_indexes(@starts, columns)
  ends = kernels.gather_indexes(@starts[1..], columns)
  for lane in 0..lane_count {
    spot = (u64(@keys[lane] *% stride) * u64(ends[lane] - positions[lane])) >> 32
    positions[lane] += u32(spot)
  }

  kernels.gather_indexes(@tickets, positions)
}

// Draws two columns for each row by their weights, half of the row apart.
inline fn Lottery.by_share(
  self,
  block: Block,
  cells: Cells,
  likeliest: Indexes,
) -> (Indexes, Indexes) {
  proved require cells.include(block, likeliest)
  claim cells.include(block, result.0) and cells.include(block, result.1)

  var left = kernels.scatter(@keys, 0x9e37_79b9), halves = kernels.zeros
  for lane in 0..lane_count {
    halves[lane] = 0.5 * (cells.open[lane] + cells.held[lane])
    left[lane] = (1.0 + left[lane]) * halves[lane] - cells.held[lane]
  }

  // A draw that falls before the first tile is the incumbent's, if they have a cell.
  var first = copy likeliest
  for lane in 0..lane_count {
    first[lane] = if cells.held[lane] > 0.0 { block.holders[lane] } else { first[lane] }
  }

  var second = copy first
  for tile, column in cells.columns {
    weights = cells.weights[tile]
    for lane in 0..lane_count {
      rest = if weights[lane] > @least_weight { left[lane] } else { 0.0 }
      first[lane] = if rest > halves[lane] { column } else { first[lane] }
      second[lane] = if rest > 0.0 { column } else { second[lane] }
      left[lane] -= weights[lane]
    }
  }

  (first, second)
}

// A town's surplus can only leave by the few accounts on its border, and prices differ most between
// towns. So this draw favors a price that's far from the likeliest one, whatever the weight.
inline fn Lottery.outsiders(self, block: Block, cells: Cells, usual_prices: Lanes) -> Indexes {
  claim cells.include(block, result)

  var columns = copy block.holders, best = kernels.zeros, keys = copy @keys
  for lane in 0..lane_count { keys[lane] = keys[lane] *% 0xc13f_a9a9 }
  for tile, column in cells.columns {
    (weights, price) = (cells.weights[tile], @prices[column])
    for lane in 0..lane_count {
      keys[lane] = keys[lane] +% 0x9e37_79b9
      score = ((price - usual_prices[lane]).abs() + @blur_km) * kernels.one_to_two(keys[lane])
      counted = if weights[lane] > @least_weight { score } else { 0.0 }
      columns[lane] = if counted > best[lane] { column } else { columns[lane] }
      best[lane] = if counted > best[lane] { counted } else { best[lane] }
    }
  }

  columns
}

pub inline fn Lottery.draw(edit self, block: Block, cells: Cells) -> Drawn {
  claim identical(@sites, old @sites)
  claim every lane in 0..lane_count {
    every person in result.at(lane).people() { cells.have(@sites, block, person) }
  }

  for lane in 0..lane_count { @keys[lane] = @keys[lane] +% lane_count }
  likeliest = cells.likeliest(block)
  (first, second) = @by_share(block, cells, likeliest)
  outsiders = @outsiders(block, cells, kernels.gather(@prices, likeliest))
  if @sites.offices.is_empty() { return Drawn { likeliest, first, second, outsiders } }
  Drawn {
    likeliest: @people(likeliest, 0xdb4f_0b91),
    first: @people(first, 0xbbe0_5633),
    second: @people(second, 0xa0f2_ec75),
    outsiders: @people(outsiders, 0x89e1_8285),
  }
}
