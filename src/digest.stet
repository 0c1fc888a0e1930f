// One sweep of the whole table also makes a digest of it: a small table with one row for each
// column, which merges all the work that the column has. The row shares its work with the columns
// that compete for it, so the digest's loads answer to a change of scales much as the table's do.
// Sinkhorn scaling can then take many steps on the digest for the price of one on the table.
import ./kernels { Indexes, Lanes, lane_count }
import ./layout { Block }
import ./sweep { Sums }
import ./table { Cells, Table }
import ./tiles { Builder, Tiles }

// Apart from `loads`, everything is in the order of the sites' seats.
pub data Digest {
  loads: List<F64>,   // each person's, in the whole table
  hours: List<F32>,   // the total of each row, which is also that of its column
  shared: Tiles,      // the cells off the diagonal, which are symmetric
  to_offices: Tiles,  // each person's fraction of each office, with a row for each office
  to_people: Tiles,   // the same, with a row for each person
}

// Two columns compete for an account by the product of their shares. A digest that shares half of
// that answers like the table. A little more makes up for the luck of the draws below.
const shared_part: F32 = 0.6

// In a block with more tiles than this, each row draws one pair of them to stand for all its pairs.
const most_paired_tiles = 5

// A row is heavy if it shares more than this part of an average load.
const heavy_part = 0.04

// Adds up how much each two columns compete.
type Rivalry {
  seats: [u32],
  pairs: Builder,
  least_hours: F32,            // Less than this isn't worth adding.
  heavy_hours: F32,            // A row that shares more than this is too much to leave to a draw.
  row: List<(u32, F32)> = [],  // scratch space for a heavy row's seats and weights
  keys: Indexes,               // for the next block's draws
}

data Draw { columns: Indexes, weights: Lanes }

// Draws a tile for each row by its weight. `totals` leaves out the excluded columns.
inline fn draw(cells: Cells, spots: Lanes, totals: Lanes, excluded: Indexes) -> Draw {
  var left = kernels.products(spots, totals), columns = copy excluded, found = kernels.zeros
  for tile, column in cells.columns {
    weights = cells.weights[tile]
    for lane in 0..lane_count {
      columns[lane] = if left[lane] > 0.0 { column } else { columns[lane] }
      found[lane] = if left[lane] > 0.0 { weights[lane] } else { found[lane] }
      left[lane] = if excluded[lane] == column { left[lane] } else { left[lane] - weights[lane] }
    }
  }

  Draw { columns, weights: found }
}

inline fn Rivalry.add_lanes(edit self, first: Indexes, second: Indexes, hours: Lanes) {
  var mask =
    kernels.lanes_below([@least_hours; lane_count], hours) & ~kernels.lanes_equal(first, second)
  while mask != 0 {
    lane = mask.trailing_zeros()
    mask &= mask - 1
    @pairs.add(@seats[first[lane]], @seats[second[lane]], hours[lane])
  }
}

inline fn Rivalry.add_every_pair(edit self, cells: Cells, factors: Lanes) {
  for tile in 1..cells.columns.size {
    scaled = kernels.products(cells.weights[tile], factors)
    for other in 0..tile {
      hours = kernels.total(kernels.products(scaled, cells.weights[other]))
      if hours > @least_hours {
        @pairs.add(@seats[cells.columns[tile]], @seats[cells.columns[other]], hours)
      }
    }
  }
}

// A share that's smaller than this part of the row's largest is left out of a heavy row's pairs.
const least_paired_weight: F32 = 0.001

// Adds every pair in one row.
fn Rivalry.add_heavy_row(edit self, block: Block, cells: Cells, lane: Size, factor: F32) {
  @row.clear()
  if cells.held[lane] > 0.0 { @row.push((@seats[block.holders[lane]], cells.held[lane])) }
  for tile, column in cells.columns {
    weight = cells.weights[tile][lane]
    if weight < least_paired_weight { continue }
    for (seat, other) in @row {
      hours = factor * weight * other
      if seat != @seats[column] and hours > @least_hours { @pairs.add(@seats[column], seat, hours) }
    }

    @row.push((@seats[column], weight))
  }
}

// A product of two weights times its row's factor is the hours that the digest shares for it.
inline fn Rivalry.add_block(edit self, block: Block, cells: Cells, take factors: Lanes) {
  // The products of each row's weights add up to these, among its tiles and with its incumbent.
  var open_pairs = kernels.products(cells.open, cells.open)
  for weights in cells.weights {
    for lane in 0..lane_count {
      open_pairs[lane] = (-weights[lane]).mul_add(weights[lane], open_pairs[lane])
    }
  }

  held_pairs = kernels.products(cells.held, cells.open)
  var contested = kernels.zeros
  for lane in 0..lane_count {
    open_pairs[lane] *= 0.5
    contested[lane] = factors[lane] * (open_pairs[lane] + held_pairs[lane])
  }

  var heavy = kernels.lanes_below([@heavy_hours; lane_count], contested)
  while heavy != 0 {
    lane = heavy.trailing_zeros()
    heavy &= heavy - 1
    @add_heavy_row(block, cells, lane, factors[lane])
  }

  for lane in 0..lane_count {
    factors[lane] = if contested[lane] > @heavy_hours { 0.0 } else { factors[lane] }
    @keys[lane] = @keys[lane] +% lane_count
  }

  first =
    draw(cells, kernels.scatter(@keys, 0xc13f_a9a9), cells.open, [u32.max_value(); lane_count])
  @add_lanes(block.holders, first.columns, kernels.products(factors, held_pairs))
  if cells.columns.size <= most_paired_tiles {
    @add_every_pair(cells, factors)
    return
  }

  var others = kernels.zeros
  for lane in 0..lane_count { others[lane] = cells.open[lane] - first.weights[lane] }
  second = draw(cells, kernels.scatter(@keys, 0x91e1_0da5), others, first.columns)
  @add_lanes(first.columns, second.columns, kernels.products(factors, open_pairs))
}

// A smaller fraction would lead to numbers that the processor is slow on.
const least_fraction: F32 = 1e-15

fn memberships(table: Table) -> (Tiles, Tiles) {
  sites = table.sites
  var to_offices = Builder(sites.offices.size, sites.team_size)
  var to_people = Builder(sites.team_size, sites.offices.size)
  for office, people in sites.offices {
    seat = u32(sites.seats[sites.team_size + office] - sites.team_size.round_up(lane_count))
    for at, person in people {
      fraction = max(table.fractions[office][at], least_fraction)
      to_offices.add(seat, sites.seats[person], fraction)
      to_people.add(sites.seats[person], seat, fraction)
    }
  }

  (to_offices.finish(), to_people.finish())
}

// Another `seed` gives other draws, so that one unlucky digest isn't made again and again.
pub simd fn Digest.new(table: Table, least_hours: F64, seed: u16) -> Digest {
  sites = table.sites
  var sums = Sums(table)
  var rivalry = Rivalry {
    seats: sites.seats,
    pairs: Builder(sites.seat_count(), sites.seat_count()),
    least_hours: F32(least_hours),
    heavy_hours: F32(heavy_part * table.layout.hours / F64(sites.team_size)),
    keys: kernels.counting_from(seed),
  }

  table.each_block(table.layout.patches, (block, cells) => {
    var inverses = kernels.zeros
    for lane in 0..lane_count { inverses[lane] = 1.0 / (cells.open[lane] + cells.held[lane]) }
    row_scales = kernels.products(block.hours, inverses)
    sums.add_tiles(cells.columns, cells.weights, row_scales)
    if table.favors_holders() { sums.add_held(block, cells.held, row_scales) }

    for lane in 0..lane_count { inverses[lane] *= shared_part }
    rivalry.add_block(block, cells, kernels.products(row_scales, inverses))
  })

  totals = sums.finish()
  var hours = List.filled(sites.seat_count(), F32(0))
  for column, total in totals { hours[sites.seats[column]] = F32(total) }

  rivalry.pairs.mirror()
  (to_offices, to_people) = memberships(table)
  loads = table.loads(totals, List.filled(sites.team_size, F32(1)))
  Digest { loads, hours, shared: rivalry.pairs.finish(), to_offices, to_people }
}
