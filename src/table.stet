// The table that Sinkhorn scaling works on, with a row for each account and a column for each
// person. A cell's weight is exp(-cost / blur). The cost of an hour is the distance to the person,
// plus a charge if the account would move, plus that person's price.
//
// Nearly all weights are too small to matter. So the table only stores tiles, each of which is one
// person's 16 cells for one block, and it leaves out the tiles that are all past the cutoff.
import ./kernels { Lanes, Point, cutoff, lane_count }
import ./layout { Block, Layout, Section }

pub type Table {
  tile_counts: List<u32> = [],  // for each block, in the layout's order
  people: List<u32> = [],       // for each tile
  weights: List<Lanes> = [],    // for each tile
}

// The part of an account that goes to one person.
pub data Part { person: u32, share: F32 }

// More than the error in three vector distances, at the ranges that people travel.
const rounding_km: F32 = 0.25

pub fn Table.new() -> Table { Table {} }

// Finds the takers who could have a weight in this block, as a bit for each, from their distances
// to its center alone. An account's cost differs from the center's by at most the radius.
inline fn find_candidates(
  section: Section,
  block: Block,
  prices: [Lanes],
  reach_km: F32,
  edit center_costs: [Lanes],
  edit masks: [u32],
) {
  var lowest = [F32.infinity(); lane_count]
  for group, bases in section.bases {
    var costs = kernels.distances(block.center, bases)
    group_prices = prices[group]
    for lane in 0..lane_count { costs[lane] += group_prices[lane] }
    lowest = kernels.lane_minimums(lowest, costs)
    center_costs[group] = costs
  }

  var best = F32.infinity()
  for cost in lowest {
    best = if cost < best { cost } else { best }
  }

  limit = best + 2.0 * block.radius_km + reach_km + rounding_km
  for group, costs in center_costs { masks[group] = kernels.lanes_below(costs, limit) }

  // An incumbent pays no charge for moving, and so may be the best however far away.
  for holder in block.holders {
    if holder >= 0 {
      masks[Int(holder) / lane_count] |= u32(1) << (Int(holder) % lane_count)
    }
  }
}

simd fn Table.add_section(
  edit self,
  section: Section,
  prices: [Lanes],
  move_km: F32,
  blur_km: F32,
) {
  var center_costs = List.filled(prices.size, [F32(0); lane_count])
  var masks = List.filled(prices.size, u32(0))
  var candidates = List<u32>(), candidate_costs = List<Lanes>()
  sharpness = 1.0 / blur_km
  for block in section.blocks {
    find_candidates(section, block, prices, cutoff * blur_km, edit center_costs, edit masks)
    candidates.clear()
    candidate_costs.clear()
    var lowest = [F32.infinity(); lane_count]
    for group, bases in section.bases {
      var mask = masks[group]
      while mask != 0 {
        at = mask.trailing_zeros()
        mask &= mask - 1
        taker = i32(group * lane_count + at)
        price = prices[group][at]
        base = Point { x: bases.x[at], y: bases.y[at], z: bases.z[at] }
        var costs = kernels.distances(base, block.places)
        for lane in 0..lane_count {
          costs[lane] += price + (if block.holders[lane] == taker { 0.0 } else { move_km })
        }

        lowest = kernels.lane_minimums(lowest, costs)
        candidates.push(u32(section.takers[taker]))
        candidate_costs.push(costs)
      }
    }

    // Measuring from each row's lowest cost makes its largest weight 1, so no row can vanish.
    first_tile = @people.size
    for at, costs in candidate_costs {
      var exponents = [F32(0); lane_count]
      for lane in 0..lane_count { exponents[lane] = (costs[lane] - lowest[lane]) * sharpness }
      if kernels.lanes_below(exponents, cutoff) == 0 { continue }
      @people.push(candidates[at])
      @weights.push(kernels.decays(exponents))
    }

    @tile_counts.push(u32(@people.size - first_tile))
  }
}

// Fills the table afresh, reusing its memory. There's a price for each person, in kilometers.
pub fn Table.build(edit self, layout: Layout, prices: [F64], move_km: F64, blur_km: F64) {
  @tile_counts.clear()
  @people.clear()
  @weights.clear()
  for section in layout.sections {
    // Spare lanes have an infinite price, so they're never candidates.
    var grouped = List.filled(section.bases.size, [F32.infinity(); lane_count])
    for at, person in section.takers {
      grouped[at / lane_count][at % lane_count] = F32(prices[person])
    }

    @add_section(section, grouped, F32(move_km), F32(blur_km))
  }
}

inline fn row_totals(people: [u32], weights: [Lanes], scales: [F32]) -> Lanes {
  var totals = [F32(0); lane_count]
  for tile, person in people {
    scale = scales[person]
    cells = weights[tile]
    for lane in 0..lane_count { totals[lane] += cells[lane] * scale }
  }

  totals
}

// Single-precision sums drift as they grow, so they're emptied after this many blocks.
const blocks_per_sum = 1024

fn empty_sums(edit sums: [Lanes], scales: [F32], edit loads: [F64]) {
  for person, edit lanes in sums {
    loads[person] += lanes.sum(hours => F64(hours)) * F64(scales[person])
    lanes = [0.0; lane_count]
  }
}

// Multiplies each person's column by their scale, scales each row to its account's hours, and
// returns the columns' totals. It does both in one pass, while a block's tiles are in the cache.
pub simd fn Table.sweep(self, layout: Layout, scales: [F32]) -> List<F64> {
  var loads = List.filled(layout.team_size, 0.0)
  var sums = List.filled(layout.team_size, [F32(0); lane_count])
  var block_index = 0, start = 0
  for section in layout.sections {
    for block in section.blocks {
      end = start + @tile_counts[block_index]
      people = @people[start..end]
      weights = @weights[start..end]
      var row_scales = row_totals(people, weights, scales)
      for lane in 0..lane_count { row_scales[lane] = block.hours[lane] / row_scales[lane] }

      for tile, person in people {
        var sum = sums[person]
        cells = weights[tile]
        for lane in 0..lane_count { sum[lane] += cells[lane] * row_scales[lane] }
        sums[person] = sum
      }

      start = end
      block_index += 1
      if block_index % blocks_per_sum == 0 { empty_sums(edit sums, scales, edit loads) }
    }
  }

  empty_sums(edit sums, scales, edit loads)
  loads
}

// Visits each account in the table with its parts, whose shares add up to 1.
pub fn Table.each_row(self, layout: Layout, scales: [F32], visit: fn(Size, [Part])) {
  var parts = List<Part>(), block_index = 0, start = 0
  for section in layout.sections {
    for block in section.blocks {
      end = start + @tile_counts[block_index]
      totals = row_totals(@people[start..end], @weights[start..end], scales)
      for lane, account in block.accounts {
        parts.clear()
        for tile in start..end {
          person = @people[tile]
          share = @weights[tile][lane] * scales[person] / totals[lane]
          if share > 0.0 { parts.push(Part { person, share }) }
        }

        visit(account, parts)
      }

      start = end
      block_index += 1
    }
  }
}
