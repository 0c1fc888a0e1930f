// A sweep multiplies each person's column by their scale, scales each row to its account's hours,
// and adds up the columns. It does all that while a block's tiles are in the cache.
import ./kernels { Lanes, lane_count }
import ./layout { Block }
import ./table { Table }

// The columns' totals so far.
pub type Sums {
  tiles: List<Lanes>,
  totals: List<F64>,  // apart from what is still in `tiles`
  blocks: Int = 0,
}

// Single-precision sums drift as they grow, so they're emptied after this many blocks.
pub const blocks_per_sum = 1024

pub fn Sums.new(table: Table) -> Sums {
  count = table.sites.column_count()
  Sums { tiles: List.filled(count, kernels.zeros), totals: List.filled(count, 0.0) }
}

simd fn Sums.empty(edit self) {
  for column, edit lanes in @tiles {
    if kernels.lanes_below(kernels.zeros, lanes) == 0 { continue }
    @totals[column] += F64(kernels.total(lanes))
    lanes = kernels.zeros
  }
}

// One row's total over the first `count` tiles, worked out a cell at a time.
spec fn row_total(
  start: F32,
  columns: [u32],
  weights: [Lanes],
  scales: [F32],
  lane: Int,
  count: Int,
) -> F32 {
  if not (0 < count <= min(columns.size, weights.size) and 0 <= lane < lane_count) { return start }
  scale = scales.get(columns[count - 1]) else 0.0
  weights[count - 1][lane].mul_add(
    scale,
    row_total(start, columns, weights, scales, lane, count - 1),
  )
}

// The same for what one row adds to one column.
spec fn column_total(
  start: F32,
  columns: [u32],
  weights: [Lanes],
  row_scales: Lanes,
  column: Int,
  lane: Int,
  count: Int,
) -> F32 {
  if not (0 < count <= min(columns.size, weights.size) and 0 <= lane < lane_count) { return start }
  before = column_total(start, columns, weights, row_scales, column, lane, count - 1)
  if columns[count - 1] == column {
    weights[count - 1][lane].mul_add(row_scales[lane], before)
  } else {
    before
  }
}

inline fn add_to_rows(edit totals: Lanes, columns: [u32], weights: [Lanes], scales: [F32]) {
  claim every lane in 0..lane_count {
    identical(
      totals[lane],
      row_total((old totals)[lane], columns, weights, scales, lane, columns.size),
    )
  }

  for tile, column in columns {
    (scale, cells) = (scales[column], weights[tile])
    for lane in 0..lane_count { totals[lane] = cells[lane].mul_add(scale, totals[lane]) }
  }
}

inline fn add_to_columns(edit sums: [Lanes], columns: [u32], weights: [Lanes], row_scales: Lanes) {
  claim every at, before in old sums {
    every lane in 0..lane_count {
      identical(
        sums[at][lane],
        column_total(before[lane], columns, weights, row_scales, at, lane, columns.size),
      )
    }
  }

  for tile, column in columns {
    invariant every at, before in old sums {
      every lane in 0..lane_count {
        identical(
          sums[at][lane],
          column_total(before[lane], columns, weights, row_scales, at, lane, tile),
        )
      }
    }

    var sum = sums[column]
    cells = weights[tile]
    for lane in 0..lane_count { sum[lane] = cells[lane].mul_add(row_scales[lane], sum[lane]) }
    sums[column] = sum
  }
}

pub inline fn Sums.add_tiles(edit self, columns: [u32], weights: [Lanes], row_scales: Lanes) {
  add_to_columns(edit @tiles, columns, weights, row_scales)
  @blocks += 1
  if @blocks % blocks_per_sum == 0 { @empty() }
}

pub inline fn Sums.add_held(edit self, block: Block, held: Lanes, row_scales: Lanes) {
  var hours = kernels.zeros
  for lane in 0..lane_count { hours[lane] = held[lane] * row_scales[lane] }
  edit totals = @totals[..]
  for lane, holder in block.holders { totals[holder] += F64(hours[lane]) }
}

pub fn Sums.finish(take self) -> List<F64> {
  @empty()
  take @totals
}

// A table's tiles, kept so that it can be swept many times with different scales.
pub type Kept {
  pub readonly table: Table,
  tile_counts: List<u32> = [],  // for each block, in the layout's order
  held: List<Lanes> = [],       // for each block
  columns: List<u32> = [],      // for each tile
  weights: List<Lanes> = [],    // for each tile
}

pub fn Kept.new(take table: Table) -> Kept { Kept { table }.refilled(table) }

// Builds another table in the same memory.
pub simd fn Kept.refilled(take self, take table: Table) -> Kept {
  var tile_counts = take @tile_counts, held = take @held
  var columns = take @columns, weights = take @weights
  tile_counts.clear()
  held.clear()
  columns.clear()
  weights.clear()
  table.each_block(table.layout.patches, (_, cells) => {
    tile_counts.push(u32(cells.columns.size))
    held.push(cells.held)
    columns.extend(cells.columns)
    weights.extend(cells.weights)
  })

  Kept { table, tile_counts, held, columns, weights }
}

// Returns each person's load.
pub simd fn Kept.sweep(self, scales: [F32]) -> List<F64> {
  column_scales = @table.column_scales(scales)
  var sums = Sums(@table), number = 0, start = 0
  for patch in @table.layout.patches {
    for block in patch.blocks {
      end = start + @tile_counts[number]
      (columns, weights, held) = (@columns[start..end], @weights[start..end], @held[number])
      var totals = kernels.gather(scales, block.holders)
      for lane in 0..lane_count { totals[lane] *= held[lane] }
      add_to_rows(edit totals, columns, weights, column_scales)

      var row_scales = kernels.zeros
      for lane in 0..lane_count { row_scales[lane] = block.hours[lane] / totals[lane] }
      sums.add_tiles(columns, weights, row_scales)
      if @table.favors_holders() { sums.add_held(block, held, row_scales) }
      (number, start) = (number + 1, end)
    }
  }

  @table.loads(sums.finish(), scales)
}
