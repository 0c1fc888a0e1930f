// A sparse matrix whose cells lie near each other, stored as tiles of 16 rows by one column.
import ./kernels { Lanes, lane_count }

pub type Tiles {
  ends: List<Size> = [],    // where the tiles of each 16 rows end
  columns: List<u32> = [],  // for each tile
  cells: List<Lanes> = [],  // for each tile
}
  // `add_product` takes the tiles four at a time, and would skip any that were left over.
  claim every end in @ends { end % 4 == 0 }

// Adds the product of the matrix and `xs` to `sums`.
pub simd fn Tiles.add_product(self, xs: [F32], edit sums: [F32]) {
  var start = 0
  for group, end in @ends {
    columns = @columns[start..end]
    cells = @cells[start..end][..columns.size]

    // Four sums keep the additions from waiting for each other.
    var parts = [kernels.load(sums, group), kernels.zeros, kernels.zeros, kernels.zeros], at = 0
    while at + 4 <= columns.size {
      for part in 0..4 {
        (x, tile) = (xs[columns[at + part]], cells[at + part])
        for lane in 0..lane_count { parts[part][lane] = tile[lane].mul_add(x, parts[part][lane]) }
      }

      at += 4
    }

    var sum = kernels.zeros
    for lane in 0..lane_count {
      sum[lane] = (parts[0][lane] + parts[1][lane]) + (parts[2][lane] + parts[3][lane])
    }

    kernels.store(edit sums, group, sum)
    start = end
  }
}

// Collects a matrix's cells in any order, in pages of 16 by 16.
pub type Builder {
  row_groups: Size,
  column_groups: Size,
  directory: List<u32>,  // each page's position, or 0 if it has no cells
  pages: List<[Lanes; lane_count]> = [[kernels.zeros; lane_count]],
}

pub fn Builder.new(row_count: Size, column_count: Size) -> Builder {
  (row_groups, column_groups) = (row_count.ceil_div(lane_count), column_count.ceil_div(lane_count))
  Builder { row_groups, column_groups, directory: List.filled(row_groups * column_groups, u32(0)) }
}

fn Builder.add_page(edit self, entry: Int) {
  @directory[entry] = u32(@pages.size)
  @pages.push([kernels.zeros; lane_count])
}

pub inline fn Builder.add(edit self, row: u32, column: u32, amount: F32) {
  entry = Int(row / lane_count) * @column_groups + column / lane_count
  if @directory[entry] == 0 { @add_page(entry) }
  @pages[@directory[entry]][column % lane_count][row % lane_count] += amount
}

// Adds a square matrix's transpose to it.
pub simd fn Builder.mirror(edit self) {
  require @row_groups == @column_groups

  for row in 0..@row_groups {
    for column in 0..=row {
      (below, above) = (row * @row_groups + column, column * @row_groups + row)
      if @directory[below] == 0 and @directory[above] == 0 { continue }
      for entry in [below, above] {
        if @directory[entry] == 0 { @add_page(entry) }
      }

      var lower = @pages[@directory[below]], upper = @pages[@directory[above]]
      for i in 0..lane_count {
        for j in 0..lane_count {
          sum = lower[i][j] + upper[j][i]
          (lower[i][j], upper[j][i]) = (sum, sum)
        }
      }

      @pages[@directory[below]] = lower
      @pages[@directory[above]] = upper
    }
  }
}

pub simd fn Builder.finish(self) -> Tiles {
  var tiles = Tiles {}
  tiles.cells.reserve(@pages.size * lane_count)
  for row in 0..@row_groups {
    for group, page in @directory.chunk(row, @column_groups) {
      if page == 0 { continue }
      for at, cells in @pages[page] {
        if kernels.lanes_below(kernels.zeros, cells) == 0 { continue }
        tiles.columns.push(u32(group * lane_count + at))
        tiles.cells.push(cells)
      }
    }

    end = tiles.cells.size.round_up(4)
    tiles.columns.grow_to(end, 0)
    tiles.cells.grow_to(end, kernels.zeros)
    tiles.ends.push(end)
  }

  tiles
}
