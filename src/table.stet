// The table that Sinkhorn scaling works on, with a row for each account and a column for each
// person. A cell's weight is exp(-cost / blur). The cost of an hour is the distance to the person,
// plus a charge if the account would move, plus that person's price.
//
// Nearly all weights are too small to matter. So the table is built in tiles, each of which is one
// site's 16 cells for one block, and it leaves out the tiles that are all past the cutoff. A tile
// charges everyone for moving, and each row has one more cell, for what its incumbent is spared.
//
// Building a tile takes no longer than fetching it from memory, so a Table builds each block as
// it's needed.
import ./kernels { Indexes, Lanes, lane_count }
import ./layout { Block, Layout, Patch }
import ./sales { Account, Person }
import ./sites { SiteList, Site, Sites }

// A weight of exp(-18) is about 15 in a billion.
const max_cutoff: F32 = 18.0

pub data Terms {
  move_km: F64,
  blur_km: F64,
  cutoff: F32 = max_cutoff,  // What's left out of a row is at most about exp(-cutoff) of it.
}

// Returns how many blurs above its row's best a cost has to be, for this many such to be left out.
fn Terms.cell_cutoff(self, cells: Int) -> F32 { min(@cutoff + F32(cells).ln(), max_cutoff) }

pub type Table {
  pub readonly layout: read Layout,
  pub readonly sites: read Sites,
  pub readonly terms: Terms,
  pub readonly least_weight: F32,  // that a person is listed with
  pub readonly column_prices: List<F32>,
  site_prices: List<List<Lanes>>,           // for each section
  holder_prices: List<F32>,                 // for each person's cells as an incumbent
  pub readonly fractions: List<List<F32>>,  // each person's part of each office's column
}

// One block of the table. In each row, the largest weight is 1, so no row can vanish.
pub data Cells {
  columns: [u32],    // for each tile
  weights: [Lanes],  // for each tile
  open: Lanes,       // the tiles' total in each row
  held: Lanes,       // the incumbents' extra weights
}

// Whether each lane's choice is one of the tiles' columns, or else that lane's holder.
pub spec fn Cells.include(self, block: Block, chosen: Indexes) -> Bool {
  every lane in 0..lane_count {
    chosen[lane] == block.holders[lane] or @columns.has(chosen[lane])
  }
}

// Whether the person is in one of the tiles' columns, or is one of the block's holders.
pub spec fn Cells.have(self, sites: Sites, block: Block, person: u32) -> Bool {
  (any column in @columns { sites.is_at(person, column) }) or any lane in 0..lane_count {
    person == block.holders[lane] or sites.is_at(person, block.holders[lane])
  }
}

pub spec fn Cells.are_eligible(
  self,
  team: [Person],
  accounts: [Account],
  sites: Sites,
  block: Block,
) -> Bool {
  every person: u32 {
    if @have(sites, block, person) { block.is_open_to(team, accounts, person) }
  }
}

pub proof fn cells_are_eligible(
  team: [Person],
  accounts: [Account],
  table: Table,
  section: Size,
  block: Block,
  cells: Cells,
) {
  require table.sites.fit(table.layout), table.layout.fits(team, accounts)
  require section < table.layout.sections.size,
    block.fits(team, accounts, table.layout.sections[section])
  require every column in cells.columns { table.sites.lists[section].has(column) }
  claim cells.are_eligible(team, accounts, table.sites, block)
}

// Returns the column of each row's largest cell.
pub inline fn Cells.likeliest(self, block: Block) -> Indexes {
  claim @include(block, result)

  var found = copy block.holders
  for tile, column in @columns {
    weights = @weights[tile]
    for lane in 0..lane_count {
      found[lane] = if weights[lane] == 1.0 { column } else { found[lane] }
    }
  }

  found
}

// The part of an account that goes to one person.
pub data Part { person: u32, share: F32 }

// More than the error in three vector distances. That's far larger between nearly opposite places.
fn Table.rounding_km(self) -> F32 {
  if @layout.span_km < 9000.0 { 0.25 } else { 40.0 }
}

// There's a price for each person, in kilometers.
pub fn Table.new(layout: Layout, sites: Sites, prices: [F64], terms: Terms) -> Table {
  blur_km = terms.blur_km
  var column_prices = prices.map(price => F32(price)), fractions = List<List<F32>>()
  for people in sites.offices {
    var lowest = F64.infinity()
    for person in people { lowest = min(lowest, prices[person]) }
    weights = people.map(person => ((lowest - prices[person]) / blur_km).exp())
    total = weights.sum()
    column_prices.push(F32(lowest - blur_km * total.ln()))
    fractions.push(weights.map(weight => F32(weight / total)))
  }

  site_prices = sites.by_section(column_prices)

  // The incumbent's cell and their part of a tile add up to a weight with no charge for moving.
  spared_km = terms.move_km + blur_km * (-(-terms.move_km / blur_km).expm1()).ln()
  holder_prices = prices.map(price => F32(price - spared_km))
  least_weight = (-terms.cell_cutoff(prices.size)).exp()
  Table { layout, sites, terms, least_weight, column_prices, site_prices, holder_prices, fractions }
}

pub fn Table.favors_holders(self) -> Bool { @terms.move_km > 0.0 }

data Candidate { site: Site, price: F32 }

// Scratch space, with room for every site in each list.
pub type Workspace {
  candidates: List<Candidate>,  // the sites that could have a weight in this patch
  count: Size = 0,  // of the candidates
  reach_km: F32 = 0.0,  // A tile is left out if it costs this much more than each row's best.
  reached: List<Indexes>,  // for each candidate, a bit for each block that it could weigh in
  cheapest_group: Size = 0,  // in its section's list, for the last patch
  pub readonly columns: List<u32>,
  tiles: List<Lanes>,
}

pub spec fn Workspace.is_within(self, list: SiteList) -> Bool {
  @count <= @candidates.size and every at in 0..@count { list.has(@candidates[at].site.column) }
}

pub fn Workspace.new(sites: Sites) -> Workspace {
  groups = sites.lists.map(list => list.points.size).max() else 0
  blank = Candidate { site: Site { point: kernels.Points {}.at(0), column: 0 }, price: 0.0 }
  Workspace {
    candidates: List.filled(groups * lane_count, blank),
    reached: List.filled(groups, [u32(0); lane_count]),
    columns: List.filled(groups * lane_count, u32(0)),
    tiles: List.filled(groups * lane_count, kernels.zeros),
  }
}

fn Table.reach_km(self, cells: Int) -> F32 { @terms.cell_cutoff(cells) * F32(@terms.blur_km) }

// Finds the candidates from their distances to the patch's center alone, since an account's cost
// differs from the center's by at most the radius. Then does the same for each block.
simd fn Table.find_candidates(self, patch: Patch, edit space: Workspace) {
  claim patch.section < @sites.lists.size and space.is_within(@sites.lists[patch.section])

  list = @sites.lists[patch.section]
  prices = @site_prices[patch.section][..]
  edit tiles = space.tiles[..]
  margin_km = 2.0 * patch.radius_km + @reach_km(list.sites.size) + @rounding_km()

  // The last patch's cheapest sites are usually cheap here too, and rule out most groups at a
  // glance.
  var best = F32.infinity()
  if list.points.get(space.cheapest_group) is some(points) {
    best = kernels.least(
      kernels.sums(kernels.distances(patch.center, points), prices[space.cheapest_group])
    )
  }

  for group, points in list.points {
    var allowed_km = copy prices[group]
    for lane in 0..lane_count { allowed_km[lane] = best + margin_km - allowed_km[lane] }
    tiles[group] = kernels.infinities
    if not kernels.may_be_within(patch.center, points, allowed_km) { continue }

    costs = kernels.sums(kernels.distances(patch.center, points), prices[group])
    tiles[group] = costs
    if kernels.lanes_below(costs, [best; lane_count]) != 0 {
      (best, space.cheapest_group) = (kernels.least(costs), group)
    }
  }

  limit = best + margin_km
  var count = 0
  for group in 0..list.points.size {
    var mask = kernels.lanes_below(tiles[group], [limit; lane_count])
    while mask != 0 {
      at = mask.trailing_zeros()
      mask &= mask - 1
      space.candidates[count] = Candidate {
        site: list.sites[group * lane_count + at],
        price: prices[group][at],
      }

      count += 1
    }
  }

  var limits = kernels.infinities
  for at, candidate in space.candidates[..count] {
    var costs = kernels.distances(candidate.site.point, patch.centers)
    for lane in 0..lane_count { costs[lane] += candidate.price }
    limits = kernels.lane_minimums(limits, costs)
    tiles[at] = costs
  }

  slack_km = @reach_km(count) + @rounding_km()
  for lane in 0..lane_count { limits[lane] += 2.0 * patch.radii_km[lane] + slack_km }
  space.reached[(count - 1) / lane_count] = [0; lane_count]
  for at, costs in tiles[..count] {
    space.reached[at / lane_count][at % lane_count] = kernels.lanes_below(costs, limits)
  }

  space.count = count
}

// Gets ready to build the patch's blocks.
pub inline fn Table.enter(self, patch: Patch, edit space: Workspace) {
  claim patch.section < @sites.lists.size and space.is_within(@sites.lists[patch.section])

  patch.blocks[0].prefetch()
  @find_candidates(patch, edit space)
  space.reach_km = @reach_km(space.count)
}

// A block whose tiles are the first `count` in a Workspace.
pub data Built { count: Size, open: Lanes, held: Lanes }

pub inline fn Built.cells(self, space: Workspace) -> Cells {
  Cells {
    columns: space.columns[..@count],
    weights: space.tiles[..@count],
    open: @open,
    held: @held,
  }
}

// Builds a block of the patch that was entered last.
pub inline fn Table.build(self, patch: Patch, number: Size, edit space: Workspace) -> Built {
  proved require patch.section < @sites.lists.size and space.is_within(@sites.lists[patch.section])
  claim space.is_within(@sites.lists[patch.section])
  claim result.count <= space.columns.size
  claim every at in 0..result.count { @sites.lists[patch.section].has(space.columns[at]) }

  block = patch.blocks[number]
  (sharpness, reach_km) = (F32(1.0 / @terms.blur_km), space.reach_km)
  candidates = space.candidates[..space.count]
  reached = space.reached[..space.count.ceil_div(lane_count)]
  edit columns = space.columns[..]
  edit tiles = space.tiles[..columns.size]
  if patch.blocks.get(number + 1) is some(next) { next.prefetch() }
  var holder_costs = kernels.infinities
  if @favors_holders() {
    holder_costs = kernels.gather(@holder_prices, block.holders)
    for lane in 0..lane_count { holder_costs[lane] += block.holder_km[lane] }
  }

  var lowest = holder_costs, count = 0
  places = block.places
  for group, bits in reached {
    var mask = kernels.lanes_with(bits, u32(1) << number)
    while mask != 0 {
      invariant count <= columns.size

      candidate = candidates[group * lane_count + mask.trailing_zeros()]
      mask &= mask - 1
      var costs = kernels.distances(candidate.site.point, places)
      for lane in 0..lane_count { costs[lane] += candidate.price }
      lowest = kernels.lane_minimums(costs, lowest)
      (columns[count], tiles[count]) = (candidate.site.column, costs)
      count += 1
    }
  }

  var limits = copy lowest, kept = 0
  for lane in 0..lane_count { limits[lane] += reach_km }
  for at in 0..count {
    invariant every done in 0..count { @sites.lists[patch.section].has(columns[done]) }

    costs = tiles[at]
    (columns[kept], tiles[kept]) = (columns[at], costs)
    kept += Int(kernels.lanes_below(costs, limits) != 0)
  }

  var held = kernels.decays(holder_costs, lowest, sharpness)
  for lane in 0..lane_count {
    held[lane] = if holder_costs[lane] < limits[lane] { held[lane] } else { 0.0 }
  }

  var open = kernels.zeros
  for edit tile in tiles[..kept] {
    weights = kernels.decays(tile, lowest, sharpness)
    for lane in 0..lane_count { open[lane] += weights[lane] }
    tile = weights
  }

  Built { count: kept, open, held }
}

// Visits the blocks of some of the layout's patches. Call it from a `simd fn`.
pub inline fn Table.each_block(self, patches: [Patch], visit: fn(Block, Cells)) {
  var space = Workspace(@sites)
  for patch in patches {
    @enter(patch, edit space)
    for number, block in patch.blocks {
      built = @build(patch, number, edit space)
      visit(block, built.cells(space))
    }
  }
}

// Returns a scale for each column, given one for each person.
pub fn Table.column_scales(self, scales: [F32]) -> List<F32> {
  var all = copy scales
  for office, people in @sites.offices {
    var total = 0.0
    for at, person in people { total += F64(@fractions[office][at] * scales[person]) }
    all.push(F32(total))
  }

  all
}

// Returns each person's load, given each column's total before it's scaled.
pub fn Table.loads(self, sums: [F64], scales: [F32]) -> List<F64> {
  var loads = copy sums[..scales.size]
  for office, people in @sites.offices {
    for at, person in people {
      loads[person] += sums[scales.size + office] * F64(@fractions[office][at])
    }
  }

  for person, edit load in loads { load *= F64(scales[person]) }
  loads
}

// Lists what each person weighs in one row.
fn Table.add_weights(self, block: Block, cells: Cells, lane: Size, edit parts: List<Part>) {
  proved require parts.is_empty()
  claim every part in parts { cells.have(@sites, block, part.person) }

  least = @least_weight
  holder = block.holders[lane]
  for tile, column in cells.columns {
    weight = cells.weights[tile][lane]
    if weight < least { continue }
    if column < @sites.team_size {
      parts.push(Part { person: column, share: weight })
      continue
    }

    office = column - @sites.team_size
    for at, fraction in @fractions[office] {
      share = weight * fraction
      if share >= least {
        parts.push(Part { person: u32(@sites.offices[office][at]), share })
      }
    }
  }

  if cells.held[lane] == 0.0 { return }
  if edit parts.first_where(part => part.person == holder) is some(part) {
    part.share += cells.held[lane]
  } else {
    parts.push(Part { person: holder, share: cells.held[lane] })
  }
}

// Fills `parts` with those of one row.
pub fn Table.find_parts(
  self,
  block: Block,
  cells: Cells,
  lane: Size,
  scales: [F32],
  edit parts: List<Part>,
) {
  claim every part in parts { cells.have(@sites, block, part.person) }

  parts.clear()
  @add_weights(block, cells, lane, edit parts)
  total = parts.sum(part => part.share * scales[part.person])
  for edit part in parts { part.share = part.share * scales[part.person] / total }
}
