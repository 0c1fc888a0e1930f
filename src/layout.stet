// Arranges the accounts for vector code, once for all plans. Each block holds up to 16 neighbors
// who have the same takers, one in each lane, and each patch holds up to 16 blocks. Neighbors are
// close to the same few salespeople, so the table can leave out everyone else for all of them.
import parallel
import sorted/numbers
import ./earth { Place }
import ./fairness { Pool }
import ./kernels { Indexes, Lanes, Point, Points, lane_count }
import ./sales { Account, Language, Person }

// Spare lanes repeat the last account, so that they bring no more people into the table.
pub data Block {
  places: Points = Points {},
  hours: Lanes = kernels.zeros,  // 0 in spare lanes
  accounts: Indexes = [0; lane_count],
  holders: Indexes = [0; lane_count],  // each account's incumbent, or else some taker
  // infinite if the account has no incumbent among its takers
  holder_km: Lanes = kernels.infinities,
}

pub data Patch {
  section: Size,
  blocks: List<Block>,
  centers: Points,  // for each block
  radii_km: Lanes,  // No account is farther than this from its block's center.
  center: Point,
  radius_km: F32,
}

pub data Layout {
  sections: List<List<Size>>,        // the different sets of takers
  by_language: Map<Language, Size>,  // the section of each pool
  patches: List<Patch>,
  bases: List<Place>,  // for each person
  origin: Place,       // of the points
  hours: F64,
  span_km: F64,  // No account or base is farther than this from the first base.
}

pub spec fn Block.has(self, account: u32) -> Bool {
  any lane in 0..lane_count { @accounts[lane] == account }
}

pub spec fn Patch.has(self, account: u32) -> Bool {
  any block in @blocks { block.has(account) }
}

pub spec fn has_lane(patches: [Patch], account: u32) -> Bool {
  any patch in patches { patch.has(account) }
}

pub spec fn Block.is_open_to(self, team: [Person], accounts: [Account], person: Int) -> Bool {
  every account in @accounts { sales.may_take(team, accounts, person, account) }
}

// Whether the takers may own every lane's account, and include its holder.
pub spec fn Block.fits(self, team: [Person], accounts: [Account], takers: [Size]) -> Bool {
  every lane in 0..lane_count {
    takers.has(@holders[lane]) and sales.all_may_take(team, accounts, takers, @accounts[lane])
  }
}

// Whether each section only has accounts and languages that all its takers can serve.
pub spec fn Layout.fits(self, team: [Person], accounts: [Account]) -> Bool {
  @bases.size == team.size
    and (every takers in @sections {
      every person in takers { person < team.size }
    })
    and (every language, section in @by_language {
      section < @sections.size and sales.all_serve(team, @sections[section], language)
    })
    and every patch in @patches {
      patch.section < @sections.size
        and every block in patch.blocks { block.fits(team, accounts, @sections[patch.section]) }
    }
}

pub spec fn Layout.covers(self, pools: [Pool]) -> Bool {
  every pool in pools {
    every index in pool.accounts { has_lane(@patches, index) }
  }
}

pub fn Layout.section_of(self, account: Account) -> Size {
  @by_language.get(account.language) else panic("the account is in a pool")
}

pub fn Layout.is_taker(self, section: Size, person: Size) -> Bool {
  takers = @sections[section][..]
  takers.get(takers.partition_point(taker => taker < person)) == person
}

pub inline fn Block.prefetch(self) {
  @places.x.prefetch(0)
  @places.y.prefetch(0)
  @places.z.prefetch(0)
  @hours.prefetch(0)
  @holders.prefetch(0)
  @holder_km.prefetch(0)
}

// The number of lanes that aren't spare.
pub inline fn Block.count(self) -> Int {
  var count = 1
  for lane in 0..lane_count { count += Int(@accounts[lane] != @accounts[lane_count - 1]) }
  count
}

const patch_size = lane_count * lane_count

// The Earth is mapped onto a cube, and each face is cut into this many squares each way.
const grid_bits = 14

// Returns how far along a Hilbert curve a square is.
fn hilbert_position(column: Int, row: Int) -> Int {
  var x = column, y = row, position = 0
  for bit in reverse 0..grid_bits {
    (right, up) = ((x >> bit) & 1, (y >> bit) & 1)
    position = position * 4 + ((3 * right) ^ up)

    // The lower quadrants are mirrored in one diagonal or the other.
    change = (x ^ y ^ -right) & (up - 1)
    (x, y) = (x ^ change, y ^ change)
  }

  position
}

fn grid_line(slope: F64) -> Int {
  ((slope + 1.0) * F64(1 << (grid_bits - 1))).to_int_clamped(0, (1 << grid_bits) - 1)
}

// Sorting by the result keeps neighbors together. The curve only jumps between the cube's faces, so
// it makes tighter blocks than `rounding.morton_code` would.
pub fn curve_position(place: Place) -> u32 {
  Place { x, y, z } = place
  (face, depth, across, up) = if z.abs() >= max(x.abs(), y.abs()) {
    (0, z, x, y)
  } else if x.abs() >= y.abs() {
    (2, x, y, z)
  } else {
    (4, y, z, x)
  }

  position = hilbert_position(grid_line(across / depth), grid_line(up / depth))
  u32(((face + Int(depth < 0.0)) << (2 * grid_bits)) | position)
}

// Returns a circle, as its center and radius, that has all the points in it.
inline fn enclose(points: Points, radii_km: Lanes, origin: Place) -> (Point, F32) {
  middle = Point {
    x: (kernels.least(points.x) + kernels.most(points.x)) / 2.0,
    y: (kernels.least(points.y) + kernels.most(points.y)) / 2.0,
    z: (kernels.least(points.z) + kernels.most(points.z)) / 2.0,
  }

  center = middle.to_place(origin).on_surface().map(place => kernels.to_point(place, origin))
    else points.at(0)
  var reaches = kernels.distances(center, points)
  for lane in 0..lane_count { reaches[lane] += radii_km[lane] }
  (center, kernels.most(reaches))
}

// One lane of a block.
data Row { place: Point, hours: F32, account: u32, holder: u32? }

spec fn Block.is_made_of(self, rows: [Row], takers: [Size]) -> Bool {
  every lane in 0..lane_count {
    any row in rows {
      row.account == @accounts[lane]
        and (row.holder == @holders[lane] or takers.has(@holders[lane]))
    }
  }
}

inline fn make_block(rows: [Row], bases: [Place], origin: Place, takers: [Size]) -> Block {
  claim result.is_made_of(rows, takers)
  claim if rows.size <= lane_count {
    every row in rows { result.has(row.account) }
  }

  var block = Block { holders: [u32(takers[0]); lane_count] }, holder_bases = Points {}
  for lane in 0..lane_count {
    row = rows[min(lane, rows.size - 1)]
    block.accounts[lane] = row.account
    block.places.set(lane, row.place)
    if lane < rows.size { block.hours[lane] = row.hours }
    holder_bases.set(lane, row.place)
    if row.holder is some(holder) {
      (block.holders[lane], block.holder_km[lane]) = (holder, 0.0)
      holder_bases.set(lane, kernels.to_point(bases[holder], origin))
    }
  }

  km = kernels.paired_distances(holder_bases, block.places)
  for lane in 0..lane_count { block.holder_km[lane] += km[lane] }
  block
}

simd fn make_patch(
  section: Size,
  rows: [Row],
  bases: [Place],
  origin: Place,
  takers: [Size],
) -> Patch {
  claim result.section == section
  claim every block in result.blocks { block.is_made_of(rows, takers) }
  claim every row in rows { result.has(row.account) }

  blocks = List.filled_by(
    rows.size.ceil_div(lane_count),
    at => make_block(rows.chunk_up_to(at, lane_count), bases, origin, takers),
  )
  prove every at, row in rows { blocks[at / lane_count].has(row.account) }

  var centers = Points {}, radii_km = kernels.zeros
  for lane in 0..lane_count {
    (center, radius_km) = enclose(blocks[min(lane, blocks.size - 1)].places, kernels.zeros, origin)
    centers.set(lane, center)
    radii_km[lane] = radius_km
  }

  (center, radius_km) = enclose(centers, radii_km, origin)
  Patch { section, blocks, centers, radii_km, center, radius_km }
}

fn make_rows(accounts: [Account], members: [u32], is_taker: [Bool], origin: Place) -> List<Row> {
  claim result.size == members.size
  claim every at, row in result {
    row.account == members[at] and if row.holder is some(holder) { is_taker.get(holder) == true }
  }

  for index in members { accounts.prefetch(index) }
  members.map(index => {
    account = accounts[index]
    Row {
      place: kernels.to_point(account.place, origin),
      hours: F32(fairness.to_hours(account.work)),
      account: index,
      holder: if account.incumbent is :person(holder) and is_taker[holder] { holder } else { none },
    }
  })
}

fn in_curve_order(accounts: [Account], members: [u32]) -> List<u32> {
  claim every index in result { members.has(index) }
  claim every index in members { result.has(index) }

  var keys =
    parallel.map(members, index => (u64(curve_position(accounts[index].place)) << 32) | u64(index))
  prove every at, key in keys { key & 0xffff_ffff == members[at] }
  numbers.sort_u64s(edit keys)
  keys.map(key => u32(key & 0xffff_ffff))
}

fn make_section(
  section: Size,
  takers: [Size],
  members: [u32],
  accounts: [Account],
  bases: [Place],
  origin: Place,
) -> List<Patch> {
  claim every patch in result {
    patch.section == section and every block in patch.blocks {
      every lane in 0..lane_count {
        members.has(block.accounts[lane]) and takers.has(block.holders[lane])
      }
    }
  }

  claim every index in members { has_lane(result, index) }

  var is_taker = List.filled(bases.size, false)
  for person in takers {
    invariant every other, is_marked in is_taker {
      if is_marked { takers.has(other) }
    }

    is_taker[person] = true
  }

  ordered = in_curve_order(accounts, members)
  patches = parallel.filled_by(ordered.size.ceil_div(patch_size), at => {
    rows = make_rows(accounts, ordered.chunk_up_to(at, patch_size), is_taker, origin)
    make_patch(section, rows, bases, origin, takers)
  })

  prove every at, index in ordered { patches[at / patch_size].has(index) }

  patches
}

fn group_by_takers(pools: [Pool]) -> Map<List<Size>, List<u32>> {
  claim every takers, members in result {
    (any pool in pools { pool.takers == takers }) and every index in members {
      any pool in pools { pool.takers == takers and pool.accounts.has(index) }
    }
  }

  claim every pool in pools {
    result.get(pool.takers) is some(members) and every index in pool.accounts { members.has(index) }
  }

  var groups = Map<List<Size>, List<u32>>()
  for pool in pools { groups.get_or_insert(pool.takers, []).extend(pool.accounts) }
  groups
}

fn joined(take by_section: List<List<Patch>>) -> List<Patch> {
  claim identical(result, (old by_section).flat_map(made => made))
  claim every made in old by_section {
    every index: u32 {
      if has_lane(made, index) { has_lane(result, index) }
    }
  }

  var patches = List<Patch>()
  for more in take by_section { patches.append(more) }
  patches
}

// The average of the bases that can have accounts. It's below the surface if they're far apart.
fn find_origin(team: [Person]) -> Place {
  bases = team.filter(person => person.capacity > 0).map(person => person.base)
  count = F64(max(bases.size, 1))
  Place {
    x: bases.sum(base => base.x) / count,
    y: bases.sum(base => base.y) / count,
    z: bases.sum(base => base.z) / count,
  }
}

fn find_span_km(bases: [Place], origin: Place, patches: [Patch]) -> F64 {
  first = bases.first() else return 0.0
  var span_km = 0.0
  for base in bases { span_km = max(span_km, first.km_to(base)) }
  for patch in patches {
    span_km = max(span_km, first.km_to(patch.center.to_place(origin)) + F64(patch.radius_km))
  }

  span_km
}

pub fn Layout.new(team: [Person], accounts: [Account], pools: [Pool]) -> Layout {
  proved require every pool in pools { pool.fits(team, accounts) }
  claim result.fits(team, accounts)
  claim result.covers(pools)

  by_takers = group_by_takers(pools)
  bases = team.map(person => person.base)
  origin = find_origin(team)
  groups = by_takers.entry_list()
  by_section = parallel.filled_by(groups.size, number => {
    make_section(number, groups[number].key, groups[number].value, accounts, bases, origin)
  })

  prove every group in groups {
    every index in group.value { sales.all_may_take(team, accounts, group.key, index) }
  }

  prove every number, made in by_section {
    every patch in made {
      patch.section == number
        and every block in patch.blocks { block.fits(team, accounts, groups[number].key) }
    }
  }

  sections = by_takers.keys()
  positions = Map.of_pairs(List.filled_by(sections.size, at => (sections[at], Size(at))))
  by_language =
    Map.of(pools, pool => (pool.language, positions.get(pool.takers) else panic("it was added")))
  patches = joined(by_section)

  // Each group's accounts have lanes, and each pool is part of a group.
  prove every group in groups {
    every index in group.value { has_lane(patches, index) }
  }

  prove every pool in pools {
    any group in groups {
      every index in pool.accounts { group.value.has(index) }
    }
  }

  Layout {
    sections,
    by_language,
    span_km: find_span_km(bases, origin, patches),
    patches,
    bases,
    origin,
    hours: pools.sum(pool => pool.hours),
  }
}

fn Block.row(self, lane: Size) -> Row {
  holder: u32? = if @holder_km[lane].is_finite() { @holders[lane] } else { none }
  Row { place: @places.at(lane), hours: @hours[lane], account: @accounts[lane], holder }
}

// Returns one row with the hours of all of these. It can have only one incumbent, so `owed` keeps
// track of the hours that each has lost in that way. Its last item is for rows that have none.
fn merge(rows: [Row], origin: Place, edit owed: [F32]) -> Row {
  nobody = u32(owed.size - 1)
  var hours = F32(0), sum = Place { x: 0.0, y: 0.0, z: 0.0 }
  for row in rows {
    hours += row.hours
    owed[row.holder else nobody] += row.hours
    place = row.place.to_place(origin)
    sum.x += F64(row.hours) * place.x
    sum.y += F64(row.hours) * place.y
    sum.z += F64(row.hours) * place.z
  }

  chosen = rows.max_by(row => owed[row.holder else nobody]) else panic("there's a row to merge")
  owed[chosen.holder else nobody] -= hours
  Row {
    ..chosen,
    hours,
    place: sum.on_surface().map(place => kernels.to_point(place, origin)) else chosen.place,
  }
}

// Returns a smaller layout, for rough work, in which a row stands for a run of accounts that are
// within `reach_km` of the first, and have no more than `most_hours` together.
pub fn Layout.merged(self, reach_km: F64, most_hours: F64) -> Layout {
  reach = F32(reach_km / earth.radius_km)
  by_section = parallel.map(@patches.chunks_by(patch => patch.section), patches => {
    var rows = List<Row>(), run = List<Row>(), hours = F32(0)
    var owed = List.filled(@bases.size + 1, F32(0))
    for patch in patches {
      for block in patch.blocks {
        for lane in 0..block.count() {
          row = block.row(lane)
          if run.first() is some(first)
              and (hours + row.hours > F32(most_hours)
                or first.place.squared_chord(row.place) > reach * reach) {
            rows.push(merge(run, @origin, edit owed))
            run.clear()
            hours = 0.0
          }

          run.push(row)
          hours += row.hours
        }
      }
    }

    rows.push(merge(run, @origin, edit owed))
    section = patches[0].section
    rows.chunks(patch_size)
      .map(group => make_patch(section, group, @bases, @origin, @sections[section]))
  })

  Layout {
    sections: @sections,
    by_language: @by_language,
    patches: joined(by_section),
    bases: @bases,
    origin: @origin,
    hours: @hours,
    span_km: @span_km,
  }
}
