// Arranges the accounts for vector code, once for all plans. Each block holds up to 16 neighbors
// who have the same takers, one in each lane, and each patch holds up to 16 blocks. Neighbors are
// close to the same few salespeople, so the table can leave out everyone else for all of them.
import parallel
import sorted/numbers
import ./earth { Place }
import ./fairness { Pool }
import ./kernels { Indexes, Lanes, Point, Points, lane_count }
import ./sales { Account, Person }

// Spare lanes repeat the last account, so that they bring no more people into the table.
pub data Block {
  places: Points,
  hours: Lanes,  // 0 in spare lanes
  accounts: Indexes,
  holders: Indexes,  // each account's incumbent
  holder_km: Lanes,  // infinite if the account has no incumbent among its takers
}

pub data Patch {
  section: Size,
  blocks: List<Block>,
  centers: Points,  // for each block
  radii_km: Lanes,  // No account is farther than this from its block's center.
  center: Point,
  radius_km: F32,
}

pub data Layout {
  sections: List<List<Size>>,  // the different sets of takers
  patches: List<Patch>,
  bases: List<Place>,  // for each person
  hours: F64,
}

// The number of lanes that aren't spare.
pub inline fn Block.count(self) -> Int {
  var count = 1
  for lane in 0..lane_count { count += Int(@accounts[lane] != @accounts[lane_count - 1]) }
  count
}

const patch_size = lane_count * lane_count

// The Earth is mapped onto a cube, and each face is cut into this many squares each way.
const grid_bits = 14

// Returns how far along a Hilbert curve a square is.
fn hilbert_position(column: Int, row: Int) -> Int {
  var x = column, y = row, position = 0
  for bit in reverse 0..grid_bits {
    (right, up) = ((x >> bit) & 1, (y >> bit) & 1)
    position = position * 4 + ((3 * right) ^ up)

    // The lower quadrants are mirrored in one diagonal or the other.
    change = (x ^ y ^ -right) & (up - 1)
    (x, y) = (x ^ change, y ^ change)
  }

  position
}

fn grid_line(slope: F64) -> Int {
  ((slope + 1.0) * F64(1 << (grid_bits - 1))).to_int_clamped(0, (1 << grid_bits) - 1)
}

// Sorting by the result keeps neighbors together.
pub fn curve_position(place: Place) -> u32 {
  Place { x, y, z } = place
  (face, depth, across, up) = if z.abs() >= max(x.abs(), y.abs()) {
    (0, z, x, y)
  } else if x.abs() >= y.abs() {
    (2, x, y, z)
  } else {
    (4, y, z, x)
  }

  position = hilbert_position(grid_line(across / depth), grid_line(up / depth))
  u32(((face + Int(depth < 0.0)) << (2 * grid_bits)) | position)
}

// Returns a circle, as its center and radius, that has all the points in it.
inline fn enclose(points: Points, radii_km: Lanes) -> (Point, F32) {
  middle = Place {
    x: F64(kernels.least(points.x) + kernels.most(points.x)),
    y: F64(kernels.least(points.y) + kernels.most(points.y)),
    z: F64(kernels.least(points.z) + kernels.most(points.z)),
  }

  center = middle.on_surface().map(place => kernels.to_point(place)) else points.at(0)
  var reaches = kernels.distances(center, points)
  for lane in 0..lane_count { reaches[lane] += radii_km[lane] }
  (center, kernels.most(reaches))
}

// What the patches of one section are made from.
data Section { is_taker: List<Bool>, members: List<u32> }

inline fn Section.block(self, bases: [Place], accounts: [Account], members: [u32]) -> Block {
  var block = Block {
    places: Points {},
    hours: kernels.zeros,
    accounts: [0; lane_count],
    holders: [0; lane_count],
    holder_km: kernels.infinities,
  }

  var holder_bases = Points {}
  for lane in 0..lane_count {
    block.accounts[lane] = members[min(lane, members.size - 1)]
    account = accounts[block.accounts[lane]]
    block.places.set(lane, kernels.to_point(account.place))
    holder_bases.set(lane, kernels.to_point(account.place))
    if lane < members.size { block.hours[lane] = F32(fairness.to_hours(account.work)) }
    if account.incumbent is :person(holder) and @is_taker[holder] {
      (block.holders[lane], block.holder_km[lane]) = (u32(holder), 0.0)
      holder_bases.set(lane, kernels.to_point(bases[holder]))
    }
  }

  km = kernels.paired_distances(holder_bases, block.places)
  for lane in 0..lane_count { block.holder_km[lane] += km[lane] }
  block
}

simd fn Section.patch(self, number: Size, bases: [Place], accounts: [Account], at: Size) -> Patch {
  members = @members.chunk_up_to(at, patch_size)
  for member in members { accounts.prefetch(member) }

  var blocks = List<Block>(), centers = Points {}, radii_km = kernels.zeros
  blocks.reserve_exact(members.size.ceil_div(lane_count))
  for group in members.chunks(lane_count) { blocks.push(@block(bases, accounts, group)) }
  for lane in 0..lane_count {
    (center, radius_km) = enclose(blocks[min(lane, blocks.size - 1)].places, kernels.zeros)
    centers.set(lane, center)
    radii_km[lane] = radius_km
  }

  (center, radius_km) = enclose(centers, radii_km)
  Patch { section: number, blocks, centers, radii_km, center, radius_km }
}

fn in_curve_order(accounts: [Account], members: [u32]) -> List<u32> {
  var keys =
    parallel.map(members, index => (u64(curve_position(accounts[index].place)) << 32) | u64(index))
  numbers.sort_u64s(edit keys)
  keys.map(key => u32(key & 0xffff_ffff))
}

pub fn Layout.new(team: [Person], accounts: [Account], pools: [Pool]) -> Layout {
  var by_takers = Map<List<Size>, List<u32>>()
  for pool in pools {
    by_takers.get_or_insert(pool.takers, []).extend(pool.accounts)
  }

  bases = team.map(person => person.base)
  groups = by_takers.entry_list()
  by_section = parallel.filled_by(groups.size, number => {
    var is_taker = List.filled(team.size, false)
    for person in groups[number].key { is_taker[person] = true }
    section = Section { is_taker, members: in_curve_order(accounts, groups[number].value) }
    count = section.members.size.ceil_div(patch_size)
    parallel.filled_by(count, at => section.patch(number, bases, accounts, at))
  })

  var patches = List<Patch>()
  for more in take by_section { patches.append(more) }
  Layout { sections: by_takers.keys(), patches, bases, hours: pools.sum(pool => pool.hours) }
}
