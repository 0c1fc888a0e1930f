// Arranges the accounts for vector code, once for all plans. Each block holds up to 16 neighbors
// from one pool, one in each lane. Neighbors are close to the same few salespeople, so the table
// can leave out everyone else for the whole block.
import ./earth { Place }
import ./fairness { Pool }
import ./kernels { Lanes, Point, Points, lane_count }
import ./sales { Account, Person }

pub data Block {
  places: Points,
  hours: Lanes,                // 0 in spare lanes
  holders: [i32; lane_count],  // each account's incumbent, as a position in `takers`, or -1
  center: Point,
  radius_km: F32,  // No account is farther than this from the center.
  accounts: List<Size>,
}

// A pool, as vectors.
pub data Section {
  takers: List<Size>,
  bases: List<Points>,  // the takers' bases, 16 at a time
  blocks: List<Block>,
}

pub data Layout { sections: List<Section>, team_size: Size, account_count: Size, hours: F64 }

// Interleaves the bits of the coordinates, so that sorting by the result keeps neighbors together.
fn morton_code(place: Place) -> Int {
  cells = [place.x, place.y, place.z].map(x => ((x + 1.0) * 524_288.0).to_int_clamped(0, 0xfffff))
  var code = 0
  for bit in reverse 0..20 {
    for cell in cells { code = code * 2 + ((cell >> bit) & 1) }
  }

  code
}

fn make_block(accounts: [Account], members: [Size], taker_positions: Map<Size, i32>) -> Block {
  places = members.map(index => accounts[index].place)
  center = places[places.size / 2]
  var hours = [F32(0); lane_count], holders = [i32(-1); lane_count], radius_km = 0.0
  for lane in 0..lane_count {
    // Spare lanes repeat the last account, so that they bring no more people into the table.
    account = accounts[members[min(lane, members.size - 1)]]
    if lane < members.size { hours[lane] = F32(fairness.to_hours(account.work)) }
    if account.incumbent is :person(holder) { holders[lane] = taker_positions.get(holder) else -1 }
    radius_km = max(radius_km, center.km_to(account.place))
  }

  Block {
    places: kernels.to_points(places),
    hours,
    holders,
    center: kernels.to_point(center),
    radius_km: F32(radius_km),
    accounts: copy members,
  }
}

fn make_section(team: [Person], accounts: [Account], pool: Pool) -> Section {
  var taker_positions = Map<Size, i32>()
  for position, person in pool.takers { taker_positions[person] = i32(position) }

  var coded = pool.accounts.map(index => (morton_code(accounts[index].place), index))
  coded.sort_by_int(pair => pair.0)
  ordered = coded.map(pair => pair.1)
  bases = pool.takers.map(person => team[person].base)
  Section {
    takers: pool.takers,
    bases: bases.chunks(lane_count).map(group => kernels.to_points(group)),
    blocks: ordered.chunks(lane_count).map(group => make_block(accounts, group, taker_positions)),
  }
}

pub fn Layout.new(team: [Person], accounts: [Account], pools: [Pool]) -> Layout {
  Layout {
    sections: pools.map(pool => make_section(team, accounts, pool)),
    team_size: team.size,
    account_count: accounts.size,
    hours: pools.sum(pool => pool.hours),
  }
}
