// Finds the few people for whom an account's cost plus their price is lowest.
import ./kernels { Lanes, lane_count }
import ./sales { Account }
import ./sites { Sites }

pub const size = 4

// The cost includes the person's price.
pub data Entry { person: u32, cost: F32 }

pub type Finder {
  pub readonly sites: read Sites,
  cheapest: List<List<Entry>>,     // for each office, its people with the lowest prices
  site_prices: List<List<Lanes>>,  // for each section, the lowest price at each site
  costs: List<Lanes> = [],
  pub readonly found: List<Entry> = [],  // from the cheapest
}
  claim @cheapest.size == @sites.offices.size
  claim every office, entries in @cheapest {
    every entry in entries { @sites.offices[office].has(entry.person) }
  }

fn keep_if_cheap(edit found: List<Entry>, entry: Entry) {
  claim every kept in found {
    kept.person == entry.person or any other in old found { other.person == kept.person }
  }

  rank = found.partition_point(other => (other.cost, other.person) < (entry.cost, entry.person))
  if rank < size {
    found.truncate(size - 1)
    found.insert(rank, entry)
  }
}

pub fn Finder.new(sites: Sites, prices: [F64]) -> Finder {
  claim identical(result.sites, sites)

  cheapest = sites.offices.map(people => {
    var found = List<Entry>()
    for person in people {
      keep_if_cheap(edit found, Entry { person: u32(person), cost: F32(prices[person]) })
    }

    found
  })

  column_prices = prices.map(price => F32(price)) + cheapest.map(found => found[0].cost)
  Finder { sites, cheapest, site_prices: sites.by_section(column_prices) }
}

// Fills `found` from one section's takers, leaving out those who cost `reach_km` more than the
// cheapest. `holder` is the account's incumbent, with the charge for moving taken off their cost.
pub simd fn Finder.search(
  edit self,
  account: Account,
  section: Size,
  holder: Entry?,
  reach_km: F32,
) {
  claim identical(@sites, old @sites) and section < @sites.lists.size
  claim every entry in @found {
    holder?.person == entry.person
      or any site in @sites.lists[section].sites { @sites.is_at(entry.person, site.column) }
  }

  @found.clear()
  list = @sites.lists[section]
  prices = @site_prices[section][..]
  @costs.grow_to(prices.size, kernels.zeros)
  point = kernels.to_point(account.place, @sites.origin)
  var lowest = kernels.infinities
  for group, points in list.points {
    var costs = kernels.distances(point, points)
    group_prices = prices[group]
    for lane in 0..lane_count { costs[lane] += group_prices[lane] }
    lowest = kernels.lane_minimums(costs, lowest)
    @costs[group] = costs
  }

  // The lanes' lowest costs are those of different sites, so enough people are within this limit.
  var limit = kernels.least(lowest)
  for _ in 1..size {
    for lane in 0..lane_count {
      lowest[lane] = if lowest[lane] <= limit { F32.infinity() } else { lowest[lane] }
    }

    limit = kernels.least(lowest)
  }

  if holder is some(entry) { @found.push(entry) }
  limits = [limit.nextafter(F32.infinity()); lane_count]
  for group in 0..prices.size {
    var mask = kernels.lanes_below(@costs[group], limits)
    while mask != 0 {
      lane = mask.trailing_zeros()
      mask &= mask - 1
      @add_site(list.sites[group * lane_count + lane].column, @costs[group][lane], holder?.person)
    }
  }

  dearest = @found[0].cost + reach_km
  @found.retain(entry => entry.cost < dearest)
}

fn Finder.add_site(edit self, column: u32, cost: F32, holder: u32?) {
  claim identical(@sites, old @sites)
  claim every entry in @found {
    @sites.is_at(entry.person, column) or any other in old @found { other.person == entry.person }
  }

  if column < @sites.team_size {
    if holder != column { keep_if_cheap(edit @found, Entry { person: column, cost }) }
    return
  }

  people = @cheapest[column - @sites.team_size][..]
  for entry in people {
    if holder == entry.person { continue }
    keep_if_cheap(edit @found, Entry { ..entry, cost: cost + (entry.cost - people[0].cost) })
  }
}
