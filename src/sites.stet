// People who share an address have columns that differ only by a factor, apart from the accounts
// that they hold. So the table has one column for such an office, however many people it has.
// Columns are numbered with the people first, and then the offices.
import ./earth { Place }
import ./kernels { Lanes, Point, Points, lane_count }
import ./layout { Layout }

// An office, or the base of someone who's alone.
pub data Site { point: Point, column: u32 }

// The sites of one section's takers.
pub data SiteList {
  sites: List<Site>,
  points: List<Points>,  // the same places, 16 at a time
}

pub data Sites {
  lists: List<SiteList>,      // for each section
  offices: List<List<Size>>,  // the people in each
  team_size: Size,
  origin: Place,  // of the points, as in the layout

  // For each column, its position in an order that keeps neighbors together. The people come first,
  // and the offices start at the next whole vector.
  seats: List<u32>,
}

pub spec fn Sites.is_at(self, person: Size, column: Int) -> Bool {
  if @offices.get(column - @team_size) is some(office) {
    office.has(person)
  } else {
    person == column
  }
}

pub spec fn SiteList.has(self, column: u32) -> Bool {
  any site in @sites { site.column == column }
}

// Whether everyone in the column is one of these people.
pub spec fn Sites.is_among(self, column: Int, people: [Size]) -> Bool {
  is_column_among(column, @team_size, @offices, people)
}

spec fn is_column_among(
  column: Int,
  team_size: Int,
  offices: [List<Size>],
  people: [Size],
) -> Bool {
  if column < team_size {
    return any person in people { person == column }
  }

  offices.get(column - team_size) is some(office) and every person in office { people.has(person) }
}

// Whether each section's list has nobody but its takers.
pub spec fn Sites.fit(self, layout: Layout) -> Bool {
  @team_size == layout.bases.size
    and @lists.size == layout.sections.size
    and every section, list in @lists {
      list.is_among(@team_size, @offices, layout.sections[section])
    }
}

pub fn Sites.column_count(self) -> Int { @team_size + @offices.size }

pub fn Sites.someone_at(self, column: Size) -> Size {
  if column < @team_size { column } else { @offices[column - @team_size][0] }
}

pub fn Sites.seat_count(self) -> Int {
  @team_size.round_up(lane_count) + @offices.size.round_up(lane_count)
}

// Arranges the columns' prices like each section's points. Spare lanes get an infinite price.
pub fn Sites.by_section(self, prices: [F32]) -> List<List<Lanes>> {
  @lists.map(list => {
    var grouped = List.filled(list.points.size, kernels.infinities)
    for at, site in list.sites {
      grouped[at / lane_count][at % lane_count] = prices[site.column]
    }

    grouped
  })
}

// Returns each place's position along the curve, counting from `first`.
fn seat(places: [Place], first: Size) -> List<u32> {
  var order = List.filled_by(places.size, at => (layout.curve_position(places[at]), at))
  order.sort_by_int(pair => pair.0)
  var seats = List.filled(places.size, u32(0))
  for position, (_, at) in order { seats[at] = u32(first + position) }
  seats
}

// Divides people into groups whose bases span no more than `width` along any axis.
fn split(bases: [Place], people: [Size], width: F64) -> List<List<Size>> {
  claim every group in result {
    every person in group { people.has(person) and person < bases.size }
  }

  var groups = List<List<Size>>(), waiting: List<List<Size>> = [copy people]
  while waiting.pop() is some(group) {
    invariant every later in waiting {
      every person in later { people.has(person) }
    }

    var lows = bases[group[0]].axes(), highs = copy lows
    for person in group {
      for axis, x in bases[person].axes() {
        (lows[axis], highs[axis]) = (min(lows[axis], x), max(highs[axis], x))
      }
    }

    axis = [0, 1, 2].max_by(one => highs[one] - lows[one]) else panic("there are three axes")
    middle = (lows[axis] + highs[axis]) / 2.0
    if highs[axis] - lows[axis] <= width or middle == highs[axis] {
      groups.push(group)
    } else {
      waiting.push(group.filter(person => bases[person].axes()[axis] <= middle))
      waiting.push(group.filter(person => bases[person].axes()[axis] > middle))
    }
  }

  groups
}

fn center_of(bases: [Place], people: [Size]) -> Place {
  first = bases[people[0]]
  if people.all(person => bases[person] == first) { return first }

  total = Place {
    x: people.sum(person => bases[person].x),
    y: people.sum(person => bases[person].y),
    z: people.sum(person => bases[person].z),
  }

  total.on_surface() else first
}

spec fn SiteList.is_among(self, team_size: Int, offices: [List<Size>], people: [Size]) -> Bool {
  every site in @sites { is_column_among(site.column, team_size, offices, people) }
}

spec fn are_numbered(offices: Map<List<Size>, Size>, team_size: Int) -> Bool {
  every at, office in offices.entry_list() { office.value == team_size + at }
}

// `offices` has the column of each office so far.
fn SiteList.new(
  bases: [Place],
  origin: Place,
  takers: [Size],
  width_km: F64,
  edit offices: Map<List<Size>, Size>,
) -> SiteList {
  proved require are_numbered(offices, bases.size)
  claim are_numbered(offices, bases.size) and (old offices).keys().is_prefix_of(offices.keys())
  claim result.is_among(bases.size, offices.keys(), takers)

  var sites = List<Site>()
  for people in split(bases, takers, width_km / earth.radius_km) {
    next = bases.size + offices.size
    column = if people.size == 1 { people[0] } else { offices.get_or_insert(people, next) }
    sites.push(Site {
      point: kernels.to_point(center_of(bases, people), origin),
      column: u32(column),
    })
  }

  points = sites.chunks(lane_count).map(group => kernels.to_points(group.map(site => site.point)))
  SiteList { sites, points }
}

// People whose bases are within about `width_km` count as sharing an office.
pub fn Sites.new(layout: Layout, width_km: F64 = 0.0) -> Sites {
  claim result.fit(layout)

  team_size = layout.bases.size
  var lists = List<SiteList>(), offices = Map<List<Size>, Size>()
  for section, takers in layout.sections {
    // A later section only adds offices, so the earlier lists' columns stay right.
    invariant are_numbered(offices, team_size) and lists.size == section

    lists.push(SiteList(layout.bases, layout.origin, takers, width_km, edit offices))
  }

  addresses = offices.map((people, _) => layout.bases[people[0]])
  seats = seat(layout.bases, 0) + seat(addresses, team_size.round_up(lane_count))
  Sites { lists, offices: offices.keys(), team_size, origin: layout.origin, seats }
}
