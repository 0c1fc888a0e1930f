// The accounts and the team in full detail, and in rougher forms that are good enough for a blurry
// table and much quicker to sweep.
import parallel
import ./layout { Layout }
import ./sites { Sites }
import ./table { Table, Terms }

// What will do for a table that's at least this blurry.
data Sketch<T> { blur_km: F64, rough: T }

pub type Atlas {
  pub readonly layout: Layout,
  pub readonly sites: Sites,
  layouts: List<Sketch<Layout>>,
  teams: List<Sketch<Sites>>,
}
  claim @sites.fit(@layout)

// Bases that are within this many blurs may count as one office.
const office_blurs = 1.5

// Prices seldom have to move by more than the span, which is few enough steps of this blur.
const blurs_per_span = 64.0

pub fn Atlas.widest_blur_km(self) -> F64 { @layout.span_km / blurs_per_span }

// It starts with no sketches.
pub fn Atlas.new(take layout: Layout) -> Atlas {
  Atlas { sites: Sites(layout), layout, layouts: [], teams: [] }
}

// Merged rows stay small beside a person's load, or the prices found for them would be far off.
fn sketch_layouts(layout: Layout, blur_km: F64) -> List<Sketch<Layout>> {
  load = layout.hours / F64(layout.bases.size)
  fine = layout.merged(11.0 * blur_km, load / 36.0)
  coarse = fine.merged(48.0 * blur_km, load / 12.0)
  [
    Sketch { blur_km: 2.0 * blur_km, rough: fine },
    Sketch { blur_km: 16.0 * blur_km, rough: coarse },
  ]
}

fn sketch_teams(layout: Layout, blur_km: F64, widest_km: F64) -> List<Sketch<Sites>> {
  var sketches = List<Sketch<Sites>>(), km = 4.0 * blur_km
  while km < 2.0 * widest_km {
    sketches.push(Sketch { blur_km: km, rough: Sites(layout, office_blurs * km) })
    km *= 2.0
  }

  sketches
}

// Makes the sketches that lead down to a table with this blur.
pub fn Atlas.sketch(edit self, blur_km: F64) {
  require blur_km > 0.0

  widest_km = @widest_blur_km()
  (layouts, teams) = parallel.both_complete(
    () => sketch_layouts(@layout, blur_km),
    () => sketch_teams(@layout, blur_km, widest_km),
  )
  (@layouts, @teams) = (layouts, teams)
}

pub fn Atlas.is_sketched(self) -> Bool { not @layouts.is_empty() }

pub fn Atlas.table(self, prices: [F64], terms: Terms) -> Table {
  Table(@layout, @sites, prices, terms)
}

fn roughest<T>(sketches: [Sketch<T>], exact: T, blur_km: F64) -> read T {
  at = sketches.find_last_where(sketch => sketch.blur_km <= blur_km) else return exact
  sketches[at].rough
}

// Returns the quickest table that will do for this blur, but which has every account by itself.
pub fn Atlas.unmerged_table(self, prices: [F64], terms: Terms) -> Table {
  Table(@layout, roughest(@teams, @sites, terms.blur_km), prices, terms)
}

// Returns the quickest table that will do for this blur.
pub fn Atlas.rough_table(self, prices: [F64], terms: Terms) -> Table {
  merged = roughest(@layouts, @layout, terms.blur_km)
  Table(merged, roughest(@teams, @sites, terms.blur_km), prices, terms)
}
