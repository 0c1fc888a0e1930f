// Sinkhorn scaling of a digest, 16 columns at a time. It forecasts the prices that would balance
// the whole table.
import ./band { Band }
import ./digest { Digest }
import ./kernels { Lanes, between, lane_count }
import ./table { Table }

// A load is on its target if it's within this part of it, plus these hours.
pub data Tolerance { part: F32, hours: F32 }

// The state of 16 people's columns. A move is a change of price, in blurs.
data Columns {
  least: Lanes = kernels.zeros,
  most: Lanes = [1.0; lane_count],
  free: Lanes = kernels.zeros,       // the move that would make the price 0
  reach: Lanes = kernels.zeros,      // the longest move that's allowed
  move: Lanes = kernels.zeros,       // the one that the next sweep tries
  corrected: Lanes = kernels.zeros,  // the one that the last sweep asked for
  previous: Lanes = kernels.zeros,   // and the sweep before
}

// The lists of numbers have an item for each seat.
type Scaling {
  digest: read Digest,
  hours: List<F32>,  // for each row
  own: List<F32>,    // the cells on the diagonal
  people: List<Columns>,
  column_scales: List<F32>,
  row_scales: List<F32>,
  sums: List<F32>,  // each column's total, before it's scaled
}

// The draws may leave a row with less than this part of its hours on the diagonal, or even none.
// It's then lent the difference, and its people's bands grow by as much.
const least_own_part: F32 = 0.25
const least_own_hours: F32 = 1e-6

fn Scaling.new(digest: Digest, take people: List<Columns>) -> Scaling {
  var hours = copy digest.hours, own = hours.map(_ => F32(0)), lent = copy own
  digest.shared.add_product(hours.map(_ => F32(1)), edit own)
  for seat, total in digest.hours {
    left = total - own[seat]
    own[seat] = max(left, least_own_part * total + least_own_hours)
    lent[seat] = own[seat] - left
    hours[seat] += lent[seat]
  }

  count = people.size * lane_count
  digest.to_people.add_product(lent[count..], edit lent[..count])
  for group, edit columns in people {
    for lane, more in kernels.load(lent, group) {
      columns.most[lane] += more
      if columns.least[lane] > 0.0 { columns.least[lane] += more }
    }
  }

  Scaling { digest, hours, own, people, column_scales: lent, row_scales: lent, sums: lent }
}

// The row step: scales the columns by their moves, and then each row to its hours.
inline fn Scaling.sweep(edit self) {
  count = @people.size * lane_count
  for group, columns in @people {
    var scales = kernels.zeros
    for lane in 0..lane_count { scales[lane] = kernels.exp(-columns.move[lane]) }
    kernels.store(edit @column_scales, group, scales)
  }

  @column_scales[count..].fill(1e-20)  // This keeps a spare seat's row from being empty.
  @digest.to_offices.add_product(@column_scales[..count], edit @column_scales[count..])

  multiply(@own, @column_scales, edit @row_scales)
  @digest.shared.add_product(@column_scales, edit @row_scales)
  divide_into(@hours, edit @row_scales)

  multiply(@own, @row_scales, edit @sums)
  @digest.shared.add_product(@row_scales, edit @sums)
  @digest.to_people.add_product(@sums[count..], edit @sums[..count])
}

inline fn multiply(a: [F32], b: [F32], edit products: [F32]) {
  require a.size == products.size, b.size == products.size

  for at in 0..products.size { products[at] = a[at] * b[at] }
}

inline fn divide_into(dividends: [F32], edit divisors: [F32]) {
  require dividends.size == divisors.size

  for at in 0..divisors.size { divisors[at] = dividends[at] / divisors[at] }
}

// No price moves by this many blurs in a sweep.
const max_step: F32 = 2.0

// A column's give is the hours that it's taken to lose for each blur of price. Plain scaling takes
// that to be its whole load, which is far too much where nobody competes for most of its work.
// Momentum is unstable if these are much smaller.
const give_per_contested_hour: F32 = 1.7
const least_give: F32 = 0.01
const most_give: F32 = 0.85

type Progress = on_target | advancing | overshooting

// The column step: finds the prices nearest to 0 that would put the loads in their bands.
inline fn Scaling.correct(edit self, tolerance: Tolerance) -> Progress {
  var agreement = kernels.zeros, worst = kernels.zeros
  for group, edit columns in @people {
    scales = kernels.load(@column_scales, group)
    loads = kernels.products(scales, kernels.load(@sums, group))
    own = kernels.products(kernels.load(@own, group), kernels.load(@row_scales, group))
    hours = kernels.load(@hours, group)
    (move, before) = (columns.move, columns.corrected)
    var next = kernels.zeros
    for lane in 0..lane_count {
      (load, kept) = (loads[lane], own[lane] * scales[lane])
      contested = load - kept * (kept / hours[lane])
      give = between(give_per_contested_hour * contested, least_give * load, most_give * load)
      (over, above) = (load - columns.most[lane], load - columns.least[lane])
      lowest = move[lane] + over / (give + over.abs() / max_step)
      highest = move[lane] + above / (give + above.abs() / max_step)
      wanted = between(columns.free[lane], lowest, highest)
      next[lane] = between(wanted, -columns.reach[lane], columns.reach[lane])

      change = (next[lane] - move[lane]) * give
      agreement[lane] += change * (next[lane] - before[lane])
      miss = change.abs() - (tolerance.part * load + tolerance.hours)
      worst[lane] = if miss > worst[lane] { miss } else { worst[lane] }
    }

    (columns.previous, columns.corrected) = (before, next)
  }

  if kernels.most(worst) <= 0.0 { return :on_target }
  if kernels.total(agreement) < 0.0 { :overshooting } else { :advancing }
}

// Takes the corrected moves, and carries on with this part of the last change in them.
inline fn Scaling.advance(edit self, carried: F32) {
  for edit columns in @people {
    var move = copy columns.move
    for lane in 0..lane_count {
      wanted =
        columns.corrected[lane] + carried * (columns.corrected[lane] - columns.previous[lane])
      move[lane] = between(wanted, move[lane] - max_step, move[lane] + max_step)
    }

    columns.move = move
  }
}

const max_sweeps = 150

// It uses Nesterov's momentum, as `sinkhorn` does.
simd fn Scaling.run(edit self, tolerance: Tolerance) {
  var run_length = 0
  for _ in 0..max_sweeps {
    @sweep()
    match @correct(tolerance) {
      :on_target => return
      :advancing => run_length += 1
      :overshooting => run_length = 0
    }

    @advance(F32(run_length) / F32(run_length + 3))
  }
}

// Returns the prices that balance the digest of a table that has these `prices`. None of them moves
// by more blurs than its item of `reaches`.
pub fn next_prices(
  table: Table,
  digest: Digest,
  prices: [F64],
  reaches: [F64],
  bands: [Band],
  tolerance: Tolerance,
) -> List<F64> {
  (seats, blur_km) = (table.sites.seats[..prices.size], table.terms.blur_km)
  var people = List.filled(prices.size.ceil_div(lane_count), Columns {})
  for person, seat in seats {
    edit columns = people[seat / lane_count]
    lane = seat % lane_count
    (columns.least[lane], columns.most[lane]) = (F32(bands[person].least), F32(bands[person].most))
    (columns.free[lane], columns.reach[lane]) =
      (F32(-prices[person] / blur_km), F32(reaches[person]))
  }

  var scaling = Scaling(digest, people)
  scaling.run(tolerance)
  List.filled_by(prices.size, person => {
    columns = scaling.people[seats[person] / lane_count]
    lane = seats[person] % lane_count
    move = columns.corrected[lane]
    if move == columns.free[lane] { 0.0 } else { prices[person] + blur_km * F64(move) }
  })
}
