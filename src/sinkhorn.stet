// Sinkhorn scaling. Each sweep scales the rows so that every account is fully shared out, and then
// the columns so that every load is in its band. A column's scale is kept as a price in kilometers:
// a positive one turns work away from a busy person, and a negative one draws it to an idle one.
import ./fairness { Band }
import ./layout { Layout }
import ./table { Table }

pub data Problem {
  bands: List<Band>,      // for each person's unlocked hours
  move_km: F64,           // the charge for each hour that leaves its incumbent
  blur_km: F64,           // Costs that are about this close share an account.
  accuracy: F64 = 0.001,  // how far a load may end from its target, as a part of it
}

pub data Solution {
  table: Table,
  scales: List<F32>,  // for the table's columns
  prices: List<F64>,
  is_settled: Bool,  // false if it ran out of sweeps before reaching the accuracy
}

// The table is rebuilt once a price is this many blurs from the one that it was built with. Until
// then, a cell that was left out can't have grown past exp(2 * 3 - 18) of its row.
const max_drift = 3.0

// No price moves by more than this many blurs in a sweep.
const max_step = 1.5

// Loads this close to their targets are on them, whatever the accuracy.
const negligible_hours = 0.001

// The blurrier stages only find starting prices, so they needn't be as accurate.
const rough_accuracy = 0.01

const first_doublings = 3
const max_doublings = 20
const builds_before_doubling = 6
const max_sweeps_per_stage = 20_000

type Stop = settled | out_of_builds | out_of_sweeps

// A price is only justified while it holds its load at the edge of the band.
fn is_on_target(load: F64, price: F64, band: Band, accuracy: F64) -> Bool {
  target = if price > 0.0 {
    band.most
  } else if price < 0.0 {
    band.least
  } else {
    load.clamp(band.least, band.most)
  }

  (load - target).abs() <= accuracy * target + negligible_hours
}

// The column step: returns the price nearest to 0 that would put this load in its band.
fn corrected_price(load: F64, price: F64, band: Band, blur_km: F64) -> F64 {
  visible = max(load, 1e-30)  // A column whose tiles were all left out adds up to 0.
  lowest = price + blur_km * (visible / band.most).ln()
  highest = price + blur_km * (visible / band.least).ln()
  limited(0.0.clamp(lowest, highest), price, blur_km)
}

fn limited(wanted: F64, price: F64, blur_km: F64) -> F64 {
  wanted.clamp(price - max_step * blur_km, price + max_step * blur_km)
}

// Plain scaling passes a change in price along one neighbor per sweep, which takes very long on a
// large map. Nesterov's momentum reaches the same prices in about the square root of the sweeps.
type Momentum { previous: List<F64>, run_length: Int = 0 }

fn Momentum.step(edit self, edit prices: [F64], loads: [F64], bands: [Band], blur_km: F64) {
  corrected =
    List.filled_by(prices.size, at => corrected_price(loads[at], prices[at], bands[at], blur_km))

  // Start again from rest when the correction opposes the motion.
  var agreement = 0.0
  for at, price in corrected {
    agreement += loads[at] * (price - prices[at]) * (price - @previous[at])
  }

  @run_length = if agreement < 0.0 { 0 } else { @run_length + 1 }
  carried = F64(@run_length) / F64(@run_length + 3)
  for at, price in corrected {
    prices[at] = limited(price + carried * (price - @previous[at]), prices[at], blur_km)
  }

  @previous = corrected
}

// Sweeps at one blur, starting from the present prices.
fn Solution.settle(edit self, layout: Layout, problem: Problem, max_builds: Int) -> Stop {
  blur_km = problem.blur_km
  var momentum = Momentum { previous: @prices }
  var built_at = copy @prices, builds = 1
  @table.build(layout, @prices, problem.move_km, blur_km)
  for _ in 0..max_sweeps_per_stage {
    var drifts = List.filled_by(@prices.size, at => (@prices[at] - built_at[at]) / blur_km)
    if drifts.any(drift => drift.abs() > max_drift) {
      if builds == max_builds { return :out_of_builds }
      @table.build(layout, @prices, problem.move_km, blur_km)
      built_at = @prices
      builds += 1
      drifts.fill(0.0)
    }

    @scales = drifts.map(drift => F32((-drift).exp()))
    loads = @table.sweep(layout, @scales)
    var is_done = true
    for at, band in problem.bands {
      if not is_on_target(loads[at], @prices[at], band, problem.accuracy) { is_done = false }
    }

    if is_done { return :settled }
    momentum.step(edit @prices, loads, problem.bands, blur_km)
  }

  :out_of_sweeps
}

fn Problem.blurred(self, doublings: Int) -> Problem {
  Problem { ..self, blur_km: @blur_km * 2.0.powi(doublings), accuracy: rough_accuracy }
}

// The bands have to be reachable, and each `most` above 0.
pub fn solve(layout: Layout, problem: Problem) -> Solution {
  require problem.bands.size == layout.team_size, problem.blur_km > 0.0

  var solution = Solution {
    table: Table(),
    scales: [],
    prices: List.filled(layout.team_size, 0.0),
    is_settled: false,
  }

  // Prices move in steps of about a blur, but a blurrier table has more tiles. So the blur only
  // grows while the prices have far to go, and then it's halved back down.
  var doublings = first_doublings
  while doublings < max_doublings {
    stop = solution.settle(layout, problem.blurred(doublings), builds_before_doubling)
    if stop is not :out_of_builds { break }
    doublings += 1
  }

  for left in reverse 1..doublings {
    _ = solution.settle(layout, problem.blurred(left), max_sweeps_per_stage)
  }

  solution.is_settled = solution.settle(layout, problem, max_sweeps_per_stage) is :settled
  solution
}
