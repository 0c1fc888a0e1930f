// Sinkhorn scaling. Each sweep scales the rows so that every account is fully shared out, and then
// the columns so that every load is in its band. A column's scale is kept as a price in kilometers:
// a positive one turns work away from a busy person, and a negative one draws it to an idle one.
import ./atlas { Atlas }
import ./band { Band }
import ./descent
import ./layout { Layout }
import ./sweep { Kept }
import ./table { Terms }

pub data Problem {
  bands: List<Band>,      // for each person's unlocked hours
  move_km: F64,           // the charge for each hour that leaves its incumbent
  blur_km: F64,           // Costs that are about this close share an account.
  accuracy: F64 = 0.001,  // how far a load may end from its target, as a part of it
}

pub data Solution {
  terms: Terms,
  built_at: List<F64>,  // the prices in the table
  scales: List<F32>,    // for the table's columns
  prices: List<F64>,
  loads: List<F64> = [],  // in the scaled table
  is_settled: Bool,       // false if it ran out of sweeps before reaching the accuracy
}

// The table is rebuilt once a price has drifted by this many blurs since it was built. Until
// then, a cell that was left out can't have grown past exp(2 * 3 - 18) of its row.
const max_drift = 3.0

// No price moves by more than this many blurs in a sweep.
const max_step = 1.5

// Loads this close to their targets are on them, however small the targets. The table leaves out
// tiny shares, so it can't resolve a load that's a tiny part of all the work.
pub fn Problem.negligible_hours(self, layout: Layout) -> F64 {
  @accuracy * (1.0 + 1e-4 * layout.hours)
}

// A stage sweeps at one blur, which is the problem's own doubled some number of times.
const first_doublings = 3
const max_doublings = 20
const builds_before_doubling = 6
const max_builds_per_stage = 200
const max_sweeps_per_stage = 20_000

type Stop = settled | out_of_builds | out_of_sweeps

// A price is only justified while it holds its load at the edge of the band.
fn is_on_target(load: F64, price: F64, band: Band, accuracy: F64, negligible: F64) -> Bool {
  target = if price > 0.0 {
    band.most
  } else if price < 0.0 {
    band.least
  } else {
    load.clamp(band.least, band.most)
  }

  (load - target).abs() <= max(accuracy * target, negligible)
}

pub fn Problem.is_solved_by(self, layout: Layout, loads: [F64], prices: [F64]) -> Bool {
  negligible = @negligible_hours(layout)
  for at, band in @bands {
    if not is_on_target(loads[at], prices[at], band, @accuracy, negligible) { return false }
  }

  true
}

// A column whose tiles were all left out adds up to 0, which has no logarithm. And someone whose
// room is negligible counts as having the load that their price holds them to, so that it doesn't
// chase one that can't matter.
fn effective_load(load: F64, price: F64, band: Band, negligible: F64) -> F64 {
  if band.most > negligible { return max(load, 1e-30) }
  max(load, if price < 0.0 and band.least > 0.0 { band.least } else { band.most })
}

// The column step: returns the price nearest to 0 that would put this load in its band.
fn corrected_price(load: F64, price: F64, band: Band, blur_km: F64) -> F64 {
  lowest = price + blur_km * (load / band.most).ln()
  highest = price + blur_km * (load / band.least).ln()
  limited(0.0.clamp(lowest, highest), price, blur_km)
}

fn limited(wanted: F64, price: F64, blur_km: F64) -> F64 {
  wanted.clamp(price - max_step * blur_km, price + max_step * blur_km)
}

// Plain scaling passes a change in price along one neighbor per sweep, which takes very long on a
// large map. Nesterov's momentum reaches the same prices in about the square root of the sweeps.
type Momentum { previous: List<F64>, run_length: Int = 0 }

fn Momentum.step(edit self, edit prices: [F64], loads: [F64], bands: [Band], blur_km: F64) {
  corrected =
    List.filled_by(prices.size, at => corrected_price(loads[at], prices[at], bands[at], blur_km))

  // Start again from rest when the correction opposes the motion.
  var agreement = 0.0
  for at, price in corrected {
    agreement += loads[at] * (price - prices[at]) * (price - @previous[at])
  }

  @run_length = if agreement < 0.0 { 0 } else { @run_length + 1 }
  carried = F64(@run_length) / F64(@run_length + 3)
  for at, price in corrected {
    prices[at] = limited(price + carried * (price - @previous[at]), prices[at], blur_km)
  }

  @previous = corrected
}

// Returns how far each price has moved since the table was built, in blurs. Moving all prices alike
// changes no share, so that part is left out, and never causes a rebuild.
fn find_drifts(prices: [F64], built_at: [F64], blur_km: F64) -> List<F64> {
  moves = List.filled_by(prices.size, at => (prices[at] - built_at[at]) / blur_km)
  (some(least), some(most)) = (moves.min(), moves.max()) else return []
  moves.map(move => move - (least + most) / 2.0)
}

// Sweeps at one blur, starting from the present prices.
fn Solution.settle(edit self, atlas: Atlas, problem: Problem, max_builds: Int) -> Stop {
  blur_km = problem.blur_km
  negligible = problem.negligible_hours(atlas.layout)
  var momentum = Momentum { previous: @prices }
  (@terms, @built_at) = (Terms { move_km: problem.move_km, blur_km }, @prices)
  var kept = Kept(atlas.table(@prices, @terms)), builds = 1
  for _ in 0..max_sweeps_per_stage {
    var drifts = find_drifts(@prices, @built_at, blur_km)
    if drifts.any(drift => drift.abs() > max_drift) {
      if builds == max_builds { return :out_of_builds }
      @built_at = @prices
      kept = kept.refilled(atlas.table(@prices, @terms))
      builds += 1
      drifts.fill(0.0)
    }

    @scales = drifts.map(drift => F32((-drift).exp()))
    var loads = kept.sweep(@scales)
    @loads = loads
    if problem.is_solved_by(atlas.layout, loads, @prices) { return :settled }

    for at, edit load in loads {
      load = effective_load(load, @prices[at], problem.bands[at], negligible)
    }

    momentum.step(edit @prices, loads, problem.bands, blur_km)
  }

  :out_of_sweeps
}

fn Problem.blurred(self, doublings: Int, looseness: F64) -> Problem {
  Problem { ..self, blur_km: @blur_km * 2.0.powi(doublings), accuracy: @accuracy * looseness }
}

// Finds starting prices for the problem from blurrier ones. Prices move in steps of about a blur,
// but a blurrier table has more tiles. So the blur only grows while the prices have far to go, and
// then it's halved back down.
fn Solution.anneal(edit self, atlas: Atlas, problem: Problem, looseness: F64) {
  var doublings = first_doublings
  while doublings < max_doublings {
    stop = @settle(atlas, problem.blurred(doublings, looseness), builds_before_doubling)
    if stop is not :out_of_builds { break }
    doublings += 1
  }

  for left in reverse 1..doublings {
    _ = @settle(atlas, problem.blurred(left, looseness), max_builds_per_stage)
  }
}

// The bands have to be reachable, and each `most` above 0.
pub fn solve(atlas: Atlas, problem: Problem) -> Solution {
  require problem.bands.size == atlas.sites.team_size, problem.blur_km > 0.0

  // The quick way nearly always settles, or leaves little to do.
  if atlas.is_sketched() {
    var quick = descent.solve(atlas, problem)
    if not quick.is_settled {
      quick.is_settled = quick.settle(atlas, problem, max_builds_per_stage) is :settled
    }

    if quick.is_settled { return quick }
  }

  prices = List.filled(atlas.sites.team_size, 0.0)
  terms = Terms { move_km: problem.move_km, blur_km: problem.blur_km }
  var solution = Solution { terms, built_at: prices, scales: [], prices, is_settled: false }

  // Rough starting prices nearly always do. But an imbalance that they let through may take a price
  // thousands of kilometers to mend, which is too far for the last stage's tiny steps.
  for looseness in [10.0, 0.5, 0.05, 0.005] {
    solution.anneal(atlas, problem, looseness)
    solution.is_settled = solution.settle(atlas, problem, max_builds_per_stage) is :settled
    if solution.is_settled { break }
  }

  solution
}
