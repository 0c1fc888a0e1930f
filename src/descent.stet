// Sinkhorn scaling for large inputs. The blur is halved in stages, and after each sweep of the
// table the columns are scaled by what balances its digest. That takes about 20 sweeps in all, of
// which half are on sketches, where scaling by each sweep's own loads takes many hundreds.
import ./atlas { Atlas }
import ./digest { Digest }
import ./forecast { Tolerance }
import ./sinkhorn { Problem, Solution }
import ./table { Table, Terms }

// A digest only holds near the prices that it was made at. So each price has a reach, in blurs,
// which shrinks when the price turns back and grows while it keeps going.
const first_reach = 8.0
const max_reach = 15.0

fn next_reach(reach: F64, step: F64, last_step: F64) -> F64 {
  has_turned = step * last_step < 0.0 and last_step.abs() > 0.3
  if has_turned and step.abs() > last_step.abs() / 2.0 { return step.abs() / 2.0 }
  min(min(2.2 * reach, 2.5 * step.abs() + 1.0), max_reach)
}

// The scaling at one blur.
type Stage { prices: List<F64>, reaches: List<F64>, steps: List<F64> }

fn Stage.new(take prices: List<F64>) -> Stage {
  Stage { reaches: prices.map(_ => first_reach), steps: prices.map(_ => 0.0), prices }
}

// Returns the longest step that a price took, in blurs.
fn Stage.step(edit self, table: Table, digest: Digest, problem: Problem, looseness: F64) -> F64 {
  tolerance = Tolerance {
    part: F32(looseness * problem.accuracy),
    hours: F32(problem.negligible_hours(table.layout) / 4.0),
  }

  next = forecast.next_prices(table, digest, @prices, @reaches, problem.bands, tolerance)
  var longest = 0.0
  for person, price in next {
    step = (price - @prices[person]) / table.terms.blur_km
    @reaches[person] = next_reach(@reaches[person], step, @steps[person])
    @steps[person] = step
    longest = max(longest, step.abs())
  }

  @prices = next
  longest
}

fn sweep(table: Table, problem: Problem, number: Int) -> Digest {
  Digest(table, problem.negligible_hours(table.layout) / 128.0, u16(number))
}

const max_sweeps_per_stage = 40

// A rough stage ends once no price takes a step of this many blurs.
const rough_step = 3.0
const rough_cutoff: F32 = 1.5

// Where moves are dear, a few hours more or less can change someone's price by the whole move cost.
// Merged rows get those hours wrong, and the last stage's steps are too short to make up for it.
fn needs_every_account(problem: Problem, blur_km: F64) -> Bool {
  problem.move_km > 64.0 * problem.blur_km and blur_km <= 8.0 * problem.blur_km
}

fn rough_prices(atlas: Atlas, problem: Problem, blur_km: F64, take start: List<F64>) -> List<F64> {
  var stage = Stage(start)
  terms = Terms { move_km: problem.move_km, blur_km, cutoff: rough_cutoff }
  for number in 0..max_sweeps_per_stage {
    table = if needs_every_account(problem, blur_km) {
      atlas.unmerged_table(stage.prices, terms)
    } else {
      atlas.rough_table(stage.prices, terms)
    }

    if stage.step(table, sweep(table, problem, number), problem, 2.0) < rough_step { break }
  }

  take stage.prices
}

// Prices change almost in proportion to the blur, so the last two stages suggest the next one's.
fn extrapolated(price: F64, earlier: F64) -> F64 {
  next = price + 0.45 * (price - earlier)
  if next * price > 0.0 { next } else { 0.0 }
}

fn starting_prices(atlas: Atlas, problem: Problem) -> List<F64> {
  widest_km = max(atlas.widest_blur_km(), problem.move_km / first_reach)
  var blur_km = 2.0 * problem.blur_km
  while blur_km < widest_km { blur_km *= 2.0 }

  var found = rough_prices(atlas, problem, blur_km, problem.bands.map(_ => 0.0)), start = copy found
  while blur_km > 2.0 * problem.blur_km {
    blur_km /= 2.0
    earlier = replace(edit found, rough_prices(atlas, problem, blur_km, start))
    start = List.filled_by(found.size, at => extrapolated(found[at], earlier[at]))
  }

  start
}

// Only a sweep of the whole table, in full detail, can call the prices settled.
pub fn solve(atlas: Atlas, problem: Problem) -> Solution {
  cutoff = F32(-problem.accuracy.ln())
  terms = Terms { move_km: problem.move_km, blur_km: problem.blur_km, cutoff }
  var stage = Stage(starting_prices(atlas, problem)), is_settled = false, loads = List<F64>()
  for number in 0..max_sweeps_per_stage {
    table = atlas.table(stage.prices, terms)
    digest = sweep(table, problem, number)
    is_settled = problem.is_solved_by(atlas.layout, digest.loads, stage.prices)
    loads = digest.loads
    if is_settled { break }
    _ = stage.step(table, digest, problem, 0.6)
  }

  prices = take stage.prices
  Solution { terms, built_at: prices, scales: prices.map(_ => F32(1)), prices, loads, is_settled }
}
