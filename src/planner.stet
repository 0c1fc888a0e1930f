// Makes a plan for a goal: scales the table, rounds it, repairs it, has the result checked, and
// takes it through the last steps.
import parallel
import ./atlas { Atlas }
import ./band { Band }
import ./evening { Edges }
import ./fairness { Shares }
import ./finishing
import ./idle { Assignment }
import ./key_accounts
import ./last_steps
import ./layout { Layout, Patch }
import ./market { Market, are_holders }
import ./moves { Limit }
import ./overtime
import ./plan { Plan }
import ./rationing { Brief }
import ./rounding { Queue }
import ./sales { Account, Person }
import ./sinkhorn { Problem, Solution }
import ./table { Table, Terms }

pub type Percent = F64 where 0.0 <= it <= 100.0, "must be from 0 to 100"

// No two places are farther apart than this.
pub type MoveCost = F64 where 0.0 <= it <= 20_000.0, "must be from 0 to 20,000"

pub data Goal {
  within: Percent,    // how far a load may be from its fair share
  move_km: MoveCost,  // An account stays with its owner unless moving it is worth this distance.
}

// A goal's plan with no limit, and the prices that its scaling found.
pub data Attempt { plan: Plan, prices: List<F64>, is_settled: Bool }

// What all the plans for one input have in common.
pub type Planner {
  pub readonly team: List<Person>,
  pub readonly accounts: List<Account>,
  pub readonly keys: List<Size>,  // the positions of the key accounts
  pub readonly limit: Limit,
  pub readonly shares: Shares,
  pub readonly typical_km: F64,  // the average distance to the nearest taker
  pub readonly hours: F64,       // of all the accounts
  atlas: Atlas,
  queue: Queue,
  holders: List<u32>,             // each account's incumbent if they may own it, or else nobody
  idle_owners: List<Assignment>,  // the same in every plan
}
  claim @atlas.layout.fits(@team, @accounts)
  claim @queue.fits(@team, @accounts) and @queue.is_within(@atlas.layout)
  claim are_holders(@team, @accounts, @holders) and @team.size <= sales.nobody
  claim key_accounts.are_keys_of(@keys, @accounts)
    and idle.are_assignments(@idle_owners, @team, @accounts)

// Costs that differ by much less than the typical trip are as good as equal.
const blurs_per_typical_trip = 32.0

// Single-precision costs can't resolve a smaller blur.
const least_blur_km = 0.05
const least_blur_per_move_km = 0.001

fn usual_blur_km(typical_km: F64) -> F64 { max(typical_km / blurs_per_typical_trip, least_blur_km) }

// With no more accounts than this, no shortcut is worth taking.
const few_accounts = 2000

// Rounding takes shortcuts with small accounts. They only cost little if each person has many, and
// each of those is a small part of a load.
fn least_large_hours(account_count: Size, shares: Shares) -> F64 {
  team_size = max(shares.fair_hours.size, 1)
  if account_count <= max(few_accounts, 50 * team_size) { return 0.0 }
  0.05 * shares.open_hours() / F64(team_size)
}

// Adds up the distance from each account in these patches to its cheapest column.
simd fn total_km(accounts: [Account], nearest: Table, patches: [Patch]) -> F64 {
  var total = 0.0
  nearest.each_block(patches, (block, cells) => {
    columns = cells.likeliest(block)
    for lane in 0..block.count() {
      base = nearest.layout.bases[nearest.sites.someone_at(columns[lane])]
      total += accounts[block.accounts[lane]].place.km_to(base)
    }
  })

  total
}

fn find_typical_km(accounts: [Account], shares: Shares, atlas: Atlas) -> F64 {
  no_prices = atlas.layout.bases.map(_ => 0.0)
  nearest = atlas.table(no_prices, Terms { move_km: 0.0, blur_km: least_blur_km })
  totals = parallel.map(
    atlas.layout.patches.chunks(32).list(),
    patches => total_km(accounts, nearest, patches),
  )
  count = shares.open_count()
  if count == 0 { 0.0 } else { totals.sum() / F64(count) }
}

// Returns the atlas, and the average distance to the nearest taker.
fn make_atlas(team: [Person], accounts: [Account], shares: Shares) -> (Atlas, F64) {
  proved require fairness.are_pools_of(shares.pools, team, accounts)
  claim result.0.layout.fits(team, accounts) and result.0.layout.covers(shares.pools)

  var atlas = Atlas(Layout(team, accounts, shares.pools))
  typical_km = find_typical_km(accounts, shares, atlas)

  // A digest has a row for each person, so it only helps if there are far more accounts.
  if accounts.size > max(few_accounts, 8 * team.size) { atlas.sketch(usual_blur_km(typical_km)) }
  (atlas, typical_km)
}

pub fn Planner.new(
  take team: List<Person>,
  take accounts: List<Account>,
  limit: Limit = none,
) -> Planner {
  require team.size <= sales.nobody

  // Every rule about a plan is stated of the planner's own lists.
  claim identical(result.team, old team) and identical(result.accounts, old accounts)
  claim result.limit == limit

  shares = Shares(team, accounts)
  ((atlas, typical_km), (queue, holders, hours, keys, idle_owners)) = parallel.both_complete(
    () => make_atlas(team, accounts, shares),
    () => (
      Queue(team, accounts, shares, F32(least_large_hours(accounts.size, shares))),
      accounts.map(account => sales.eligible_holder(team, account) else sales.nobody),
      fairness.to_hours(accounts.sum(account => Int(account.work))),
      key_accounts.find(accounts),
      idle.assign(team, accounts),
    ),
  )
  Planner {
    team,
    accounts,
    keys,
    limit,
    shares,
    typical_km,
    hours,
    atlas,
    queue,
    holders,
    idle_owners,
  }
}

// Rounding shifts each load by part of an account, so the scaling aims that far inside each band.
fn Planner.aims(self, bands: [Band]) -> List<Band> {
  margin = @shares.open_hours() / F64(max(@shares.open_count(), 1)) / 4.0
  @shares.unlocked_bands(List.filled_by(bands.size, at => {
    fair = @shares.fair_hours[at]
    Band {
      least: if bands[at].least > 0.0 { min(bands[at].least + margin, fair) } else { 0.0 },
      most: max(bands[at].most - margin, fair),
    }
  }))
}

fn Planner.problem(self, goal: Goal) -> Problem {
  bands = @shares.bands(@team, goal.within / 100.0)
  Problem {
    bands: @aims(bands),
    move_km: goal.move_km,
    blur_km: max(usual_blur_km(@typical_km), goal.move_km * least_blur_per_move_km),
  }
}

fn Planner.solved_table(self, problem: Problem, solution: Solution) -> Table {
  @atlas.table(solution.built_at, Terms { move_km: problem.move_km, blur_km: problem.blur_km })
}

fn Planner.market(self, problem: Problem, prices: [F64]) -> Market {
  Market {
    team: @team,
    accounts: @accounts,
    holders: @holders,
    atlas: @atlas,
    prices,
    move_km: problem.move_km,
    blur_km: problem.blur_km,
  }
}

fn Planner.edges(self, goal: Goal) -> List<Edges> {
  @shares.fair_hours.map(fair => Edges(fair, goal.within / 100.0))
}

// Makes the plan that the goal would have with no limit.
pub fn Planner.attempt(self, goal: Goal) -> Attempt {
  claim result.plan.is_valid(@team, @accounts)
  claim overtime.is_relieved(@team, @accounts, result.plan, none)
  claim key_accounts.are_kept(@team, @accounts, result.plan)

  bands = @shares.bands(@team, goal.within / 100.0)
  problem = @problem(goal)
  solution = sinkhorn.solve(@atlas, problem)
  scaled = @solved_table(problem, solution)
  rounded = @queue.round(proof_only(@team), @accounts, scaled, solution.scales, solution.loads)
  market = @market(problem, solution.prices)
  owners = finishing.finish(market, bands, @queue, rounded)
  repaired = idle.plan_with(@idle_owners, @team, @accounts, owners)
  plan = last_steps.run(market, @keys, @edges(goal), repaired, none)
  Attempt { plan, prices: solution.prices, is_settled: solution.is_settled }
}

// Makes a plan that keeps to the limit, given the owners and the prices of the goal's `attempt`.
pub fn Planner.ration(self, goal: Goal, ideal: [u32], prices: [F64]) -> Plan {
  claim result.is_valid(@team, @accounts) and moves.is_within(@limit, @accounts, result.owners)
  claim overtime.is_relieved(@team, @accounts, result, @limit)
  claim key_accounts.are_kept(@team, @accounts, result)

  most = @limit else panic("there's nothing to ration without a limit")
  market = @market(@problem(goal), prices)

  // Any key account that the attempt took from its owner is back with them when the search starts.
  start = List.filled_by(ideal.size, at => sales.locked_owner(@team, @accounts[at]) else ideal[at])
  owners = Brief {
    market,
    fair_hours: @shares.fair_hours,
    tolerance: goal.within / 100.0,
    ideal: start,
    limit: most,
  }.propose()

  if moves.count(@accounts, owners) > most { panic("the proposal moves too many accounts") }
  last_steps.run(market, @keys, @edges(goal), Plan.checked(@team, @accounts, owners), @limit)
}
