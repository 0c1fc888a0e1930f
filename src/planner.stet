// Makes a plan for a goal: scales the table, rounds it, repairs it and has the result checked.
import ./atlas { Atlas }
import ./fairness { Band, Shares }
import ./layout { Layout }
import ./plan { Plan }
import ./repair { Offer }
import ./rounding
import ./sales { Account, Person }
import ./sinkhorn { Problem }
import ./table { Terms }

pub type Percent = F64 where 0.0 <= it <= 100.0, "must be from 0 to 100"

// No two places are farther apart than this.
pub type MoveCost = F64 where 0.0 <= it <= 20_000.0, "must be from 0 to 20,000"

pub data Goal {
  within: Percent,    // how far a load may be from its fair share
  move_km: MoveCost,  // An account stays with its owner unless moving it is worth this distance.
}

pub data Attempt { plan: Plan, is_settled: Bool }

// What all the plans for one input have in common.
pub type Planner {
  pub readonly team: List<Person>,
  pub readonly accounts: List<Account>,
  pub readonly shares: Shares,
  pub readonly typical_km: F64,  // the average distance to the nearest taker
  atlas: Atlas,
}

// Costs that differ by much less than the typical trip are as good as equal.
const blurs_per_typical_trip = 32.0

// Single-precision costs can't resolve a smaller blur.
const least_blur_km = 0.05
const least_blur_per_move_km = 0.001

// Repair may give an account to its incumbent, or to one of the few people with the largest shares
// in a table that's this much blurrier.
const shortlist_size = 4
const shortlist_blurs = 8.0

fn usual_blur_km(typical_km: F64) -> F64 { max(typical_km / blurs_per_typical_trip, least_blur_km) }

// With no more accounts than this, no shortcut is worth taking.
const few_accounts = 2000

fn find_typical_km(team: [Person], accounts: [Account], atlas: Atlas) -> F64 {
  var total_km = 0.0, count = 0
  nearest = atlas.table(team.map(_ => 0.0), Terms { move_km: 0.0, blur_km: least_blur_km })
  nearest.each_row(team.map(_ => F32(1)), (index, parts) => {
    part = parts.max_by(each_part => each_part.share) else panic("every row has a part")
    total_km += accounts[index].place.km_to(team[part.person].base)
    count += 1
  })

  if count == 0 { 0.0 } else { total_km / F64(count) }
}

pub fn Planner.new(take team: List<Person>, take accounts: List<Account>) -> Planner {
  shares = Shares(team, accounts)
  var atlas = Atlas(Layout(team, accounts, shares.pools))
  typical_km = find_typical_km(team, accounts, atlas)
  if accounts.size > few_accounts { atlas.sketch(usual_blur_km(typical_km)) }
  Planner { team, accounts, shares, typical_km, atlas }
}

// Rounding shifts each load by part of an account, so the scaling aims that far inside each band.
fn Planner.aims(self, bands: [Band]) -> List<Band> {
  work = @accounts.sum(account => Int(account.work))
  margin = fairness.to_hours(work) / F64(max(@accounts.size, 1)) / 4.0
  @shares.unlocked_bands(List.filled_by(bands.size, at => {
    fair = @shares.fair_hours[at]
    Band {
      least: if bands[at].least > 0.0 { min(bands[at].least + margin, fair) } else { 0.0 },
      most: max(bands[at].most - margin, fair),
    }
  }))
}

fn Planner.offer(self, account: Size, person: Size, move_km: F64) -> Offer {
  charge = if @accounts[account].is_held_by(person) { 0.0 } else { move_km }
  cost = @accounts[account].place.km_to(@team[person].base) + charge
  Offer { account, person, cost, regret: 0.0 }
}

// Returns the owners that repair may choose among.
fn Planner.shortlist(self, problem: Problem, prices: [F64]) -> List<Offer> {
  var offers = List<Offer>(), likeliest = List<table.Part>()
  terms = Terms { move_km: problem.move_km, blur_km: problem.blur_km * shortlist_blurs }
  @atlas.table(prices, terms).each_row(@team.map(_ => F32(1)), (index, parts) => {
    likeliest.clear()
    for part in parts {
      rank = likeliest.partition_point(other => other.share >= part.share)
      if rank < shortlist_size {
        likeliest.insert(rank, part)
        likeliest.truncate(shortlist_size)
      }
    }

    first = offers.size
    for part in likeliest { offers.push(@offer(index, part.person, problem.move_km)) }

    if @accounts[index].incumbent is :person(holder)
        and not likeliest.any(part => part.person == holder)
        and sales.may_own(@team, holder, @accounts[index]) {
      offers.push(@offer(index, holder, problem.move_km))
    }

    best = offers[first].cost + prices[offers[first].person]
    for edit offer in offers[first..] { offer.regret = offer.cost + prices[offer.person] - best }
  })

  offers
}

fn Planner.problem(self, goal: Goal) -> Problem {
  bands = @shares.bands(@team, goal.within / 100.0)
  Problem {
    bands: @aims(bands),
    move_km: goal.move_km,
    blur_km: max(usual_blur_km(@typical_km), goal.move_km * least_blur_per_move_km),
  }
}

pub fn Planner.attempt(self, goal: Goal) -> Attempt {
  bands = @shares.bands(@team, goal.within / 100.0)
  problem = @problem(goal)
  solution = sinkhorn.solve(@atlas, problem)
  is_settled = solution.is_settled

  scaled = @atlas.table(solution.built_at, solution.terms)
  rounded = rounding.whole_owners(@accounts, scaled, solution.scales)
  chosen = List.filled_by(@accounts.size, index => {
    owner = rounded[index] else sales.locked_owner(@team, @accounts[index])
    owner.map(person => @offer(index, person, goal.move_km))
  })

  owners = repair.repaired(@team, @accounts, bands, chosen, @shortlist(problem, solution.prices))
  Attempt { plan: Plan(@team, @accounts, owners), is_settled }
}
