// A study is a series of ever fairer plans for each move cost.
import parallel
import ./band { small_miss }
import ./key_accounts
import ./moves
import ./overtime
import ./plan { Plan }
import ./planner { Goal, MoveCost, Percent, Planner }
import ./sales
import ./score { Score }

pub data Entry {
  number: Int,
  goal: Goal,
  plan: Frozen<Plan>,
  score: Score,
  prices: List<F64>,  // from the goal's own scaling
  is_settled: Bool,
}

// Whether the entry's plan keeps every rule for this input, though it may move too many accounts,
// and its score is that plan's own.
spec fn Entry.is_candidate(self, planner: Planner) -> Bool {
  @plan.is_valid(planner.team, planner.accounts)
    and overtime.is_relieved(planner.team, planner.accounts, @plan, planner.limit)
    and key_accounts.are_kept(planner.team, planner.accounts, @plan)
    and @score.measures(planner.team, planner.accounts, planner.shares.fair_hours, @plan)
}

// Whether it also keeps to the limit, and so may be shown or saved.
pub spec fn Entry.is_sound(self, planner: Planner) -> Bool {
  @is_candidate(planner) and moves.is_within(planner.limit, planner.accounts, @plan.owners)
}

// Whether `other` shows that this row needn't have overload, or be over a point outside its band.
// The billionth allows for the last digits of a float.
spec fn Entry.falls_short_of(self, other: Score) -> Bool {
  band = @goal.within / 100.0 + 1e-9
  (@score.overload_hours > 0 and other.overload_hours == 0)
    or (@score.widest_gap > band + 0.01
      and other.widest_gap <= band
      and other.overload_hours <= @score.overload_hours)
}

pub spec fn has_no_shortfall(entries: [Entry]) -> Bool {
  every entry in entries {
    every other in entries { not entry.falls_short_of(other.score) }
  }
}

// Whether a row only moves key accounts if it has less overload than every row that moves none.
pub spec fn spares_keys(entries: [Entry]) -> Bool {
  every entry in entries { needs_its_key_moves(entry.score, entries) }
}

spec fn needs_its_key_moves(score: Score, entries: [Entry]) -> Bool {
  every other in entries {
    if other.score.moved_keys == 0 and other.score.overload_hours <= score.overload_hours {
      score.moved_keys == 0
    }
  }
}

fn Entry.with_plan_of(self, source: Entry) -> Entry {
  Entry { ..source, number: @number, goal: @goal, prices: @prices, is_settled: @is_settled }
}

const default_bands: List<Percent> = [100.0, 20.0, 10.0, 2.0]

// Returns a number such as 8, 30 or 200.
fn round_km(km: F64) -> F64 {
  if km <= 1.0 { return 1.0 }
  unit = 10.0.pow(km.log10().floor())
  (km / unit).round() * unit
}

// A move is free, or costs one typical trip, or five. If there's nothing to move, one series will
// do.
fn default_move_costs(planner: Planner) -> List<MoveCost> {
  has_movable = planner.accounts.any(account => {
    account.incumbent is :person(_) and not sales.counts_as_locked(planner.team, account)
  })

  if not has_movable { return [0.0] }
  trip = min(round_km(planner.typical_km), 4000.0)
  [0.0, trip, 5.0 * trip]
}

// Returns the goals by rising move cost, and then from the widest band to the narrowest. An empty
// list stands for the defaults.
pub fn choose_goals(planner: Planner, bands: [Percent], move_costs: [MoveCost]) -> List<Goal> {
  var goals = List<Goal>()
  chosen_costs = if move_costs.is_empty() { default_move_costs(planner) } else { copy move_costs }
  for move_km in chosen_costs {
    for within in if bands.is_empty() { default_bands[..] } else { bands } {
      goals.push_unique(Goal { within, move_km })
    }
  }

  goals.sorted_by(goal => (goal.move_km, -goal.within))
}

// Whether `rival` would serve the goal and the key accounts as well as `own`, cost aside.
fn is_as_fair(rival: Score, own: Score, goal: Goal) -> Bool {
  rival.overload_hours <= own.overload_hours
    and rival.moved_keys <= own.moved_keys
    and rival.uneven_hours <= own.uneven_hours
    and rival.widest_gap <= max(own.widest_gap, goal.within / 100.0)
}

// With a few large accounts, rounding can be luckier for one goal than for another. So an entry
// takes another goal's plan if that's as fair and costs less.
fn best_for(entry: Entry, entries: [Entry]) -> Entry {
  proved require entries.get(entry.number - 1) is some(own) and identical(own, entry)
  claim result.number == entry.number and identical(result.goal, entry.goal)
  claim any source in entries {
    identical(result.plan, source.plan) and identical(result.score, source.score)
  }

  // Saving on cost never adds to the overload, the key accounts that move or the uneven hours.
  claim result.score.overload_hours <= entry.score.overload_hours
  claim result.score.moved_keys <= entry.score.moved_keys
  claim not (result.score.uneven_hours > entry.score.uneven_hours)

  move_km = entry.goal.move_km
  var best = entry.number - 1
  for index, rival in entries {
    is_cheaper = rival.score.cost(move_km) < entries[best].score.cost(move_km)
    if is_cheaper and is_as_fair(rival.score, entry.score, entry.goal) { best = index }
  }

  entry.with_plan_of(entries[best])
}

// Gaps and costs are floats, so two that are really equal can differ in their last digits. They
// count as equal if they're within this part of a fair share, or of the cost.
const noise = 1e-9

// The widest gap that meets the goal's band.
fn gap_limit(goal: Goal) -> F64 { goal.within / 100.0 + noise }

fn meets_band(score: Score, goal: Goal) -> Bool { score.widest_gap <= gap_limit(goal) }

// The band comes first, then the key accounts, then the gap if both plans miss the band, and then
// the cost.
fn serves_better(rival: Score, best: Score, goal: Goal) -> Bool {
  is_met = meets_band(rival, goal)
  if is_met != meets_band(best, goal) { return is_met }
  if rival.moved_keys != best.moved_keys { return rival.moved_keys < best.moved_keys }
  if not is_met and (rival.widest_gap - best.widest_gap).abs() > noise {
    return rival.widest_gap < best.widest_gap
  }

  rival.cost(goal.move_km) < best.cost(goal.move_km) * (1.0 - noise)
}

// An entry takes another's plan, whatever its cost and its gaps, if that moves no key account and
// has no more overload. Moving only a few less isn't worth giving up the entry's goal.
fn spare_keys(entry: Entry, entries: [Entry]) -> Entry {
  proved require entries.get(entry.number - 1) is some(own) and identical(own, entry)
  claim result.number == entry.number and identical(result.goal, entry.goal)
  claim any source in entries {
    identical(result.plan, source.plan) and identical(result.score, source.score)
  }

  claim needs_its_key_moves(result.score, entries)
  claim result.score.overload_hours <= entry.score.overload_hours
  claim identical(result, entry) or (entry.score.moved_keys != 0 and result.score.moved_keys == 0)

  if entry.score.moved_keys == 0 { return entry }
  var best = entry.number - 1
  for index, other in entries {
    (rival, leader) = (other.score, entries[best].score)
    if rival.moved_keys != 0 or rival.overload_hours > entry.score.overload_hours { continue }
    if leader.moved_keys != 0 or serves_better(rival, leader, entry.goal) { best = index }
  }

  entry.with_plan_of(entries[best])
}

// An entry takes another's plan, whatever it costs, if its own has overload that the other avoids
// altogether, or is well outside a band that the other meets.
fn mend_shortfall(entry: Entry, entries: [Entry]) -> Entry {
  proved require entries.get(entry.number - 1) is some(listed) and identical(listed, entry)
  claim result.number == entry.number and identical(result.goal, entry.goal)
  claim any source in entries {
    identical(result.plan, source.plan) and identical(result.score, source.score)
  }

  claim every other in entries { not result.falls_short_of(other.score) }

  // A row only changes if it has to, and never to one with more overload.
  claim identical(result, entry) or any other in entries { entry.falls_short_of(other.score) }
  claim result.score.overload_hours <= entry.score.overload_hours

  (own, goal) = (entry.score, entry.goal)
  is_needlessly_over =
    own.overload_hours > 0 and entries.any(other => other.score.overload_hours == 0)
  most_overload = if is_needlessly_over { 0 } else { own.overload_hours }
  var best = entries.find_where(other => other.score.overload_hours <= most_overload)
    else panic("the limit is one of the entries' overloads")
  for index, rival in entries {
    invariant 0 <= best < entries.size and entries[best].score.overload_hours <= most_overload
    invariant meets_band(entries[best].score, goal) or every other in entries[..index] {
      other.score.overload_hours > most_overload or not meets_band(other.score, goal)
    }

    is_allowed = rival.score.overload_hours <= most_overload
    if is_allowed and serves_better(rival.score, entries[best].score, goal) { best = index }
  }

  is_far_off = own.widest_gap > gap_limit(goal) + small_miss
  has_to_change = is_needlessly_over or (is_far_off and meets_band(entries[best].score, goal))
  if has_to_change { entry.with_plan_of(entries[best]) } else { entry }
}

spec fn are_rows_for(entries: [Entry], goals: [Goal]) -> Bool {
  entries.size == goals.size
    and every at, entry in entries { entry.number == at + 1 and identical(entry.goal, goals[at]) }
}

// Lets rows take each other's plans.
fn share_plans(entries: [Entry]) -> List<Entry> {
  proved require every at, entry in entries { entry.number == at + 1 }
  claim result.size == entries.size and has_no_shortfall(result) and spares_keys(result)
  claim every at, entry in result {
    entry.number == at + 1 and identical(entry.goal, entries[at].goal)
  }

  claim every entry in result {
    any source in entries {
      identical(entry.plan, source.plan) and identical(entry.score, source.score)
    }
  }

  spared = entries.map(entry => spare_keys(entry, entries))
  cheapened = spared.map(entry => best_for(entry, spared))
  cheapened.map(entry => mend_shortfall(entry, cheapened))
}

// Makes the plans on all cores. Each is made by itself, so the cores don't affect the result.
fn unlimited_rows(planner: Planner, goals: [Goal]) -> List<Entry> {
  claim every entry in result { entry.is_candidate(planner) }
  claim are_rows_for(result, goals) and has_no_shortfall(result) and spares_keys(result)

  // The last goals take the longest, so they're started first.
  var entries = parallel.filled_by(goals.size, turn => {
    index = goals.size - 1 - turn
    attempt = planner.attempt(goals[index])
    Entry {
      number: index + 1,
      goal: goals[index],
      score: Score(planner.team, planner.accounts, planner.shares.fair_hours, attempt.plan),
      prices: attempt.prices,
      is_settled: attempt.is_settled,
      plan: Frozen.of(attempt.plan),
    }
  })

  entries.reverse()
  share_plans(entries)
}

fn rationed(planner: Planner, entry: Entry) -> Entry {
  claim result.is_sound(planner)
  claim result.number == entry.number and identical(result.goal, entry.goal)

  plan = planner.ration(entry.goal, entry.plan.owners, entry.prices)
  score = Score(planner.team, planner.accounts, planner.shares.fair_hours, plan)
  Entry { ..entry, plan: Frozen.of(plan), score }
}

// Any limit has to allow for the forced moves.
pub fn run(planner: Planner, goals: [Goal]) -> List<Entry> {
  claim every entry in result { entry.is_sound(planner) }
  claim result.size == goals.size
  claim every at, entry in result { entry.number == at + 1 and identical(entry.goal, goals[at]) }
  claim has_no_shortfall(result) and spares_keys(result)
  claim if planner.limit is some(limit) {
    every entry in result { entry.score.moved <= limit }
  }

  rows = unlimited_rows(planner, goals)
  most = planner.limit else return rows
  if rows.all(row => row.score.moved <= most) { return rows }
  share_plans(parallel.map(rows, row => if row.score.moved <= most {
    row
  } else {
    rationed(planner, row)
  }))
}
