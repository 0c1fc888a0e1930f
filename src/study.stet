// A study is a series of ever fairer plans for each move cost.
import parallel
import ./overtime
import ./plan { Plan }
import ./planner { Goal, MoveCost, Percent, Planner }
import ./score { Score }

pub data Entry { number: Int, goal: Goal, plan: Frozen<Plan>, score: Score, is_settled: Bool }

// Whether the entry's plan keeps every rule for this input, and its score is that plan's own.
pub spec fn Entry.is_sound(self, planner: Planner) -> Bool {
  @plan.is_valid(planner.team, planner.accounts)
    and overtime.is_relieved(planner.team, planner.accounts, @plan)
    and @score.measures(planner.team, planner.accounts, planner.shares.fair_hours, @plan)
}

const default_bands: List<Percent> = [100.0, 20.0, 10.0, 2.0]

// Returns a number such as 8, 30 or 200.
fn round_km(km: F64) -> F64 {
  if km <= 1.0 { return 1.0 }
  unit = 10.0.pow(km.log10().floor())
  (km / unit).round() * unit
}

// A move is free, or costs one typical trip, or five. If there's nothing to move, one series will
// do.
fn default_move_costs(planner: Planner) -> List<MoveCost> {
  has_movable =
    planner.accounts.any(account => account.incumbent is :person(_) and not account.is_locked)
  if not has_movable { return [0.0] }
  trip = min(round_km(planner.typical_km), 4000.0)
  [0.0, trip, 5.0 * trip]
}

// Returns the goals by rising move cost, and then from the widest band to the narrowest. An empty
// list stands for the defaults.
pub fn choose_goals(planner: Planner, bands: [Percent], move_costs: [MoveCost]) -> List<Goal> {
  var goals = List<Goal>()
  chosen_costs = if move_costs.is_empty() { default_move_costs(planner) } else { copy move_costs }
  for move_km in chosen_costs {
    for within in if bands.is_empty() { default_bands[..] } else { bands } {
      goals.push_unique(Goal { within, move_km })
    }
  }

  goals.sorted_by(goal => (goal.move_km, -goal.within))
}

// Whether `rival` would serve the goal as well as `own`, cost aside.
fn is_as_fair(rival: Score, own: Score, goal: Goal) -> Bool {
  rival.overload_hours <= own.overload_hours
    and rival.uneven_hours <= own.uneven_hours
    and rival.widest_gap <= max(own.widest_gap, goal.within / 100.0)
}

// With a few large accounts, rounding can be luckier for one goal than for another. So an entry
// takes another goal's plan if that's as fair and costs less.
fn best_for(entry: Entry, entries: [Entry]) -> Entry {
  proved require entries.get(entry.number - 1) is some(own) and identical(own, entry)
  claim result.number == entry.number and identical(result.goal, entry.goal)
  claim any source in entries {
    identical(result.plan, source.plan) and identical(result.score, source.score)
  }

  // Saving on cost never adds to the overload or the uneven hours.
  claim result.score.overload_hours <= entry.score.overload_hours
  claim not (result.score.uneven_hours > entry.score.uneven_hours)

  move_km = entry.goal.move_km
  var best = entry.number - 1
  for index, rival in entries {
    is_cheaper = rival.score.cost(move_km) < entries[best].score.cost(move_km)
    if is_cheaper and is_as_fair(rival.score, entry.score, entry.goal) { best = index }
  }

  Entry { ..entries[best], number: entry.number, goal: entry.goal, is_settled: entry.is_settled }
}

// Makes the plans on all cores. Each is made by itself, so the cores don't affect the result.
pub fn run(planner: Planner, goals: [Goal]) -> List<Entry> {
  claim every entry in result { entry.is_sound(planner) }
  claim result.size == goals.size
  claim every at, entry in result { entry.number == at + 1 and identical(entry.goal, goals[at]) }

  // The last goals take the longest, so they're started first.
  var entries = parallel.filled_by(goals.size, turn => {
    index = goals.size - 1 - turn
    attempt = planner.attempt(goals[index])
    Entry {
      number: index + 1,
      goal: goals[index],
      score: Score(planner.team, planner.accounts, planner.shares.fair_hours, attempt.plan),
      is_settled: attempt.is_settled,
      plan: Frozen.of(attempt.plan),
    }
  })

  entries.reverse()
  entries.map(entry => best_for(entry, entries))
}
