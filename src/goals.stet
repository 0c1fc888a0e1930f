// Chooses the goals of a run: a series of ever narrower bands for each move cost.
import ./planner { Goal, MoveCost, Percent, Planner }
import ./sales

const default_bands: List<Percent> = [100.0, 20.0, 10.0, 2.0]

// Returns a number such as 8, 30 or 200.
fn round_km(km: F64) -> F64 {
  if km <= 1.0 { return 1.0 }
  unit = 10.0.pow(km.log10().floor())
  (km / unit).round() * unit
}

// A move is free, or costs one typical trip, or five. If there's nothing to move, one series will
// do.
fn default_move_costs(planner: Planner) -> List<MoveCost> {
  has_movable = planner.accounts.any(account => {
    account.incumbent is :person(_) and not sales.counts_as_locked(planner.team, account)
  })

  if not has_movable { return [0.0] }
  trip = min(round_km(planner.typical_km), 4000.0)
  [0.0, trip, 5.0 * trip]
}

// Returns the goals by rising move cost, and then from the widest band to the narrowest. An empty
// list stands for the defaults.
pub fn choose_goals(planner: Planner, bands: [Percent], move_costs: [MoveCost]) -> List<Goal> {
  var goals = List<Goal>()
  chosen_costs = if move_costs.is_empty() { default_move_costs(planner) } else { copy move_costs }
  for move_km in chosen_costs {
    for within in if bands.is_empty() { default_bands[..] } else { bands } {
      goals.push_unique(Goal { within, move_km })
    }
  }

  goals.sorted_by(goal => (goal.move_km, -goal.within))
}
