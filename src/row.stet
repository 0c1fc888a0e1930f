// One row of the report's table of plans: a goal, and the plan that's shown for it.
import ./key_accounts
import ./moves
import ./overtime
import ./plan { Plan }
import ./planner { Goal, Planner }
import ./score { Score }

pub data Row {
  number: Int,
  goal: Goal,
  plan: Frozen<Plan>,
  score: Score,

  // These are from the goal's own scaling, even if the plan is another goal's.
  prices: List<F64>,
  is_settled: Bool,
}

// Whether the row's plan keeps every rule for this input, though it may move too many accounts,
// and its score is that plan's own.
pub spec fn Row.is_candidate(self, planner: Planner) -> Bool {
  @plan.is_valid(planner.team, planner.accounts)
    and overtime.is_relieved(planner.team, planner.accounts, @plan, planner.limit)
    and key_accounts.are_kept(planner.team, planner.accounts, @plan)
    and @score.measures(planner.team, planner.accounts, planner.shares.fair_hours, @plan)
}

// Whether it also keeps to the limit, and so may be shown or saved.
pub spec fn Row.is_sound(self, planner: Planner) -> Bool {
  @is_candidate(planner) and moves.is_within(planner.limit, planner.accounts, @plan.owners)
}
