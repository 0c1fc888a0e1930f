// Runs the goals, and returns a row for each.
import parallel
import ./planner { Goal, Planner }
import ./row { Row }
import ./score { Score }
import ./sharing { has_no_shortfall, share_plans, spares_keys }

spec fn are_rows_for(rows: [Row], goals: [Goal]) -> Bool {
  rows.size == goals.size
    and every at, row in rows { row.number == at + 1 and identical(row.goal, goals[at]) }
}

// Makes the plans on all cores. Each is made by itself, so the cores don't affect the result.
fn unlimited_rows(planner: Planner, goals: [Goal]) -> List<Row> {
  claim every row in result { row.is_candidate(planner) }
  claim are_rows_for(result, goals) and has_no_shortfall(result) and spares_keys(result)

  // The last goals take the longest, so they're started first.
  var rows = parallel.filled_by(goals.size, turn => {
    index = goals.size - 1 - turn
    attempt = planner.attempt(goals[index])
    Row {
      number: index + 1,
      goal: goals[index],
      score: Score(planner.team, planner.accounts, planner.shares.fair_hours, attempt.plan),
      prices: attempt.prices,
      is_settled: attempt.is_settled,
      plan: Frozen.of(attempt.plan),
    }
  })

  rows.reverse()
  share_plans(rows)
}

fn rationed(planner: Planner, row: Row) -> Row {
  claim result.is_sound(planner)
  claim result.number == row.number and identical(result.goal, row.goal)

  plan = planner.ration(row.goal, row.plan.owners, row.prices)
  score = Score(planner.team, planner.accounts, planner.shares.fair_hours, plan)
  Row { ..row, plan: Frozen.of(plan), score }
}

// Any limit has to allow for the forced moves.
pub fn run(planner: Planner, goals: [Goal]) -> List<Row> {
  claim every row in result { row.is_sound(planner) }
  claim result.size == goals.size
  claim every at, row in result { row.number == at + 1 and identical(row.goal, goals[at]) }
  claim has_no_shortfall(result) and spares_keys(result)
  claim if planner.limit is some(limit) {
    every row in result { row.score.moved <= limit }
  }

  unlimited = unlimited_rows(planner, goals)
  most = planner.limit else return unlimited
  if unlimited.all(row => row.score.moved <= most) { return unlimited }
  share_plans(parallel.map(unlimited, row => if row.score.moved <= most {
    row
  } else {
    rationed(planner, row)
  }))
}
