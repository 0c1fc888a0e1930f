// Decides which rows take another row's plan.
import ./band { small_miss }
import ./planner { Goal }
import ./row { Row }
import ./score { Score }

// Whether `other` shows that this row needn't have overload, or be over a point outside its band.
// The billionth allows for the last digits of a float.
spec fn falls_short_of(row: Row, other: Score) -> Bool {
  band = row.goal.within / 100.0 + 1e-9
  (row.score.overload_hours > 0 and other.overload_hours == 0)
    or (row.score.widest_gap > band + 0.01
      and other.widest_gap <= band
      and other.overload_hours <= row.score.overload_hours)
}

pub spec fn has_no_shortfall(rows: [Row]) -> Bool {
  every row in rows {
    every other in rows { not falls_short_of(row, other.score) }
  }
}

// Whether a row only moves key accounts if it has less overload than every row that moves none.
pub spec fn spares_keys(rows: [Row]) -> Bool {
  every row in rows { needs_its_key_moves(row.score, rows) }
}

spec fn needs_its_key_moves(score: Score, rows: [Row]) -> Bool {
  every other in rows {
    if other.score.moved_keys == 0 and other.score.overload_hours <= score.overload_hours {
      score.moved_keys == 0
    }
  }
}

fn with_plan_of(row: Row, source: Row) -> Row {
  Row {
    ..source,
    number: row.number,
    goal: row.goal,
    prices: row.prices,
    is_settled: row.is_settled,
  }
}

// Whether `rival` would serve the goal and the key accounts as well as `own`, cost aside.
fn is_as_fair(rival: Score, own: Score, goal: Goal) -> Bool {
  rival.overload_hours <= own.overload_hours
    and rival.moved_keys <= own.moved_keys
    and rival.uneven_hours <= own.uneven_hours
    and rival.widest_gap <= max(own.widest_gap, goal.within / 100.0)
}

// With a few large accounts, rounding can be luckier for one goal than for another. So a row
// takes another goal's plan if that's as fair and costs less.
fn best_for(row: Row, rows: [Row]) -> Row {
  proved require rows.get(row.number - 1) is some(own) and identical(own, row)
  claim result.number == row.number and identical(result.goal, row.goal)
  claim any source in rows {
    identical(result.plan, source.plan) and identical(result.score, source.score)
  }

  // Saving on cost never adds to the overload, the key accounts that move or the uneven hours.
  claim result.score.overload_hours <= row.score.overload_hours
  claim result.score.moved_keys <= row.score.moved_keys
  claim not (result.score.uneven_hours > row.score.uneven_hours)

  move_km = row.goal.move_km
  var best = row.number - 1
  for index, rival in rows {
    is_cheaper = rival.score.cost(move_km) < rows[best].score.cost(move_km)
    if is_cheaper and is_as_fair(rival.score, row.score, row.goal) { best = index }
  }

  with_plan_of(row, rows[best])
}

// Gaps and costs are floats, so two that are really equal can differ in their last digits. They
// count as equal if they're within this part of a fair share, or of the cost.
const noise = 1e-9

// The widest gap that meets the goal's band.
fn gap_limit(goal: Goal) -> F64 { goal.within / 100.0 + noise }

fn meets_band(score: Score, goal: Goal) -> Bool { score.widest_gap <= gap_limit(goal) }

// The band comes first, then the key accounts, then the gap if both plans miss the band, and then
// the cost.
fn serves_better(rival: Score, best: Score, goal: Goal) -> Bool {
  is_met = meets_band(rival, goal)
  if is_met != meets_band(best, goal) { return is_met }
  if rival.moved_keys != best.moved_keys { return rival.moved_keys < best.moved_keys }
  if not is_met and (rival.widest_gap - best.widest_gap).abs() > noise {
    return rival.widest_gap < best.widest_gap
  }

  rival.cost(goal.move_km) < best.cost(goal.move_km) * (1.0 - noise)
}

// A row takes another's plan, whatever its cost and its gaps, if that moves no key account and
// has no more overload. Moving only a few less isn't worth giving up the row's goal.
fn spare_keys(row: Row, rows: [Row]) -> Row {
  proved require rows.get(row.number - 1) is some(own) and identical(own, row)
  claim result.number == row.number and identical(result.goal, row.goal)
  claim any source in rows {
    identical(result.plan, source.plan) and identical(result.score, source.score)
  }

  claim needs_its_key_moves(result.score, rows)
  claim result.score.overload_hours <= row.score.overload_hours
  claim identical(result, row) or (row.score.moved_keys != 0 and result.score.moved_keys == 0)

  if row.score.moved_keys == 0 { return row }
  var best = row.number - 1
  for index, other in rows {
    (rival, leader) = (other.score, rows[best].score)
    if rival.moved_keys != 0 or rival.overload_hours > row.score.overload_hours { continue }
    if leader.moved_keys != 0 or serves_better(rival, leader, row.goal) { best = index }
  }

  with_plan_of(row, rows[best])
}

// A row takes another's plan, whatever it costs, if its own has overload that the other avoids
// altogether, or is well outside a band that the other meets.
fn mend_shortfall(row: Row, rows: [Row]) -> Row {
  proved require rows.get(row.number - 1) is some(listed) and identical(listed, row)
  claim result.number == row.number and identical(result.goal, row.goal)
  claim any source in rows {
    identical(result.plan, source.plan) and identical(result.score, source.score)
  }

  claim every other in rows { not falls_short_of(result, other.score) }

  // A row only changes if it has to, and never to one with more overload.
  claim identical(result, row) or any other in rows { falls_short_of(row, other.score) }
  claim result.score.overload_hours <= row.score.overload_hours

  (own, goal) = (row.score, row.goal)
  is_needlessly_over = own.overload_hours > 0 and rows.any(other => other.score.overload_hours == 0)
  most_overload = if is_needlessly_over { 0 } else { own.overload_hours }
  var best = rows.find_where(other => other.score.overload_hours <= most_overload)
    else panic("the limit is one of the rows' overloads")
  for index, rival in rows {
    invariant 0 <= best < rows.size and rows[best].score.overload_hours <= most_overload
    invariant meets_band(rows[best].score, goal) or every other in rows[..index] {
      other.score.overload_hours > most_overload or not meets_band(other.score, goal)
    }

    is_allowed = rival.score.overload_hours <= most_overload
    if is_allowed and serves_better(rival.score, rows[best].score, goal) { best = index }
  }

  is_far_off = own.widest_gap > gap_limit(goal) + small_miss
  has_to_change = is_needlessly_over or (is_far_off and meets_band(rows[best].score, goal))
  if has_to_change { with_plan_of(row, rows[best]) } else { row }
}

// Lets rows take each other's plans.
pub fn share_plans(rows: [Row]) -> List<Row> {
  proved require every at, row in rows { row.number == at + 1 }
  claim result.size == rows.size and has_no_shortfall(result) and spares_keys(result)
  claim every at, row in result { row.number == at + 1 and identical(row.goal, rows[at].goal) }

  claim every row in result {
    any source in rows {
      identical(row.plan, source.plan) and identical(row.score, source.score)
    }
  }

  spared = rows.map(row => spare_keys(row, rows))
  cheapened = spared.map(row => best_for(row, spared))
  cheapened.map(row => mend_shortfall(row, cheapened))
}
