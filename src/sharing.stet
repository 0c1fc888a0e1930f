// Decides which rows take another row's plan. With a few large accounts, rounding can be luckier
// for one goal than for another.
import ./band { small_miss }
import ./planner { Goal }
import ./row { Row }
import ./score { Score, noise }

// Whether `other` shows that this row needn't have overload, or be over a point outside its band.
// It has its own billionth and its own point, so that a slip in the code's can't pass the claims.
spec fn falls_short_of(row: Row, other: Score) -> Bool {
  band = row.goal.within / 100.0 + 1e-9
  (row.score.overload_hours > 0 and other.overload_hours == 0)
    or (row.score.widest_gap > band + 0.01
      and other.widest_gap <= band
      and other.overload_hours <= row.score.overload_hours)
}

pub spec fn has_no_shortfall(rows: [Row]) -> Bool {
  every row in rows {
    every other in rows { not falls_short_of(row, other.score) }
  }
}

// Whether a row only moves key accounts if it has less overload than every row that moves none.
pub spec fn spares_keys(rows: [Row]) -> Bool {
  every row in rows { needs_its_key_moves(row.score, rows) }
}

spec fn needs_its_key_moves(score: Score, rows: [Row]) -> Bool {
  every other in rows {
    if other.score.moved_keys == 0 and other.score.overload_hours <= score.overload_hours {
      score.moved_keys == 0
    }
  }
}

// The widest gap that meets the goal's band.
fn gap_limit(goal: Goal) -> F64 { goal.within / 100.0 + noise }

fn meets_band(score: Score, goal: Goal) -> Bool { score.widest_gap <= gap_limit(goal) }

// The band comes first, then the key accounts, then the gap if both plans miss the band, and then
// the cost.
fn serves_better(rival: Score, best: Score, goal: Goal) -> Bool {
  is_met = meets_band(rival, goal)
  if is_met != meets_band(best, goal) { return is_met }
  if rival.moved_keys != best.moved_keys { return rival.moved_keys < best.moved_keys }
  if not is_met and (rival.widest_gap - best.widest_gap).abs() > noise {
    return rival.widest_gap < best.widest_gap
  }

  rival.cost(goal.move_km) < best.cost(goal.move_km) * (1.0 - noise)
}

// Each pass below returns the position of the row whose plan the row at `own` should have, which
// may be its own.

// Takes a plan that moves no key account and has no more overload, whatever its cost and its gaps.
// Moving only a few less isn't worth giving up the row's goal.
fn without_key_moves(rows: [Row], own: Size) -> Size {
  proved require own < rows.size
  claim result < rows.size and needs_its_key_moves(rows[result].score, rows)
  claim rows[result].score.overload_hours <= rows[own].score.overload_hours
  claim result == own or (rows[own].score.moved_keys != 0 and rows[result].score.moved_keys == 0)

  Row { goal, score, .. } = rows[own]
  if score.moved_keys == 0 { return own }
  var best = own
  for index, other in rows {
    (rival, leader) = (other.score, rows[best].score)
    if rival.moved_keys != 0 or rival.overload_hours > score.overload_hours { continue }
    if leader.moved_keys != 0 or serves_better(rival, leader, goal) { best = index }
  }

  best
}

// Whether `rival` would serve the goal and the key accounts as well as `own`, cost aside.
fn is_as_fair(rival: Score, own: Score, goal: Goal) -> Bool {
  rival.overload_hours <= own.overload_hours
    and rival.moved_keys <= own.moved_keys
    and rival.uneven_hours <= own.uneven_hours
    and rival.widest_gap <= max(own.widest_gap, goal.within / 100.0)
}

// Takes the plan that costs least at the row's move cost, of those that are as fair as its own.
fn cheapest_as_fair(rows: [Row], own: Size) -> Size {
  proved require own < rows.size
  claim result < rows.size

  // Saving on cost never adds to the overload, the key accounts that move or the uneven hours.
  claim rows[result].score.overload_hours <= rows[own].score.overload_hours
  claim rows[result].score.moved_keys <= rows[own].score.moved_keys
  claim not (rows[result].score.uneven_hours > rows[own].score.uneven_hours)

  Row { goal, score, .. } = rows[own]
  var best = own
  for index, rival in rows {
    is_cheaper = rival.score.cost(goal.move_km) < rows[best].score.cost(goal.move_km)
    if is_cheaper and is_as_fair(rival.score, score, goal) { best = index }
  }

  best
}

// Takes another plan, whatever it costs, if the row's own has overload that the other avoids
// altogether, or is well outside a band that the other meets.
fn without_shortfall(rows: [Row], own: Size) -> Size {
  proved require own < rows.size
  claim result < rows.size
  claim every other in rows {
    not falls_short_of(with_plan_of(rows[own], rows[result]), other.score)
  }

  // A row only changes if it has to, and never to one with more overload.
  claim result == own or any other in rows { falls_short_of(rows[own], other.score) }
  claim rows[result].score.overload_hours <= rows[own].score.overload_hours

  Row { goal, score, .. } = rows[own]
  is_needlessly_over =
    score.overload_hours > 0 and rows.any(other => other.score.overload_hours == 0)
  most_overload = if is_needlessly_over { 0 } else { score.overload_hours }
  var best = rows.find_where(other => other.score.overload_hours <= most_overload)
    else panic("the limit is one of the rows' overloads")
  for index, rival in rows {
    invariant 0 <= best < rows.size and rows[best].score.overload_hours <= most_overload
    invariant meets_band(rows[best].score, goal) or every other in rows[..index] {
      other.score.overload_hours > most_overload or not meets_band(other.score, goal)
    }

    is_allowed = rival.score.overload_hours <= most_overload
    if is_allowed and serves_better(rival.score, rows[best].score, goal) { best = index }
  }

  is_far_off = score.widest_gap > gap_limit(goal) + small_miss
  has_to_change = is_needlessly_over or (is_far_off and meets_band(rows[best].score, goal))
  if has_to_change { best } else { own }
}

fn with_plan_of(row: Row, source: Row) -> Row {
  Row { ..row, plan: source.plan, score: source.score }
}

// Whether each row has kept its number and its goal, and has some row's plan with that plan's
// score.
spec fn are_shared_from(after: [Row], before: [Row]) -> Bool {
  after.size == before.size and every at, row in after {
    row.number == before[at].number
      and identical(row.goal, before[at].goal)
      and any source in before {
        identical(row.plan, source.plan) and identical(row.score, source.score)
      }
  }
}

pub fn share_plans(rows: [Row]) -> List<Row> {
  claim are_shared_from(result, rows) and has_no_shortfall(result) and spares_keys(result)

  // Key accounts go first, since sparing them may make a row dearer, or take it out of its band.
  spared =
    List.filled_by(rows.size, at => with_plan_of(rows[at], rows[without_key_moves(rows, at)]))

  // Saving on cost adds no overload and no key move, so it can't undo that.
  cheapened =
    List.filled_by(rows.size, at => with_plan_of(spared[at], spared[cheapest_as_fair(spared, at)]))

  // Shortfalls go last, since that rule outranks both, and is about the rows as they're finally
  // shown.
  List.filled_by(
    rows.size,
    at => with_plan_of(cheapened[at], cheapened[without_shortfall(cheapened, at)]),
  )
}
