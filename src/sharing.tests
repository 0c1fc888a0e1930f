import sim
import server/scenarios { CommandResult, read_file }
import ./goals { choose_goals }
import ./main { run_on, with_tool }
import ./plan { Plan }
import ./planner { Planner }
import ./samples
import ./study { run }

// A row in whole numbers, whose ties are exact. Its band and its gap are in halves of a point.
data ModelRow {
  band: Int,
  move_km: Int,
  overload: Int,
  gap: Int,
  hour_km: Int,
  moved_hours: Int,
  keys: Int = 0,
}

// Returns the position of the plan that the row should have, by the words of the rule.
fn model_choice(own: Size, models: [ModelRow]) -> Int {
  model = models[own]
  costs = models.map(other => other.hour_km + model.move_km * other.moved_hours)
  all: List<Int> = List.filled_by(models.size, at => at)
  without_overload = all.filter(at => models[at].overload == 0)
  in_band = all.filter(at => models[at].gap <= model.band and models[at].overload <= model.overload)
  if model.overload > 0 and not without_overload.is_empty() {
    return in_band
        .filter(at => models[at].overload == 0)
        .min_by(at => (models[at].keys, costs[at], at))
      else without_overload.min_by(at => (models[at].keys, models[at].gap, costs[at], at))
      else panic("there's one")
  }

  if model.gap <= model.band + 2 {
    own
  } else {
    in_band.min_by(at => (models[at].keys, costs[at], at)) else own
  }
}

// Changes the last digits, as adding up in another order would.
fn blurred(exact: F64) -> F64 {
  (exact + sim.one_of([0.0, 1e-16])) * sim.one_of([1.0, 1.0 + 1e-15])
}

// The row's count of moves is its position, which shows whose score a row has.
fn row_for(at: Size, model: ModelRow) -> Row {
  Row {
    number: at + 1,
    goal: Goal { within: F64(model.band) / 2.0, move_km: F64(model.move_km) },
    plan: Frozen.of(Plan([], [], [])),
    score: Score {
      territories: [],
      travel_km: 0.0,
      uneven_hours: 0.0,
      widest_gap: F64(model.gap) / 200.0,
      moved: at,
      moved_keys: model.keys,
      moved_hours: F64(model.moved_hours),
      hour_km: F64(model.hour_km),
      overload_hours: model.overload,
    },
    prices: [],
    is_settled: true,
  }
}

fn draw_model_row(has_keys: Bool) -> ModelRow {
  ModelRow {
    band: Sim.below(6),
    move_km: Sim.below(3),
    overload: Sim.below(3),
    gap: Sim.below(8),
    hour_km: 1 + Sim.below(3),
    moved_hours: Sim.below(2),
    keys: if has_keys { Sim.below(3) } else { 0 },
  }
}

test "rows that fall short change as a plain model says, ties and all" (size: u8) {
  has_keys = each(false, true)
  for _ in 0..20 {
    models = List.filled_by(1 + size % 7, _ => draw_model_row(has_keys))
    var rows = List.filled_by(models.size, at => row_for(at, models[at]))
    for edit row in rows {
      row.score.widest_gap = blurred(row.score.widest_gap)
      row.score.hour_km = blurred(row.score.hour_km)
    }

    for at, row in rows {
      mended = with_plan_of(row, rows[without_shortfall(rows, at)])
      expect mended.score.moved == model_choice(at, models)
      expect mended.number == row.number and mended.goal == row.goal
    }
  }
}

test "a row only gets dearer or less fair to move no key account, or to mend a shortfall" (
  size: u8,
) {
  for _ in 0..20 {
    models = List.filled_by(1 + size % 7, _ => draw_model_row(has_keys: true))
    for at, row in share_plans(List.filled_by(models.size, at => row_for(at, models[at]))) {
      (own, taken) = (models[at], models[row.score.moved])
      costs = [own, taken].map(model => model.hour_km + own.move_km * model.moved_hours)
      is_no_worse = costs[1] <= costs[0] and taken.gap <= max(own.gap, own.band)
      could_spare =
        own.keys > 0 and models.any(model => model.keys == 0 and model.overload <= own.overload)
      expect is_no_worse or could_spare or model_choice(at, models) != at
      expect taken.overload <= own.overload
    }
  }
}

test "gaps are compared before they're rounded for printing" {
  model = ModelRow { band: 4, move_km: 0, overload: 0, gap: 0, hour_km: 1, moved_hours: 0 }
  (own_gap, other_gap, chosen) = each((0.030001, 0.02, 1), (0.03, 0.02, 0), (0.05, 0.020001, 0))
  var rows = List.filled_by(2, at => row_for(at, model))
  (rows[0].score.widest_gap, rows[1].score.widest_gap) = (own_gap, other_gap)
  expect without_shortfall(rows, 0) == chosen
}

// Each row has a band of 2%, and is given as its overload, gap, cost and moved key accounts.
fn shared_from(models: [(Int, Int, Int, Int)]) -> List<Int> {
  rows = List.filled_by(models.size, at => {
    (overload, gap, hour_km, keys) = models[at]
    row_for(at, ModelRow { band: 4, move_km: 0, overload, gap, hour_km, moved_hours: 0, keys })
  })

  share_plans(rows).map(row => row.score.moved)
}

test "a row keeps a key account if another shows that it can, whatever the cost and the gap" {
  expect shared_from([(0, 0, 1, 2), (0, 0, 1, 1), (0, 50, 9, 0)]) == [2, 2, 2]
  expect shared_from([(0, 0, 1, 1), (0, 50, 1, 0), (0, 4, 9, 0)]) == [2, 2, 2]
}

test "a row doesn't take a dearer plan that only moves fewer key accounts" {
  expect shared_from([(0, 0, 1, 47), (0, 44, 900, 46)]) == [0, 0]
  expect shared_from([(0, 0, 1, 47), (0, 0, 900, 46)]) == [0, 1]
}

test "a row only gives up a key account to lose its overload or to meet its band" {
  expect shared_from([(9, 0, 9, 0), (5, 0, 1, 1)]) == [0, 1]
  expect shared_from([(9, 0, 9, 0), (0, 0, 1, 1)]) == [1, 1]
  expect shared_from([(9, 50, 9, 0), (5, 0, 9, 1), (3, 0, 1, 2)]) == [1, 1, 2]
}

// Each band then has two rows, one with free moves and one with dear ones.
const two_move_costs = "--move-cost 0 --move-cost 500"

// The goal with dear moves has a plan with a gap of 7.3%.
test "a row that's over a point outside its band takes a plan that meets it" with scenarios {
  accounts = """
    a1,51.6,4.0,50,,ann,
    a2,48.6,8.0,140,,bob,
    a3,50.3,3.1,200,,bob,
    a4,49.9,7.0,380,,bob,
    a5,50.4,2.4,50,,ann,
    """
  team = "ann,51.6,2.8,510,en\nbob,48.4,6.4,510,en"
  taken = """
    5 accounts with 820.0 h of work, for 2 salespeople with 1,020.0 h of capacity

    Plan  Move cost  Within  Widest gap  Uneven    Travel  Moved  Overload
    1          0 km      5%        4.9%  20.0 h  228.0 km      3       0 h
    2        500 km      5%        4.9%  20.0 h  228.0 km      3       0 h

    """
  kept = """
    5 accounts with 820.0 h of work, for 2 salespeople with 1,020.0 h of capacity

    Plan  Move cost  Within  Widest gap  Uneven    Travel  Moved  Overload
    1          0 km    6.5%        4.9%  20.0 h  228.0 km      3       0 h
    2        500 km    6.5%        7.3%  30.0 h  214.0 km      2       0 h

    """
  with_tool(() => {
    expect run_on(accounts, team, "{two_move_costs} --within 5") == CommandResult { stdout: taken }
    expect run_on(accounts, team, "{two_move_costs} --within 6.5") == CommandResult { stdout: kept }
  })
}

test "a row gives up its overload for a plan that meets its band" with scenarios {
  accounts = """
    a1,51.2,6.3,330,,bob,
    a2,48.5,3.5,230,,ann,
    a3,51.7,4.4,300,,ann,
    a4,49.2,3.2,150,,bob,
    a5,48.7,2.6,70,,ann,
    a6,48.6,5.3,180,,bob,
    """
  team = "ann,51.6,3.4,650,en\nbob,48.8,4.9,650,en"
  expected = """
    6 accounts with 1,260.0 h of work, for 2 salespeople with 1,300.0 h of capacity

    Plan  Move cost  Within  Widest gap  Uneven    Travel  Moved  Overload
    1          0 km      1%        0.0%   0.0 h  120.7 km      3       0 h
    2        500 km      1%        0.0%   0.0 h  120.7 km      3       0 h

    """
  with_tool(() => {
    expect run_on(accounts, team, "{two_move_costs} --within 1")
      == CommandResult { stdout: expected }
  })
}

test "a row gives up its overload even if no plan meets its band" with scenarios {
  accounts = """
    a1,50.0,6.1,320,,bob,
    a2,51.1,5.0,190,,ann,
    a3,50.3,6.9,290,,ann,
    a4,50.5,4.5,190,,bob,
    a5,49.3,5.1,210,,bob,
    """
  team = "ann,50.4,7.9,660,en\nbob,51.0,2.6,660,en"
  expected = """
    5 accounts with 1,200.0 h of work, for 2 salespeople with 1,320.0 h of capacity

    Plan  Move cost  Within  Widest gap  Uneven    Travel  Moved  Overload
    1          0 km      1%        1.7%  10.0 h  148.5 km      2       0 h
    2        500 km      1%        1.7%  10.0 h  148.5 km      2       0 h

    """
  with_tool(() => {
    expect run_on(accounts, team, "{two_move_costs} --within 1")
      == CommandResult { stdout: expected }
  })
}

test "a row of an overfull team takes a plan that meets its band with no more overload"
    with scenarios {
  accounts = """
    a1,51.4,8.0,190,,ann,
    a2,51.1,5.4,240,,bob,
    a3,49.8,4.0,230,,bob,
    a4,48.5,2.7,150,,bob,
    a5,49.1,7.9,50,,ann,
    """
  team = "ann,50.7,5.6,390,en\nbob,49.6,6.0,390,en"
  expected = """
    5 accounts with 860.0 h of work, for 2 salespeople with 780.0 h of capacity

    Plan  Move cost  Within  Widest gap  Uneven    Travel  Moved  Overload
    1          0 km      1%        0.0%   0.0 h  148.5 km      2      80 h
    2        500 km      1%        0.0%   0.0 h  148.5 km      2      80 h

    Overloads, rounded up to whole hours
    Plan 1: ann 40 h, bob 40 h
    Plan 2: ann 40 h, bob 40 h

    """
  with_tool(() => {
    expect run_on(accounts, team, "{two_move_costs} --within 1")
      == CommandResult { stdout: expected }
  })
}

// The fair shares are 460 h and 230 h, but as floats they're a last digit off.
test "a gap that equals the band meets it, and --show and --out follow the plan that's taken"
    with scenarios {
  accounts = """
    a1,49.0,8.0,180,,bob,
    a2,49.1,3.8,130,,ann,
    a3,50.0,4.2,30,,ann,
    a4,49.3,3.2,60,,ann,
    a5,48.5,4.6,80,,bob,
    a6,49.5,3.9,160,,bob,
    a7,50.9,4.2,50,,ann,
    """
  team = "ann,51.1,4.7,840,\nbob,51.4,5.8,420,"
  with_tool(() => {
    output = run_on(accounts, team, "{two_move_costs} --within 0 --show 1 --show 2 --out o").stdout
    expect output.contains("\n2        500 km      0%        0.0%   0.0 h  235.4 km      3 ")

    first = output.cut_text("Plan 1 by person\n").1 else panic("it's shown")
    (in_first, in_second) = first.cut_text("\nPlan 2 by person\n")
    expect in_second == in_first

    sheet = read_file("o") else panic("it's saved")
    expect sheet.lines()[1..] == [
      "a1,bob,bob,bob,", "a2,ann,ann,ann,", "a3,ann,ann,ann,", "a4,ann,ann,ann,", "a5,bob,ann,ann,",
      "a6,bob,ann,ann,", "a7,ann,bob,bob,",
    ]
  })
}

fn expect_unbeaten(seed: u16) {
  (team, accounts) = samples.draw(seed, 4, 25)
  planner = Planner(team, accounts)
  rows = run(planner, choose_goals(planner, [], []))
  for row in rows {
    own = row.score
    for rival in rows.map(other => other.score) {
      // A tie goes to the lowest plan number, though its sum may end in a higher digit.
      expect rival.cost(row.goal.move_km) >= own.cost(row.goal.move_km) * (1.0 - 1e-15)
        or rival.overload_hours > own.overload_hours
        or rival.uneven_hours > own.uneven_hours
        or rival.widest_gap > own.widest_gap
    }
  }
}

test "no plan is beaten on every count by another that's shown" (seed: u16) {
  expect_unbeaten(seed)
}

test "no plan is beaten on every count when costs tie, because people share an office" {
  expect_unbeaten(each(12485, 25849, 37028, 49924, 58339, 63273, 63573, 63689))
}

test "a goal that takes another's plan takes its score too" {
  var taken = 0
  for seed in 0..10 {
    (team, accounts) = samples.draw(seed, 4, 25)
    planner = Planner(team, accounts)
    for row in run(planner, choose_goals(planner, [], [])) {
      remade = Plan(team, accounts, row.plan.owners)
      expect row.score == Score(team, accounts, planner.shares.fair_hours, remade)
      taken += Int(row.plan.owners != planner.attempt(row.goal).plan.owners)
    }
  }

  expect taken > 0
}
