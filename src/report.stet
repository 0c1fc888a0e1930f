// The text that the command prints.
import unicode { Align }
import ./fairness { to_hours }
import ./moves { Transfer }
import ./names { Names }
import ./planner { Planner }
import ./row { Row }
import ./sales { Account }
import ./score
import ./sharing

fn hours_text(hours: F64) -> Text { "{hours.to_fixed(1).with_commas()} h" }

fn km_text(km: F64) -> Text { "{km.to_fixed(1).with_commas()} km" }

// Always shows a sign, and never -0.
fn signed(change: F64, places: Int) -> Text {
  sign = if change.round_to(places) < 0.0 { "-" } else { "+" }
  "{sign}{change.abs().to_fixed(places).with_commas()}"
}

// The first column is a name, and the rest are numbers.
fn number_table(lines: [List<Text>]) -> Text {
  unicode.format_table(lines, List.filled_by(lines[0].size, at => if at == 0 {
    Align.left
  } else {
    :right
  }))
}

fn summary(planner: Planner) -> Text {
  work = planner.hours
  capacity = to_hours(planner.team.sum(person => Int(person.capacity)))
  accounts = planner.accounts.size.with_noun("account", "accounts")
  people = planner.team.size.with_noun("salesperson", "salespeople")
  "{accounts} with {hours_text(work)} of work, for {people} with {hours_text(capacity)} of capacity\n"
}

fn limit_line(planner: Planner) -> Text {
  limit = planner.limit else return ""
  forced = moves.count_forced(planner.team, planner.accounts)
  "Move limit: {limit.with_commas()}, of which {forced.with_commas()} forced\n"
}

fn key_line(planner: Planner) -> Text {
  hours = to_hours(planner.keys.sum(index => Int(planner.accounts[index].work)))
  "Key accounts: {planner.keys.size.with_commas()}, with {hours_text(hours)} of work\n"
}

fn plan_table(rows: [Row]) -> Text {
  var lines: List<List<Text>> = [
    ["Plan", "Move cost", "Within", "Widest gap", "Uneven", "Travel", "Moved", "Overload"],
  ]
  for row in rows {
    lines.push([
      "{row.number}",
      "{row.goal.move_km} km",
      "{row.goal.within}%",
      "{(row.score.widest_gap * 100.0).to_fixed(1)}%",
      hours_text(row.score.uneven_hours),
      km_text(row.score.travel_km),
      row.score.moved.with_commas(),
      "{row.score.overload_hours.with_commas()} h",
    ])
  }

  number_table(lines)
}

// Less than this would print as no gain at all.
const least_gain_hours = 0.05

fn step_line(from: Row, to: Row) -> List<Text> {
  gain = from.score.uneven_hours - to.score.uneven_hours
  added_km = to.score.travel_km - from.score.travel_km
  added_cost = to.score.cost(to.goal.move_km) - from.score.cost(to.goal.move_km)
  [
    "{from.number} to {to.number}",
    "{signed(-gain, 1)} h",
    "{signed(added_km, 1)} km",
    signed(F64(to.score.moved - from.score.moved), 0),
    if gain < least_gain_hours { "no fairer" } else { "{signed(added_cost / gain, 0)} km" },
  ]
}

// Compares each plan with the next fairer one at the same move cost.
fn step_table(rows: [Row]) -> Text? {
  var lines: List<List<Text>> = [["Plans", "Uneven", "Travel", "Moved", "Cost per hour evened"]]
  for at in 1..rows.size {
    if rows[at - 1].goal.move_km == rows[at].goal.move_km {
      lines.push(step_line(rows[at - 1], rows[at]))
    }
  }

  if lines.size == 1 { return none }
  "What each step in fairness costs\n{number_table(lines)}"
}

fn overloads(planner: Planner, rows: [Row]) -> Text? {
  var lines = ""
  for row in rows {
    var people = List<Text>()
    for person, hours in row.plan.overloads {
      if hours > 0 {
        people.push("{planner.team[person].id} {hours.with_commas()} h")
      }
    }

    if not people.is_empty() {
      lines.add(safe_line("Plan {row.number}: {people.join(", ")}"))
    }
  }

  if lines.is_empty() { none } else { "Overloads, rounded up to whole hours\n{lines}" }
}

// Ids come from a file, and mustn't be able to forge a line or control the terminal.
fn safe_line(text: Str) -> Text { unicode.format_table([[text]], []) }

pub fn incumbent_id(planner: Planner, names: Names, account: Account) -> Str {
  match account.incumbent {
    :nobody => ""
    :person(holder) => planner.team[holder].id
    :departed(number) => names.departed.texts[number]
  }
}

pub fn explain(planner: Planner, names: Names, account: Account) -> Text {
  holder = incumbent_id(planner, names, account)
  language = names.languages.texts[account.language]
  obstacle = sales.obstacle(planner.team, account) else panic("a plan gave it no owner")
  match obstacle {
    :no_capacity => "nobody has any capacity"
    :no_speaker => "nobody with capacity speaks {language}"
    :owner_gone => "locked to {holder}, who isn't on the team"
    :owner_has_no_capacity => "locked to {holder}, who has no capacity"
    :owner_lacks_language => "locked to {holder}, who doesn't speak {language}"
  }
}

// These are the same in every plan.
fn unassignable(planner: Planner, names: Names, row: Row) -> Text? {
  var lines = List<List<Text>>()
  for index, account in planner.accounts {
    if row.plan.owners[index] != sales.nobody { continue }
    lines.push([
      names.accounts.at(index),
      hours_text(to_hours(account.work)),
      explain(planner, names, account),
    ])
  }

  if lines.is_empty() { return none }
  "Unassignable accounts\n{unicode.format_table(lines, [:left, :right])}"
}

// An owner who isn't on the team may have left, or may be a typing mistake.
fn departed_owners(planner: Planner, names: Names) -> Text? {
  ids = names.departed.texts[..]
  if ids.is_empty() { return none }

  var counts = ids.map(_ => 0)
  for account in planner.accounts {
    if account.incumbent is :departed(number) { counts[number] += 1 }
  }

  lines: List<List<Text>> =
    List.filled_by(ids.size, at => [ids[at], counts[at].with_noun("account", "accounts")])
  "Owners who aren't on the team\n{unicode.format_table(lines, [])}"
}

fn unsettled(rows: [Row]) -> Text? {
  numbers = rows.filter_map(row => if row.is_settled { none } else { "{row.number}" })
  if numbers.is_empty() { return none }
  "The scaling stopped before it settled, so these plans may cost more than they need to: "
    + "{numbers.join(", ")}\n"
}

pub fn overview(planner: Planner, names: Names, rows: [Row], has_key_line: Bool) -> Text {
  require not rows.is_empty()
  proved require every row in rows { row.is_sound(planner) }
  proved require sharing.has_no_shortfall(rows)

  sections: List<Text?> = [
    summary(planner) + limit_line(planner) + if has_key_line { key_line(planner) } else { "" },
    plan_table(rows),
    step_table(rows),
    overloads(planner, rows),
    unassignable(planner, names, rows[0]),
    departed_owners(planner, names),
    unsettled(rows),
  ]
  sections.filter_map(section => section).join("\n")
}

// Shows what one plan means for each person.
pub fn territories(planner: Planner, row: Row) -> Text {
  proved require row.is_sound(planner)

  var lines: List<List<Text>> = [
    [
      "Person", "Accounts", "Load", "Fair share", "Capacity", "Overload", "Travel", "Gained",
      "Lost",
    ],
  ]
  for index, person in planner.team {
    territory = row.score.territories[index]
    load = row.plan.loads[index]
    lines.push([
      person.id,
      territory.accounts.with_commas(),
      hours_text(to_hours(load)),
      hours_text(planner.shares.fair_hours[index]),
      hours_text(to_hours(person.capacity)),
      "{row.plan.overloads[index].with_commas()} h",
      km_text(score.average_km(territory.hour_km, load)),
      territory.gained.with_commas(),
      territory.lost.with_commas(),
    ])
  }

  "Plan {row.number} by person\n{number_table(lines)}"
}

fn move_table(planner: Planner, names: Names, row: Row, listed: [Transfer]) -> Text {
  proved require moves.are_moves_of(listed, planner.accounts, row.plan.owners)

  (team, accounts) = (planner.team[..], planner.accounts[..])
  var lines: List<List<Text>> = [["Account", "From", "To", "Hours", "Distance", "Reason"]]
  for move in listed {
    lines.push([
      names.accounts.at(move.account),
      team[move.giver].id,
      team[move.taker].id,
      hours_text(to_hours(accounts[move.account].work)),
      "{signed(move.added_km(team, accounts), 1)} km",
      move.reason(team, accounts, planner.shares.fair_hours, row.plan).name,
    ])
  }

  unicode.format_table(lines, [:left, :left, :left, :right, :right])
}

// Lists the accounts that one plan moves.
pub fn move_list(planner: Planner, names: Names, row: Row) -> Text {
  proved require row.is_sound(planner)

  listed = moves.list(planner.accounts, row.plan.owners)
  title = "Plan {row.number} moves {listed.size.with_noun("account", "accounts")}\n"
  if listed.is_empty() { title } else { title + move_table(planner, names, row, listed) }
}
