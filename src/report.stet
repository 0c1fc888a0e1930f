// The text that the command prints.
import unicode { Align }
import ./fairness { to_hours }
import ./moves { Transfer }
import ./names { Names }
import ./planner { Planner }
import ./sales { Account }
import ./score
import ./study { Entry }

fn hours_text(hours: F64) -> Text { "{hours.to_fixed(1).with_commas()} h" }

fn km_text(km: F64) -> Text { "{km.to_fixed(1).with_commas()} km" }

// Always shows a sign, and never -0.
fn signed(change: F64, places: Int) -> Text {
  sign = if change.round_to(places) < 0.0 { "-" } else { "+" }
  "{sign}{change.abs().to_fixed(places).with_commas()}"
}

// The first column is a name, and the rest are numbers.
fn number_table(rows: [List<Text>]) -> Text {
  unicode.format_table(rows, List.filled_by(rows[0].size, at => if at == 0 {
    Align.left
  } else {
    :right
  }))
}

fn summary(planner: Planner) -> Text {
  work = planner.hours
  capacity = to_hours(planner.team.sum(person => Int(person.capacity)))
  accounts = planner.accounts.size.with_noun("account", "accounts")
  people = planner.team.size.with_noun("salesperson", "salespeople")
  "{accounts} with {hours_text(work)} of work, for {people} with {hours_text(capacity)} of capacity\n"
}

fn limit_line(planner: Planner) -> Text {
  limit = planner.limit else return ""
  forced = moves.count_forced(planner.team, planner.accounts)
  "Move limit: {limit.with_commas()}, of which {forced.with_commas()} forced\n"
}

fn key_line(planner: Planner) -> Text {
  hours = to_hours(planner.keys.sum(index => Int(planner.accounts[index].work)))
  "Key accounts: {planner.keys.size.with_commas()}, with {hours_text(hours)} of work\n"
}

fn plan_table(entries: [Entry]) -> Text {
  var rows: List<List<Text>> = [
    ["Plan", "Move cost", "Within", "Widest gap", "Uneven", "Travel", "Moved", "Overload"],
  ]
  for entry in entries {
    rows.push([
      "{entry.number}",
      "{entry.goal.move_km} km",
      "{entry.goal.within}%",
      "{(entry.score.widest_gap * 100.0).to_fixed(1)}%",
      hours_text(entry.score.uneven_hours),
      km_text(entry.score.travel_km),
      entry.score.moved.with_commas(),
      "{entry.score.overload_hours.with_commas()} h",
    ])
  }

  number_table(rows)
}

// Less than this would print as no gain at all.
const least_gain_hours = 0.05

fn step_row(from: Entry, to: Entry) -> List<Text> {
  gain = from.score.uneven_hours - to.score.uneven_hours
  added_km = to.score.travel_km - from.score.travel_km
  added_cost = to.score.cost(to.goal.move_km) - from.score.cost(to.goal.move_km)
  [
    "{from.number} to {to.number}",
    "{signed(-gain, 1)} h",
    "{signed(added_km, 1)} km",
    signed(F64(to.score.moved - from.score.moved), 0),
    if gain < least_gain_hours { "no fairer" } else { "{signed(added_cost / gain, 0)} km" },
  ]
}

// Compares each plan with the next fairer one at the same move cost.
fn step_table(entries: [Entry]) -> Text? {
  var rows: List<List<Text>> = [["Plans", "Uneven", "Travel", "Moved", "Cost per hour evened"]]
  for at in 1..entries.size {
    if entries[at - 1].goal.move_km == entries[at].goal.move_km {
      rows.push(step_row(entries[at - 1], entries[at]))
    }
  }

  if rows.size == 1 { return none }
  "What each step in fairness costs\n{number_table(rows)}"
}

fn overloads(planner: Planner, entries: [Entry]) -> Text? {
  var lines = ""
  for entry in entries {
    var people = List<Text>()
    for person, hours in entry.plan.overloads {
      if hours > 0 {
        people.push("{planner.team[person].id} {hours.with_commas()} h")
      }
    }

    if not people.is_empty() {
      lines.add(safe_line("Plan {entry.number}: {people.join(", ")}"))
    }
  }

  if lines.is_empty() { none } else { "Overloads, rounded up to whole hours\n{lines}" }
}

// Ids come from a file, and mustn't be able to forge a line or control the terminal.
fn safe_line(text: Str) -> Text { unicode.format_table([[text]], []) }

pub fn incumbent_id(planner: Planner, names: Names, account: Account) -> Str {
  match account.incumbent {
    :nobody => ""
    :person(holder) => planner.team[holder].id
    :departed(number) => names.departed.texts[number]
  }
}

pub fn explain(planner: Planner, names: Names, account: Account) -> Text {
  holder = incumbent_id(planner, names, account)
  language = names.languages.texts[account.language]
  obstacle = sales.obstacle(planner.team, account) else panic("a plan gave it no owner")
  match obstacle {
    :no_capacity => "nobody has any capacity"
    :no_speaker => "nobody with capacity speaks {language}"
    :owner_gone => "locked to {holder}, who isn't on the team"
    :owner_has_no_capacity => "locked to {holder}, who has no capacity"
    :owner_lacks_language => "locked to {holder}, who doesn't speak {language}"
  }
}

// These are the same in every plan.
fn unassignable(planner: Planner, names: Names, entry: Entry) -> Text? {
  var rows = List<List<Text>>()
  for index, account in planner.accounts {
    if entry.plan.owners[index] != sales.nobody { continue }
    rows.push([
      names.accounts.at(index),
      hours_text(to_hours(account.work)),
      explain(planner, names, account),
    ])
  }

  if rows.is_empty() { return none }
  "Unassignable accounts\n{unicode.format_table(rows, [:left, :right])}"
}

// An owner who isn't on the team may have left, or may be a typing mistake.
fn departed_owners(planner: Planner, names: Names) -> Text? {
  ids = names.departed.texts[..]
  if ids.is_empty() { return none }

  var counts = ids.map(_ => 0)
  for account in planner.accounts {
    if account.incumbent is :departed(number) { counts[number] += 1 }
  }

  rows: List<List<Text>> =
    List.filled_by(ids.size, at => [ids[at], counts[at].with_noun("account", "accounts")])
  "Owners who aren't on the team\n{unicode.format_table(rows, [])}"
}

fn unsettled(entries: [Entry]) -> Text? {
  numbers = entries.filter_map(entry => if entry.is_settled { none } else { "{entry.number}" })
  if numbers.is_empty() { return none }
  "The scaling stopped before it settled, so these plans may cost more than they need to: "
    + "{numbers.join(", ")}\n"
}

pub fn overview(planner: Planner, names: Names, entries: [Entry], has_key_line: Bool) -> Text {
  require not entries.is_empty()
  proved require every entry in entries { entry.is_sound(planner) }
  proved require study.has_no_shortfall(entries)

  sections: List<Text?> = [
    summary(planner) + limit_line(planner) + if has_key_line { key_line(planner) } else { "" },
    plan_table(entries),
    step_table(entries),
    overloads(planner, entries),
    unassignable(planner, names, entries[0]),
    departed_owners(planner, names),
    unsettled(entries),
  ]
  sections.filter_map(section => section).join("\n")
}

// Shows what one plan means for each person.
pub fn territories(planner: Planner, entry: Entry) -> Text {
  proved require entry.is_sound(planner)

  var rows: List<List<Text>> = [
    [
      "Person", "Accounts", "Load", "Fair share", "Capacity", "Overload", "Travel", "Gained",
      "Lost",
    ],
  ]
  for index, person in planner.team {
    territory = entry.score.territories[index]
    load = entry.plan.loads[index]
    rows.push([
      person.id,
      territory.accounts.with_commas(),
      hours_text(to_hours(load)),
      hours_text(planner.shares.fair_hours[index]),
      hours_text(to_hours(person.capacity)),
      "{entry.plan.overloads[index].with_commas()} h",
      km_text(score.average_km(territory.hour_km, load)),
      territory.gained.with_commas(),
      territory.lost.with_commas(),
    ])
  }

  "Plan {entry.number} by person\n{number_table(rows)}"
}

fn move_table(planner: Planner, names: Names, entry: Entry, listed: [Transfer]) -> Text {
  proved require moves.are_moves_of(listed, planner.accounts, entry.plan.owners)

  (team, accounts) = (planner.team[..], planner.accounts[..])
  var rows: List<List<Text>> = [["Account", "From", "To", "Hours", "Distance", "Reason"]]
  for move in listed {
    rows.push([
      names.accounts.at(move.account),
      team[move.giver].id,
      team[move.taker].id,
      hours_text(to_hours(accounts[move.account].work)),
      "{signed(move.added_km(team, accounts), 1)} km",
      move.reason(team, accounts, planner.shares.fair_hours, entry.plan).name,
    ])
  }

  unicode.format_table(rows, [:left, :left, :left, :right, :right])
}

// Lists the accounts that one plan moves.
pub fn move_list(planner: Planner, names: Names, entry: Entry) -> Text {
  proved require entry.is_sound(planner)

  listed = moves.list(planner.accounts, entry.plan.owners)
  title = "Plan {entry.number} moves {listed.size.with_noun("account", "accounts")}\n"
  if listed.is_empty() { title } else { title + move_table(planner, names, entry, listed) }
}
