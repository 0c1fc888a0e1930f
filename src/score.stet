// Measures a finished plan from its whole accounts, and never from the fractional table.
import ./fairness { to_hours }
import ./plan { Plan }
import ./sales { Account, Person }

pub data Territory {
  accounts: Int = 0,
  hour_km: F64 = 0.0,  // each account's hours times its distance from the base
  gained_hours: F64 = 0.0,
  gained: Int = 0,  // accounts that came from a colleague
  lost: Int = 0,    // accounts that went to a colleague
}

pub data Score {
  territories: List<Territory>,
  travel_km: F64,     // the distance from the base of the average hour of work
  uneven_hours: F64,  // the hours that people have beyond their fair shares
  widest_gap: F64,    // the farthest that a load is from its fair share, as a part of that share
  moved: Int,
  moved_hours: F64,
  hour_km: F64,  // the territories' total
  overload_hours: Int,
}

pub fn average_km(hour_km: F64, work: Int) -> F64 {
  if work == 0 { 0.0 } else { hour_km / to_hours(work) }
}

fn find_territories(team: [Person], accounts: [Account], plan: Plan) -> List<Territory> {
  var territories = List.filled(team.size, Territory {})
  for index, account in accounts {
    owner = plan.owners[index]
    if owner == sales.nobody { continue }
    territories[owner].accounts += 1
    territories[owner].hour_km += to_hours(account.work) * account.place.km_to(team[owner].base)
    if account.incumbent is :person(holder) and holder != owner {
      territories[owner].gained += 1
      territories[owner].gained_hours += to_hours(account.work)
      territories[holder].lost += 1
    }
  }

  territories
}

pub fn Score.new(team: [Person], accounts: [Account], fair_hours: [F64], plan: Plan) -> Score {
  var uneven_hours = 0.0, widest_gap = 0.0
  for person, fair in fair_hours {
    excess = to_hours(plan.loads[person]) - fair
    uneven_hours += max(excess, 0.0)
    if fair > 0.0 { widest_gap = max(widest_gap, excess.abs() / fair) }
  }

  territories = find_territories(team, accounts, plan)
  hour_km = territories.sum(territory => territory.hour_km)
  Score {
    hour_km,
    travel_km: average_km(hour_km, plan.loads.sum()),
    uneven_hours,
    widest_gap,
    moved: territories.sum(territory => territory.lost),
    moved_hours: territories.sum(territory => territory.gained_hours),
    overload_hours: plan.overloads.sum(),
    territories,
  }
}

// What a plan tries to keep low: each hour's distance, plus the move cost for each hour that moved.
pub fn Score.cost(self, move_km: F64) -> F64 { @hour_km + move_km * @moved_hours }
