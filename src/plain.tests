// The plain version of the fractional table: dense, in double precision, and a cell at a time.
import ./band { Band }
import ./fairness
import ./sales { Account, Person }

// Returns the cost of an hour for each account and person. It's infinite where the table has no
// cell: for an account in no pool, such as a locked one, or for a person who isn't one of the
// account's takers.
pub fn costs(
  team: [Person],
  accounts: [Account],
  pools: [fairness.Pool],
  move_km: F64,
) -> List<List<F64>> {
  var rows = List.filled(accounts.size, List.filled(team.size, F64.infinity()))
  for pool in pools {
    for index in pool.accounts {
      for person in pool.takers {
        charge = if accounts[index].incumbent == :person(u32(person)) { 0.0 } else { move_km }
        rows[index][person] = accounts[index].place.km_to(team[person].base) + charge
      }
    }
  }

  rows
}

// Scales a row so that its shares add up to 1, unless it has no cells.
pub fn row_shares(row: [F64], prices: [F64], blur_km: F64) -> List<F64> {
  priced = List.filled_by(row.size, person => row[person] + prices[person])
  some(lowest) = priced.filter(cost => cost.is_finite()).min() else return row.map(_ => 0.0)
  weights = priced.map(cost => ((lowest - cost) / blur_km).exp())
  total = weights.sum()
  weights.map(weight => weight / total)
}

pub fn column_hours(accounts: [Account], shares: [List<F64>], person: Int) -> F64 {
  List.filled_by(accounts.size, at => shares[at][person] * F64(accounts[at].work) / 100.0).sum()
}

pub fn largest_difference(a: [List<F64>], b: [List<F64>]) -> F64 {
  var largest = 0.0
  for index, row in a {
    for person, share in row {
      difference = (share - b[index][person]).abs()
      if difference.is_nan() { return F64.infinity() }
      largest = max(largest, difference)
    }
  }

  largest
}

// Sinkhorn scaling as the textbook has it: one table, whose rows and columns are scaled in turn.
// Returns each account's shares.
pub fn scale(
  accounts: [Account],
  rows: [List<F64>],
  bands: [Band],
  blur_km: F64,
) -> List<List<F64>> {
  weights = rows.map(row => row_shares(row, bands.map(_ => 0.0), blur_km))
  var shares = copy weights, scales = bands.map(_ => 1.0)

  // If the bands' edges add up to almost exactly the work, the scales creep along together for
  // millions of rounds while the table stays as it is. So the rounds have a limit too.
  for _ in 0..2_000_000 {
    var loads = bands.map(_ => 0.0)
    for index, row in weights {
      var total = 0.0
      for person, weight in row { total += weight * scales[person] }
      if total == 0.0 { continue }

      for person, weight in row {
        shares[index][person] = weight * scales[person] / total
        loads[person] += shares[index][person] * F64(accounts[index].work) / 100.0
      }
    }

    var largest_correction = 0.0
    for person, band in bands {
      if loads[person] == 0.0 { continue }
      unscaled = loads[person] / scales[person]
      wanted = unscaled.clamp(band.least, band.most)
      largest_correction = max(largest_correction, (wanted - loads[person]).abs())
      scales[person] = wanted / unscaled
    }

    if largest_correction < 1e-4 { break }
  }

  shares
}

// A load has to be in its band, and at the edge of it if there's a price to hold it there.
pub fn expect_balanced(load: F64, price: F64, band: Band, least_slack: F64) {
  slack = 0.002 * band.most + least_slack
  expect band.least - slack <= load <= band.most + slack
  expect price <= 0.0 or load >= band.most - slack
  expect price >= 0.0 or load <= band.least + slack
}
