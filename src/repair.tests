import ./samples { account, person }

// Repairs a plan for two people, at 0 and 100 km, who may each have any account. Each account is
// its position, its hours and its owner.
fn repair_pair(capacity: Int, band: Band, rows: [(F64, Int, Size)]) -> List<Size?> {
  team = [person(0.0, capacity), person(100.0, capacity)]
  var chosen = List<Offer?>(), offers = List<Offer>()
  for index, (km, _, owner) in rows {
    for taker, cost in [km, 100.0 - km] {
      offer = Offer { account: index, person: taker, cost, regret: cost - min(km, 100.0 - km) }
      offers.push(offer)
      if taker == owner { chosen.push(offer) }
    }
  }

  repaired(team, rows.map(row => account(row.0, row.1)), [band, band], chosen, offers)
}

const loose = Band { least: 0.0, most: 1000.0 }

test "an overload is mended by the account nearest the border" {
  expect repair_pair(20, loose, [(10.0, 10, 0), (40.0, 10, 0), (20.0, 10, 0)]) == [0, 1, 0]
}

test "a swap reaches a band that no single move does" {
  rows: List<(F64, Int, Size)> = [(0.0, 10, 0), (40.0, 12, 0), (60.0, 10, 1), (100.0, 8, 1)]
  expect repair_pair(99, Band { least: 20.0, most: 20.0 }, rows) == [0, 1, 0, 1]
}

test "an account goes to its cheapest owner if the loads allow, even with no hours" {
  expect repair_pair(99, loose, [(10.0, 5, 1), (90.0, 0, 0)]) == [0, 1]
  expect repair_pair(99, Band { least: 5.0, most: 9.0 }, [(5.0, 5, 0), (10.0, 5, 1)]) == [0, 1]
}

test "repair never adds to the total overload" (rows: List<(u8, u8, Bool)>, capacity: u8) {
  before = rows.map(row => (F64(row.0 % 101), Int(row.1), Size(Int(row.2))))
  after = repair_pair(capacity, Band { least: 100.0, most: 110.0 }, before)
  var loads_before = [0, 0], loads_after = [0, 0]
  for index, (_, hours, owner) in before {
    loads_before[owner] += hours
    loads_after[after[index] else panic("every account keeps an owner")] += hours
  }

  expect loads_after.sum(load => max(load - capacity, 0))
    <= loads_before.sum(load => max(load - capacity, 0))
}
