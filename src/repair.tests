import random
import ./band { Band }
import ./plain_repair
import ./samples { account, person }

// Repairs a plan for two people, at 0 and 100 km, who may each have any account. Each account is
// its position, its hours and its owner.
fn repair_pair(capacity: Int, band: Band, rows: [(F64, Int, Size)]) -> List<u32> {
  var holdings = List<Holding>(), offers = List<Offer>(), loads = [0, 0]
  for index, (km, hours, owner) in rows {
    loads[owner] += 100 * hours
    for taker, cost in [km, 100.0 - km] {
      regret = F32(cost - min(km, 100.0 - km))
      offers.push(Offer { account: u32(index), person: u32(taker), cost, regret })
      if taker == owner {
        holdings.push(Holding { person: u32(owner), cost, work: 100 * hours })
      }
    }
  }

  var books = Ledger([person(0.0, capacity), person(100.0, capacity)], [band, band], loads)
  repaired(edit books, holdings, offers).map(holding => holding.person)
}

const loose = Band { least: 0.0, most: 1000.0 }

test "an overload is mended by the account nearest the border" {
  expect repair_pair(20, loose, [(10.0, 10, 0), (40.0, 10, 0), (20.0, 10, 0)]) == [0, 1, 0]
}

test "a swap reaches a band that no single move does" {
  rows: List<(F64, Int, Size)> = [(0.0, 10, 0), (40.0, 12, 0), (60.0, 10, 1), (100.0, 8, 1)]
  expect repair_pair(99, Band { least: 20.0, most: 20.0 }, rows) == [0, 1, 0, 1]
}

test "an account goes to its cheapest owner if the loads allow" {
  expect repair_pair(99, loose, [(10.0, 5, 1), (90.0, 1, 0)]) == [0, 1]
  expect repair_pair(99, Band { least: 5.0, most: 9.0 }, [(5.0, 5, 0), (10.0, 5, 1)]) == [0, 1]
}

test "repair never adds to the total overload" (rows: List<(u8, u8, Bool)>, capacity: u8) {
  before = rows.map(row => (F64(row.0 % 101), Int(row.1), Size(Int(row.2))))
  after = repair_pair(capacity, Band { least: 100.0, most: 110.0 }, before)
  var loads_before = [0, 0], loads_after = [0, 0]
  for index, (_, hours, owner) in before {
    loads_before[owner] += hours
    loads_after[after[index]] += hours
  }

  expect loads_after.sum(load => max(load - capacity, 0))
    <= loads_before.sum(load => max(load - capacity, 0))
}

test "repair makes the same changes as the plain version" (seed: u16, count: u8) {
  var rng = random.new(seed)
  team_size = rng.between(1, 8)
  usual_hours = 10 * Int(count) / team_size
  team = List.filled_by(team_size, _ => person(0.0, usual_hours + rng.below(30)))
  bands = team.map(_ => Band {
    least: F64(usual_hours - rng.below(9)),
    most: F64(usual_hours + rng.below(9)),
  })

  accounts = List.filled_by(count, _ => account(0.0, rng.below(21)))

  var offers = List<plain_repair.Offer>(), chosen = List<plain_repair.Offer?>()
  var holdings = List<Holding>(), loads = team.map(_ => 0)
  for index, wanted in accounts {
    owner = rng.below(team_size)
    for taker in 0..team_size {
      if taker != owner and rng.chance(0.5) { continue }
      cost = F64(rng.below(50))
      offer = plain_repair.Offer { account: index, person: taker, cost, regret: F64(rng.below(9)) }
      offers.push(offer)
      if taker != owner { continue }
      chosen.push(offer)
      holdings.push(Holding { person: u32(owner), cost, work: wanted.work })
      loads[owner] += wanted.work
    }
  }

  var books = Ledger(team, bands, loads)
  same_offers = offers.map(one => Offer {
    account: u32(one.account),
    person: u32(one.person),
    cost: one.cost,
    regret: F32(one.regret),
  })

  owners: List<Size?> =
    repaired(edit books, holdings, same_offers).map(holding => Size(holding.person))
  expect owners == plain_repair.repaired(team, accounts, bands, chosen, offers)
}
