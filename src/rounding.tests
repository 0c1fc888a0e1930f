import ./atlas { Atlas }
import ./layout { Layout }
import ./samples { account, locked, person }
import ./table { Terms }

// Rounds two people's accounts, from the largest to the smallest.
fn round_rows(accounts: [Account], rows: [List<Part>]) -> List<u32> {
  var owners = accounts.map(_ => nobody), behind = [0.0, 0.0]
  for at in List.filled_by(accounts.size, at => at).sorted_by(at => -accounts[at].work) {
    owners[at] = round_large(rows[at], fairness.to_hours(accounts[at].work), edit behind)
  }

  owners
}

// Rounds the table of two people who are 100 km apart, with no prices.
fn round_table(accounts: [Account], least_large_hours: F32, loads: [F64]) -> List<u32> {
  team = [person(0.0, 9999), person(100.0, 9999)]
  shares = Shares(team, accounts)
  atlas = Atlas(Layout(team, accounts, shares.pools))
  scaled = atlas.table([0.0, 0.0], Terms { move_km: 0.0, blur_km: 10.0 })
  Queue(team, accounts, shares, least_large_hours)
    .round(proof_only(team), accounts, scaled, [1.0, 1.0], loads).owners
}

fn split(first_share: F32) -> List<Part> {
  [Part { person: 0, share: first_share }, Part { person: 1, share: 1.0 - first_share }]
}

test "a clear winner gets an account of any size, a lock is kept, and the rest get nobody" {
  accounts = [account(15.0, 5), locked(account(0.0, 5), 0), account(85.0, 5), account(0.0, 5, "eu")]
  expect round_table(accounts, each(0.0, 9.0), [5.0, 5.0]) == [0, 0, 1, nobody]
}

test "small accounts bring each load to within one of them of its fractional one" {
  accounts = List.filled_by(600, at => account(45.0, 1 + at % 5))
  first_load = 1800.0 / (1.0 + (-1.0).exp())
  owners = round_table(accounts, 9.0, [first_load, 1800.0 - first_load])
  rounded = List.filled_by(600, at => if owners[at] == 0 { 1 + at % 5 } else { 0 }).sum()
  expect (F64(rounded) - first_load).abs() <= 5.0
}

test "slivers win an account only when they add up to a whole one" {
  (count, won) = each((95, 0), (1050, 10))
  owners = round_rows(List.filled(count, account(0.0, 5)), List.filled(count, split(0.99)))
  expect owners.count(owner => owner == 1) == won
}

test "two people who split everything end within half an account of their loads" (hours: List<u8>) {
  accounts = hours.map(size => account(0.0, size))
  owners = round_rows(accounts, hours.map(_ => split(0.625)))
  var first_load = 0, total = 0
  for index, size in hours {
    total += size
    if owners[index] == 0 { first_load += size }
  }

  expect (F64(first_load) - 0.625 * F64(total)).abs() <= F64(hours.max() else 0) / 2.0
}
