import ./samples { account }

fn split(first_share: F32) -> List<Part> {
  [Part { person: 0, share: first_share }, Part { person: 1, share: 1.0 - first_share }]
}

test "a clear winner gets the account, and an account with no parts gets nobody" {
  accounts = [account(0.0, 5), account(0.0, 5), account(0.0, 5)]
  expect round_rows(accounts, [split(0.999), [], split(0.001)], 2) == [0, none, 1]
}

test "slivers win an account only when they add up to a whole one" {
  (count, won) = each((95, 0), (1050, 10))
  owners = round_rows(List.filled(count, account(0.0, 5)), List.filled(count, split(0.99)), 2)
  expect owners.count(owner => owner == 1) == won
}

test "two people who split everything end within half an account of their loads" (hours: List<u8>) {
  accounts = hours.map(size => account(0.0, size))
  owners = round_rows(accounts, hours.map(_ => split(0.625)), 2)
  var first_load = 0, total = 0
  for index, size in hours {
    total += size
    if owners[index] == 0 { first_load += size }
  }

  expect (F64(first_load) - 0.625 * F64(total)).abs() <= F64(hours.max() else 0) / 2.0
}
