// Turns the fractional table into whole accounts.
import ./fairness
import ./sales { Account }
import ./table { Part, Table }

// A share that's less than this part of the account's largest is a sliver.
const least_relative_share: F32 = 0.02

// Returns the person who's owed the most, among those with at least this share.
fn farthest_behind(parts: [Part], least_share: F32, behind: [F64]) -> u32 {
  owed = parts.max_by(part => (part.share >= least_share, behind[part.person], part.share))
    else panic("the account has parts")
  owed.person
}

// Returns an owner for each account that has parts. Taking each largest share would give everything
// to one of two people who share an office. So this tracks how far each person is behind their
// fractional load, and goes from large accounts to small ones, which make up the difference.
fn round_rows(accounts: [Account], rows: [List<Part>], team_size: Size) -> List<Size?> {
  var order = List.filled_by(accounts.size, index => index)
  order.sort_by_int(index => -accounts[index].work)

  var owners: List<Size?> = List.filled(accounts.size, none)
  var behind = List.filled(team_size, 0.0)
  for index in order {
    parts = rows[index]
    largest = parts.max_by(part => part.share) else continue
    hours = fairness.to_hours(accounts[index].work)
    for part in parts { behind[part.person] += F64(part.share) * hours }

    var owner = farthest_behind(parts, least_relative_share * largest.share, behind)

    // In a large office, one person's surplus may be spread over the others in nothing but slivers.
    if behind[owner] < 0.0 { owner = farthest_behind(parts, 0.0, behind) }

    behind[owner] -= hours
    owners[index] = Int(owner)
  }

  owners
}

// Returns an owner for each account in the table, and none for the others.
pub fn whole_owners(accounts: [Account], table: Table, scales: [F32]) -> List<Size?> {
  var rows = List.filled(accounts.size, List<Part>())
  table.each_row(scales, (index, parts) => { rows[index].extend(parts) })
  round_rows(accounts, rows, scales.size)
}
