// Turns the fractional table into whole accounts.
import ./fairness
import ./layout { Layout }
import ./sales { Account }
import ./sinkhorn { Solution }
import ./table { Part }

// An account never goes to someone whose share is less than this part of its largest.
const least_relative_share: F32 = 0.02

// Returns an owner for each account that has parts. Taking each largest share would give everything
// to one of two people who share an office. So this tracks how far each person is behind their
// fractional load, and goes from large accounts to small ones, which make up the difference.
fn round_rows(accounts: [Account], rows: [List<Part>], team_size: Size) -> List<Size?> {
  var order = List.filled_by(accounts.size, index => index)
  order.sort_by_int(index => -accounts[index].work)

  var owners: List<Size?> = List.filled(accounts.size, none)
  var behind = List.filled(team_size, 0.0)
  for index in order {
    parts = rows[index]
    largest = parts.max_by(part => part.share) else continue
    hours = fairness.to_hours(accounts[index].work)
    for part in parts { behind[part.person] += F64(part.share) * hours }

    var owner = largest.person
    for part in parts {
      is_plausible = part.share >= least_relative_share * largest.share
      if is_plausible and behind[part.person] > behind[owner] { owner = part.person }
    }

    behind[owner] -= hours
    owners[index] = Int(owner)
  }

  owners
}

// Returns an owner for each account in the table, and none for the others.
pub fn whole_owners(accounts: [Account], layout: Layout, solution: Solution) -> List<Size?> {
  var rows = List.filled(accounts.size, List<Part>())
  solution.table.each_row(layout, solution.scales, (index, parts) => { rows[index].extend(parts) })
  round_rows(accounts, rows, layout.team_size)
}
