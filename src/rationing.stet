// Proposes owners for a goal whose own plan moves too many accounts. It keeps as many of that
// plan's best moves as it can, and mends the loads with the moves that are left.
import ./finishing { Market }
import ./ledger
import ./mending
import ./moves
import ./roster { Circles, Roster, miss_per_point }
import ./sales { nobody }

// Lists the accounts that `ideal` moves but needn't, from the one that it gains the most by. The
// scaling's prices say what a move is worth for balance.
fn rank_moves(market: Market, ideal: [u32]) -> List<Size> {
  var ranked = List<(F64, Size)>()
  for move in moves.list(market.accounts, ideal) {
    if market.holders[move.account] == nobody { continue }
    account = market.accounts[move.account]
    before = market.cost(account, move.from) + market.prices[move.from]
    after = market.cost(account, move.to) + market.prices[move.to]
    ranked.push((ledger.weighed(after - before, account.work), move.account))
  }

  ranked.sorted().map(((_, index)) => index)
}

// Less is better: the overtime, and then the widest and the average miss, in tenths of a point.
fn unfairness(roster: Roster) -> (Int, F64, F64) {
  var overtime = 0, widest = 0.0, average = 0.0
  for person in 0..u32(roster.desks.size) {
    tenths = 10.0 * roster.desks[person].miss() / miss_per_point
    overtime += roster.desks[person].overtime()
    widest = max(widest, tenths)
    average += tenths / F64(roster.desks.size)
  }

  (overtime, widest.ceil(), average.ceil())
}

pub data Brief {
  market: Market,
  fair_hours: [F64],
  tolerance: F64,  // the band, such as 0.1 for a tenth either way
  ideal: [u32],    // the owners that there would be with no limit
  limit: Int,
}

// Starts from the ideal owners, but with these accounts back where they were.
fn Brief.mended(self, returned: [Size], edit circles: Circles) -> Roster {
  var owners = copy @ideal
  for index in returned { owners[index] = @market.holders[index] }
  spare = @limit - moves.count(@market.accounts, owners)

  // The loose accounts do what they can before any move is spent.
  var roster = Roster(@market, @fair_hours, @tolerance, owners)
  mending.mend(edit roster, edit circles)
  roster.grant(spare)
  mending.mend(edit roster, edit circles)
  roster
}

const most_halvings = 5

// The limit has to allow for the forced moves.
pub fn Brief.propose(self) -> List<u32> {
  optional = rank_moves(@market, @ideal)
  forced = moves.count(@market.accounts, @ideal) - optional.size
  var circles = Circles(@market.team), best = @mended(optional, edit circles)
  var low = 0, high = min(@limit - forced, optional.size)
  for _ in 0..most_halvings {
    if low >= high { break }
    kept = (low + high + 1) / 2
    rival = @mended(optional[kept..], edit circles)
    if unfairness(rival) <= unfairness(best) { low = kept } else { high = kept - 1 }
    if (unfairness(rival), rival.cost()) < (unfairness(best), best.cost()) { best = rival }
  }

  best.owners
}
