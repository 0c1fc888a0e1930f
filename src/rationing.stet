// Proposes owners for a goal whose own plan moves too many accounts. It keeps as many of that
// plan's best moves as it can, and mends the loads with the moves that are left.
import ./market { Market }
import ./mending
import ./moves
import ./roster { Circles, Roster, miss_per_point }
import ./sales { nobody }
import ./saving { Search }

// What's gained by moving the account from its old owner. The scaling's prices say what that's
// worth for balance.
fn worth(market: Market, index: Size, owner: u32) -> F64 {
  (account, holder) = (market.accounts[index], market.holders[index])
  before = market.cost(account, holder) + market.prices[holder]
  after = market.cost(account, owner) + market.prices[owner]
  (before - after) * F64(account.work)
}

// Lists the accounts that `ideal` moves but needn't, from the one that it gains the most by.
fn rank_moves(market: Market, ideal: [u32]) -> List<Size> {
  optional =
    moves.list(market.accounts, ideal).filter(move => market.holders[move.account] != nobody)
  ranked = optional.map(move => (-worth(market, move.account, move.taker), move.account)).sorted()
  ranked.map(((_, index)) => index)
}

// Less is better: the overtime, and then the widest and the average miss, in tenths of a point.
fn unfairness(roster: Roster) -> (Int, F64, F64) {
  var overtime = 0, widest = 0.0, average = 0.0
  for person in 0..u32(roster.desks.size) {
    tenths = 10.0 * roster.desks[person].miss() / miss_per_point
    overtime += roster.desks[person].overtime()
    widest = max(widest, tenths)
    average += tenths / F64(roster.desks.size)
  }

  (overtime, widest.ceil(), average.ceil())
}

pub data Brief {
  market: Market,
  fair_hours: [F64],
  tolerance: F64,  // the band, such as 0.1 for a tenth either way
  ideal: [u32],    // the owners that there would be with no limit
  limit: Int,
}

// Starts from the ideal owners, but with these accounts back where they were.
fn Brief.mended(self, returned: [Size], edit circles: Circles) -> Roster {
  var owners = copy @ideal
  for index in returned { owners[index] = @market.holders[index] }
  spare = @limit - moves.count(@market.accounts, owners)

  // The loose accounts do what they can before any move is spent.
  var roster = Roster(@market, @fair_hours, @tolerance, owners)
  mending.mend(edit roster, edit circles)
  roster.grant(spare)
  mending.mend(edit roster, edit circles)
  roster
}

// Returns the best of several mended rosters. The first keeps none of the `optional` moves, and
// each later one keeps more of them for as long as that's no less fair.
fn Brief.best_mended(self, optional: [Size], tries: Size, edit circles: Circles) -> Roster {
  forced = moves.count(@market.accounts, @ideal) - optional.size
  var best = @mended(optional, edit circles)
  var low = 0, high = min(@limit - forced, optional.size), guess = min(best.spare, high)
  for _ in 1..tries {
    if low >= high { break }
    kept = max((low + high + 1) / 2, if guess <= high { guess } else { 0 })
    rival = @mended(optional[kept..], edit circles)
    if unfairness(rival) <= unfairness(best) {
      (low, guess) = (kept, kept + rival.spare)
    } else {
      high = kept - 1
    }

    if (unfairness(rival), rival.cost()) < (unfairness(best), best.cost()) { best = rival }
  }

  best
}

// With more accounts than this, the searches are cut short, so that they still take only seconds.
const many_accounts = 10_000

// The limit has to allow for the forced moves.
pub fn Brief.propose(self) -> List<u32> {
  optional = rank_moves(@market, @ideal)
  (tries, search) = if @ideal.size <= many_accounts {
    (8, Search { passes: 8, takers: roster.small_team, swaps: 8, toll: 0.0 })
  } else {
    first_dropped = optional.get(@limit).map(index => worth(@market, index, @ideal[index])) else 0.0
    (3, Search { passes: 3, takers: 6, swaps: 2, toll: max(first_dropped / 2.0, 0.0) })
  }

  var circles = Circles(@market.team), best = @best_mended(optional, tries, edit circles)
  saving.save(edit best, edit circles, @ideal, search)
  best.owners
}
