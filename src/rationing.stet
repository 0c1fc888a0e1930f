// Proposes owners for a goal whose own plan moves too many accounts.
import ./finishing { Market }
import ./ledger
import ./moves
import ./sales { nobody }

// Lists the accounts that `ideal` moves but needn't, from the one that it gains the most by. The
// scaling's prices say what a move is worth for balance.
fn rank_moves(market: Market, ideal: [u32]) -> List<Size> {
  var ranked = List<(F64, Size)>()
  for move in moves.list(market.accounts, ideal) {
    if market.holders[move.account] == nobody { continue }
    account = market.accounts[move.account]
    before = market.cost(account, move.from) + market.prices[move.from]
    after = market.cost(account, move.to) + market.prices[move.to]
    ranked.push((ledger.weighed(after - before, account.work), move.account))
  }

  ranked.sorted().map(((_, index)) => index)
}

// `ideal` has the owners that there would be with no limit.
pub fn propose(market: Market, ideal: [u32], limit: Int) -> List<u32> {
  optional = rank_moves(market, ideal)
  surplus = moves.count(market.accounts, ideal) - limit
  var owners = copy ideal
  for index in optional[optional.size - max(surplus, 0)..] { owners[index] = market.holders[index] }
  owners
}
