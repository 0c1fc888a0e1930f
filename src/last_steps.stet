// The last steps of every plan, with or without a limit. Repair only offers an account to a few
// people, so these mend what it leaves, among the whole team.
import ./evening { Edges }
import ./key_accounts
import ./market { Market }
import ./moves { Limit }
import ./overtime
import ./plan { Plan }
import ./trading

// A change may make way for an earlier step, so each step only has its turn once those before it
// find nothing. It ends when none of them does.
pub fn run(market: Market, keys: [Size], edges: [Edges], edit plan: Plan, limit: Limit) {
  proved require plan.is_valid(market.team, market.accounts)
  proved require moves.is_within(limit, market.accounts, plan.owners)
  proved require key_accounts.are_keys_of(keys, market.accounts)
  claim plan.is_valid(market.team, market.accounts)
  claim moves.is_within(limit, market.accounts, plan.owners)
  claim overtime.is_relieved(market.team, market.accounts, plan, limit)
  claim key_accounts.are_kept(market.team, market.accounts, plan)

  loop {
    // 1. Move accounts to lessen overtime, but take no key account from its owner.
    overtime.relieve(market, edit plan, limit)

    // 2. Trade those that are too large to move. Trades don't count their moves, so under a limit
    // it's `chains` that looks for them, before this.
    if limit is none and trading.make_trades(market, edit plan) { continue }

    // 3. Give a key account back, if its owner now has room.
    if key_accounts.give_back(market.team, market.accounts, keys, edit plan) { continue }

    // 4. Move key accounts, as the last resort against overtime.
    if not keys.is_empty() and overtime.make_moves(market, edit plan, limit, spares_keys: false) {
      continue
    }

    // 5. Even the loads by harmless moves, which add no overtime.
    if not evening.make_moves(market, edges, edit plan, limit) { return }
  }
}
