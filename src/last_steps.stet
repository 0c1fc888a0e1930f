// The last steps of every plan, with or without a limit. Repair only offers an account to a few
// people, so these mend what it leaves, among the whole team.
import ./evening { Edges }
import ./key_accounts
import ./market { Market }
import ./moves { Limit }
import ./overtime
import ./plan { Plan }
import ./revision { Revision }
import ./trading

// A change may make way for an earlier step, so each step only has its turn once those before it
// find nothing. It ends when none of them does.
pub fn run(market: Market, keys: [Size], edges: [Edges], take plan: Plan, limit: Limit) -> Plan {
  proved require plan.is_valid(market.team, market.accounts)
  proved require moves.is_within(limit, market.accounts, plan.owners)
  proved require key_accounts.are_keys_of(keys, market.accounts)
  claim result.is_valid(market.team, market.accounts)
  claim moves.is_within(limit, market.accounts, result.owners)
  claim overtime.is_relieved(market.team, market.accounts, result, limit)
  claim key_accounts.are_kept(market.team, market.accounts, result)

  // The steps share one count of the moves that the limit has left.
  var revision = Revision(market, plan, limit)
  loop {
    // 1. Move accounts to lessen overtime, but take no key account from its owner.
    overtime.relieve(edit revision)

    // 2. Trade those that are too large to move. These trades take any number of moves, so under a
    // limit `chains` has looked for them instead.
    if limit is none and trading.make_trades(edit revision) { continue }

    // 3. Give key accounts back, wherever that now adds no overtime.
    if key_accounts.give_back(edit revision, keys) { continue }

    // 4. Move key accounts, as the last resort against overtime.
    if not keys.is_empty() and overtime.move_key_accounts(edit revision) { continue }

    // 5. Even the loads by harmless moves.
    if not evening.make_moves(edit revision, edges) { return revision.into_plan() }
  }
}
