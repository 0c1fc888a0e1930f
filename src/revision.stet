// A plan that's going through the last steps. They all change it by `reassign`, which keeps it
// valid and within the limit.
import ./market { Market }
import ./moves { Limit }
import ./plan { Plan, work_for }
import ./score

pub type Revision {
  pub readonly market: Market,
  pub readonly limit: Limit,
  pub readonly plan: Plan,
  spare: Int?,  // the moves that the limit has left
}
  claim @plan.is_valid(@market.team, @market.accounts)
  claim moves.is_within(@limit, @market.accounts, @plan.owners)
  claim match (@limit, @spare) {
    (some(most), some(left)) =>
      left == most - score.count_moved(@market.accounts, @plan.owners, @market.accounts.size)
    else => @limit is none and @spare is none
  }

pub spec fn Revision.moved(self) -> Int {
  score.count_moved(@market.accounts, @plan.owners, @market.accounts.size)
}

pub fn Revision.new(market: Market, take plan: Plan, limit: Limit) -> Revision {
  proved require plan.is_valid(market.team, market.accounts)
  proved require moves.is_within(limit, market.accounts, plan.owners)
  claim identical(result.market, market) and result.limit == limit

  spare = limit.map(most => most - moves.count(market.accounts, plan.owners))
  Revision { market, limit, plan, spare }
}

// Whether the limit keeps the account where it is. One that's new or has moved already is free to
// go.
pub inline fn Revision.holds_back(self, index: Size) -> Bool {
  proved require index < @market.accounts.size
  claim result
    == (moves.is_used_up(@limit, @market.accounts, @plan.owners)
      and @market.accounts[index].is_held_by(@plan.owners[index]))

  @spare == 0 and @market.accounts[index].is_held_by(@plan.owners[index])
}

pub fn Revision.reassign(edit self, index: Size, taker: u32) {
  proved require index < @market.accounts.size and not @holds_back(index)
  claim identical(@market, old @market) and @limit == old @limit
  claim @plan.owners == (old @plan.owners).with_item_at(index, taker)
  claim every person, load in old @plan.loads {
    @plan.loads[person]
      == load
        - work_for(person, @market.accounts[index], (old @plan.owners)[index])
        + work_for(person, @market.accounts[index], taker)
  }

  Market { team, accounts, .. } = @market
  charge = moves.Transfer { account: index, giver: @plan.owners[index], taker }.charge(accounts)

  // The count of moves changes by just this account's charge.
  proof moves.count_with_owner(accounts, @plan.owners, index, taker, accounts.size)
  @plan.reassign(team, accounts, index, taker)
  @spare = @spare.map(left => left - charge)
}

pub fn Revision.into_plan(take self) -> Plan {
  claim identical(result, old @plan)

  take @plan
}

// A move that a step could make. Each step has its own way to rank them, and less is better.
pub data RankedMove { account: Size, taker: u32, rank: (F64, F64) }
