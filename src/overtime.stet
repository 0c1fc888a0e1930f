// Repair only offers an account to a few neighbors, and in a nearly full team they may have no
// room. So whatever overtime it leaves is offered to the whole team.
import ./market { Market }
import ./moves { Limit }
import ./plan { Plan }
import ./sales { Account, Language, Person, may_own, nobody, overtime_saved }
import ./score

pub spec fn excess(load: Int, person: Person) -> Int { max(load - person.capacity, 0) }

spec fn total_excess(team: [Person], loads: [Int]) -> Int {
  range_list(0, min(team.size, loads.size)).sum(at => excess(loads[at], team[at]))
}

// Whether two people would have less overtime between them if this work moved.
spec fn would_help(team: [Person], loads: [Int], work: Int, giver: Int, taker: Int) -> Bool {
  loads.size == team.size
    and 0 <= giver < team.size
    and 0 <= taker < team.size
    and giver != taker
    and excess(loads[giver] - work, team[giver]) + excess(loads[taker] + work, team[taker])
      < excess(loads[giver], team[giver]) + excess(loads[taker], team[taker])
}

// Whether giving the account to some eligible colleague would lessen the team's overtime.
spec fn can_relieve(team: [Person], loads: [Int], account: Account, owner: u32) -> Bool {
  owner != nobody and any taker in 0..team.size {
    may_own(team, taker, account) and would_help(team, loads, account.work, owner, taker)
  }
}

spec fn is_used_up(limit: Limit, accounts: [Account], owners: [u32]) -> Bool {
  limit is some(most) and score.count_moved(accounts, owners, accounts.size) >= most
}

// Whether the plan has no overtime that moving one account would lessen, unless that's one move
// more than the limit allows. An account that's new or has moved already can always move.
pub spec fn is_relieved(team: [Person], accounts: [Account], plan: Plan, limit: Limit) -> Bool {
  plan.owners.size == accounts.size and every index, account in accounts {
    not can_relieve(team, plan.loads, account, plan.owners[index])
      or (is_used_up(limit, accounts, plan.owners) and account.is_held_by(plan.owners[index]))
  }
}

// The same rule from the user's side: any move that would help takes the plan past the limit.
pub proof fn only_the_limit_keeps_overtime(
  team: [Person],
  accounts: [Account],
  plan: Plan,
  limit: Limit,
  index: Size,
  taker: u32,
) {
  require is_relieved(team, accounts, plan, limit), index < accounts.size
  require plan.owners[index] != nobody, taker != nobody, may_own(team, taker, accounts[index])
  require would_help(team, plan.loads, accounts[index].work, plan.owners[index], taker)
  claim not moves.is_within(limit, accounts, plan.owners.with_item_at(index, taker))

  // The limit is used up and the account is with its old owner, so the move would be one too many.
  moves.count_with_owner(accounts, plan.owners, index, taker, accounts.size)
}

// Whether any overtime that breaks that rule would need a key account to leave its owner.
pub spec fn is_relieved_but_for_keys(
  team: [Person],
  accounts: [Account],
  plan: Plan,
  limit: Limit,
) -> Bool {
  plan.owners.size == accounts.size and every index, account in accounts {
    not can_relieve(team, plan.loads, account, plan.owners[index])
      or (is_used_up(limit, accounts, plan.owners) and account.is_held_by(plan.owners[index]))
      or account.is_key_of(plan.owners[index])
  }
}

// Whether nobody who can serve the language has more room than this.
spec fn is_most_room(team: [Person], loads: [Int], language: Language, most: Int) -> Bool {
  loads.size == team.size and every at, person in team {
    if person.can_serve(language) { person.capacity - loads[at] <= most }
  }
}

fn most_room(team: [Person], plan: Plan, language: Language) -> Int {
  proved require plan.loads.size == team.size
  claim is_most_room(team, plan.loads, language, result)

  var most = 0
  for person, member in team {
    if member.can_serve(language) { most = max(most, plan.room(team, person)) }
  }

  most
}

// Lists the accounts that would lessen overtime by going to someone else.
fn find_movable(team: [Person], accounts: [Account], plan: Plan) -> List<Size> {
  proved require plan.is_valid(team, accounts)
  claim every index in result { index < accounts.size }
  claim every index, account in accounts {
    if can_relieve(team, plan.loads, account, plan.owners[index]) { result.has(index) }
  }

  var movable = List<Size>(), rooms = Map<Language, Int>()
  for index, owner in plan.owners {
    invariant every language, most in rooms { is_most_room(team, plan.loads, language, most) }

    if owner == nobody or plan.room(team, owner) >= 0 or accounts[index].is_locked { continue }
    Account { work, language, .. } = accounts[index]
    most = rooms.get_or_insert_by(language, () => most_room(team, plan, language))
    if overtime_saved(work, plan.room(team, owner), most) > 0 { movable.push(index) }
  }

  movable
}

spec fn has_all_with_room(team: [Person], loads: [Int], people: [u32]) -> Bool {
  loads.size == team.size
    and team.size <= nobody
    and not people.has(nobody)
    and every at, person in team {
      if loads[at] < person.capacity { people.has(u32(at)) }
    }
}

fn people_with_room(team: [Person], plan: Plan) -> List<u32> {
  proved require plan.loads.size == team.size
  claim has_all_with_room(team, plan.loads, result)

  var people = List<u32>()
  for person in 0..u32(team.size) {
    if plan.room(team, person) > 0 { people.push(person) }
  }

  people
}

data Move {
  account: Size,
  taker: u32,
  // Less is better: the cost for each hour of overtime saved, and then the hours. A key account
  // goes by the hours first, so that few have to move.
  rank: (F64, F64),
}

spec fn Move.helps(self, team: [Person], accounts: [Account], plan: Plan) -> Bool {
  @account < accounts.size
    and plan.owners.size == accounts.size
    and @taker != nobody
    and plan.owners[@account] != nobody
    and may_own(team, @taker, accounts[@account])
    and would_help(team, plan.loads, accounts[@account].work, plan.owners[@account], @taker)
}

fn Move.make(self, team: [Person], accounts: [Account], edit plan: Plan) {
  proved require plan.is_valid(team, accounts) and @helps(team, accounts, plan)
  claim plan.is_valid(team, accounts)
  claim total_excess(team, plan.loads) < total_excess(team, old plan.loads)
  claim score.count_moved(accounts, plan.owners, accounts.size)
    == score.count_moved(accounts, old plan.owners, accounts.size)
      - moves.charge(accounts[@account], (old plan.owners)[@account])
      + moves.charge(accounts[@account], @taker)

  proof moves.count_with_owner(accounts, plan.owners, @account, @taker, accounts.size)
  spec giver = plan.owners[@account]
  spec loads = plan.loads
  plan.reassign(team, accounts, @account, @taker)

  // The total changes by the giver's part, and then by the taker's.
  proof excess_with_load(team, loads, giver, plan.loads[giver])
  spec halfway = loads.with_item_at(giver, plan.loads[giver])
  proof excess_with_load(team, halfway, @taker, plan.loads[@taker])  // This is the taker's.
}

proof fn excess_with_load(team: [Person], loads: [Int], person: Int, load: Int) {
  require loads.size == team.size, 0 <= person < team.size
  claim total_excess(team, loads.with_item_at(person, load))
    == total_excess(team, loads) - excess(loads[person], team[person]) + excess(load, team[person])
}

// Returns the account's best move to one of `takers`, of those that would lessen overtime.
fn best_move(market: Market, plan: Plan, index: Size, takers: [u32]) -> Move? {
  proved require plan.is_valid(market.team, market.accounts) and index < market.accounts.size
  claim if result is some(move) {
    move.account == index
      and takers.has(move.taker)
      and may_own(market.team, move.taker, market.accounts[index])
      and would_help(
        market.team,
        plan.loads,
        market.accounts[index].work,
        plan.owners[index],
        move.taker,
      )
  } else {
    every taker in takers {
      not (may_own(market.team, taker, market.accounts[index])
        and would_help(
          market.team,
          plan.loads,
          market.accounts[index].work,
          plan.owners[index],
          taker,
        ))
    }
  }

  Market { team, accounts, .. } = market
  (account, giver) = (accounts[index], plan.owners[index])
  giver_room = plan.room(team, giver)
  var best: Move? = none
  for taker in takers {
    saved = overtime_saved(account.work, giver_room, plan.room(team, taker))
    if saved <= 0 or not may_own(team, taker, account) { continue }

    added = market.added_cost(account, giver, taker)
    rank = if account.is_key_of(giver) {
      (F64(-saved), added)
    } else {
      (max(added, 0.0) / F64(saved), F64(-saved))
    }

    if best is some(rival) and rival.rank <= rank { continue }
    best = Move { account: index, taker, rank }
  }

  best
}

// Lists the moves that help, from the best. Unless it `may_spend`, it leaves out those that would
// add to the plan's count.
fn find_moves(
  market: Market,
  plan: Plan,
  takers: [u32],
  may_spend: Bool,
  spares_keys: Bool,
) -> List<Move> {
  proved require plan.is_valid(market.team, market.accounts)
    and has_all_with_room(market.team, plan.loads, takers)
  claim every move in result {
    takers.has(move.taker)
      and move.helps(market.team, market.accounts, plan)
      and (may_spend or not market.accounts[move.account].is_held_by(plan.owners[move.account]))
  }

  claim if result.is_empty() {
    every index, account in market.accounts {
      not can_relieve(market.team, plan.loads, account, plan.owners[index])
        or (not may_spend and account.is_held_by(plan.owners[index]))
        or (spares_keys and account.is_key_of(plan.owners[index]))
    }
  }

  claim terminates

  Market { team, accounts, .. } = market
  var helpful = List<Move>()
  movable = find_movable(team, accounts, plan)
  for at, index in movable {
    invariant not helpful.is_empty() or every done in movable[..at] {
      not can_relieve(team, plan.loads, accounts[done], plan.owners[done])
        or (not may_spend and accounts[done].is_held_by(plan.owners[done]))
        or (spares_keys and accounts[done].is_key_of(plan.owners[done]))
    }

    if not may_spend and accounts[index].is_held_by(plan.owners[index]) { continue }
    if spares_keys and accounts[index].is_key_of(plan.owners[index]) { continue }
    if best_move(market, plan, index, takers) is some(move) { helpful.push(move) }
  }

  helpful.sort_by(move => move.rank)
  helpful
}

// Makes the moves that help, from the best. Returns whether there were any. If it `spares_keys`, it
// leaves out those that would take a key account from its owner.
pub fn make_moves(market: Market, edit plan: Plan, limit: Limit, spares_keys: Bool) -> Bool {
  proved require plan.is_valid(market.team, market.accounts)
    and moves.is_within(limit, market.accounts, plan.owners)
  claim moves.is_within(limit, market.accounts, plan.owners)
  claim plan.is_valid(market.team, market.accounts)
  claim result
    or (identical(plan, old plan)
      and is_relieved_but_for_keys(market.team, market.accounts, plan, limit))
  claim result or spares_keys or is_relieved(market.team, market.accounts, plan, limit)
  claim total_excess(market.team, plan.loads)
    <= total_excess(market.team, old plan.loads) - Int(result)
  claim terminates

  Market { team, accounts, .. } = market
  takers = people_with_room(team, plan)
  var spare = limit.map(most => most - moves.count(accounts, plan.owners))
  helpful = find_moves(market, plan, takers, spare != 0, spares_keys)
  if helpful.is_empty() { return false }
  for at, wanted in helpful {
    invariant match (limit, spare) {
      (some(most), some(left)) =>
        0 <= left and left == most - score.count_moved(accounts, plan.owners, accounts.size)
      else => limit is none and spare is none
    }

    // Nothing can get in the way of the first move.
    invariant if at == 0 {
      identical(plan, old plan)
    } else {
      total_excess(team, plan.loads) < total_excess(team, old plan.loads)
    }

    // An earlier move may have used up the limit, the room or the overtime.
    (account, giver) = (accounts[wanted.account], plan.owners[wanted.account])
    if spare == 0 and account.is_held_by(giver) { continue }
    move = best_move(market, plan, wanted.account, takers) else continue
    move.make(team, accounts, edit plan)
    spare =
      spare.map(left => left + moves.charge(account, giver) - moves.charge(account, move.taker))
  }

  true
}

// Moves accounts until no single move within the limit would lessen the team's overtime, but takes
// no key account from its owner.
pub fn relieve(market: Market, edit plan: Plan, limit: Limit) {
  proved require plan.is_valid(market.team, market.accounts)
    and moves.is_within(limit, market.accounts, plan.owners)
  claim moves.is_within(limit, market.accounts, plan.owners)
  claim plan.is_valid(market.team, market.accounts)
    and is_relieved_but_for_keys(market.team, market.accounts, plan, limit)
  claim total_excess(market.team, plan.loads) <= total_excess(market.team, old plan.loads)
  claim terminates

  Market { team, .. } = market
  while plan.overloads.any(hours => hours > 0) {
    decreases total_excess(team, plan.loads)

    if not make_moves(market, edit plan, limit, spares_keys: true) { return }
  }
}
