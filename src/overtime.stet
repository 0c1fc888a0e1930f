// Repair only offers an account to a few neighbors, and in a nearly full team they may have no
// room. So whatever overtime it leaves is offered to the whole team.
import ./market { Market }
import ./moves { Limit }
import ./plan { Plan }
import ./revision { RankedMove, Revision }
import ./sales { Account, Language, Person, may_own, nobody, overtime_saved }

pub spec fn excess(load: Int, person: Person) -> Int { max(load - person.capacity, 0) }

spec fn total_excess(team: [Person], loads: [Int]) -> Int {
  range_list(0, min(team.size, loads.size)).sum(at => excess(loads[at], team[at]))
}

// Whether two people would have less overtime between them if this work moved.
spec fn would_help(team: [Person], loads: [Int], work: Int, giver: Int, taker: Int) -> Bool {
  loads.size == team.size
    and 0 <= giver < team.size
    and 0 <= taker < team.size
    and giver != taker
    and excess(loads[giver] - work, team[giver]) + excess(loads[taker] + work, team[taker])
      < excess(loads[giver], team[giver]) + excess(loads[taker], team[taker])
}

// Whether giving the account to some eligible colleague would lessen the team's overtime.
spec fn can_relieve(team: [Person], loads: [Int], account: Account, owner: u32) -> Bool {
  owner != nobody and any taker in 0..team.size {
    may_own(team, taker, account) and would_help(team, loads, account.work, owner, taker)
  }
}

// Whether the plan has no overtime that moving one account would lessen, unless that's one move
// more than the limit allows. An account that's new or has moved already can always move.
pub spec fn is_relieved(team: [Person], accounts: [Account], plan: Plan, limit: Limit) -> Bool {
  plan.owners.size == accounts.size and every index, account in accounts {
    not can_relieve(team, plan.loads, account, plan.owners[index])
      or (moves.is_used_up(limit, accounts, plan.owners) and account.is_held_by(plan.owners[index]))
  }
}

// The same rule from the user's side: any move that would help takes the plan past the limit.
pub proof fn only_the_limit_keeps_overtime(
  team: [Person],
  accounts: [Account],
  plan: Plan,
  limit: Limit,
  index: Size,
  taker: u32,
) {
  require is_relieved(team, accounts, plan, limit), index < accounts.size
  require plan.owners[index] != nobody, taker != nobody, may_own(team, taker, accounts[index])
  require would_help(team, plan.loads, accounts[index].work, plan.owners[index], taker)
  claim not moves.is_within(limit, accounts, plan.owners.with_item_at(index, taker))

  // The limit is used up and the account is with its old owner, so the move would be one too many.
  moves.count_with_owner(accounts, plan.owners, index, taker, accounts.size)
}

// Whether no move of this account that the limit allows would lessen overtime.
spec fn is_stuck(revision: Revision, index: Int) -> Bool {
  (market, plan) = (revision.market, revision.plan)
  0 <= index < market.accounts.size
    and plan.owners.size == market.accounts.size
    and (not can_relieve(market.team, plan.loads, market.accounts[index], plan.owners[index])
      or (moves.is_used_up(revision.limit, market.accounts, plan.owners)
        and market.accounts[index].is_held_by(plan.owners[index])))
}

// Whether the only moves that could lessen overtime would take a key account from its owner.
pub spec fn is_relieved_but_for_keys(revision: Revision) -> Bool {
  revision.plan.owners.size == revision.market.accounts.size
    and every index, account in revision.market.accounts {
      is_stuck(revision, index) or account.is_key_of(revision.plan.owners[index])
    }
}

// Whether nobody who can serve the language has more room than this.
spec fn is_most_room(team: [Person], loads: [Int], language: Language, most: Int) -> Bool {
  loads.size == team.size and every at, person in team {
    if person.can_serve(language) { person.capacity - loads[at] <= most }
  }
}

fn most_room(team: [Person], plan: Plan, language: Language) -> Int {
  proved require plan.loads.size == team.size
  claim is_most_room(team, plan.loads, language, result)

  var most = 0
  for person, member in team {
    if member.can_serve(language) { most = max(most, plan.room(team, person)) }
  }

  most
}

// Lists the accounts that would lessen overtime by going to someone else, whatever the limit.
fn find_movable(team: [Person], accounts: [Account], plan: Plan) -> List<Size> {
  proved require plan.is_valid(team, accounts)
  claim every index in result { index < accounts.size }
  claim every index, account in accounts {
    if can_relieve(team, plan.loads, account, plan.owners[index]) { result.has(index) }
  }

  var movable = List<Size>(), rooms = Map<Language, Int>()
  for index, owner in plan.owners {
    invariant every language, most in rooms { is_most_room(team, plan.loads, language, most) }

    if owner == nobody or plan.room(team, owner) >= 0 or accounts[index].is_locked { continue }
    Account { work, language, .. } = accounts[index]
    most = rooms.get_or_insert_by(language, () => most_room(team, plan, language))
    if overtime_saved(work, plan.room(team, owner), most) > 0 { movable.push(index) }
  }

  movable
}

spec fn has_all_with_room(team: [Person], loads: [Int], people: [u32]) -> Bool {
  loads.size == team.size
    and team.size <= nobody
    and not people.has(nobody)
    and every at, person in team {
      if loads[at] < person.capacity { people.has(u32(at)) }
    }
}

fn people_with_room(team: [Person], plan: Plan) -> List<u32> {
  proved require plan.loads.size == team.size
  claim has_all_with_room(team, plan.loads, result)

  var people = List<u32>()
  for person in 0..u32(team.size) {
    if plan.room(team, person) > 0 { people.push(person) }
  }

  people
}

// Whether the taker may own the account, and giving it to them would lessen overtime.
spec fn helps(revision: Revision, index: Int, taker: u32) -> Bool {
  (team, accounts, plan) = (revision.market.team, revision.market.accounts, revision.plan)
  0 <= index < accounts.size
    and plan.owners.size == accounts.size
    and may_own(team, taker, accounts[index])
    and would_help(team, plan.loads, accounts[index].work, plan.owners[index], taker)
}

spec fn overtime_of(revision: Revision) -> Int {
  total_excess(revision.market.team, revision.plan.loads)
}

fn make(move: RankedMove, edit revision: Revision) {
  proved require helps(revision, move.account, move.taker) and not revision.holds_back(move.account)
  proved require move.taker != nobody and revision.plan.owners[move.account] != nobody
  claim overtime_of(revision) < overtime_of(old revision)

  spec giver = revision.plan.owners[move.account]
  spec loads = revision.plan.loads
  revision.reassign(move.account, move.taker)

  // The total changes by the giver's part, and then by the taker's.
  proof excess_with_load(revision.market.team, loads, giver, revision.plan.loads[giver])
  spec halfway = loads.with_item_at(giver, revision.plan.loads[giver])
  proof excess_with_load(revision.market.team, halfway, move.taker, revision.plan.loads[move.taker])
}

proof fn excess_with_load(team: [Person], loads: [Int], person: Int, load: Int) {
  require loads.size == team.size, 0 <= person < team.size
  claim total_excess(team, loads.with_item_at(person, load))
    == total_excess(team, loads) - excess(loads[person], team[person]) + excess(load, team[person])
}

// Returns the account's best move to one of `takers`, of those that would lessen overtime. It goes
// by the cost for each hour saved, and then by the hours. A key account goes by the hours first, so
// that few have to move.
fn best_move(revision: Revision, index: Size, takers: [u32]) -> RankedMove? {
  proved require index < revision.market.accounts.size
  claim if result is some(move) {
    move.account == index and takers.has(move.taker) and helps(revision, index, move.taker)
  } else {
    every taker in takers { not helps(revision, index, taker) }
  }

  (market, plan) = (revision.market, revision.plan)
  (account, giver) = (market.accounts[index], plan.owners[index])
  giver_room = plan.room(market.team, giver)
  var best: RankedMove? = none
  for taker in takers {
    saved = overtime_saved(account.work, giver_room, plan.room(market.team, taker))
    if saved <= 0 or not may_own(market.team, taker, account) { continue }

    added = market.added_cost(account, giver, taker)
    rank = if account.is_key_of(giver) {
      (F64(-saved), added)
    } else {
      (max(added, 0.0) / F64(saved), F64(-saved))
    }

    if best is some(rival) and rival.rank <= rank { continue }
    best = RankedMove { account: index, taker, rank }
  }

  best
}

// Lists the moves of the `offered` accounts that help and that the limit allows, from the best.
fn find_moves(revision: Revision, offered: [Size], takers: [u32]) -> List<RankedMove> {
  proved require every index in offered { index < revision.market.accounts.size }
  proved require has_all_with_room(revision.market.team, revision.plan.loads, takers)
  claim every move in result {
    takers.has(move.taker)
      and helps(revision, move.account, move.taker)
      and not revision.holds_back(move.account)
  }

  claim if result.is_empty() {
    every index in offered { is_stuck(revision, index) }
  }

  claim terminates

  var helpful = List<RankedMove>()
  for index in offered {
    if revision.holds_back(index) { continue }
    if best_move(revision, index, takers) is some(move) { helpful.push(move) }
  }

  helpful.sort_by(move => move.rank)
  helpful
}

// Moves those of the `offered` accounts that help, from the best. Returns whether there were any.
fn make_moves(edit revision: Revision, offered: [Size]) -> Bool {
  proved require every index in offered { index < revision.market.accounts.size }
  claim result
    or (identical(revision, old revision) and every index in offered { is_stuck(revision, index) })
  claim overtime_of(revision) <= overtime_of(old revision) - Int(result)
  claim terminates

  takers = people_with_room(revision.market.team, revision.plan)
  helpful = find_moves(revision, offered, takers)
  if helpful.is_empty() { return false }
  for at, wanted in helpful {
    // Nothing can get in the way of the first move.
    invariant if at == 0 {
      identical(revision, old revision)
    } else {
      overtime_of(revision) < overtime_of(old revision)
    }

    // An earlier move may have used up the limit, the room or the overtime.
    if revision.holds_back(wanted.account) { continue }
    move = best_move(revision, wanted.account, takers) else continue
    make(move, edit revision)
  }

  true
}

// Moves accounts until no single move within the limit would lessen the team's overtime, but takes
// no key account from its owner.
pub fn relieve(edit revision: Revision) {
  claim is_relieved_but_for_keys(revision)
  claim overtime_of(revision) <= overtime_of(old revision)
  claim terminates

  Market { team, accounts, .. } = revision.market
  while revision.plan.overloads.any(hours => hours > 0) {
    decreases overtime_of(revision)

    movable = find_movable(team, accounts, revision.plan)
    offered = movable.filter(index => not accounts[index].is_key_of(revision.plan.owners[index]))
    if not make_moves(edit revision, offered) { return }
  }
}

// Takes key accounts from their owners where that lessens overtime. Returns whether it did. It
// comes after `relieve`, when no other account can help.
pub fn move_key_accounts(edit revision: Revision) -> Bool {
  proved require is_relieved_but_for_keys(revision)
  claim result
    or (identical(revision, old revision)
      and is_relieved(
        revision.market.team, revision.market.accounts, revision.plan, revision.limit,
      ))
  claim overtime_of(revision) <= overtime_of(old revision) - Int(result)
  claim terminates

  movable = find_movable(revision.market.team, revision.market.accounts, revision.plan)
  make_moves(edit revision, movable)
}
