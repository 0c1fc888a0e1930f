// A key account is so large that it should stay with its owner. Plans are made as if it were
// locked, but it isn't: whoever could own it before still can.
import ./market { Market }
import ./moves { Transfer }
import ./overtime { excess }
import ./plan { Plan }
import ./revision { Revision }
import ./sales { Account, Person, Work, may_own }

pub fn mark(edit accounts: [Account], least: Work) {
  claim accounts.size == old accounts.size
  claim every index, account in old accounts {
    identical(accounts[index], Account { ..account, is_key: account.work >= least })
  }

  for edit account in accounts { account.is_key = account.work >= least }
}

pub spec fn are_keys_of(keys: [Size], accounts: [Account]) -> Bool {
  (every index in keys { index < accounts.size and accounts[index].is_key })
    and every index, account in accounts {
      if account.is_key { keys.has(index) }
    }
}

pub fn find(accounts: [Account]) -> List<Size> {
  claim are_keys_of(result, accounts)

  var keys = List<Size>()
  for index, account in accounts {
    if account.is_key { keys.push(index) }
  }

  keys
}

// Whether the account is with its old owner, unless they may not keep it, or giving it back would
// add to the team's overtime.
spec fn is_kept(team: [Person], loads: [Int], account: Account, owner: u32) -> Bool {
  if account.incumbent is :person(holder) and holder != owner and may_own(team, holder, account) {
    loads.size == team.size
      and owner < team.size
      and excess(loads[holder] + account.work, team[holder])
          + excess(loads[owner] - account.work, team[owner])
        > excess(loads[holder], team[holder]) + excess(loads[owner], team[owner])
  } else {
    true
  }
}

pub spec fn are_kept(team: [Person], accounts: [Account], plan: Plan) -> Bool {
  plan.owners.size == accounts.size and every index, account in accounts {
    if account.is_key { is_kept(team, plan.loads, account, plan.owners[index]) }
  }
}

// The same rule from the owner's side: I never lose a key account that I can serve and have room
// for.
pub proof fn room_keeps_a_key_account(
  team: [Person],
  accounts: [Account],
  plan: Plan,
  index: Size,
  holder: u32,
) {
  require plan.is_valid(team, accounts), are_kept(team, accounts, plan)
  require index < accounts.size,
    accounts[index].is_key,
    accounts[index].incumbent == :person(holder)
  require may_own(team, holder, accounts[index])
  require plan.loads[holder] + accounts[index].work <= team[holder].capacity
  claim plan.owners[index] == holder
}

// Gives key accounts back to their owners wherever that adds no overtime. Returns whether it did.
pub fn give_back(edit revision: Revision, keys: [Size]) -> Bool {
  proved require are_keys_of(keys, revision.market.accounts)
  claim result
    or (identical(revision, old revision)
      and are_kept(revision.market.team, revision.market.accounts, revision.plan))
  claim revision.moved() <= (old revision).moved()

  Market { team, accounts, .. } = revision.market
  var has_given = false
  for index in keys {
    (account, owner) = (accounts[index], revision.plan.owners[index])
    if account.is_held_by(owner) { continue }
    holder = sales.eligible_holder(team, account) else continue
    move = Transfer { account: index, giver: holder, taker: owner }
    if move.saves_overtime(team, accounts, revision.plan) { continue }
    revision.reassign(index, holder)
    has_given = true
  }

  has_given
}
