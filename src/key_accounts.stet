// A key account is so large that it should stay with its owner. Plans are made as if it were
// locked, but it isn't: whoever could own it before still can.
import ./moves { Move }
import ./plan { Plan }
import ./sales { Account, Person, Work, may_own }

pub fn mark(edit accounts: [Account], least: Work) {
  claim accounts.size == old accounts.size
  claim every index, account in old accounts {
    identical(accounts[index], Account { ..account, is_key: account.work >= least })
  }

  for edit account in accounts { account.is_key = account.work >= least }
}

pub fn find(accounts: [Account]) -> List<Size> {
  var keys = List<Size>()
  for index, account in accounts {
    if account.is_key { keys.push(index) }
  }

  keys
}

// Gives key accounts back to their owners wherever that adds no overtime. Returns whether it did.
pub fn give_back(team: [Person], accounts: [Account], keys: [Size], edit plan: Plan) -> Bool {
  var has_given = false
  for index in keys {
    (account, owner) = (accounts[index], plan.owners[index])
    :person(holder) = account.incumbent else continue
    if holder == owner or not may_own(team, holder, account) { continue }
    move = Move { account: index, from: holder, to: owner }
    if move.saves_overtime(team, accounts, plan) { continue }
    plan.reassign(team, accounts, index, holder)
    has_given = true
  }

  has_given
}
