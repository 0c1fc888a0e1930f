// A key account is so large that it should stay with its owner. Plans are made as if it were
// locked, but it isn't: whoever could own it before still can.
import ./sales { Account, Work }

pub fn mark(edit accounts: [Account], least: Work) {
  claim accounts.size == old accounts.size
  claim every index, account in old accounts {
    identical(accounts[index], Account { ..account, is_key: account.work >= least })
  }

  for edit account in accounts { account.is_key = account.work >= least }
}

pub fn find(accounts: [Account]) -> List<Size> {
  var keys = List<Size>()
  for index, account in accounts {
    if account.is_key { keys.push(index) }
  }

  keys
}
