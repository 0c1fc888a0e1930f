// Which accounts a plan moves and why, and how they count toward a limit.
import ./fairness { to_hours }
import ./plan { Plan }
import ./sales { Account, Person, nobody }
import ./score

// An account that goes from one member of the team to another. It's only a move if the giver is its
// present owner, so a plan may be made by many more transfers than it has moves.
pub data Transfer { account: Size, giver: u32, taker: u32 }

// Whether these are all the moved accounts and no others, with their true old and new owners.
// They're in the file's order, so none is there twice.
pub spec fn are_moves_of(moves: [Transfer], accounts: [Account], owners: [u32]) -> Bool {
  owners.size == accounts.size
    and (every move in moves {
      move.account < accounts.size
        and accounts[move.account].incumbent == :person(move.giver)
        and owners[move.account] == move.taker
        and move.taker != move.giver
        and move.taker != nobody
    })
    and (every index, account in accounts {
      if score.is_moved(account, owners[index]) {
        any move in moves { move.account == index }
      }
    })
    and every at in 1..moves.size { moves[at - 1].account < moves[at].account }
}

pub fn list(accounts: [Account], owners: [u32]) -> List<Transfer> {
  require owners.size == accounts.size
  claim are_moves_of(result, accounts, owners)
  claim result.size == score.count_moved(accounts, owners, accounts.size)

  var moves = List<Transfer>()
  for index, owner in owners {
    if owner != nobody and accounts[index].incumbent is :person(holder) and holder != owner {
      moves.push(Transfer { account: index, giver: holder, taker: owner })
    }
  }

  moves
}

// The most accounts that a plan may move, if there's a limit.
pub type Limit = Int?

pub spec fn is_within(limit: Limit, accounts: [Account], owners: [u32]) -> Bool {
  if limit is some(most) {
    score.count_moved(accounts, owners, accounts.size) <= most
  } else {
    true
  }
}

pub spec fn is_used_up(limit: Limit, accounts: [Account], owners: [u32]) -> Bool {
  limit is some(most) and score.count_moved(accounts, owners, accounts.size) >= most
}

// What an account adds to a plan's count of moves, if it has this owner.
pub fn charge(account: Account, owner: u32) -> Int {
  claim result == Int(score.is_moved(account, owner))

  Int(owner != nobody and account.incumbent is :person(holder) and holder != owner)
}

// The moves that a transfer uses up. It's -1 if the account goes back to its old owner.
pub fn Transfer.charge(self, accounts: [Account]) -> Int {
  charge(accounts[@account], @taker) - charge(accounts[@account], @giver)
}

pub fn count(accounts: [Account], owners: [u32]) -> Int {
  require owners.size == accounts.size
  claim result == score.count_moved(accounts, owners, accounts.size)

  var moved = 0
  for index, owner in owners { moved += charge(accounts[index], owner) }
  moved
}

// Giving one account to someone else changes the count by just that account's part.
pub proof fn count_with_owner(
  accounts: [Account],
  owners: [u32],
  index: Int,
  taker: u32,
  size: Int,
) {
  require owners.size == accounts.size, 0 <= index < accounts.size, size <= accounts.size
  claim score.count_moved(accounts, owners.with_item_at(index, taker), size)
    == score.count_moved(accounts, owners, size)
      + if index < size {
        Int(score.is_moved(accounts[index], taker))
          - Int(score.is_moved(accounts[index], owners[index]))
      } else {
        0
      }

  if size > 0 { count_with_owner(accounts, owners, index, taker, size - 1) }
}

// Whether the account's owner is on the team but may not keep it, and someone else may have it.
fn is_forced(team: [Person], account: Account) -> Bool {
  account.incumbent is :person(_)
    and sales.eligible_holder(team, account) is none
    and sales.obstacle(team, account) is none
}

// The number of accounts that every plan has to move.
pub fn count_forced(team: [Person], accounts: [Account]) -> Int {
  accounts.count(account => is_forced(team, account))
}

// How much farther the account is from its new owner than from its old one.
pub fn Transfer.added_km(self, team: [Person], accounts: [Account]) -> F64 {
  place = accounts[@account].place
  place.km_to(team[@taker].base) - place.km_to(team[@giver].base)
}

pub type Reason = forced | overtime | nearer | balance | other

// Whether giving just this account back would raise the team's overtime.
pub fn Transfer.saves_overtime(self, team: [Person], accounts: [Account], plan: Plan) -> Bool {
  sales.overtime_saved(accounts[@account].work, plan.room(team, @taker), plan.room(team, @giver))
    < 0
}

fn gap(load: Int, fair_hours: F64) -> F64 {
  if fair_hours > 0.0 { (to_hours(load) - fair_hours).abs() / fair_hours } else { 0.0 }
}

// The larger of the two people's gaps, if this much work went back to the old owner.
fn Transfer.larger_gap(self, fair_hours: [F64], plan: Plan, returned: Int) -> F64 {
  max(
    gap(plan.loads[@giver] + returned, fair_hours[@giver]),
    gap(plan.loads[@taker] - returned, fair_hours[@taker]),
  )
}

// Returns the first reason that fits. It goes by the finished plan, and not by how that was made.
pub fn Transfer.reason(
  self,
  team: [Person],
  accounts: [Account],
  fair_hours: [F64],
  plan: Plan,
) -> Reason {
  work = accounts[@account].work
  if is_forced(team, accounts[@account]) { return :forced }
  if @saves_overtime(team, accounts, plan) { return :overtime }
  if @added_km(team, accounts).round_to(1) < 0.0 { return :nearer }
  widening = @larger_gap(fair_hours, plan, work) - @larger_gap(fair_hours, plan, 0)
  if widening > score.noise { :balance } else { :other }
}
