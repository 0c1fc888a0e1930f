// Slow checks of a plan, by the words of the rules. They work out the loads, the overtime and the
// moves for themselves, and mustn't share that with the code that they check.
import ./sales { Account, Person, may_own, nobody }

// Each person's work beyond their capacity. It's negative if they have room.
pub fn excesses_of(team: [Person], accounts: [Account], owners: [u32]) -> List<Int> {
  var excesses = team.map(member => -member.capacity)
  for index, owner in owners {
    if owner != nobody { excesses[owner] += accounts[index].work }
  }

  excesses
}

// The overtime that two people would gain between them, if the taker got this much more work.
pub fn added_overtime(excesses: [Int], giver: u32, taker: u32, work: Int) -> Int {
  (from, to) = (excesses[giver], excesses[taker])
  max(from - work, 0) + max(to + work, 0) - max(from, 0) - max(to, 0)
}

// Whether it's locked, or is a key account whose present owner may keep it.
pub fn is_pinned(team: [Person], one: Account) -> Bool {
  one.is_locked or (one.is_key and one.incumbent is :person(holder) and may_own(team, holder, one))
}

// One account going to someone else, and what that would add to the team's overtime.
pub data SingleMove { account: Account, giver: u32, taker: u32, added_overtime: Int }

// Tries every account with every other person who may own it.
pub fn each_single_move(team: [Person], accounts: [Account], owners: [u32], visit: fn(SingleMove)) {
  excesses = excesses_of(team, accounts, owners)
  for index, giver in owners {
    account = accounts[index]
    for taker in 0..u32(team.size) {
      if taker == giver or not may_own(team, taker, account) { continue }
      visit(SingleMove {
        account,
        giver,
        taker,
        added_overtime: added_overtime(excesses, giver, taker, account.work),
      })
    }
  }
}

fn count_as_moved(one: Account, owner: u32) -> Int {
  Int(owner != nobody and one.incumbent is :person(holder) and holder != owner)
}

// The owners have to keep to any limit, and a single move that would lessen overtime has to pass
// it.
pub fn expect_no_helpful_move(
  team: [Person],
  accounts: [Account],
  owners: [u32],
  limit: Int? = none,
) {
  moved = List.filled_by(owners.size, at => count_as_moved(accounts[at], owners[at])).sum()
  if limit is some(most) { expect moved <= most }
  each_single_move(team, accounts, owners, move => {
    after =
      moved - count_as_moved(move.account, move.giver) + count_as_moved(move.account, move.taker)
    expect move.added_overtime >= 0 or (limit is some(most) and after > most)
  })
}
