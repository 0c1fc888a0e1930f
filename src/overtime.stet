// Repair only offers an account to a few neighbors, and in a nearly full team they may have no
// room. So whatever overtime it leaves is offered to the whole team.
import ./plan { Plan }
import ./sales { Account, Language, Person, may_own, nobody }

// The work that someone can still take on. It's negative if they have overtime.
fn room(team: [Person], plan: Plan, person: Size) -> Int {
  team[person].capacity - plan.loads[person]
}

// Whether two people have less overtime between them once this work has moved. The taker may end up
// with some, if it's less than the giver sheds.
fn lessens_overtime(work: Int, giver_room: Int, taker_room: Int) -> Bool {
  giver_room < 0 < taker_room and 0 < work < taker_room - giver_room
}

fn most_room(team: [Person], plan: Plan, language: Language) -> Int {
  var most = 0
  for person, member in team {
    if member.can_serve(language) { most = max(most, room(team, plan, person)) }
  }

  most
}

// Lists the accounts that would lessen overtime by going to someone else.
fn find_movable(team: [Person], accounts: [Account], plan: Plan) -> List<Size> {
  var movable = List<Size>(), rooms = Map<Language, Int>()
  for index, owner in plan.owners {
    if owner == nobody or room(team, plan, owner) >= 0 or accounts[index].is_locked { continue }
    Account { work, language, .. } = accounts[index]
    most = rooms.get_or_insert_by(language, () => most_room(team, plan, language))
    if lessens_overtime(work, room(team, plan, owner), most) { movable.push(index) }
  }

  movable
}

fn people_with_room(team: [Person], plan: Plan) -> List<u32> {
  var people = List<u32>()
  for person in 0..u32(team.size) {
    if room(team, plan, person) > 0 { people.push(person) }
  }

  people
}

data Move {
  account: Size,
  taker: u32,
  // Less is better: the cost for each hour of overtime saved, and then the hours.
  rank: (F64, Int),
}

// Returns the account's best move to one of `takers`, of those that would lessen overtime.
fn best_move(
  team: [Person],
  accounts: [Account],
  plan: Plan,
  index: Size,
  takers: [u32],
  cost: fn(Account, u32) -> F64,
) -> Move? {
  (account, giver) = (accounts[index], plan.owners[index])
  giver_room = room(team, plan, giver)
  var best: Move? = none
  for taker in takers {
    taker_room = room(team, plan, taker)
    if not lessens_overtime(account.work, giver_room, taker_room) { continue }
    if not may_own(team, taker, account) { continue }

    saved = min(account.work, -giver_room) - max(account.work - taker_room, 0)
    added_km = max(cost(account, taker) - cost(account, giver), 0.0)
    rank = (added_km * F64(account.work) / F64(saved), -saved)
    if best is some(rival) and rival.rank <= rank { continue }
    best = Move { account: index, taker, rank }
  }

  best
}

// Makes the moves that help, from the best. Returns whether there were any.
fn make_moves(
  team: [Person],
  accounts: [Account],
  edit plan: Plan,
  cost: fn(Account, u32) -> F64,
) -> Bool {
  takers = people_with_room(team, plan)
  var moves = List<Move>()
  for index in find_movable(team, accounts, plan) {
    if best_move(team, accounts, plan, index, takers, cost) is some(move) { moves.push(move) }
  }

  if moves.is_empty() { return false }
  moves.sort_by(move => move.rank)
  for wanted in moves {
    // An earlier move may have used up the room, or the overtime.
    move = best_move(team, accounts, plan, wanted.account, takers, cost) else continue
    plan.reassign(team, accounts, move.account, move.taker)
  }

  true
}

// Moves accounts until no single move would lessen the team's overtime. `cost` is that of an hour
// of an account with some owner.
pub fn relieve(
  team: [Person],
  accounts: [Account],
  edit plan: Plan,
  cost: fn(Account, u32) -> F64,
) {
  while plan.overloads.any(hours => hours > 0) {
    if not make_moves(team, accounts, edit plan, cost) { return }
  }
}
