// An account can be too large to move by itself, since nobody has that much room. It can still be
// traded for some of a colleague's smaller ones.
import ./market { Market }
import ./plan { Plan }
import ./revision { Revision }
import ./sales { Account, Person, is_movable, may_own, nobody }

// An account is offered to this many of the nearest colleagues who have room.
const most_partners = 16

// Someone with overtime, and a colleague with room.
data Pair { giver: u32, taker: u32, overtime: Int, room: Int }

// The overtime that the two are spared if the taker ends up with this much more work.
fn Pair.saved(self, work: Int) -> Int { sales.overtime_saved(work, -@overtime, @room) }

data Trade {
  taker: u32,
  given: Size,
  returned: List<Size>,
  price: F64,  // the added cost for each hour of overtime that it saves
}

spec fn are_open_to(team: [Person], accounts: [Account], person: u32, indexes: [Size]) -> Bool {
  every index in indexes {
    index < accounts.size and may_own(team, person, accounts[index])
  }
}

spec fn Trade.is_allowed(self, team: [Person], accounts: [Account], giver: u32) -> Bool {
  @given < accounts.size
    and may_own(team, @taker, accounts[@given])
    and are_open_to(team, accounts, giver, @returned)
}

fn open_to(team: [Person], accounts: [Account], person: u32, indexes: [Size]) -> List<Size> {
  claim are_open_to(team, accounts, person, result)

  indexes.filter(index => may_own(team, person, accounts[index]))
}

// Sorts accounts from the one that's cheapest to hand over. Once those of one size add up to
// `enough` work, it leaves out the rest of that size, which could only make a dearer trade.
fn cheapest_first(
  accounts: [Account],
  indexes: [Size],
  enough: Int,
  added_cost: fn(Account) -> F64,
) -> List<Size> {
  claim every index in result { indexes.has(index) }

  var kept = List<Size>(), totals = Map<Int, Int>()
  for (_, index) in indexes.map(at => (added_cost(accounts[at]), at)).sorted() {
    edit total = totals.get_or_insert(accounts[index].work, 0)
    if total >= enough { continue }
    total += accounts[index].work
    kept.push(index)
  }

  kept
}

// Goes through the taker's accounts in order, and picks those that help in return for this work.
// None of them is smaller than `least`.
fn Pair.pick_returns(
  self,
  accounts: [Account],
  work: Int,
  theirs: [Size],
  least: Int,
) -> List<Size> {
  claim every index in result { theirs.has(index) }

  var returned = List<Size>(), net = work
  for index in theirs {
    // Either the trade saves all that it can, or no more would fit.
    if net <= max(max(@overtime, @room), least) { break }
    left = net - accounts[index].work
    if left > 0 and @saved(left) > @saved(net) {
      returned.push(index)
      net = left
    }
  }

  returned
}

// Returns the cheapest trade of one of the giver's `offered` accounts for some that the taker
// holds.
fn Pair.best_trade(self, market: Market, offered: [Size], held: [Size]) -> Trade? {
  claim if result is some(trade) { trade.is_allowed(market.team, market.accounts, @giver) }

  Market { team, accounts, .. } = market

  // Only one account is given, so one of each size is enough.
  ours = cheapest_first(
    accounts,
    open_to(team, accounts, @taker, offered),
    1,
    one => market.added_cost(one, @giver, @taker),
  )
  most = ours.map(at => Int(accounts[at].work)).max() else return none
  tradable = held.filter(at => accounts[at].work < most and is_movable(team, accounts[at]))
  theirs = open_to(team, accounts, @giver, tradable)

  // The largest or the smallest accounts sometimes fit where the cheapest don't.
  cheapest = cheapest_first(
    accounts,
    theirs,
    most,
    one => market.cost(one, @giver) - market.cost(one, @taker),
  )
  largest = cheapest.sorted_by(at => -accounts[at].work)
  smallest = cheapest.sorted_by(at => accounts[at].work)
  least = smallest.first().map(at => Int(accounts[at].work)) else 0

  prove are_open_to(team, accounts, @giver, cheapest) and are_open_to(team, accounts, @taker, ours)
  prove are_open_to(team, accounts, @giver, largest)
    and are_open_to(team, accounts, @giver, smallest)

  var best: Trade? = none
  for given in ours {
    work = accounts[given].work
    too_large = largest.partition_point(at => accounts[at].work >= work)
    for order in [cheapest[..], largest[too_large..], smallest[..]] {
      returned = @pick_returns(accounts, work, order, least)
      saved = @saved(work - returned.sum(at => Int(accounts[at].work)))
      if saved <= 0 { continue }

      added = market.added_cost(accounts[given], @giver, @taker)
        - returned.sum(at => market.added_cost(accounts[at], @giver, @taker))
      price = added / F64(saved)
      if best is some(rival) and rival.price <= price { continue }
      best = Trade { taker: @taker, given, returned, price }
    }
  }

  best
}

// Returns the nearest people who have room and may own one of these accounts. In an office, those
// with the most room come first.
fn find_partners(
  team: [Person],
  accounts: [Account],
  plan: Plan,
  giver: u32,
  offered: [Size],
) -> List<u32> {
  var nearest = List<(F64, Int, u32)>()
  for person, member in team {
    room = plan.room(team, person)
    if room <= 0 { continue }
    entry = (member.base.squared_chord(team[giver].base), -room, u32(person))
    if nearest.get(most_partners - 1) is some(last) and last < entry { continue }
    if not offered.any(index => may_own(team, person, accounts[index])) { continue }
    nearest.insert(nearest.partition_point(other => other < entry), entry)
    nearest.truncate(most_partners)
  }

  nearest.map(entry => entry.2)
}

// Returns the best trade with the nearest colleague who has one. `books` has each person's
// accounts.
fn find_trade(market: Market, plan: Plan, books: [List<Size>], giver: u32) -> Trade? {
  claim if result is some(trade) { trade.is_allowed(market.team, market.accounts, giver) }

  Market { team, accounts, .. } = market
  overtime = -plan.room(team, giver)
  if overtime <= 0 { return none }

  // A smaller account needs no trade, since anyone with room could just take it.
  offered =
    books[giver].filter(at => accounts[at].work > overtime and is_movable(team, accounts[at]))
  if offered.is_empty() { return none }

  for taker in find_partners(team, accounts, plan, giver, offered) {
    pair = Pair { giver, taker, overtime, room: plan.room(team, taker) }
    if pair.best_trade(market, offered, books[taker]) is some(trade) { return trade }
  }

  none
}

fn Trade.make(self, giver: u32, edit revision: Revision) {
  proved require revision.limit is none
  proved require @is_allowed(revision.market.team, revision.market.accounts, giver)

  revision.reassign(@given, @taker)
  for index in @returned { revision.reassign(index, giver) }
}

// Gives everyone with overtime a chance of one trade that lessens the team's. Returns whether there
// were any.
pub fn make_trades(edit revision: Revision) -> Bool {
  proved require revision.limit is none
  claim result or identical(revision, old revision)

  if revision.plan.overloads.all(hours => hours == 0) { return false }

  var books = revision.market.team.map(_ => List<Size>()), has_traded = false
  for index, owner in revision.plan.owners {
    if owner != nobody { books[owner].push(index) }
  }

  for giver in 0..u32(books.size) {
    trade = find_trade(revision.market, revision.plan, books, giver) else continue
    trade.make(giver, edit revision)
    both = books[giver] + books[trade.taker]
    for person in [giver, trade.taker] {
      books[person] = both.filter(index => revision.plan.owners[index] == person)
    }

    has_traded = true
  }

  has_traded
}
