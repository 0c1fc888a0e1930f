// Lowers a mended plan's cost by transfers and swaps, and spends the moves that are left on those
// that save the most. It adds no overtime, takes nobody out of their band, and never widens the
// widest gap of a plan that misses the band.
import ./market { Market }
import ./moves { Transfer }
import ./roster { Circles, Desk, Roster, miss_per_point }
import ./sales { is_movable, may_own, nobody }

data Window { least: F64, most: F64 }

// A miss that isn't the widest may grow by this much, since few swaps are exactly even.
const leeway = 0.05 * miss_per_point

// Returns the loads that each person may be given for the sake of cost.
fn find_windows(desks: [Desk]) -> List<Window> {
  widest = desks.map(desk => desk.miss()).max() else return []
  desks.map(desk => {
    miss = if desk.miss() == 0.0 { 0.0 } else { min(desk.miss() + leeway, widest) }
    (load, extra) = (F64(desk.load), desk.fair * miss / (100.0 * miss_per_point))
    Window { least: min(desk.band.least - extra, load), most: max(desk.band.most + extra, load) }
  })
}

// Returns the work that the giver could hand over on balance, with no more overtime between them.
fn net_window(desks: [Desk], windows: [Window], giver: u32, taker: u32) -> Window {
  (from, to) = (F64(desks[giver].load), F64(desks[taker].load))
  (excess, room) = (from - F64(desks[giver].capacity), F64(desks[taker].capacity) - to)
  least = max(from - windows[giver].most, windows[taker].least - to)
  most = min(from - windows[giver].least, windows[taker].most - to)
  Window {
    least: max(least, min(min(excess, room), 0.0)),
    most: min(most, max(max(excess, room), 0.0)),
  }
}

// A transfer, and perhaps another that goes the other way.
data Deal { transfer: Transfer, returned: Transfer?, net_work: Int, gain: F64, charge: Int }

// The gain for each move that it spends or frees.
fn Deal.rate(self) -> F64 { @gain / F64(max(@charge.abs(), 1)) }

fn Deal.transfers(self) -> List<Transfer> {
  if @returned is some(other) { [@transfer, other] } else { [@transfer] }
}

// An earlier deal may have moved one of its accounts, or used up the room.
fn Deal.is_open(self, roster: Roster, windows: [Window]) -> Bool {
  net = net_window(roster.desks, windows, @transfer.giver, @transfer.taker)
  net.least <= F64(@net_work) <= net.most
    and @transfers().all(transfer => roster.owners[transfer.account] == transfer.giver)
}

fn Deal.make(self, edit roster: Roster) {
  for transfer in @transfers() { roster.make(transfer) }
}

// How hard to look for deals.
pub data Search {
  passes: Size,
  takers: Size,  // who are offered each account
  swaps: Size,   // that are tried on each of a taker's shelves
  toll: F64,     // A deal that spends a move is only tried if its first transfer gains this much.
}

// Visits the deals that start with this transfer, and fit the windows.
inline fn Search.each_deal(
  self,
  roster: Roster,
  windows: [Window],
  transfer: Transfer,
  visit: fn(Deal),
) {
  (gain, charge) = (-roster.added_cost(transfer), roster.charge(transfer))
  if charge >= 0 and gain <= @toll * F64(charge) { return }

  Transfer { account, giver, taker } = transfer
  work = roster.market.accounts[account].work
  net = net_window(roster.desks, windows, giver, taker)
  if F64(work) <= net.most {
    visit(Deal { transfer, returned: none, net_work: work, gain, charge })
  }

  for shelf in roster.desks[taker].shelves {
    if not shelf.is_loose and charge >= 0 and gain <= @toll { continue }
    if not roster.market.team[giver].can_serve(shelf.language) { continue }
    first = shelf.items.partition_point(item => F64(work - item.work) > net.most)
    for item in shelf.items[first..].first_items(@swaps) {
      if F64(work - item.work) < net.least { break }
      returned = Transfer { account: item.account, giver: taker, taker: giver }
      visit(Deal {
        transfer,
        returned,
        net_work: work - item.work,
        gain: gain - roster.added_cost(returned),
        charge: charge + roster.charge(returned),
      })
    }
  }
}

// A gain has to be more than a rounding error.
const least_gain = 1e-3

fn keep_better(edit best: Deal?, deal: Deal) {
  if not (best is some(rival) and rival.rate() >= deal.rate()) { best = deal }
}

// Offers each account to its old owner, and to people around its ideal one. It makes the best deal
// that gains without spending a move, and lists the best that would spend some or free some.
fn Search.survey(
  self,
  edit roster: Roster,
  edit circles: Circles,
  windows: [Window],
  ideal: [u32],
) -> List<Deal> {
  Market { team, accounts, holders, .. } = roster.market
  var deals = List<Deal>()
  for index, account in accounts {
    giver = roster.owners[index]
    if giver == nobody or not is_movable(team, account) { continue }

    var takers = circles.around(ideal[index], @takers)
    if holders[index] != nobody { takers.push_unique(holders[index]) }
    var free: Deal? = none, paid: Deal? = none, refund: Deal? = none
    for taker in takers {
      if taker == giver or not may_own(team, taker, account) { continue }
      @each_deal(roster, windows, Transfer { account: index, giver, taker }, deal => {
        if deal.gain <= least_gain {
          if deal.charge < 0 { keep_better(edit refund, deal) }
        } else if deal.charge > 0 {
          if deal.charge <= max(roster.spare, 1) { keep_better(edit paid, deal) }
        } else {
          keep_better(edit free, deal)
        }
      })
    }

    if free is some(deal) { deal.make(edit roster) }
    if paid is some(deal) { deals.push(deal) }
    if refund is some(deal) { deals.push(deal) }
  }

  deals
}

// Makes the deals that spend moves, from the best. When the moves run out, it gives back those that
// gain the least, for as long as that pays.
fn spend(edit roster: Roster, windows: [Window], deals: [Deal]) {
  var refunds = deals.filter(deal => deal.charge < 0).sorted_by(deal => deal.rate())
  for deal in deals.filter(one => one.charge > 0).sorted_by(one => -one.rate()) {
    if not deal.is_open(roster, windows) { continue }
    var made = List<Transfer>(), gain = deal.gain
    while roster.spare < deal.charge and refunds.pop() is some(refund) {
      if not refund.is_open(roster, windows) { continue }
      refund.make(edit roster)
      made.append(refund.transfers())
      gain += refund.gain
    }

    if roster.spare >= deal.charge and gain > least_gain and deal.is_open(roster, windows) {
      deal.make(edit roster)
    } else {
      roster.undo(made)
    }
  }
}

// `ideal` has the owners that there would be with no limit.
pub fn save(edit roster: Roster, edit circles: Circles, ideal: [u32], first: Search) {
  windows = find_windows(roster.desks)
  var search = first, cost = roster.cost()
  for _ in 0..first.passes {
    deals = search.survey(edit roster, edit circles, windows, ideal)
    spend(edit roster, windows, deals)
    before = replace(edit cost, roster.cost())
    if roster.spare > 0 and search.toll > 0.0 {
      search.toll /= 8.0
    } else if cost >= before {
      return
    }
  }
}
