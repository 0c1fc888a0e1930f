// Chooses the one transfer that best helps someone who has overtime, or is outside their band.
import ./moves { Transfer }
import ./roster { Item, Roster, miss_per_point, small_team }

// What's being mended, in the order that moves are spent.
pub type Aim = overtime | band

pub data Need { aim: Aim, person: u32 }

pub fn Need.size(self, roster: Roster) -> F64 {
  match @aim {
    :overtime => F64(roster.desks[@person].overtime())
    :band => roster.desks[@person].miss()
  }
}

// The work that the person has to give away. It's negative if they have to take some on.
pub fn Need.surplus(self, roster: Roster) -> F64 {
  desk = roster.desks[@person]
  match @aim {
    :overtime => F64(desk.overtime())
    :band => F64(desk.load) - F64(desk.load).clamp(desk.band.least, desk.band.most)
  }
}

// Visits the giver's accounts that are nearest to this size, of each kind that the taker could get.
pub inline fn each_offer(
  roster: Roster,
  giver: u32,
  taker: u32,
  work: F64,
  may_spend: Bool,
  visit: fn(Item, Bool),
) {
  reach = if roster.desks.size <= small_team { 2 } else { 1 }
  for shelf in roster.desks[giver].shelves {
    if not (shelf.is_loose or (may_spend and roster.spare > 0)) { continue }
    if not roster.market.team[taker].can_serve(shelf.language) { continue }
    for item in shelf.near(work, reach) { visit(item, shelf.is_loose) }
  }
}

// The work that the giver would best hand to the taker: the least that leaves them no needless
// overtime, and either in their bands or equally far from their fair shares.
fn wanted_work(roster: Roster, giver: u32, taker: u32) -> F64 {
  (from, to) = (roster.desks[giver], roster.desks[taker])
  if from.fair + to.fair == 0.0 { return 0.0 }
  evening = (F64(from.load) * to.fair - F64(to.load) * from.fair) / (from.fair + to.fair)
  needed = max(F64(from.load) - from.band.most, to.band.least - F64(to.load))
  (excess, room) = (F64(from.load - from.capacity), F64(to.capacity - to.load))
  min(evening, needed).clamp(min(excess, room), max(excess, room))
}

// A partner may be pushed farther out of their band, but has to end this much nearer to it than the
// person began. Otherwise neighbors would go on passing crumbs back and forth.
const least_margin = 0.05 * miss_per_point

// A loose account is preferred to spending a move, unless it passes on more than this part of a
// miss.
const most_passed_on = 0.9

pub data Choice {
  transfer: Transfer,
  work: Int,
  gain: F64,  // the overtime that it saves the team, or how much it narrows the miss
  // Less is better. Loose accounts go by their cost for each hour, and others by what they mend.
  rank: (Bool, Int, F64),
  cost: F64,
}

// Each choice lessens the team's overtime, or else leaves that alone and narrows a miss without
// making another as wide. So a series of them always ends.
pub fn best_choice(
  roster: Roster,
  need: Need,
  partners: [u32],
  barred: Size? = none,
  may_spend: Bool = true,
) -> Choice? {
  own = roster.desks[need.person]
  (miss, is_giving) = (own.miss(), need.surplus(roster) > 0.0)
  var best: Choice? = none
  for partner in partners {
    (giver, taker) = if is_giving { (need.person, partner) } else { (partner, need.person) }
    wanted = wanted_work(roster, giver, taker)
    if giver == taker or wanted <= 0.0 { continue }
    other = roster.desks[partner]
    each_offer(roster, giver, taker, wanted, may_spend, (item, is_loose) => {
      taken = if is_giving { -item.work } else { item.work }
      passed_on = if other.miss(-taken) > other.miss() { other.miss(-taken) } else { 0.0 }
      is_fairer = own.miss(taken) < miss and passed_on <= max(miss - least_margin, miss / 2.0)
      (overtime, misses) = roster.harm(giver, taker, item.work)
      if not (overtime < 0 or (overtime == 0 and need.aim is :band and is_fairer)) { return }
      if item.account == barred { return }

      transfer = Transfer { account: item.account, giver, taker }
      rank = if is_loose and (overtime < 0 or passed_on <= most_passed_on * miss) {
        (false, 0, roster.added_cost(transfer) / F64(item.work))
      } else {
        (true, overtime, misses)
      }

      if best is some(rival) and rival.rank < rank { return }
      cost = roster.added_cost(transfer)
      if best is some(rival) and rival.rank == rank and rival.cost <= cost { return }
      gain = if need.aim is :overtime { F64(-overtime) } else { miss - own.miss(taken) }
      best = Choice { transfer, work: item.work, gain, rank, cost }
    })
  }

  best
}
