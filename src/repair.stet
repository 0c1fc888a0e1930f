// Mends what rounding broke, by moving and swapping accounts between neighbors. A change is made
// only if it lessens the overload, or else brings loads nearer their bands, or else costs less.
import sorted/numbers
import ./ledger { Ledger, worthwhile }

// An account's present owner.
pub data Holding {
  person: u32,
  cost: F64,  // for each hour, in kilometers
  work: Int,
}

// An owner that an account could have.
pub data Offer {
  account: u32,  // a position among the holdings
  person: u32,
  cost: F64,    // for each hour, in kilometers
  regret: F32,  // how far the cost plus the person's price is above the account's best
}

// Whether each account has the owner that it had, or one that it was offered.
pub spec fn follows_offers(after: [Holding], before: [Holding], offers: [Offer]) -> Bool {
  after.size == before.size and every at, holding in after {
    holding.person == before[at].person
      or any offer in offers { offer.account == at and offer.person == holding.person }
  }
}

// Swaps are tried among this many of the likeliest offers in each direction between two people.
const offers_per_border = 16

// Later passes gain very little.
const max_passes = 20

type Draft {
  ledger: Ledger,
  holdings: List<Holding>,

  // What was refused is only worth another look once one of the two people's accounts has changed.
  // So each search has a number, and each person has that of the last one to change their accounts.
  search: Int = 0,
  changed_in: List<Int>,
  last_move_search: Int = 0,
  last_swap_search: Int = 0,
}

fn Draft.has_changed(self, from: u32, to: u32, since: Int) -> Bool {
  max(@changed_in[from], @changed_in[to]) >= since
}

fn Holding.added_cost(self, offer: Offer) -> F64 { (offer.cost - @cost) * F64(@work) }

fn Draft.accept(edit self, offer: Offer) {
  edit holding = @holdings[offer.account]
  @ledger.move(holding.person, offer.person, holding.work)
  @changed_in[holding.person] = @search
  @changed_in[offer.person] = @search
  (holding.person, holding.cost) = (offer.person, offer.cost)
}

// Returns whether anything moved.
fn Draft.try_moves(edit self, offers: [Offer]) -> Bool {
  claim follows_offers(@holdings, old @holdings, offers)

  @search += 1
  since = replace(edit @last_move_search, @search)
  var has_moved = false
  for offer in offers {
    holding = @holdings[offer.account]
    if (holding.person == offer.person) | (not @has_changed(holding.person, offer.person, since)) {
      continue
    }

    if @ledger.effect(holding.person, offer.person, holding.work, holding.added_cost(offer))
        < worthwhile {
      @accept(offer)
      has_moved = true
    }
  }

  has_moved
}

// Two people who each have an offer from the other, with the likeliest offers each way. `from` is
// the one who's listed first.
data Border { from: u32, to: u32, outward: [Crossing], inward: [Crossing] }

// An offer as it's filed under the first of its two people. From the top, its bits are the second
// person, whether they're the giver, and the offer's position.
type Crossing = u64

const position_bits = 36

fn crossing(other: u32, is_inward: Bool, position: Size) -> Crossing {
  ((2 * u64(other) + u64(Int(is_inward))) << position_bits) | u64(position)
}

fn position_of(filed: Crossing) -> Int { Int(filed & ((1 << position_bits) - 1)) }

fn side_of(filed: Crossing) -> u64 { filed >> position_bits }

// Files the offers that would move an account.
fn Draft.file(self, offers: [Offer], edit files: [List<Crossing>]) {
  for edit file in files { file.clear() }
  for at, offer in offers {
    (giver, taker) = (@holdings[offer.account].person, offer.person)
    if giver != taker {
      files[min(giver, taker)].push(crossing(max(giver, taker), giver > taker, at))
    }
  }

  for edit file in files { numbers.sort_u64s(edit file) }
}

// Returns the borders in the order of their first outward offers.
fn find_borders(files: [List<Crossing>]) -> List<Border> {
  var borders = List<Border>()
  for from, file in files {
    for at in 1..file.size {
      side = side_of(file[at])
      if side_of(file[at - 1]) != side ^ 1 { continue }
      (before, after) = (
        file[..at].partition_point(filed => side_of(filed) < side - 1),
        file[at..].first_items(offers_per_border),
      )
      borders.push(Border {
        from: u32(from),
        to: u32(side / 2),
        outward: file[before..at].first_items(offers_per_border),
        inward: after[..after.partition_point(filed => side_of(filed) == side)],
      })
    }
  }

  borders.sort_by_int(border => position_of(border.outward[0]))
  borders
}

fn Draft.best_swap(self, offers: [Offer], border: Border) -> (Offer, Offer)? {
  claim if result is some(pair) {
    (any offer in offers { identical(offer, pair.0) })
      and any offer in offers { identical(offer, pair.1) }
  }

  var best = worthwhile, best_swap: (Offer, Offer)? = none
  for outward in border.outward {
    give = offers[position_of(outward)]
    given = @holdings[give.account]

    // An earlier swap may have moved either account.
    if given.person != border.from { continue }
    for inward in border.inward {
      get = offers[position_of(inward)]
      taken = @holdings[get.account]
      if taken.person != border.to { continue }
      cost = given.added_cost(give) + taken.added_cost(get)
      effect = @ledger.effect(border.from, border.to, given.work - taken.work, cost)
      if effect < best { (best, best_swap) = (effect, (give, get)) }
    }
  }

  best_swap
}

// Makes the best swap between each two neighbors, if it's worthwhile. Returns whether any was.
fn Draft.try_swaps(edit self, offers: [Offer], edit files: [List<Crossing>]) -> Bool {
  claim follows_offers(@holdings, old @holdings, offers)

  @search += 1
  since = replace(edit @last_swap_search, @search)
  var has_swapped = false
  @file(offers, edit files)
  for border in find_borders(files) {
    if not @has_changed(border.from, border.to, since) { continue }
    (given, taken) = @best_swap(offers, border) else continue
    @accept(given)
    @accept(taken)
    has_swapped = true
  }

  has_swapped
}

// Returns the holdings after repair. An account with no `offers` stays where it is.
pub fn repaired(
  edit loads: Ledger,
  take holdings: List<Holding>,
  take offers: List<Offer>,
) -> List<Holding> {
  claim follows_offers(result, old holdings, old offers)

  var draft = Draft { ledger: loads, holdings, changed_in: List.filled(loads.team_size(), 0) }

  // The offers that the table liked best get the first chance to mend each load.
  offers.sort_by_int(offer => Int(offer.regret.ordered_bits()))
  var files = List.filled(draft.changed_in.size, List<Crossing>())
  for _ in 0..max_passes {
    has_moved = draft.try_moves(offers)
    if not has_moved and not draft.try_swaps(offers, edit files) { break }
  }

  loads = take draft.ledger
  take draft.holdings
}
