// Turns rounded owners into repaired ones. The large accounts are worth repairing, and so are those
// that could mend a load that's out of its band. Before that, each small account has one chance to
// go to one of its picks or to its incumbent.
import ./band { Band }
import ./ledger { Ledger }
import ./lottery { PickList, Picks }
import ./market { Market }
import ./repair { Holding, Offer }
import ./rounding { Queue, Rounded }
import ./sales { nobody }
import ./shortlist { Entry, Finder }

// Nobody is shortlisted who costs this many blurs more than the best.
const shortlist_blurs = 144.0

// The accounts that are up for repair.
type Lot { accounts: List<u32> = [], holdings: List<Holding> = [], offers: List<Offer> = [] }

spec fn Lot.is_allowed(self, market: Market) -> Bool {
  @holdings.size == @accounts.size
    and (every at, holding in @holdings {
      sales.is_allowed(market.team, market.accounts, holding.person, @accounts[at])
    })
    and every offer in @offers {
      @accounts.get(offer.account) is some(index) and market.allows(offer.person, index)
    }
}

// Offers the account to these people. Each offer's regret is measured from `best`, who needn't be
// one of them.
fn Lot.add(edit self, market: Market, index: u32, owner: u32, best: u32, people: [u32]) {
  proved require @is_allowed(market) and every person in people { market.allows(person, index) }
  proved require sales.is_allowed(market.team, market.accounts, owner, index)
  claim @is_allowed(market)

  account = market.accounts[index]
  least = market.cost(account, best) + market.prices[best]
  for person in people {
    cost = market.cost(account, person)
    regret = F32(cost + market.prices[person] - least)
    @offers.push(Offer { account: u32(@accounts.size), person, cost, regret })
  }

  @accounts.push(index)
  @holdings.push(Holding { person: owner, cost: market.cost(account, owner), work: account.work })
}

// Lists the people with the lowest priced costs, and then the incumbent.
fn fill_shortlist(market: Market, edit finder: Finder, index: u32, edit people: List<u32>) {
  proved require market.is_sound() and identical(finder.sites, market.atlas.sites)
  proved require people.is_empty()
    and index < market.accounts.size
    and not market.accounts[index].is_locked
  claim identical(finder.sites, market.atlas.sites)
    and every person in people { market.allows(person, index) }

  account = market.accounts[index]
  section = market.atlas.layout.section_of(account)
  holder: u32? = if market.holders[index] == nobody { none } else { market.holders[index] }
  var favored: Entry? = none
  if holder is some(person) and market.atlas.layout.is_taker(section, person) {
    favored = Entry {
      person,
      cost: F32(market.cost(account, person) + market.prices[person] - market.move_km),
    }
  }

  finder.search(account, section, favored, F32(shortlist_blurs * market.blur_km))
  for entry in finder.found { people.push(entry.person) }
  if holder is some(person) { people.push_unique(person) }
}

type Draft { owners: List<u32>, picks: PickList, ledger: Ledger }

// Whether the owners are eligible, and so is everyone whom an account could be offered to.
spec fn Draft.is_sound(self, market: Market, queue: Queue) -> Bool {
  market.is_sound()
    and queue.fits(market.team, market.accounts)
    and queue.fits_picks(market.team, market.accounts, @picks)
    and sales.are_allowed(market.team, market.accounts, @owners)
}

// Offers the large accounts, and those of `watched` people, to their shortlists. Any other account
// is only offered to its picks and its incumbent, if they're watched.
fn Draft.lot(self, market: Market, edit finder: Finder, queue: Queue, watched: [Bool]) -> Lot {
  proved require @is_sound(market, queue) and identical(finder.sites, market.atlas.sites)
  claim result.is_allowed(market) and identical(finder.sites, market.atlas.sites)

  var lot = Lot {}, people = List<u32>()
  for index in queue.large_by_place {
    people.clear()
    fill_shortlist(market, edit finder, index, edit people)
    lot.add(market, index, @owners[index], people[0], people)
  }

  if not watched.has(true) { return lot }
  for index, owner in @owners {
    if not queue.is_small[index] { continue }
    Picks { likely, outsider } = @picks.at(index)
    holder = if market.holders[index] == nobody { owner } else { market.holders[index] }
    people.clear()
    if watched[owner] {
      fill_shortlist(market, edit finder, u32(index), edit people)
      lot.add(market, u32(index), owner, people[0], people)
    } else if watched[likely[0]]
        | watched[likely[1]]
        | watched[likely[2]]
        | watched[outsider]
        | watched[holder] {
      for person in [likely[0], likely[1], likely[2], outsider, holder] {
        if watched[person] { people.push_unique(person) }
      }

      lot.add(market, u32(index), owner, likely[0], people)
    }
  }

  lot
}

// Repair spreads a miss over the neighbors, who may then have to pass some of it on.
const max_rounds = 6

fn Draft.repair(edit self, market: Market, queue: Queue) {
  proved require @is_sound(market, queue)
  claim @is_sound(market, queue)

  var finder = Finder(market.atlas.sites, market.prices), watched = market.team.map(_ => false)
  for round in 0..max_rounds {
    var has_grown = false
    for person, edit is_watched in watched {
      if not is_watched and @ledger.is_out_of_band(person) {
        (is_watched, has_grown) = (true, true)
      }
    }

    if round > 0 and not has_grown { return }
    Lot { accounts, holdings, offers } = take @lot(market, edit finder, queue, watched)
    for at, holding in repair.repaired(edit @ledger, holdings, offers) {
      @owners[accounts[at]] = holding.person
    }
  }
}

// Moves a small account to each of these people in turn, if that's worthwhile.
fn Draft.try_moves(edit self, market: Market, index: Size, people: [u32], take mask: u32) {
  claim @owners == old @owners
    or any person in people { @owners == (old @owners).with_item_at(index, person) }
  claim identical(@picks, old @picks)

  account = market.accounts[index]
  var owner = @owners[index], cost = market.cost(account, owner)
  while mask != 0 {
    person = people[mask.trailing_zeros()]
    mask &= mask - 1
    offered = market.cost(account, person)
    added = (offered - cost) * F64(account.work)
    if person != owner and @ledger.effect(owner, person, account.work, added) < ledger.worthwhile {
      @ledger.move(owner, person, account.work)
      (owner, cost) = (person, offered)
    }
  }

  @owners[index] = owner
}

// Gives each small account one chance to mend a load, or to use up room at a lower cost. Most have
// nothing to gain, which this finds out with few branches.
fn Draft.polish(edit self, market: Market, queue: Queue) {
  proved require @is_sound(market, queue)
  claim @is_sound(market, queue)

  bases = market.atlas.layout.bases[..]
  for index, account in market.accounts {
    if not queue.is_small[index] { continue }
    owner = @owners[index]
    Picks { likely, outsider } = @picks.at(index)
    holder = if market.holders[index] == nobody { owner } else { market.holders[index] }
    people = [likely[0], holder, likely[1], likely[2], outsider]
    (is_over, can_spare) = (@ledger.room(owner) < 0, @ledger.spare(owner) >= account.work)
    own_chord = account.place.squared_chord(bases[owner])
    var mask: u32 = 0
    for at, person in people {
      may_cost_less = (person == holder) | (account.place.squared_chord(bases[person]) < own_chord)
      fits = can_spare & (@ledger.room(person) >= account.work)
      may_mend = is_over | (@ledger.spare(person) < 0)
      mask |= u32(Int((person != owner) & ((fits & may_cost_less) | may_mend))) << at
    }

    if mask != 0 { @try_moves(market, index, people, mask) }
  }
}

// Returns each account's final owner.
pub fn finish(market: Market, bands: [Band], queue: Queue, take rounded: Rounded) -> List<u32> {
  proved require market.is_sound() and queue.fits(market.team, market.accounts)
  proved require queue.fits_picks(market.team, market.accounts, rounded.picks)
  proved require sales.are_allowed(market.team, market.accounts, rounded.owners)
  claim sales.are_allowed(market.team, market.accounts, result)

  Rounded { owners, picks, loads } = take rounded
  var draft = Draft { owners, picks, ledger: Ledger(market.team, bands, loads) }
  draft.polish(market, queue)
  draft.repair(market, queue)
  take draft.owners
}
