// The plain version of repair, which looks at every offer and every border in every pass.
import ./band { Band }
import ./sales { Account, Person, work_per_hour }

// An owner that an account could have.
pub data Offer {
  account: Size,
  person: Size,
  cost: F64,    // for each hour, in kilometers
  regret: F64,  // how far the cost plus the person's price is above the account's best
}

data Limits { least: Int, most: Int, capacity: Int }

// What a change does, most important first. Less is better.
data Effect { overload: Int, squared_misses: i128, cost: F64 }

Effect is Ordered

// A saving has to be more than a rounding error, or two changes could undo each other forever.
const worthwhile = Effect { overload: 0, squared_misses: 0, cost: -1e-6 }

// Swaps are tried among this many of the likeliest offers in each direction between two people.
const offers_per_border = 16

// Later passes gain very little.
const max_passes = 20

type Draft {
  limits: List<Limits>,  // for each person
  loads: List<Int>,      // for each person
  works: List<Int>,      // for each account
  chosen: List<Offer?>,  // for each account
}

fn Limits.overload(self, load: Int) -> Int { max(load - @capacity, 0) }

// Squaring makes two small misses better than one large one.
fn Limits.squared_miss(self, load: Int) -> i128 {
  miss = i128(max(max(load - @most, @least - load), 0))
  miss * miss
}

fn Draft.current(self, account: Size) -> Offer {
  @chosen[account] else panic("only an account with an owner has offers")
}

fn Draft.added_cost(self, offer: Offer) -> F64 {
  (offer.cost - @current(offer.account).cost) * F64(@works[offer.account])
}

fn Draft.effect(self, from: Size, to: Size, work: Int, cost: F64) -> Effect {
  var overload = 0, squared_misses = i128(0)
  for (person, change) in [(from, -work), (to, work)] {
    (limits, load) = (@limits[person], @loads[person])
    overload += limits.overload(load + change) - limits.overload(load)
    squared_misses += limits.squared_miss(load + change) - limits.squared_miss(load)
  }

  Effect { overload, squared_misses, cost }
}

fn Draft.accept(edit self, offer: Offer) {
  @loads[@current(offer.account).person] -= @works[offer.account]
  @loads[offer.person] += @works[offer.account]
  @chosen[offer.account] = offer
}

// Returns whether anything moved.
fn Draft.try_moves(edit self, offers: [Offer]) -> Bool {
  var has_changed = false
  for offer in offers {
    from = @current(offer.account).person
    if from == offer.person { continue }
    if @effect(from, offer.person, @works[offer.account], @added_cost(offer)) < worthwhile {
      @accept(offer)
      has_changed = true
    }
  }

  has_changed
}

// Groups the likeliest offers by who would give the account and who would get it.
fn Draft.borders(self, offers: [Offer]) -> Map<(Size, Size), List<Offer>> {
  var borders = Map<(Size, Size), List<Offer>>()
  for offer in offers {
    from = @current(offer.account).person
    if from == offer.person { continue }
    edit border = borders.get_or_insert((from, offer.person), [])
    if border.size < offers_per_border { border.push(offer) }
  }

  borders
}

// Makes the best swap between each two neighbors, if it's worthwhile. Returns whether any was.
fn Draft.try_swaps(edit self, offers: [Offer]) -> Bool {
  var has_changed = false
  borders = @borders(offers)
  for (from, to), outward in borders {
    if from > to { continue }
    inward = borders.get((to, from)) else continue
    var best = worthwhile, best_swap: (Offer, Offer)? = none
    for given in outward {
      // An earlier swap may have moved either account.
      if @current(given.account).person != from { continue }
      for taken in inward {
        if @current(taken.account).person != to { continue }
        work = @works[given.account] - @works[taken.account]
        effect = @effect(from, to, work, @added_cost(given) + @added_cost(taken))
        if effect < best { (best, best_swap) = (effect, (given, taken)) }
      }
    }

    (given, taken) = best_swap else continue
    @accept(given)
    @accept(taken)
    has_changed = true
  }

  has_changed
}

fn to_work(hours: F64) -> Int {
  (hours * F64(work_per_hour)).round().to_int() else panic("a band is at most twice all the work")
}

// `chosen` has the present owner of each account that counts toward a load. An account with no
// `offers` stays where it is.
pub fn repaired(
  team: [Person],
  accounts: [Account],
  bands: [Band],
  take chosen: List<Offer?>,
  take offers: List<Offer>,
) -> List<Size?> {
  var loads = List.filled(team.size, 0)
  for choice in chosen {
    if choice is some(offer) { loads[offer.person] += accounts[offer.account].work }
  }

  limits = List.filled_by(team.size, at => Limits {
    least: to_work(bands[at].least),
    most: to_work(bands[at].most),
    capacity: team[at].capacity,
  })

  var draft = Draft { limits, loads, works: accounts.map(account => Int(account.work)), chosen }

  // The offers that the table liked best get the first chance to mend each load.
  offers.sort_by_int(offer => Int(F32(offer.regret).ordered_bits()))
  for _ in 0..max_passes {
    has_moved = draft.try_moves(offers)
    if not has_moved and not draft.try_swaps(offers) { break }
  }

  draft.chosen.map(choice => choice?.person)
}
