// Repair only offers an account to the people whom the table liked for it. They may be no help, as
// when the table met a band by splitting one large account. So a load that's still far outside its
// band is mended by harmless moves, among the whole team. Such a move brings someone nearer their
// band, takes nobody farther from theirs, and adds no overtime.
import ./band { Band, small_miss }
import ./earth { Place }
import ./plan { Plan }
import ./revision { RankedMove, Revision }
import ./sales { Person, is_movable, may_own, nobody, work_per_hour }

// One person's band, and a small miss of it, as work.
pub data Edges { band: Band, slack: F64 }

// This keeps a float's last digits from making a move look useful, or from putting a load that's
// right on an edge outside it.
fn rounded(work: F64) -> F64 { (1024.0 * work).round() / 1024.0 }

pub fn Edges.new(fair_hours: F64, tolerance: F64) -> Edges {
  fair = fair_hours * F64(work_per_hour)
  Band { least, most } = Band.around(fair, tolerance)
  Edges {
    band: Band { least: rounded(least), most: rounded(most) },
    slack: rounded(fair * small_miss),
  }
}

fn Edges.miss(self, load: Int) -> F64 { max(@band.beyond(F64(load)), 0.0) }

// How much nearer the band this load gets by the added work. It's negative if it ends farther out.
fn Edges.gain(self, load: Int, added: Int) -> F64 { @miss(load) - @miss(load + added) }

// `room` is the most work that leaves them no farther out, and gives them no overtime.
data Taker { person: u32, base: Place, room: F64 }

// Who needs help, and who could take work, as a round of moves begins.
data Round {
  is_far_off: List<Bool>,  // for each person, whether their miss is more than a small one
  everyone: List<Taker>,   // from those with the most room
  short: List<Taker>,      // those of them who are far below their band, until they reach it
}

// Returns none if nobody is far off.
fn start_round(team: [Person], plan: Plan, edges: [Edges]) -> Round? {
  is_far_off = List.filled_by(team.size, at => edges[at].miss(plan.loads[at]) > edges[at].slack)
  if not is_far_off.has(true) { return none }

  var everyone = List.filled_by(team.size, at => {
    (own, load) = (edges[at], plan.loads[at])
    room = min(own.band.most + own.miss(load) - F64(load), F64(max(plan.room(team, at), 0)))
    Taker { person: u32(at), base: team[at].base, room }
  })

  everyone.sort_by(taker => -taker.room)
  short = everyone.filter(
    taker => is_far_off[taker.person]
      and F64(plan.loads[taker.person]) < edges[taker.person].band.least
  )
  Round { is_far_off, everyone, short }
}

fn is_before(one: RankedMove, other: RankedMove) -> Bool {
  (one.rank, one.account) < (other.rank, other.account)
}

// Returns the account's best harmless move, if the limit allows one. It goes by the cost for each
// hour by which it narrows the misses, and then by the hours.
fn Round.best_move(self, revision: Revision, edges: [Edges], index: Size) -> RankedMove? {
  claim if result is some(move) {
    move.account == index
      and index < revision.market.accounts.size
      and not revision.holds_back(index)
  }

  (market, plan) = (revision.market, revision.plan)
  (team, account, giver) = (market.team, market.accounts[index], plan.owners[index])
  if giver == nobody or revision.holds_back(index) { return none }
  work = account.work
  given = edges[giver].gain(plan.loads[giver], -work)
  if given < 0.0 or not is_movable(team, account) { return none }

  // The taker may get as much overtime as the giver sheds.
  least_room = work - min(work, max(-plan.room(team, giver), 0))
  relief = if @is_far_off[giver] { given } else { 0.0 }
  own_cost = market.cost(account, giver)
  var best: RankedMove? = none, reach = F64.infinity()
  for Taker { person, base, room } in if relief > 0.0 { @everyone[..] } else { @short[..] } {
    if room < F64(least_room) { break }
    if account.place.squared_chord(base) > reach { continue }

    // Earlier moves may have used up that room.
    if max(plan.room(team, person), 0) < least_room { continue }
    if person == giver or not may_own(team, person, account) { continue }
    taken = edges[person].gain(plan.loads[person], work)
    gain = relief + if @is_far_off[person] { taken } else { 0.0 }
    if taken < 0.0 or gain <= 0.0 { continue }

    rank = (max(market.cost(account, person) - own_cost, 0.0) * (F64(work) / gain), -gain)
    if best is some(rival) and rival.rank <= rank { continue }
    best = RankedMove { account: index, taker: person, rank }

    // Nobody gains more than the work, and a cost is at least the distance. So anyone who's farther
    // than this would be dearer.
    reach = ((own_cost + rank.0 * (relief / F64(work) + 1.0)) / earth.radius_km).powi(2)
  }

  best
}

// Takes whoever is far off as near to their band as it can, by harmless moves within the limit,
// from the cheapest. Returns whether there were any.
pub fn make_moves(edit revision: Revision, edges: [Edges]) -> Bool {
  claim result or identical(revision, old revision)

  var round = start_round(revision.market.team, revision.plan, edges) else return false
  var waiting = Heap<RankedMove>()
  for index in 0..revision.market.accounts.size {
    move = round.best_move(revision, edges, index) else continue
    waiting.push(move, is_before)
  }

  if waiting.is_empty() { return false }
  while waiting.pop(is_before) is some(wanted) {
    // After the earlier moves, it may do less good, or have to go farther. Then it waits its turn.
    move = round.best_move(revision, edges, wanted.account) else continue
    if is_before(wanted, move) {
      waiting.push(move, is_before)
      continue
    }

    revision.reassign(move.account, move.taker)
    if F64(revision.plan.loads[move.taker]) >= edges[move.taker].band.least {
      round.short.retain(taker => taker.person != move.taker)
    }
  }

  true
}
