// A plan that's being changed one account at a time, under a limit on moves. It keeps each person's
// accounts by size, so that one of about the right size is quick to find.
import random
import ./band { Band }
import ./market { Market }
import ./moves { Transfer }
import ./sales { Language, Person, is_movable, nobody, work_per_hour }

pub data Item { work: Int, account: Size }

pub Item is Ordered

// One person's movable accounts in one language, from the smallest. An account is loose if it can
// move without using up a move, because it's new, its owner has left or it has moved already.
pub data Shelf { language: Language, is_loose: Bool, items: List<Item> }

// Returns up to `count` items that are smaller than this work, and as many that aren't.
pub inline fn Shelf.near(self, work: F64, count: Size) -> [Item] {
  at = @items.partition_point(item => F64(item.work) < work)
  @items[max(at - count, 0)..min(at + count, @items.size)]
}

// One person's load, capacity, fair share and band, all as work.
pub data Desk { load: Int, capacity: Int, fair: F64, band: Band, shelves: List<Shelf> }

// The overtime that they'd have with this much more work.
pub inline fn Desk.overtime(self, added: Int = 0) -> Int { max(@load + added - @capacity, 0) }

pub const miss_per_point = 1e7

// How far outside their band they'd be with this much more work. It's in whole billionths of their
// fair share, so that a float's last digits don't make a move look useful.
pub inline fn Desk.miss(self, added: Int = 0) -> F64 {
  beyond = @band.beyond(F64(@load + added))
  if beyond <= 0.0 or @fair == 0.0 { return 0.0 }
  (100.0 * miss_per_point * beyond / @fair).floor()
}

inline fn Desk.added_squares(self, added: Int) -> F64 {
  (before, after) = (@miss(), @miss(added))
  (after * after - before * before) * @fair
}

pub type Roster {
  pub readonly market: Market,
  pub readonly owners: List<u32>,
  pub readonly desks: List<Desk>,
  pub readonly spare: Int,  // the moves that are left
}

fn Desk.find_shelf(edit self, language: Language, is_loose: Bool) -> Size {
  @shelves.find_where(shelf => shelf.language == language and shelf.is_loose == is_loose) else {
    @shelves.push(Shelf { language, is_loose, items: [] })
    return @shelves.size - 1
  }
}

// It starts with no moves to spend.
pub fn Roster.new(
  market: Market,
  fair_hours: [F64],
  tolerance: F64,
  take owners: List<u32>,
) -> Roster {
  var desks = List.filled_by(market.team.size, at => {
    fair = fair_hours[at] * F64(work_per_hour)
    band = Band.around(fair, tolerance)
    Desk { load: 0, capacity: market.team[at].capacity, fair, band, shelves: [] }
  })

  for index, account in market.accounts {
    if owners[index] == nobody { continue }
    edit desk = desks[owners[index]]
    desk.load += account.work
    if not is_movable(market.team, account) { continue }
    at = desk.find_shelf(account.language, not account.is_held_by(owners[index]))
    desk.shelves[at].items.push(Item { work: account.work, account: index })
  }

  for edit desk in desks {
    for edit shelf in desk.shelves { shelf.items.sort() }
  }

  Roster { market, spare: 0, owners, desks }
}

pub fn Roster.grant(edit self, more: Size) { @spare += more }

pub fn Roster.charge(self, transfer: Transfer) -> Int { transfer.charge(@market.accounts) }

pub fn Roster.cost(self) -> F64 {
  var total = 0.0
  for index, account in @market.accounts {
    if @owners[index] != nobody {
      total += @market.cost(account, @owners[index]) * F64(account.work)
    }
  }

  total
}

pub fn Roster.added_cost(self, transfer: Transfer) -> F64 {
  @market.added_cost(@market.accounts[transfer.account], transfer.giver, transfer.taker)
}

pub fn Roster.make(edit self, transfer: Transfer) {
  require @owners[transfer.account] == transfer.giver

  account = @market.accounts[transfer.account]
  item = Item { work: account.work, account: transfer.account }
  @spare -= @charge(transfer)
  @owners[transfer.account] = transfer.taker
  for person in [transfer.giver, transfer.taker] {
    edit desk = @desks[person]
    desk.load += if person == transfer.taker { item.work } else { -item.work }
    shelf = desk.find_shelf(account.language, not account.is_held_by(person))
    edit items = desk.shelves[shelf].items
    at = items.partition_point(other => other < item)
    if person == transfer.taker { items.insert(at, item) } else { _ = items.remove(at) }
  }
}

pub fn Roster.undo(edit self, made: [Transfer]) {
  for transfer in reverse made {
    @make(Transfer { ..transfer, giver: transfer.taker, taker: transfer.giver })
  }
}

// What moving this work would add to the overtime, and to the squared misses. Squaring makes two
// small misses better than one large one.
pub inline fn Roster.harm(self, giver: u32, taker: u32, work: Int) -> (Int, F64) {
  (from, to) = (@desks[giver], @desks[taker])
  (
    -sales.overtime_saved(work, from.capacity - from.load, to.capacity - to.load),
    from.added_squares(-work) + to.added_squares(work),
  )
}

// In a team of up to this many, everyone is asked about each change.
pub const small_team = 48
const neighbor_count = 16

// Chooses whom to ask about a change.
pub type Circles { nearest: List<List<u32>>, rng: random.Rng }

pub fn Circles.new(team: [Person]) -> Circles {
  nearest = List.filled_by(team.size, person => {
    // People who share an office each start from the next one, so that they don't all ask the same
    // few.
    var found = List<(F64, u32)>()
    for step in 0..team.size {
      other = (person + step) % team.size
      chord = team[other].base.squared_chord(team[person].base)
      if found.get(neighbor_count - 1) is some(last) and last.0 <= chord { continue }
      found.insert(found.partition_point(entry => entry.0 <= chord), (chord, u32(other)))
      found.truncate(neighbor_count)
    }

    found.map(entry => entry.1)
  })

  Circles { nearest, rng: random.new(0) }
}

pub fn Circles.everyone(self) -> List<u32> { List.filled_by(@nearest.size, person => u32(person)) }

// Returns this person, and a fresh sample of their neighbors and the team, or else all of a small
// team.
pub fn Circles.around(edit self, person: u32, width: Size = small_team) -> List<u32> {
  if @nearest.size <= width { return @everyone() }
  neighbors = @nearest[person][..]
  start = @rng.below(neighbors.size)
  var people = List.filled(width, person)
  for at in 1..width {
    people[at] = if 2 * at <= width and at <= neighbors.size {
      neighbors[(start + at) % neighbors.size]
    } else {
      u32(@rng.below(@nearest.size))
    }
  }

  people
}
