// Each person's load, and what moving work between two people would do.
import ./band { Band }
import ./sales { Person, overtime_saved, work_per_hour }

// One person's load, band and capacity, in whole work.
data Column { load: Int, least: Int, most: Int, capacity: Int }

pub type Ledger { people: List<Column> }

// What a change does, most important first. Less is better.
pub data Effect { overload: Int, squared_misses: i128, cost: F64 }

pub Effect is Ordered

// A saving has to be more than a rounding error, or two changes could undo each other forever.
pub const worthwhile = Effect { overload: 0, squared_misses: 0, cost: -1e-6 }

fn to_work(hours: F64) -> Int {
  (hours * F64(work_per_hour)).round().to_int() else panic("a band is at most twice all the work")
}

pub fn Ledger.new(team: [Person], bands: [Band], loads: [Int]) -> Ledger {
  people = List.filled_by(team.size, at => Column {
    load: loads[at],
    least: to_work(bands[at].least),
    most: to_work(bands[at].most),
    capacity: team[at].capacity,
  })

  Ledger { people }
}

pub fn Ledger.team_size(self) -> Size { @people.size }

// Squaring makes two small misses better than one large one.
fn Column.squared_miss(self, load: Int) -> i128 {
  miss = i128(max(max(load - @most, @least - load), 0))
  miss * miss
}

pub fn Ledger.is_out_of_band(self, person: Size) -> Bool {
  column = @people[person]
  column.load < column.least or column.load > column.most
}

// The work that someone can give away, and still be in their band.
pub fn Ledger.spare(self, person: Size) -> Int { @people[person].load - @people[person].least }

// The work that someone can take on, and still be in their band.
pub fn Ledger.room(self, person: Size) -> Int { @people[person].most - @people[person].load }

pub inline fn Ledger.effect(self, from: Size, to: Size, work: Int, cost: F64) -> Effect {
  (giver, taker) = (@people[from], @people[to])
  (less, more) = (giver.load - work, taker.load + work)
  Effect {
    overload: -overtime_saved(work, giver.capacity - giver.load, taker.capacity - taker.load),
    squared_misses: giver.squared_miss(less)
      - giver.squared_miss(giver.load)
      + taker.squared_miss(more)
      - taker.squared_miss(taker.load),
    cost,
  }
}

pub fn Ledger.move(edit self, from: Size, to: Size, work: Int) {
  @people[from].load -= work
  @people[to].load += work
}
