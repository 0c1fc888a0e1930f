// Lessens overtime, and then brings loads into the band from the widest gap, in few moves.
import ./chains
import ./choosing { Aim, Choice, Need }
import ./moves { Transfer }
import ./roster { Circles, Roster, small_team }

// The people who are waiting for help, from the most urgent. Only a person's latest entry counts.
type Line { entries: Heap<(F64, u32)>, urgencies: List<F64?> }

fn Line.join(edit self, person: u32, urgency: F64) {
  @urgencies[person] = urgency
  @entries.push((urgency, person), (a, b) => a > b)
}

fn Line.next(edit self) -> (F64, u32)? {
  loop {
    (urgency, person) = try @entries.pop((a, b) => a > b)
    if @urgencies[person] != urgency { continue }
    @urgencies[person] = none
    return (urgency, person)
  }
}

// In a large team, it asks more people only if fewer won't do.
fn ask_around(roster: Roster, edit circles: Circles, need: Need, edit effort: Int) -> Choice? {
  if roster.desks.size > small_team {
    quick = choosing.best_choice(roster, need, circles.around(need.person, 8), may_spend: false)
      else choosing.best_choice(roster, need, circles.around(need.person))
    if quick is not none or (effort <= 0 and roster.spare == 0) { return quick }
    effort -= roster.desks.size / small_team
  }

  choosing.best_choice(roster, need, circles.everyone())
}

// Helps the most urgent person until nobody can be helped. Returns whether anyone was.
fn pursue(edit roster: Roster, edit circles: Circles, aim: Aim, edit effort: Int) -> Bool {
  everyone = circles.everyone()
  var line = Line { entries: Heap(), urgencies: List.filled(everyone.size, none) }
  var has_helped = false
  for person in everyone { line.join(person, Need { aim, person }.size(roster)) }
  while line.next() is some((urgency, person)) {
    need = Need { aim, person }
    if need.size(roster) == 0.0 { continue }
    choice = ask_around(roster, edit circles, need, edit effort)
    gain = choice?.gain else 0.0
    is_free = choice is some(chosen) and roster.charge(chosen.transfer) <= 0

    // A move goes to whoever it saves the most overtime, and not to whoever has the most.
    if aim is :overtime and not is_free and gain < urgency {
      line.join(person, gain)
      continue
    }

    // If one move would do little, a larger account may fit once others have made room for it.
    var made = List<Transfer>()
    if choice is none or (not is_free and 0.0 < 2.0 * gain < need.size(roster)) {
      made = chains.make_chain(edit roster, edit circles, need, choice, edit effort)
    }

    if made.is_empty() and choice is some(chosen) {
      roster.make(chosen.transfer)
      made.push(chosen.transfer)
    }

    for transfer in made {
      has_helped = true
      for changed in [transfer.giver, transfer.taker] {
        line.join(changed, Need { aim, person: changed }.size(roster))
      }
    }
  }

  has_helped
}

// Helping one person may make way for another who'd been given up on. Later rounds gain very
// little.
const max_rounds = 4

pub fn mend(edit roster: Roster, edit circles: Circles) {
  for aim in Aim.all {
    var effort = 3000 + 10 * roster.desks.size
    for _ in 0..max_rounds {
      if not pursue(edit roster, edit circles, aim, edit effort) { break }
    }
  }
}
