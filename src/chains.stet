// Where no one transfer helps, a few together may: a swap, a large account for several small ones,
// work that's passed on through a colleague, or a move that's given back to pay for a better one.
// A chain opens with a transfer that does harm, and goes on with whatever best mends that.
import ./choosing { Choice, Need }
import ./moves { Transfer }
import ./roster { Circles, Roster, miss_per_point }
import ./sales { nobody }

const most_offers = 24
const most_refunds = 8
const longest_chain = 32

fn least_harmful(roster: Roster, transfers: [Transfer], count: Size) -> List<Transfer> {
  var harms = List.filled_by(transfers.size, at => {
    Transfer { account, giver, taker } = transfers[at]
    (roster.harm(giver, taker, roster.market.accounts[account].work), at)
  })

  harms.sort()
  harms.first_items(count).map(((_, at)) => transfers[at])
}

// Lists transfers of more than `least_work` that would about meet the need.
fn find_offers(roster: Roster, need: Need, partners: [u32], least_work: Int) -> List<Transfer> {
  surplus = need.surplus(roster)
  var offers = List<Transfer>()
  for partner in partners {
    if partner == need.person { continue }
    (giver, taker) = if surplus > 0.0 { (need.person, partner) } else { (partner, need.person) }
    choosing.each_offer(roster, giver, taker, surplus.abs(), true, (item, _) => {
      if item.work > least_work {
        offers.push(Transfer { account: item.account, giver, taker })
      }
    })
  }

  least_harmful(roster, offers, most_offers)
}

// Lists transfers of moved accounts back to their old owners.
fn find_refunds(roster: Roster, partners: [u32]) -> List<Transfer> {
  var refunds = List<Transfer>()
  for giver in partners {
    for shelf in roster.desks[giver].shelves {
      if not shelf.is_loose { continue }
      for item in shelf.items {
        taker = roster.market.holders[item.account]
        if taker != nobody {
          refunds.push(Transfer { account: item.account, giver, taker })
        }
      }
    }
  }

  least_harmful(roster, refunds, most_refunds)
}

// The work that each person has gained by these transfers.
fn find_gains(roster: Roster, made: [Transfer]) -> List<(u32, Int)> {
  var gains = Map<u32, Int>()
  for transfer in made {
    work = roster.market.accounts[transfer.account].work
    gains.get_or_insert(transfer.giver, 0) -= work
    gains.get_or_insert(transfer.taker, 0) += work
  }

  gains.map((person, work) => (person, work))
}

// What a chain has to achieve.
data Target {
  need: Need,
  size: F64,        // of the need, before the chain
  least_gain: F64,  // how much of that it has to mend
  rate: F64,        // and how much more for each move that it spends
}

// Returns what the chain has to mend next, or none if it's worth keeping as it is.
fn Target.next_need(self, roster: Roster, made: [Transfer]) -> Need? {
  (desks, gains) = (roster.desks[..], find_gains(roster, made))
  saved = gains.sum(((person, work)) => desks[person].overtime(-work) - desks[person].overtime())
  spent = max(made.sum(transfer => roster.charge(transfer)), 0)
  due = @least_gain + @rate * F64(spent)
  if saved < 0 or (@need.aim is :overtime and F64(saved) < due) {
    burdened = gains.last_where(((person, work)) => work > 0 and desks[person].overtime() > 0)
    return Need { aim: :overtime, person: burdened.map(gain => gain.0) else @need.person }
  }

  if @need.aim is :overtime { return none }
  widest = @size - due
  for (person, work) in reverse gains {
    if desks[person].miss() > max(desks[person].miss(-work), widest) {
      return Need { aim: :band, person }
    }
  }

  if @need.size(roster) > widest { @need } else { none }
}

// Makes the first chain that helps, and returns its transfers. It has to do more for each move than
// the `rival` would. Each step of the search uses up some of the `effort`.
pub fn make_chain(
  edit roster: Roster,
  edit circles: Circles,
  need: Need,
  rival: Choice?,
  edit effort: Int,
) -> List<Transfer> {
  if effort <= 0 { return [] }
  effort -= 10

  // A chain isn't worth its cost for less than a thousandth of a load, unless that's all there is.
  size = need.size(roster)
  thousandth = match need.aim {
    :overtime => F64(roster.desks[need.person].capacity) / 1000.0
    :band => miss_per_point / 10.0
  }

  target = Target { need, size, least_gain: min(size, thousandth), rate: rival?.gain else 0.0 }
  least_work = 3 * (rival?.work else 0) / 2
  partners = circles.around(need.person)
  refunds: List<Transfer> = if roster.spare == 0 { find_refunds(roster, partners) } else { [] }
  for opening in refunds + find_offers(roster, need, partners, least_work) {
    var made: List<Transfer> = [opening]
    roster.make(opening)
    while made.size <= longest_chain {
      next = target.next_need(roster, made) else return made
      if next.size(roster) == 0.0 { break }
      effort -= 1
      choice =
        choosing.best_choice(roster, next, circles.around(next.person), opening.account) else break
      roster.make(choice.transfer)
      made.push(choice.transfer)
    }

    roster.undo(made)
  }

  []
}
