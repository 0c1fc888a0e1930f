// Teams and accounts at the extremes, as types that a test can have generated.
import ./earth
import ./sales { Account, Person }
import ./samples

// Each type has a few values, so that places coincide or are opposite, and sizes are far apart.
pub table Spot | latitude: F64 | longitude: F64 {
  home         | 10.0          | 20.0
  next_door    | 10.0          | 20.0001
  next_town    | 10.2          | 20.0
  antipode     | -10.0         | -160.0
  north_pole   | 90.0          | 0.0
  date_line    | 0.0           | 180.0
}

pub table Amount | work: sales.Work {
  nothing        | 0
  least          | 1
  usual          | 5000
  large          | 10_000_000
  most           | 100_000_000_000
}

pub data OddPerson { spot: Spot, amount: Amount, speaks: Bool }
pub data OddAccount { spot: Spot, amount: Amount, needs: Bool, holder: u8?, is_locked: Bool }

pub type FewPeople = List<OddPerson> where it.size <= 12
pub type FewAccounts = List<OddAccount> where 1 <= it.size <= 12

pub fn odd_input(people: [OddPerson], odd_accounts: [OddAccount]) -> (List<Person>, List<Account>) {
  team = people.map(odd => Person {
    id: "",
    base: earth.place(odd.spot.latitude, odd.spot.longitude),
    capacity: odd.amount.work,
    languages: samples.speaking(if odd.speaks { ["fr"] } else { [] }),
  })

  accounts = odd_accounts.map(odd => Account {
    place: earth.place(odd.spot.latitude, odd.spot.longitude),
    work: odd.amount.work,
    language: samples.language(if odd.needs { "fr" } else { "" }),
    incumbent: if odd.holder is some(holder) and holder < team.size {
      :person(u32(holder))
    } else {
      :nobody
    },
    is_locked: odd.is_locked,
  })

  (team, accounts)
}
