// An idle account has 0 hours. Its owner makes no difference to any load or to the travel. So in
// every plan it stays with an owner who may keep it, or else goes to the nearest who may have it.
import parallel
import ./plan { Plan, follows_rules, leaves_idle_alone }
import ./sales { Account, Person, may_own, nobody }

pub data Home { account: Size, owner: u32 }

pub spec fn are_homes(homes: [Home], team: [Person], accounts: [Account]) -> Bool {
  (every home in homes {
    home.account < accounts.size
      and follows_rules(team, accounts[home.account], home.owner)
      and leaves_idle_alone(team, accounts[home.account], home.owner)
  })
    and every index, account in accounts {
      if account.work == 0 {
        any home in homes { home.account == index }
      }
    }
}

fn choose_owner(team: [Person], account: Account) -> u32 {
  require team.size <= nobody
  claim follows_rules(team, account, result) and leaves_idle_alone(team, account, result)

  if account.incumbent is :person(holder) and may_own(team, holder, account) { return holder }
  var nearest = nobody, least = 0.0
  for person, member in team {
    chord = account.place.squared_chord(member.base)
    if (nearest == nobody or chord < least) and may_own(team, person, account) {
      (nearest, least) = (u32(person), chord)
    }
  }

  nearest
}

pub fn find_homes(team: [Person], accounts: [Account]) -> List<Home> {
  require team.size <= nobody
  claim are_homes(result, team, accounts)

  var indexes = List<Size>()
  for index, account in accounts {
    if account.work == 0 { indexes.push(index) }
  }

  parallel.map(indexes, index => Home {
    account: index,
    owner: choose_owner(team, accounts[index]),
  })
}

// Makes a plan of the optimizer's owners, except that the idle accounts go to their homes.
pub fn plan_with(
  homes: [Home],
  team: [Person],
  accounts: [Account],
  take owners: List<u32>,
) -> Plan {
  require team.size <= nobody
  proved require are_homes(homes, team, accounts) and sales.are_allowed(team, accounts, owners)
  claim result.is_valid(team, accounts)

  for at, home in homes {
    invariant every done in homes[..at] {
      leaves_idle_alone(team, accounts[done.account], owners[done.account])
    }

    owners[home.account] = home.owner
  }

  Plan(team, accounts, owners)
}
