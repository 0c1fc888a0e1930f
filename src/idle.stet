// An idle account has 0 hours. Its owner makes no difference to any load or to the travel. So in
// every plan it stays with an owner who may keep it, or else goes to the nearest who may have it.
import parallel
import ./plan { Plan, follows_rules, leaves_idle_alone }
import ./sales { Account, Person, may_own, nobody }

// The owner that an idle account has in every plan, or nobody if it's unassignable.
pub data Assignment { account: Size, owner: u32 }

pub spec fn are_assignments(
  assignments: [Assignment],
  team: [Person],
  accounts: [Account],
) -> Bool {
  (every assignment in assignments {
    assignment.account < accounts.size
      and follows_rules(team, accounts[assignment.account], assignment.owner)
      and leaves_idle_alone(team, accounts[assignment.account], assignment.owner)
  })
    and every index, account in accounts {
      if account.work == 0 {
        any assignment in assignments { assignment.account == index }
      }
    }
}

fn choose_owner(team: [Person], account: Account) -> u32 {
  require team.size <= nobody
  claim follows_rules(team, account, result) and leaves_idle_alone(team, account, result)

  if sales.eligible_holder(team, account) is some(holder) { return holder }
  var nearest = nobody, least = 0.0
  for person, member in team {
    chord = account.place.squared_chord(member.base)
    if (nearest == nobody or chord < least) and may_own(team, person, account) {
      (nearest, least) = (u32(person), chord)
    }
  }

  nearest
}

pub fn assign(team: [Person], accounts: [Account]) -> List<Assignment> {
  require team.size <= nobody
  claim are_assignments(result, team, accounts)

  var indexes = List<Size>()
  for index, account in accounts {
    if account.work == 0 { indexes.push(index) }
  }

  parallel.map(indexes, index => Assignment {
    account: index,
    owner: choose_owner(team, accounts[index]),
  })
}

// Makes a plan of the optimizer's owners, except that the idle accounts get their assigned ones.
pub fn plan_with(
  assignments: [Assignment],
  team: [Person],
  accounts: [Account],
  take owners: List<u32>,
) -> Plan {
  require team.size <= nobody
  proved require are_assignments(assignments, team, accounts)
    and sales.are_allowed(team, accounts, owners)
  claim result.is_valid(team, accounts)

  for at, assignment in assignments {
    invariant every done in assignments[..at] {
      leaves_idle_alone(team, accounts[done.account], owners[done.account])
    }

    owners[assignment.account] = assignment.owner
  }

  Plan(team, accounts, owners)
}
