import random
import ./samples { account, key, locked, person }

fn traded(team: [Person], accounts: [Account], take owners: List<u32>) -> Plan {
  var plan = Plan(team, accounts, owners)
  _ = make_trades(team, accounts, edit plan, (one, owner) => one.place.km_to(team[owner].base))
  expect plan == Plan(team, accounts, plan.owners)
  plan
}

test "the nearest colleague hands back as little as is needed, from the border" {
  team = [person(0.0, 8), person(900.0, 16), person(100.0, 16)]
  accounts = [account(0.0, 12), account(900.0, 6)] + [90.0, 60.0, 70.0].map(km => account(km, 3))
  expect traded(team, accounts, [0, 1, 2, 2, 2]).owners == [2, 1, 2, 0, 0]
}

test "a lock, a key account or a language on either side stops a trade" {
  team = [person(0.0, 8, ["fr"]), person(100.0, 16, ["de"])]
  (large, small) = each(
    (locked(account(0.0, 12), 0), account(90.0, 8)),
    (account(0.0, 12), locked(account(90.0, 8), 1)),
    (key(account(0.0, 12), 0), account(90.0, 8)),
    (account(0.0, 12), key(account(90.0, 8), 1)),
    (account(0.0, 12, "fr"), account(90.0, 8)),
    (account(0.0, 12), account(90.0, 8, "de")),
  )
  expect traded(team, [large, small], [0, 1]).owners == [0, 1]
}

test "two small accounts are handed back if a larger, nearer one won't do" {
  team = [person(0.0, 8), person(100.0, 15)]
  accounts = [account(0.0, 9), account(60.0, 6), account(90.0, 4), account(90.0, 4)]
  expect traded(team, accounts, [0, 1, 1, 1]).owners == [1, 1, 0, 0]
}

test "up to 2% of overtime is left alone" {
  (hours, owner) = each((102, u32(0)), (103, u32(1)))
  team = [person(0.0, 100), person(100.0, 110)]
  expect traded(team, [account(0.0, hours), account(100.0, 90)], [0, 1]).owners[0] == owner
}

// The planner trades until nothing changes, so this is why it ends.
test "owners only change if that lessens the overtime" (seed: u16) {
  var rng = random.new(seed)
  team = List.filled_by(rng.between(1, 30), _ => person(F64(rng.below(9)), rng.between(1, 60)))
  accounts = List.filled_by(3 * team.size, _ => account(F64(rng.below(9)), rng.below(20)))
  before = Plan(team, accounts, accounts.map(_ => u32(rng.below(team.size))))
  after = traded(team, accounts, before.owners)
  overtimes = [before, after].map(plan => {
    List.filled_by(team.size, at => max(plan.loads[at] - team[at].capacity, 0)).sum()
  })

  expect after == before or overtimes[1] < overtimes[0]
}
