import ./samples { account, held, key, locked, person }

// Everyone's fair share is 100 h, and the band is 10%.
fn evened(
  team: [Person],
  accounts: [Account],
  take owners: List<u32>,
  limit: Limit = none,
) -> List<u32> {
  var plan = Plan(team, accounts, owners)
  bands = team.map(_ => Edges(100.0, 0.1))
  _ = make_moves(team, accounts, bands, edit plan, limit, (one, owner) => {
    one.place.km_to(team[owner].base)
  })

  expect plan == Plan(team, accounts, plan.owners)
  plan.owners
}

// A locked account for each person.
fn fixed(hours: [Int]) -> List<Account> {
  List.filled_by(hours.size, at => locked(account(0.0, hours[at]), at))
}

fn pair() -> List<Person> { [person(0.0, 200), person(100.0, 200)] }

test "the cheapest accounts move, until the band is met or the limit is used up" {
  accounts = [10.0, 40.0, 20.0, 30.0].map(km => held(account(km, 5), 0)) + fixed([100, 80])
  expect evened(pair(), accounts, [0, 0, 0, 0, 0, 1])[..4] == [0, 1, 0, 1]
  expect evened(pair(), accounts, [0, 0, 0, 0, 0, 1], 1)[..4] == [0, 1, 0, 0]
  expect evened(pair(), accounts, [0, 0, 0, 0, 0, 1], 0)[..4] == [0, 0, 0, 0]
}

test "a nearer account that overshoots costs more for what it mends" {
  accounts = [account(10.0, 35), account(0.0, 10)] + fixed([75, 80])
  expect evened(pair(), accounts, [0, 0, 0, 1])[..2] == [0, 1]
}

test "a miss of a point is left alone, but a wider one is mended all the way" {
  small = List.filled(3, account(0.0, 1))
  expect evened(pair(), small + fixed([108, 89]), [0, 0, 0, 0, 1])[..3] == [0, 0, 0]
  expect evened(pair(), small + fixed([109, 88]), [0, 0, 0, 0, 1])[..3] == [1, 1, 0]
}

test "the other person may end as far out as they were, but no farther" {
  (hours, owner) = each((30, u32(1)), (31, u32(0)))
  expect evened(pair(), [account(0.0, hours)] + fixed([120, 85]), [0, 0, 1])[0] == owner
}

test "a lock, a key account, a language or overtime stops a move" {
  one = account(0.0, 10)
  (offered, capacity, owner) = each(
    (one, 90, u32(1)),
    (one, 89, u32(0)),
    (locked(one, 0), 90, u32(0)),
    (key(one, 0), 90, u32(0)),
    (account(0.0, 10, "fr"), 90, u32(0)),
  )
  team = [person(0.0, 200, ["fr"]), person(100.0, capacity)]
  expect evened(team, [offered] + fixed([110, 80]), [0, 0, 1])[0] == owner
}
