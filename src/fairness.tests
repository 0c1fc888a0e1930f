import ./samples { account, locked, person }

fn fair_text(team: [Person], accounts: [Account]) -> Text {
  Shares(team, accounts).fair_hours.map(hours => hours.to_fixed(2)).join(" ")
}

test "shares follow capacity" {
  team = [person(0.0, 100), person(0.0, 300), person(0.0, 0)]
  expect fair_text(team, [account(0.0, 200), account(0.0, 50, "eu")]) == "50.00 150.00 0.00"
}

test "a rare language or a heavy lock raises one share, and the rest stay even" {
  team = [person(0.0, 100, ["fr"]), person(0.0, 100), person(0.0, 100)]
  expect fair_text(team, [account(0.0, 60), account(0.0, 90, "fr")]) == "90.00 30.00 30.00"
  expect fair_text(team, [account(0.0, 60), locked(account(0.0, 90), 1)]) == "30.00 90.00 30.00"
}

test "work evens out along a chain of languages" {
  team = [person(0.0, 100, ["a"]), person(0.0, 100, ["a", "b"]), person(0.0, 100, ["b"])]
  expect fair_text(team, [account(0.0, 100, "a"), account(0.0, 80, "b")]) == "60.00 60.00 60.00"
}

test "an overbooked specialist takes no general work" {
  team = [person(0.0, 100, ["fr"]), person(0.0, 100)]
  shares = Shares(team, [account(0.0, 50), account(0.0, 120, "fr")])
  expect shares.pools.map(pool => pool.takers) == [[1], [0]]
}

test "a band never crosses the capacity" {
  expect target_band(80.0, 200.0, 0.25) == Band { least: 60.0, most: 100.0 }
  expect target_band(80.0, 90.0, 0.25) == Band { least: 60.0, most: 90.0 }
  expect target_band(80.0, 70.0, 0.25) == Band { least: 70.0, most: 100.0 }
}

// By Hall's theorem, loads can be reached if every group has the work that only it can do. They're
// the most even if the people at or above any level have no more than that.
test "the shares can be reached, and nobody's could go to someone less busy" (seed: u16) {
  (team, accounts) = samples.draw(seed, 5, 30)
  fair = Shares(team, accounts).fair_hours
  everyone = [0, 1, 2, 3, 4]
  levels = everyone.map(at => fair[at] / max(F64(team[at].capacity) / 100.0, 1.0))
  for mask in 1..32 {
    group = everyone.filter(at => (mask >> at) & 1 == 1)
    others = everyone.filter(at => not group.has(at))
    forced = accounts.filter(wanted => {
      group.any(at => sales.may_own(team, at, wanted))
        and not others.any(at => sales.may_own(team, at, wanted))
    })

    surplus = group.sum(at => fair[at]) - forced.sum(wanted => F64(wanted.work) / 100.0)
    expect surplus > -1e-5
    if group.all(busy => others.all(other => levels[busy] > levels[other] + 1e-5)) {
      expect surplus < 1e-5
    }
  }
}
