// Small teams and accounts for tests.
import random
import ./earth { Place }
import ./fairness { Shares }
import ./sales { Account, Language, Languages, Person }

// A place on the equator, this far east of the prime meridian.
pub fn at_km(km: F64) -> Place { earth.place(0.0, (km / earth.radius_km).to_degrees()) }

const language_names: List<Text> = ["", "en", "fr", "de", "eu", "a", "b"]

pub fn language(name: Str) -> Language {
  u32(language_names.find_where(known => known == name) else panic("it's a sample language"))
}

pub fn speaking(names: [Text]) -> Languages { Languages(names.map(name => language(name))) }

pub fn person(km: F64, hours: Int, take languages: List<Text> = []) -> Person {
  Person { id: "at {km}", base: at_km(km), capacity: hours * 100, languages: speaking(languages) }
}

// Two people with these capacities, who are 100 km apart.
pub fn pair(first_hours: Int, second_hours: Int) -> List<Person> {
  [person(0.0, first_hours), person(100.0, second_hours)]
}

pub fn account(km: F64, hours: Int, needs: Str = "") -> Account {
  Account { place: at_km(km), work: hours * 100, language: language(needs) }
}

pub fn held(take unowned: Account, holder: Size) -> Account {
  Account { ..unowned, incumbent: :person(u32(holder)) }
}

pub fn locked(take unowned: Account, holder: Size) -> Account {
  Account { ..held(unowned, holder), is_locked: true }
}

pub fn key(take unowned: Account, holder: Size) -> Account {
  Account { ..held(unowned, holder), is_key: true }
}

// Draws a team and its accounts, with all that makes them awkward: shared offices, people with no
// capacity, accounts with no hours, locks that can't be kept and a language that nobody speaks.
pub fn draw(seed: Int, team_size: Size, account_count: Size) -> (List<Person>, List<Account>) {
  var rng = random.new(seed), team = List<Person>(), accounts = List<Account>()
  usual_hours = 1 + 12 * account_count / max(team_size, 1)
  for index in 0..team_size {
    base = if index > 0 and rng.chance(0.2) { team[0].base } else { draw_place(edit rng) }
    capacity = if rng.chance(0.1) { 0 } else { rng.between(usual_hours * 50, usual_hours * 150) }
    var languages = List<Text>()
    for name in ["en", "fr"] {
      if rng.chance(0.6) { languages.push(name) }
    }

    team.push(Person { id: "p{index}", base, capacity, languages: speaking(languages) })
  }

  needs: List<Text> = ["", "", "", "en", "en", "en", "fr", "eu"]
  for index in 0..account_count {
    holder = rng.below(team_size + 1)
    accounts.push(Account {
      place: draw_place(edit rng),
      work: if rng.chance(0.05) { 0 } else { rng.below(2000) },
      language: language(needs[rng.below(needs.size)]),
      incumbent: if holder < team_size { :person(u32(holder)) } else { :departed(0) },
      is_locked: rng.chance(0.15),
    })
  }

  (team, accounts)
}

fn draw_place(edit rng: random.Rng) -> Place {
  earth.place(46.0 + 4.0 * rng.float(), 6.0 * rng.float())
}

// Scales the capacities, so that the busiest people's fair shares are this part of theirs.
pub fn tightened(team: [Person], accounts: [Account], busiest: F64) -> List<Person> {
  var level = 0.0
  for at, fair in Shares(team, accounts).fair_hours {
    if team[at].capacity > 0 { level = max(level, 100.0 * fair / F64(team[at].capacity)) }
  }

  team.map(member => Person {
    ..member,
    capacity: (F64(member.capacity) * level / busiest).ceil().to_int() else panic("it's finite"),
  })
}

// Draws the same, but around towns that are far apart. Half of the towns have an office.
pub fn draw_towns(
  seed: Int,
  team_size: Size,
  account_count: Size,
) -> (List<Person>, List<Account>) {
  var rng = random.new(seed)
  towns = List.filled_by(2 + team_size / 8, _ => (38.0 + 18.0 * rng.float(), 30.0 * rng.float()))
  (scattered_team, scattered) = draw(seed, team_size, account_count)
  team = scattered_team.map(member => {
    at = rng.below(towns.size)
    Person { ..member, base: draw_near(towns[at], 0.4 * F64(at % 2), edit rng) }
  })

  accounts = scattered.map(one => {
    town = towns[rng.below(towns.size)]
    Account { ..one, place: draw_near(town, 1.5, edit rng) }
  })

  (team, accounts)
}

// Draws the same in two cities of 2 to 50 km, at up to 60 degrees north or south. The second
// is this many degrees east of the first, and has half of the people but a fifth of the accounts.
pub fn draw_cities(
  seed: Int,
  team_size: Size,
  account_count: Size,
  degrees_apart: F64,
) -> (List<Person>, List<Account>) {
  var rng = random.new(seed)
  (north, east) = (120.0 * rng.float() - 60.0, (358.0 - degrees_apart) * rng.float() - 179.0)
  cities = [(north, east), (north, east + degrees_apart)]
  width = [0.02, 0.1, 0.45][rng.below(3)]
  var (team, accounts) = draw(seed, team_size, account_count)
  for at, edit member in team { member.base = draw_near(cities[at % 2], width, edit rng) }
  for edit one in accounts {
    one.place = draw_near(cities[Int(rng.chance(0.2))], width, edit rng)
  }

  (team, accounts)
}

fn draw_near(town: (F64, F64), degrees: F64, edit rng: random.Rng) -> Place {
  earth.place(town.0 + degrees * (rng.float() - 0.5), town.1 + degrees * (rng.float() - 0.5))
}
