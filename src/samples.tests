// Small teams and accounts for tests.
import ./earth { Place }
import ./sales { Account, Person }

// A place on the equator, this far east of the prime meridian.
pub fn at_km(km: F64) -> Place { earth.place(0.0, (km / earth.radius_km).to_degrees()) }

pub fn person(km: F64, hours: Int, take languages: List<Text> = []) -> Person {
  Person { id: "at {km}", base: at_km(km), capacity: hours * 100, languages }
}

pub fn account(km: F64, hours: Int, take language: Text? = none) -> Account {
  Account { id: "at {km}", place: at_km(km), work: hours * 100, language }
}

pub fn held(take unowned: Account, holder: Size) -> Account {
  Account { ..unowned, incumbent: :person(holder) }
}

pub fn locked(take unowned: Account, holder: Size) -> Account {
  Account { ..unowned, incumbent: :person(holder), is_locked: true }
}
