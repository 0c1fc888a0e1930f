// The salespeople and their accounts, and the rules on who may own what.
import ./earth { Place }

// Work is counted in hundredths of an hour, so that loads add up exactly.
pub const work_per_hour = 100
pub const max_hours = 1_000_000_000  // This keeps the sums of work far from overflowing.
pub type Work = Int where 0 <= it <= max_hours * work_per_hour

pub data Person { id: Text, base: Place, capacity: Work, languages: List<Text> }

// Who has an account today. A person is a position in the team.
pub type Incumbent = nobody | person(Size) | departed(id: Text)

// Stands for no owner, in a list of positions in the team.
pub const nobody = u32.max_value()

pub data Account {
  id: Text,
  place: Place,
  work: Work,
  language: Text? = none,
  incumbent: Incumbent = :nobody,
  is_locked: Bool = false,
}

// Whether this person is eligible for accounts that need this language, or that need none.
pub fn Person.can_serve(self, language: Text?) -> Bool {
  if @capacity == 0 { return false }
  if language is some(needed) { @languages.has(needed) } else { true }
}

pub fn Account.is_held_by(self, person: Int) -> Bool {
  @incumbent is :person(holder) and holder == person
}

// Whether a plan may give the account to this member of the team.
pub fn may_own(team: [Person], person: Int, account: Account) -> Bool {
  claim if result { 0 <= person < team.size and team[person].capacity > 0 }
  claim if result and account.language is some(needed) { team[person].languages.has(needed) }
  claim if result and account.is_locked {
    account.incumbent is :person(holder) and holder == person
  }

  // Nothing else rules a person out, so an account is never called unassignable needlessly.
  claim if not result and team.get(person) is some(member) {
    member.capacity == 0
      or (account.language is some(needed) and not member.languages.has(needed))
      or (account.is_locked and not (account.incumbent is :person(holder) and holder == person))
  }

  0 <= person < team.size
    and team[person].can_serve(account.language)
    and (not account.is_locked or account.is_held_by(person))
}

// Returns the holder of a lock that can be kept.
pub fn locked_owner(team: [Person], account: Account) -> Size? {
  :person(holder) = account.incumbent else return none
  if account.is_locked and may_own(team, holder, account) { holder } else { none }
}

// Why nobody may own an account.
pub type Obstacle =
  | no_capacity
  | no_speaker
  | owner_gone
  | owner_has_no_capacity
  | owner_lacks_language

// Returns none if somebody may own the account.
pub fn obstacle(team: [Person], account: Account) -> Obstacle? {
  claim (result is not none) == every person in 0..team.size { not may_own(team, person, account) }

  if account.is_locked {
    :person(holder) = account.incumbent else return :owner_gone
    owner = team.get(holder) else return :owner_gone
    if owner.can_serve(account.language) { return none }
    return if owner.capacity == 0 { :owner_has_no_capacity } else { :owner_lacks_language }
  }

  if team.any(person => person.can_serve(account.language)) { return none }
  if account.language is none { :no_capacity } else { :no_speaker }
}
