// The salespeople and their accounts, and the rules on who may own what.
import ./earth { Place }

// Work is counted in hundredths of an hour, so that loads add up exactly.
pub const work_per_hour = 100
pub const max_hours = 1_000_000_000  // This keeps the sums of work far from overflowing.
pub type Work = Int where 0 <= it <= max_hours * work_per_hour

// The overtime that two people are spared between them if this work goes from the giver to the
// taker. It's negative if they end with more. Room is capacity less load, so overtime is below 0.
pub inline fn overtime_saved(work: Int, giver_room: Int, taker_room: Int) -> Int {
  shed = min(giver_room + work, 0) - min(giver_room, 0)
  gained = min(taker_room, 0) - min(taker_room - work, 0)
  shed - gained
}

// Languages are numbered as they're read, and `Names` has their texts.
pub type Language = u32

// What an account needs if it names no language.
pub const any_language: Language = 0

// A set with a bit for each language.
pub data Languages { words: List<u64> }

pub fn Languages.new(members: [Language]) -> Languages {
  claim every language: Language { result.has(language) == members.has(language) }

  var words = List<u64>()
  for language in members {
    words.grow_to(language / 64 + 1, 0)
    words[language / 64] |= u64(1) << (language % 64)
  }

  Languages { words }
}

pub fn Languages.has(self, language: Language) -> Bool {
  word = @words.get(language / 64) else return false
  (word >> (language % 64)) & 1 == 1
}

pub data Person { id: Text, base: Place, capacity: Work, languages: Languages }

// Who has an account today. A person is a position in the team, and someone who has departed is a
// number in `Names`.
pub type Incumbent = nobody | person(u32) | departed(u32)

// Stands for no owner, in a list of positions in the team.
pub const nobody = u32.max_value()

pub data Account {
  place: Place,
  work: Work,
  incumbent: Incumbent = :nobody,
  language: Language = any_language,
  is_locked: Bool = false,
  is_key: Bool = false,  // whether it has at least --key-hours, whoever has it
}

// Whether this person is eligible for accounts that need this language.
pub fn Person.can_serve(self, language: Language) -> Bool {
  (@capacity > 0) & ((language == any_language) | @languages.has(language))
}

pub fn Account.is_held_by(self, person: Int) -> Bool {
  @incumbent is :person(holder) and holder == person
}

pub fn Account.is_key_of(self, person: Int) -> Bool { @is_key and @is_held_by(person) }

// Whether a plan may give the account to this member of the team.
pub fn may_own(team: [Person], person: Int, account: Account) -> Bool {
  claim if result { 0 <= person < team.size and team[person].capacity > 0 }
  claim if result and account.language != any_language {
    team[person].languages.has(account.language)
  }

  claim if result and account.is_locked {
    account.incumbent is :person(holder) and holder == person
  }

  // Nothing else rules a person out, so an account is never called unassignable needlessly.
  claim if not result and team.get(person) is some(member) {
    member.capacity == 0
      or (account.language != any_language and not member.languages.has(account.language))
      or (account.is_locked and not (account.incumbent is :person(holder) and holder == person))
  }

  0 <= person < team.size
    and team[person].can_serve(account.language)
    and (not account.is_locked or account.is_held_by(person))
}

// The rule that `may_own` applies, for the optimizer's proofs.
spec fn is_eligible(team: [Person], person: Int, account: Account) -> Bool {
  team.get(person) is some(member)
    and member.can_serve(account.language)
    and (not account.is_locked or (account.incumbent is :person(holder) and holder == person))
}

pub spec fn may_take(team: [Person], accounts: [Account], person: Int, index: Int) -> Bool {
  0 <= index < accounts.size and is_eligible(team, person, accounts[index])
}

// Whether this owner may own the account, or is nobody and there's no such person.
pub spec fn is_allowed(team: [Person], accounts: [Account], owner: u32, index: Int) -> Bool {
  may_take(team, accounts, owner, index)
    or (owner == nobody
      and accounts.get(index) is some(account)
      and not is_assignable(team, account))
}

pub spec fn are_allowed(team: [Person], accounts: [Account], owners: [u32]) -> Bool {
  owners.size == accounts.size
    and every index, owner in owners { is_allowed(team, accounts, owner, index) }
}

pub spec fn is_assignable(team: [Person], account: Account) -> Bool {
  any person in 0..team.size { is_eligible(team, person, account) }
}

pub spec fn all_may_take(team: [Person], accounts: [Account], people: [Size], index: Int) -> Bool {
  every person in people { may_take(team, accounts, person, index) }
}

pub spec fn all_serve(team: [Person], people: [Size], language: Language) -> Bool {
  every person in people { person < team.size and team[person].can_serve(language) }
}

// Returns the account's present owner, if they may keep it.
pub inline fn eligible_holder(team: [Person], account: Account) -> u32? {
  if account.incumbent is :person(holder) and may_own(team, holder, account) {
    holder
  } else {
    none
  }
}

// Whether plans are made around the account. A key account whose owner may not keep it is placed as
// usual, since a lock would make it unassignable.
pub fn counts_as_locked(team: [Person], account: Account) -> Bool {
  account.is_locked or (account.is_key and eligible_holder(team, account) is not none)
}

// Whether a plan that has placed the account may still move it, to even the loads or to save cost.
pub fn is_movable(team: [Person], account: Account) -> Bool {
  account.work > 0 and not counts_as_locked(team, account)
}

// Returns the holder of an account that counts as locked, if they may keep it.
pub fn locked_owner(team: [Person], account: Account) -> u32? {
  if counts_as_locked(team, account) { eligible_holder(team, account) } else { none }
}

// Why nobody may own an account.
pub type Obstacle =
  | no_capacity
  | no_speaker
  | owner_gone
  | owner_has_no_capacity
  | owner_lacks_language

// Returns none if somebody may own the account.
pub fn obstacle(team: [Person], account: Account) -> Obstacle? {
  claim (result is not none) == every person in 0..team.size { not may_own(team, person, account) }

  if account.is_locked {
    :person(holder) = account.incumbent else return :owner_gone
    owner = team.get(holder) else return :owner_gone
    if owner.can_serve(account.language) { return none }
    return if owner.capacity == 0 { :owner_has_no_capacity } else { :owner_lacks_language }
  }

  if team.any(person => person.can_serve(account.language)) { return none }
  if account.language == any_language { :no_capacity } else { :no_speaker }
}
