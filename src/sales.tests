import ./samples { account, held, locked, person }

fn owners_allowed(team: [Person], wanted: Account) -> List<Int> {
  List.filled_by(team.size, index => index).filter(index => may_own(team, index, wanted))
}

test "an owner needs capacity and the language, and has to hold any lock" {
  team = [person(0.0, 10, ["en"]), person(0.0, 10, ["en", "fr"]), person(0.0, 0, ["fr", "de"])]
  expect owners_allowed(team, account(0.0, 1)) == [0, 1]
  expect owners_allowed(team, account(0.0, 1, "fr")) == [1]
  expect owners_allowed(team, held(account(0.0, 1, "en"), 0)) == [0, 1]
  expect owners_allowed(team, locked(account(0.0, 1, "en"), 0)) == [0]
}

test "each obstacle is named" {
  team = [person(0.0, 10, ["en"]), person(0.0, 10, ["fr"]), person(0.0, 0, ["de"])]
  orphan = Account { ..account(0.0, 1), incumbent: :departed(0) }
  expect obstacle(team, account(0.0, 99, "fr")) is none
  expect obstacle(team, orphan) is none
  expect obstacle(team, account(0.0, 1, "de")) == :no_speaker
  expect obstacle(team[2..], account(0.0, 1)) == :no_capacity
  expect obstacle(team, locked(account(0.0, 1, "fr"), 0)) == :owner_lacks_language
  expect obstacle(team, locked(account(0.0, 1), 2)) == :owner_has_no_capacity
  expect obstacle(team, Account { ..orphan, is_locked: true }) == :owner_gone
}

test "a set of languages has just its members" (members: List<u8>, asked: u16) {
  languages = Languages(members.map(member => u32(member)))
  expect members.all(member => languages.has(member))
  expect languages.has(asked) == members.any(member => member == asked)
}

test "the overtime that's saved is what the giver sheds, less what the taker gains" {
  expect overtime_saved(10, -4, 20) == 4 and overtime_saved(10, -15, 20) == 10
  expect overtime_saved(10, -4, 7) == 1 and overtime_saved(10, -4, 6) == 0
  expect overtime_saved(10, 5, 7) == -3 and overtime_saved(10, -15, -1) == 0

  // In a swap, the giver may get more work back than they gave.
  expect overtime_saved(-10, 7, -4) == 1
}
