// What each account would cost with each owner, for one goal.
import ./atlas { Atlas }
import ./sales { Account, Person, nobody }

pub data Market {
  team: [Person],
  accounts: [Account],
  holders: [u32],  // each account's incumbent if they may own it, or else nobody
  atlas: read Atlas,
  prices: [F64],  // for each person, from the goal's scaling
  move_km: F64,
  blur_km: F64,
}

pub spec fn Market.allows(self, person: Int, index: Int) -> Bool {
  sales.may_take(@team, @accounts, person, index)
}

pub spec fn are_holders(team: [Person], accounts: [Account], holders: [u32]) -> Bool {
  every index, holder in holders {
    holder == nobody or sales.may_take(team, accounts, holder, index)
  }
}

pub spec fn Market.is_sound(self) -> Bool {
  @atlas.layout.fits(@team, @accounts) and are_holders(@team, @accounts, @holders)
}

// The cost of an hour of the account with this owner, in kilometers. It leaves out their price.
pub inline fn Market.cost(self, account: Account, person: u32) -> F64 {
  charge = if account.is_held_by(person) { 0.0 } else { @move_km }
  account.place.km_to(@atlas.layout.bases[person]) + charge
}

// How much more all of an account's work costs with the taker than with the giver.
pub inline fn Market.added_cost(self, account: Account, giver: u32, taker: u32) -> F64 {
  (@cost(account, taker) - @cost(account, giver)) * F64(account.work)
}
