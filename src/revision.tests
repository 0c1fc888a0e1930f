import ./atlas { Atlas }
import ./fairness { Shares }
import ./layout { Layout }
import ./sales { Account, Person, nobody }
import ./samples { account, held, person }

// Returns the plan that a step makes of these owners, where an hour costs just its distance.
pub fn revised(
  team: [Person],
  accounts: [Account],
  take owners: List<u32>,
  limit: Limit,
  step: fn(edit Revision),
) -> Plan {
  atlas = Atlas(Layout(team, accounts, Shares(team, accounts).pools))
  holders = accounts.map(one => sales.eligible_holder(team, one) else nobody)
  market = Market { team, accounts, holders, atlas, prices: [], move_km: 0.0, blur_km: 1.0 }
  var revision = Revision(market, Plan(team, accounts, owners), limit)
  step(edit revision)
  plan = revision.into_plan()
  expect plan == Plan(team, accounts, plan.owners)
  plan
}

test "a used-up limit only holds back accounts that haven't moved, until one goes back" {
  team = [person(0.0, 10), person(50.0, 10)]
  accounts = [held(account(0.0, 1), 0), held(account(0.0, 1), 0), account(0.0, 1)]
  _ = revised(team, accounts, [0, 0, 0], 1, (edit revision) => {
    revision.reassign(0, 1)
    expect [0, 1, 2].map(index => revision.holds_back(index)) == [false, true, false]
    revision.reassign(0, 0)
    expect not revision.holds_back(1)
  })
}
