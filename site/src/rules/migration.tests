import ./fixtures { acme, day, spring, team, to_team }
import ./made_up { api, audit_log, guests }

const promised = Customer { ..acme, guaranteed_through: day("2027-08-31") }
const careless = Move { ..to_team, guarantees: :ignore }

fn migrate(customer: Customer, move: Move, plan: Plan = team) -> Migration {
  Migration(customer, move, plan, spring.starts_on)
}

test "a customer moves at their renewal, or else on the first day" {
  expect migrate(acme, to_team).moves_on == day("2027-04-15")
  expect migrate(acme, Move { ..to_team, timing: :at_start }).moves_on == day("2027-04-01")
}

test "a guarantee covers its last day, and no more" {
  ends_then = Customer { ..acme, guaranteed_through: day("2027-04-15") }
  ends_before = Customer { ..acme, guaranteed_through: day("2027-04-14") }
  expect migrate(ends_then, careless).breaks_guarantee()
  expect not migrate(ends_before, careless).breaks_guarantee()
}

test "the same price, or a lower one, breaks no guarantee and isn't held" {
  plan = Plan { ..team, price: each(50, 49.99) }
  expect migrate(promised, careless, plan: plan).first_rise() is none
  expect not migrate(promised, to_team, plan: plan).is_price_held()
}

test "a discount that runs out too soon only hides a broken guarantee" {
  brief = migrate(promised, Move { ..careless, discount: 25, discount_months: 4 })
  expect brief.price_on(day("2027-08-14")) == 45
  expect brief.first_rise() == day("2027-08-15")
  expect brief.breaks_guarantee()
  expect not migrate(promised, Move { ..careless, discount: 25, discount_months: 5 })
    .breaks_guarantee()
}

test "a held price is followed by the whole discount" {
  held = migrate(promised, Move { ..to_team, discount: 10, discount_months: 2 })
  days = ["2027-08-31", "2027-09-01", "2027-10-31", "2027-11-01"]
  expect held.moves_on == day("2027-04-15")
  expect days.map(text => held.price_on(day(text))) == [50, 54, 54, 60]
}

test "a move that waits takes the first renewal after the guarantee" {
  expect migrate(promised, Move { ..to_team, guarantees: :wait }).moves_on == day("2027-09-15")
}

test "notice is late if it's a day short" {
  move = Move { ..to_team, timing: :at_start }
  expect Migration(acme, move, team, day("2027-03-02")).is_notice_late(spring)
  expect not Migration(acme, move, team, day("2027-03-03")).is_notice_late(spring)
}

test "only a feature that's used can be lost" {
  plan = Plan { ..team, features: [guests, audit_log] }
  expect migrate(acme, to_team, plan: plan).lost_features() == [api]
}
