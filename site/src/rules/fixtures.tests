// Small values for the rules' tests to start from.
import time { Date }
import ./customers { Customer }
import ./made_up { api, classic, guests }
import ./proposal { Move, Plan, Proposal, Schedule }

pub fn day(text: Str) -> Date { Date.parse(text) else panic("that isn't a date") }

pub const acme = Customer {
  account: "A1",
  name: "Acme",
  plan: classic,
  price: 50,
  seats: 10,
  features: [guests, api],
  billing: :monthly,
  renews_on: day("2027-01-15"),
}

pub const team = Plan { id: 1, name: "Team", price: 60, seat_limit: 20, features: [guests, api] }
pub const to_team = Move { id: 1, plan_id: 1 }

// The notice period ends on March 3.
pub const spring = Schedule {
  notice_on: day("2027-02-01"),
  notice_days: 30,
  starts_on: day("2027-04-01"),
}

pub const simple = Proposal {
  retiring: [classic],
  schedule: spring,
  plans: [team],
  moves: [to_team],
}
