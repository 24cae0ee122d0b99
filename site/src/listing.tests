import ./rules/customers { Customer }
import ./rules/fixtures { acme, day, simple }
import ./rules/made_up { api, audit_log, classic_plus, phone_support, roster_of }
import ./rules/record { Signature, approve }

test "a line has every lost feature, and dates a held price from the end of its guarantee" {
  customer = Customer {
    ..acme,
    plan: classic_plus,
    features: [phone_support, api, audit_log],
    guaranteed_through: day("2027-08-31"),
  }

  var proposal = simple
  proposal.retiring = [classic_plus]
  signature = Signature { name: "Ines", signed_on: day("2027-02-01") }
  record = approve(proposal, roster_of([customer]), signature) else panic("it's sound")
  expect migration_list(record) == [
    Line {
      moves_on: day("2027-04-15"),
      account: "A1",
      customer: "Acme",
      old_plan: "Classic Plus",
      new_plan: "Team",
      old_price: 50,
      discounted_price: none,
      discount_from: none,
      new_price: 60,
      new_price_from: day("2027-09-01"),
      loses: "Audit log; Phone support",
      notice: 1,
    },
  ]
}
