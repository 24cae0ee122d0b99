import ./customers { Customer }
import ./fixtures { acme, day, simple }
import ./made_up { api, audit_log, guests, roster_of, solo }
import ./names { Name }

fn changes_to(customers: [Customer]) -> Changes {
  var draft = Draft {
    roster: roster_of([acme, Customer { ..acme, account: "A2" }]),
    proposal: simple,
  }

  draft.proposal.exceptions["A2"] = :assign(1)
  changes_from(draft, Roster(customers))
}

test "an account is changed by any one of its facts" {
  fresher = each(
    Customer { ..acme, name: "ACME" },
    Customer { ..acme, plan: solo },
    Customer { ..acme, price: 50.01 },
    Customer { ..acme, seats: 11 },
    Customer { ..acme, billing: :yearly },
    Customer { ..acme, renews_on: day("2027-02-15") },
    Customer { ..acme, guaranteed_through: day("2027-02-15") },
    Customer { ..acme, features: [api] },
    Customer { ..acme, features: [guests, api, audit_log] },
  )

  expect changes_to([fresher]) is Changes { added: 0, removed: 1, changed: 1, .. }
}

test "it isn't changed by its row, or by how its plan and features are spelled or ordered" {
  respelled = Customer { ..acme, plan: Name("CLASSIC"), features: [Name("api ACCESS"), guests] }
  changes = changes_to([Customer { ..respelled, account: "A2" }, respelled])
  expect changes == Changes { added: 0, removed: 0, changed: 0, dropped: Map() }
}

test "an account in another case is another account, and doesn't get the exception" {
  changes =
    changes_to([acme, Customer { ..acme, account: "a2" }, Customer { ..acme, account: "A3" }])
  expect changes is Changes { added: 2, removed: 1, changed: 0, .. }
  expect changes.dropped.keys() == ["A2"]
}
