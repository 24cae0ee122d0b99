import ./fixtures { acme }
import ./names { Name }

test "plans and features are spelled and ordered as they first appear" {
  roster = Roster([
    Customer { ..acme, plan: Name("Pro"), features: [Name("Webhooks")] },
    Customer { ..acme, plan: Name("Basic"), features: [] },
    Customer {
      ..acme,
      plan: Name("PRO"),
      features: ["Exports", "webhooks", "exports"].map(it => Name(it)),
    },
  ])

  expect roster.plans == [Name("Pro"), Name("Basic")]
  expect roster.features == [Name("Webhooks"), Name("Exports")]
  expect (roster.customers[2].plan, roster.customers[2].features) == (Name("Pro"), roster.features)
  expect roster.plans_with([Name("Solo"), Name("basic")])
    == [Name("Pro"), Name("Basic"), Name("Solo")]
}
