import ./customers { Customer }
import ./fixtures { acme, day, spring, team, to_team }
import ./made_up { api, audit_log, phone_support, roster_of }
import ./names { Feature }

test "one move's customers are split by what they lose and by how their price changes" {
  customers = [
    acme,
    Customer { ..acme, account: "A2", features: [audit_log, phone_support] },
    Customer { ..acme, account: "A3", price: 55, renews_on: day("2027-01-20") },
    Customer { ..acme, account: "A4", features: [phone_support, api, audit_log] },
    Customer { ..acme, account: "A5", price: 70 },
    Customer { ..acme, account: "A6", guaranteed_through: day("2028-01-01") },
  ]

  migrations =
    roster_of(customers).customers.map(it => Migration(it, to_team, team, spring.starts_on))
  notices = group_notices(migrations, "", LetterNames())
  groups = notices.map(notice => notice.recipients.map(it => it.customer.account))
  expect groups == [["A1", "A3"], ["A2", "A4"], ["A5"], ["A6"]]
}

test "two features with one name in letters are both listed, and keep their notices apart" {
  var names = LetterNames()
  for feature in [audit_log, phone_support] { names.give(:feature, feature, "Extras") }
  uses: List<List<Feature>> = [[audit_log], [phone_support], [audit_log, phone_support]]
  migrations =
    uses.map(features => Migration(Customer { ..acme, features }, to_team, team, spring.starts_on))
  notices = group_notices(migrations, "", names)
  expect notices.map(notice => notice.wording.lines().count(line => line == "• Extras"))
    == [1, 1, 2]
}
