import ./fixtures { acme, day, simple, to_team }
import ./made_up { roster_of, solo }
import ./proposal { Move }

const signature = Signature { name: "Ines", signed_on: day("2027-02-01") }

test "a sound proposal is approved, with no notice for an exempt customer" {
  var proposal = simple
  proposal.exceptions["A2"] = :exempt("A charity")
  customers = [
    acme,
    Customer { ..acme, account: "A2" },
    Customer { ..acme, account: "A3", plan: solo },
  ]
  record = approve(proposal, roster_of(customers), signature) else panic("it's sound")
  expect record.cases.map(case => case.customer.account) == ["A1", "A2"]
  expect record.notices.map(notice => notice.recipients.size) == [1]
}

test "any one fault stops an approval" {
  promised = Customer { ..acme, guaranteed_through: day("2027-12-31") }
  var proposal = simple
  expect approve(proposal, roster_of([promised]), signature) is not none
  match each(Fault.stranded, :contested, :broken_promise, :late_notice) {
    :stranded => proposal.moves.clear()
    :contested => proposal.moves.push(Move { ..to_team, id: 2 })
    :broken_promise => proposal.moves[0].guarantees = :ignore
    :late_notice => proposal.schedule.notice_days = 74
  }

  expect approve(proposal, roster_of([promised]), signature) is none
}

test "a notice can't be dated before its approval" {
  expect approve(simple, roster_of([acme]), Signature { ..signature, signed_on: day("2027-02-02") })
    is none
}
