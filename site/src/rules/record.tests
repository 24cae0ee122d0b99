import ./fixtures { acme, day, simple, team, to_team }
import ./made_up { classic, classic_plus, roster_of, solo }
import ./proposal { Move, Plan }

const signature = Signature { name: "Ines", signed_on: day("2027-02-01") }

test "a sound proposal is approved, with no notice for an exempt customer" {
  var proposal = simple
  proposal.exceptions["A2"] = :exempt("A charity")
  customers = [
    acme,
    Customer { ..acme, account: "A2" },
    Customer { ..acme, account: "A3", plan: solo },
  ]
  record = approve(proposal, roster_of(customers), signature) else panic("it's sound")
  expect record.cases.map(case => case.customer.account) == ["A1", "A2"]
  expect record.notices.map(notice => notice.recipients.size) == [1]
}

test "any one fault stops an approval" {
  promised = Customer { ..acme, guaranteed_through: day("2027-12-31") }
  var proposal = simple
  expect approve(proposal, roster_of([promised]), signature) is not none
  match each(Fault.stranded, :contested, :broken_promise, :late_notice) {
    :stranded => proposal.moves.clear()
    :contested => proposal.moves.push(Move { ..to_team, id: 2 })
    :broken_promise => proposal.moves[0].guarantees = :ignore
    :late_notice => proposal.schedule.notice_days = 74
  }

  expect approve(proposal, roster_of([promised]), signature) is none
}

test "a notice can't be dated before its approval" {
  expect approve(simple, roster_of([acme]), Signature { ..signature, signed_on: day("2027-02-02") })
    is none
}

test "the form has to retire something, and to tell its plans apart" {
  (blank, twin) = (Plan { id: 2, name: " " }, Plan { id: 3, name: "TEAM" })
  proposal = Proposal { ..simple, retiring: [], plans: [team, blank, twin] }
  expect find_gaps(proposal, [acme], signature.signed_on)
    == [:unnamed(blank), :name_taken(twin), :nothing_retired]
  expect approve(proposal, roster_of([acme]), signature) is none
}

test "someone has to be on each plan that's being retired, even if they're exempt" {
  var proposal = Proposal { ..simple, retiring: [solo, classic_plus] }
  expect find_gaps(proposal, [acme], signature.signed_on) == [:nobody_on([solo, classic_plus])]
  expect approve(proposal, roster_of([acme]), signature) is none
  proposal.retiring = [classic, solo]
  expect find_gaps(proposal, [acme], signature.signed_on) == [:nobody_on([solo])]
  expect approve(proposal, roster_of([acme]), signature) is none
  proposal.retiring = [classic]
  proposal.exceptions["A1"] = :exempt("A charity")
  expect approve(proposal, roster_of([acme]), signature) is not none
}

test "a new plan can have an old plan's name only if that one is staying" {
  namesake = Plan { ..team, name: each("Classic Plus", "CLASSIC plus", " classic plus\u{a0}") }
  var proposal = Proposal { ..simple, plans: [namesake] }
  expect approve(proposal, roster_of([acme]), signature) is not none
  proposal.retiring.push(classic_plus)
  customers = [acme, Customer { ..acme, account: "A2", plan: classic_plus }]
  expect find_gaps(proposal, customers, signature.signed_on) == [:name_retired(namesake)]
  expect approve(proposal, roster_of(customers), signature) is none
}

test "a retired plan's name is barred from the new plans, both in the file and in letters" {
  var proposal = simple
  proposal.letter_names.give(:plan, acme.plan, "Legacy")
  expect approve(proposal, roster_of([acme]), signature) is not none
  proposal.plans[0].name = each("Classic", "legacy")
  expect approve(proposal, roster_of([acme]), signature) is none
}
