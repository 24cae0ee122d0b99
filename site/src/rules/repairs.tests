import ./fixtures { acme, day, simple, to_team }
import ./proposal { Audience }

// They're paid through September 14.
const yearly = Customer { ..acme, billing: :yearly, renews_on: day("2027-09-15") }
const at_once = Move { ..to_team, timing: :at_start }

fn offered(proposal: Proposal, customer: Customer) -> List<Repair> {
  Repair.all.filter(repair => repair.would_mend(proposal, [customer]))
}

test "a move that breaks no paid year keeps its timing" {
  var proposal = simple
  proposal.moves = [
    Move { ..at_once, id: 1, audience: Audience { billing: :monthly } },
    Move { ..at_once, id: 2, audience: Audience { billing: :yearly } },
  ]

  Repair.move_at_renewal.apply(edit proposal, [acme, Customer { ..yearly, account: "A2" }])
  expect proposal.moves.map(move => move.timing) == [:at_start, :at_renewal]
}

test "a monthly customer's guarantee is no reason to move them at renewal" {
  proposal = Proposal { ..simple, moves: [Move { ..at_once, guarantees: :ignore }] }
  promised = Customer { ..acme, guaranteed_through: day("2027-04-10") }
  expect offered(proposal, promised) == [:hold_prices]
}

test "a hold is offered for a paid year only if it puts the rise off for long enough" {
  move = Move { ..at_once, guarantees: :ignore, discount: 50, discount_months: 3 }
  proposal = Proposal { ..simple, moves: [move] }
  expect offered(proposal, Customer { ..yearly, guaranteed_through: day("2027-06-14") })
    == [:hold_prices, :move_at_renewal]
  expect offered(proposal, Customer { ..yearly, guaranteed_through: day("2027-06-13") })
    == [:move_at_renewal]
}

test "a renewal that comes before the notice has run mends nothing" {
  var proposal = Proposal { ..simple, moves: [each(at_once, to_team)] }
  proposal.schedule.notice_days = 300
  expect count_broken(proposal, [yearly]) == 1
  expect offered(proposal, yearly).is_empty()
}
