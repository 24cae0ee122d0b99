import ./fixtures { acme, day, simple, team, to_team }
import ./made_up { solo }

fn outcome(proposal: Proposal) -> Outcome { review(proposal, [acme])[0].outcome }

test "a customer on a plan that's staying isn't affected" {
  expect review(simple, [Customer { ..acme, plan: solo }]).is_empty()
}

test "a customer is stranded by having no move, no plan or no room" {
  small = Plan { ..team, seat_limit: 9 }
  expect outcome(Proposal { ..simple, moves: [] }) == :stranded(:unclaimed)
  expect outcome(Proposal { ..simple, plans: [] }) == :stranded(:no_plan(to_team))
  expect outcome(Proposal { ..simple, plans: [small] }) == :stranded(:too_large(to_team, small))
  expect outcome(Proposal { ..simple, plans: [Plan { ..team, seat_limit: 10 }] }) is :moved(_)
}

test "two moves to the same plan still conflict, until an exception decides" {
  second = Move { ..to_team, id: 2, discount: 50 }
  var proposal = Proposal { ..simple, moves: [to_team, second] }
  expect outcome(proposal) == :contested([to_team, second])
  proposal.exceptions[acme.account] = :assign(2)
  expect outcome(proposal) is :moved(migration) and migration.move == second
  proposal.exceptions[acme.account] = :exempt("A charity")
  expect outcome(proposal) == :exempt("A charity")
}

test "a customer can have both a broken promise and late notice" {
  var proposal = simple
  proposal.moves[0].guarantees = :ignore
  proposal.schedule.notice_days = 90
  cases = review(proposal, [Customer { ..acme, guaranteed_through: day("2199-12-31") }])
  expect cases[0].faults(proposal.schedule) == [:broken_promise, :late_notice]
}
