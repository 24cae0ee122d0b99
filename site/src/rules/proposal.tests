import ./fixtures { acme, day, simple, spring }
import ./made_up { api, audit_log, classic, phone_support, solo }

test "each of an audience's conditions can let a customer in or keep them out" {
  expect Audience {}.includes(acme)
  expect Audience { plan: classic, billing: :monthly, min_seats: 10, max_seats: 10 }.includes(acme)
  expect Audience { uses_any: [audit_log, api], uses_none: [phone_support] }.includes(acme)
  expect not Audience { plan: solo }.includes(acme)
  expect not Audience { billing: :yearly }.includes(acme)
  expect not Audience { min_seats: 11 }.includes(acme)
  expect not Audience { max_seats: 9 }.includes(acme)
  expect not Audience { uses_any: [audit_log] }.includes(acme)
  expect not Audience { uses_none: [audit_log, api] }.includes(acme)
}

expect spring.notice_ends_on() == day("2027-03-03")

test "a new plan doesn't inherit the moves of one that was removed" {
  var proposal = simple
  proposal.remove_plan(1)
  proposal.add_plan()
  expect proposal.plans.map(plan => plan.title()) == ["Unnamed plan 1"]
  expect proposal.destination(proposal.moves[0]) is none
}

test "removing a move frees only the customers who were assigned to it" {
  var proposal = simple
  proposal.add_move()
  proposal.exceptions["A1"] = :assign(1)
  proposal.exceptions["A2"] = :assign(2)
  proposal.exceptions["A3"] = :exempt("A charity")
  proposal.remove_move(2)
  expect proposal.moves.map(move => move.id) == [1]
  expect proposal.exceptions.keys() == ["A1", "A3"]
}
