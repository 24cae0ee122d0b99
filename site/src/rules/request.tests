import ./customers { Customer }
import ./fixtures { acme, day, simple }
import ./made_up { roster_of }

const ines = Signature { name: "Ines", signed_on: day("2027-02-01") }
const stranding = Proposal { ..simple, moves: [] }

test "an approved request can't be changed or signed again until it's withdrawn" {
  var request = Request(roster_of([acme]), simple)
  request.sign(copy request, ines)
  request.sign(copy request, Signature { ..ines, name: "Omar" })
  expect request.record()?.signature == ines
  expect not request.revise(stranding)
  expect request.withdraw(copy request)
  expect request.revise(stranding)
}

test "a signature that was saved with a faulty proposal never counts" {
  var request = Request { roster: roster_of([acme]), proposal: stranding, signature: ines }
  expect request.record() is none and request.lapsed_signature() == ines
  expect request.revise(simple)
  expect request.record() is none and request.lapsed_signature() is none
}

test "a load keeps the exceptions of the accounts that are still there" {
  var proposal = simple
  proposal.exceptions["A1"] = :exempt("A charity")
  proposal.exceptions["A2"] = :assign(1)
  var request = Request(roster_of([acme, Customer { ..acme, account: "A2" }]), proposal)
  fresher = Roster([Customer { ..acme, account: "A3" }, Customer { ..acme, name: "Acme Ltd" }])
  expect request.load(copy request, fresher)
  proposal.remove_exception("A2")
  expect request == Request(fresher, proposal)
}

test "nothing is loaded into a request that's approved, or that isn't the one that was seen" {
  var request = Request(roster_of([acme]), simple)
  fresher = Roster([Customer { ..acme, account: "A2" }])
  expect not request.load(Request(request.roster, stranding), fresher)
  request.sign(copy request, ines)
  expect not request.load(copy request, fresher)
  expect not request.restore(Draft { roster: fresher, proposal: simple })
  expect request.record()?.roster == roster_of([acme])
}
