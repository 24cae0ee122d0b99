import ./fixtures { acme, day, simple }
import ./made_up { roster_of }

const ines = Signature { name: "Ines", signed_on: day("2027-02-01") }
const stranding = Proposal { ..simple, moves: [] }

test "an approved request can't be changed or signed again until it's withdrawn" {
  var request = Request(roster_of([acme]), simple)
  request.sign(copy request, ines)
  request.sign(copy request, Signature { ..ines, name: "Omar" })
  expect request.record()?.signature == ines
  expect not request.revise(stranding)
  expect request.withdraw(copy request)
  expect request.revise(stranding)
}

test "a signature that was saved with a faulty proposal never counts" {
  var request = Request { roster: roster_of([acme]), proposal: stranding, signature: ines }
  expect request.record() is none and request.lapsed_signature() == ines
  expect request.revise(simple)
  expect request.record() is none and request.lapsed_signature() is none
}
