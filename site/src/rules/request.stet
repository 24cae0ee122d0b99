// The change request as it's saved. Its record is worked out from this each time, so even a saved
// signature can't vouch for a proposal that breaks a rule.
import json { Json }
import ./customers { Customer }
import ./proposal { Proposal }
import ./record { Record, Signature, approve }

pub type Request {
  pub readonly customers: List<Customer>,
  pub readonly proposal: Proposal,
  signature: Signature? = none,
}

pub Request is Json

pub fn Request.new(take customers: List<Customer>, take proposal: Proposal) -> Request {
  Request { customers, proposal }
}

pub fn Request.record(self) -> Record? { approve(@proposal, @customers, try @signature) }

// Returns false if the request is approved, and so can't be changed.
pub fn Request.revise(edit self, proposal: Proposal) -> Bool {
  // A signature never carries over to a proposal that its signer didn't see.
  claim if result {
    @proposal == proposal and @signature is none
  } else {
    identical(self, old self)
  }

  if @record() is not none { return false }
  @proposal = proposal
  @signature = none
  true
}

// Does nothing if the proposal can't be approved, or has been already.
pub fn Request.sign(edit self, signature: Signature) {
  if @record() is none and approve(@proposal, @customers, signature) is not none {
    @signature = signature
  }
}

pub fn Request.withdraw(edit self) { @signature = none }
