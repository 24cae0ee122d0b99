// The change request as it's saved. Its record is worked out from this each time, so even a saved
// signature can't vouch for a proposal that breaks a rule.
import json { Json }
import ./earlier { RequestV1 }
import ./made_up
import ./proposal { Proposal }
import ./record { Record, Signature, approve }
import ./roster { Roster }

// All that Undo brings back.
pub data Draft { roster: Roster, proposal: Proposal }

pub type Request {
  pub readonly roster: Roster,
  pub readonly proposal: Proposal,
  signature: Signature? = none,
}
  // Nothing changes an approved request, until its approval is withdrawn or it's thrown away.
  claim every method except [withdraw, start_over] {
    if (old self).record() is not none { identical(self, old self) }
  }

pub Request is Json {
  is_saved = true
  version = 2
  fn upgrade(take old: RequestV1) -> Request {
    Request {
      roster: made_up.roster_of(old.customers.map(customer => customer.upgraded())),
      proposal: old.proposal.upgraded(),
      signature: old.signature,
    }
  }
}

pub fn Request.new(take roster: Roster, take proposal: Proposal) -> Request {
  claim result.signature is none

  Request { roster, proposal }
}

pub fn Request.record(self) -> Record? {
  // An approval doesn't lapse by itself.
  claim if @signature is some(signature) and approve(@proposal, @roster, signature) is not none {
    result is not none
  }

  claim if result is some(record) {
    record.proposal == @proposal and record.roster == @roster and record.signature == @signature
  }

  approve(@proposal, @roster, try @signature)
}

// A signature that was saved under earlier rules, for a proposal that today's refuse.
pub fn Request.lapsed_signature(self) -> Signature? {
  // No signature is passed over in silence. It's either on the record or reported here.
  claim match @record() {
    some(record) => result is none and record.signature == @signature
    none => result == @signature
  }

  if @record() is none { @signature } else { none }
}

// Returns false if the request is approved, and so can't be changed.
pub fn Request.revise(edit self, proposal: Proposal) -> Bool {
  claim result == ((old self).record() is none)
  claim @roster == old @roster

  // A signature never carries over to a proposal that its signer didn't see.
  claim if result {
    @proposal == proposal and @signature is none
  } else {
    identical(self, old self)
  }

  if @record() is not none { return false }
  @proposal = proposal
  @signature = none
  true
}

pub fn Request.draft(self) -> Draft { Draft { roster: @roster, proposal: @proposal } }

// Goes to another version of the draft. Returns false if the request is approved.
pub fn Request.restore(edit self, draft: Draft) -> Bool {
  claim result == ((old self).record() is none)
  claim if result { @draft() == draft and @signature is none } else { identical(self, old self) }

  if @record() is not none { return false }
  self = Request(draft.roster, draft.proposal)
  true
}

// Replaces the customers. Returns false if the request is approved, or isn't the one that was
// `seen`.
pub fn Request.load(edit self, seen: Request, roster: Roster) -> Bool {
  claim result == (old self == seen and (old self).record() is none)
  claim if result { @roster == roster and @signature is none } else { identical(self, old self) }

  // The form is kept, down to each move's conditions and each new plan's features.
  claim identical(@proposal, Proposal { ..old @proposal, exceptions: @proposal.exceptions })

  // An account keeps its own exception for as long as it's there, and never gets another's.
  claim if result {
    every account: Text {
      is_there = any customer in roster.customers { customer.account == account }
      @proposal.exceptions.get(account)
        == if is_there { (old @proposal).exceptions.get(account) } else { none }
    }
  }

  if self != seen or @record() is not none { return false }
  accounts = roster.accounts()
  @proposal.exceptions.retain((account, _) => accounts.has(account))
  @roster = roster
  @signature = none
  true
}

// Does nothing if the proposal can't be approved, or has been already. Nor does it if this is no
// longer the request that the signer has `seen`, as when another tab has just changed it.
pub fn Request.sign(edit self, seen: Request, signature: Signature) {
  spec is_sound = approve(old @proposal, old @roster, signature) is not none
  claim if old self == seen and (old self).record() is none and is_sound {
    identical(self, Request { ..old self, signature })
  } else {
    identical(self, old self)
  }

  if self == seen and @record() is none and approve(@proposal, @roster, signature) is not none {
    @signature = signature
  }
}

// These two can't be undone, so they return false if this is no longer the request that was `seen`.
pub fn Request.withdraw(edit self, seen: Request) -> Bool {
  claim result == (old self == seen)
  claim identical(self, if result { Request { ..old self, signature: none } } else { old self })

  if self != seen { return false }
  @signature = none
  true
}

pub fn Request.start_over(edit self, seen: Request, fresh: Request) -> Bool {
  claim result == (old self == seen)
  claim identical(self, if result { fresh } else { old self })

  if self != seen { return false }
  self = fresh
  true
}
