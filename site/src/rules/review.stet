// The dry run, which applies a proposal to every customer whom it affects.
import ./customers { Customer }
import ./letter_names { LetterNames }
import ./migration { Migration }
import ./money { Price }
import ./names { Feature }
import ./proposal { Move, Plan, Proposal, Reason, Schedule }

// Why a customer has nowhere to go.
pub type Stranding = unclaimed | no_plan(Move) | too_large(Move, Plan)

pub type Outcome = moved(Migration) | exempt(Reason) | stranded(Stranding) | contested(List<Move>)

pub data Case { customer: Customer, outcome: Outcome }

// What can stop a case from being approved. Losing a feature doesn't, since the notice says so,
// unless it's lost in a year that has been paid for.
pub table Fault  | label: Str {
  stranded       | "Stranded"
  contested      | "Claimed twice"
  broken_promise | "Broken promise"
  late_notice    | "Late notice"
}

pub fn review(proposal: Proposal, customers: [Customer]) -> List<Case> {
  claim result.map(case => case.customer) == customers.filter(it => proposal.affects(it))
  claim every case in result { is_decided_by(proposal, case) }

  affected = customers.filter(customer => proposal.affects(customer))
  affected.map(customer => Case { customer, outcome: decide(proposal, customer) })
}

// A name in letters never changes who moves, where, when, at what price, or what they lose.
pub proof fn names_change_no_case(proposal: Proposal, customers: [Customer], names: LetterNames) {
  claim review(Proposal { ..proposal, letter_names: names }, customers)
    == review(proposal, customers)
}

// Nobody is moved or let off by default, and no move wins just by coming first.
pub spec fn is_decided_by(proposal: Proposal, case: Case) -> Bool {
  claims = proposal.moves.filter(move => is_claimed(proposal, move, case.customer))
  match case.outcome {
    :moved(migration) => claims == [migration.move]
      and proposal.destination(migration.move) == migration.plan
      and migration.customer == case.customer
      and migration.moves_on >= proposal.schedule.starts_on
      and if migration.plan.seat_limit is some(limit) { case.customer.seats <= limit }
    :exempt(reason) => proposal.exceptions.get(case.customer.account) == :exempt(reason)
    :contested(moves) => moves == claims and claims.size >= 2
    :stranded(:unclaimed) => claims.is_empty()
    :stranded(:no_plan(move)) => claims == [move] and proposal.destination(move) is none
    :stranded(:too_large(move, plan)) => claims == [move]
      and proposal.destination(move) == plan
      and plan.seat_limit is some(limit)
      and case.customer.seats > limit
  }
}

pub fn is_claimed(proposal: Proposal, move: Move, customer: Customer) -> Bool {
  // A decision about one customer comes before any move's conditions.
  claim result
    == if proposal.exceptions.has(customer.account) {
      proposal.exceptions.get(customer.account) == :assign(move.id)
    } else {
      move.audience.includes(customer)
    }

  match proposal.exceptions.get(customer.account) {
    some(:exempt(_)) => false
    some(:assign(move_id)) => move.id == move_id
    none => move.audience.includes(customer)
  }
}

fn decide(proposal: Proposal, customer: Customer) -> Outcome {
  claim is_decided_by(proposal, Case { customer, outcome: result })

  if proposal.exceptions.get(customer.account) is some(:exempt(reason)) { return :exempt(reason) }
  claims = proposal.moves.filter(move => is_claimed(proposal, move, customer))
  match claims {
    [] => :stranded(:unclaimed)
    [move] => try_move(proposal, move, customer)
    else => :contested(claims)
  }
}

// What would happen if this were the only move to claim the customer.
pub fn try_move(proposal: Proposal, move: Move, customer: Customer) -> Outcome {
  plan = proposal.destination(move) else return :stranded(:no_plan(move))
  if not plan.has_room_for(customer) { return :stranded(:too_large(move, plan)) }
  :moved(Migration(customer, move, plan, proposal.schedule.starts_on))
}

pub fn Case.has(self, fault: Fault, schedule: Schedule) -> Bool {
  match fault {
    :stranded => @outcome is :stranded(_)
    :contested => @outcome is :contested(_)
    :broken_promise => @outcome is :moved(migration)
      and (migration.breaks_guarantee() or migration.breaks_paid_year(schedule))
    :late_notice => @outcome is :moved(migration) and migration.is_notice_late(schedule)
  }
}

pub fn Case.faults(self, schedule: Schedule) -> List<Fault> {
  Fault.all.filter(fault => @has(fault, schedule))
}

pub fn Case.migration(self) -> Migration? {
  if @outcome is :moved(migration) { migration } else { none }
}

pub fn Case.loses(self, feature: Feature) -> Bool {
  @outcome is :moved(migration) and feature.is_in(migration.lost_features())
}

// What they'll pay once any hold and discount are over.
pub fn Case.final_price(self) -> Price {
  if @outcome is :moved(migration) { migration.plan.price } else { @customer.price }
}
