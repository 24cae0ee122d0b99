// What the product manager fills in. A proposal may be wrong in any way: finding out how is the job
// of review.stet.
import json { Json }
import time { Date }
import ./calendar { FormDate, days_after }
import ./customers { Billing, Customer }
import ./letter_names { Kind, LetterNames }
import ./money { Percent, Price }
import ./names { Feature, Name, OldPlan, looks_blank }
import ./roster { Roster }

pub type Seats = Int where it >= 1, "Enter 1 or more, or leave it blank."
pub type NoticeDays = Int where 0 <= it <= 3650, "Enter from 0 to 3,650 days."
pub type Months = Int where 1 <= it <= 120, "Enter from 1 to 120 months."
pub type Reason = Text where not it.is_blank(), "Give a reason."

pub data Plan {
  key id: Int,
  name: Text = "",
  price: Price = 0,
  seat_limit: Seats? = none,
  features: List<Feature> = [],
}

// Whom a move claims. A customer has to meet every condition, and a blank one is always met.
pub data Audience {
  plan: OldPlan? = none,
  billing: Billing? = none,
  min_seats: Seats? = none,
  max_seats: Seats? = none,
  uses_any: List<Feature> = [],
  uses_none: List<Feature> = [],
}

pub table Timing | label: Str {
  at_renewal     | "At their next renewal"
  at_start       | "On the day that moves begin"
}

// What a move does about a price guarantee that's still running.
pub table GuaranteePolicy | label: Str {
  hold                    | "Move them, but hold their price"
  wait                    | "Wait until it has ended"
  ignore                  | "Charge the new price anyway"
}

pub data Move {
  key id: Int,
  audience: Audience = Audience {},
  plan_id: Int? = none,
  timing: Timing = :at_renewal,
  guarantees: GuaranteePolicy = :hold,
  discount: Percent = 0,
  discount_months: Months = 3,
}

// A decision about one customer, which comes before any move's conditions.
pub type Exception = exempt(reason: Reason) | assign(move_id: Int)

pub data Schedule { notice_on: FormDate, notice_days: NoticeDays, starts_on: FormDate }

pub data Proposal {
  retiring: List<OldPlan> = [],
  explanation: Text = "",
  schedule: Schedule,
  plans: List<Plan> = [],
  moves: List<Move> = [],
  exceptions: Map<Text, Exception> = Map(),  // By the customer's account.
  letter_names: LetterNames = LetterNames(),
}

pub Proposal is Json

pub fn Plan.title(self) -> Text {
  if looks_blank(@name) { "Unnamed plan {@id}" } else { @name }
}

pub fn Plan.has_room_for(self, customer: Customer) -> Bool {
  customer.seats <= (@seat_limit else return true)
}

pub fn Move.title(self) -> Text { "Move {@id}" }

pub fn Audience.includes(self, customer: Customer) -> Bool {
  spec is_on_terms = customer.plan.is_same(@plan else customer.plan)
    and (@billing is none or @billing == customer.billing)
  spec has_seats =
    (@min_seats else customer.seats) <= customer.seats <= (@max_seats else customer.seats)
  spec uses_one = any used in customer.features { used.is_in(@uses_any) }
  spec uses_barred = any used in customer.features { used.is_in(@uses_none) }
  claim result
    == (is_on_terms and has_seats and (uses_one or @uses_any.is_empty()) and not uses_barred)

  if @plan is some(plan) and not customer.plan.is_same(plan) { return false }
  if @billing is some(billing) and customer.billing != billing { return false }
  if @min_seats is some(least) and customer.seats < least { return false }
  if @max_seats is some(most) and customer.seats > most { return false }
  if @uses_none.any(feature => feature.is_in(customer.features)) { return false }
  @uses_any.is_empty() or @uses_any.any(feature => feature.is_in(customer.features))
}

// The first day on which customers have had their full notice.
pub fn Schedule.notice_ends_on(self) -> Date { days_after(@notice_on, @notice_days) }

pub fn Proposal.affects(self, customer: Customer) -> Bool { customer.plan.is_in(@retiring) }

pub fn Proposal.destination(self, move: Move) -> Plan? {
  claim match result {
    some(plan) => @plans.has(plan) and plan.id == move.plan_id
    none => every plan in @plans { plan.id != move.plan_id }
  }

  @plans.first_where(plan => plan.id == move.plan_id)
}

// The plans or features that can be given a name in letters. The file's come first, as it spells
// them, and then any others that the form has.
pub fn Proposal.nameable(self, kind: Kind, roster: Roster) -> List<Name> {
  // No name is ever out of sight, whatever file has been loaded since it was given.
  claim every entry in @letter_names.all() { entry.kind != kind or entry.original.is_in(result) }

  named = @letter_names.all().filter(it => it.kind == kind).map(it => it.original)
  match kind {
    :plan => roster.plans_with(@retiring + @moves.filter_map(move => move.audience.plan) + named)
    :feature => roster.features_with(
      @plans.flat_map(plan => plan.features)
        + @moves.flat_map(move => move.audience.uses_any + move.audience.uses_none)
        + named
    )
  }
}

pub fn Proposal.add_plan(edit self) {
  // Two plans with one id would give a move two destinations.
  claim @plans.last() is some(added) and every plan in old @plans { plan.id != added.id }

  // Nobody goes to a plan just because it has been added.
  claim every move in @moves { move.plan_id != @plans.last()?.id }

  @plans.push(Plan {
    id: unused_id(@plans.map(plan => plan.id) + @moves.filter_map(move => move.plan_id)),
  })
}

pub fn Proposal.add_move(edit self) {
  claim @moves.last() is some(added) and every move in old @moves { move.id != added.id }

  // Nobody is assigned to a move just because it has been added.
  claim @moves.last() is some(added)
    and every _, exception in @exceptions { exception != :assign(added.id) }

  assigned = @exceptions.values().filter_map(it => if it is :assign(id) { id } else { none })
  @moves.push(Move { id: unused_id(@moves.map(move => move.id) + assigned) })
}

// An id that's only pointed at counts as taken. A tab that's behind can point at one that's gone.
fn unused_id(taken: [Int]) -> Int {
  claim not taken.has(result)

  (taken.max() else 0) + 1
}

pub fn Proposal.hold_guaranteed_prices(edit self) {
  for edit move in @moves {
    if move.guarantees == :ignore { move.guarantees = :hold }
  }
}

pub fn Proposal.remove_exception(edit self, account: Str) { _ = @exceptions.swap_remove(account) }

// An id can be used again, so nothing may go on pointing at one that's been removed.
pub fn Proposal.remove_plan(edit self, id: Int) {
  claim every move in @moves { move.plan_id != id }

  @plans.retain(plan => plan.id != id)
  for edit move in @moves {
    if move.plan_id == id { move.plan_id = none }
  }
}

pub fn Proposal.remove_move(edit self, id: Int) {
  claim every _, exception in @exceptions { exception != :assign(id) }

  @moves.retain(move => move.id != id)
  @exceptions.retain((_, exception) => exception != :assign(id))
}
