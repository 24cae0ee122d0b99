// Mistakes in the form itself, which aren't about any one customer.
import time { Date }
import unicode
import ./customers { Customer }
import ./proposal { Plan, Proposal }

pub type Gap =
  | nothing_retired
  | nobody_affected
  | notice_in_past
  | unnamed(Plan)
  | name_taken(Plan)
  | name_retired(Plan)
  | name_retired_in_letters(Plan)

pub fn find_gaps(proposal: Proposal, customers: [Customer], today: Date) -> List<Gap> {
  // Otherwise a backdated notice would count days on which nobody had been told.
  claim if result.is_empty() { proposal.schedule.notice_on >= today }

  // No letter retires a plan and then moves its customer to one of the same name.
  claim if result.is_empty() { has_no_retired_name(proposal) }

  // Nobody approves a retirement whose plans have matched none of the customers.
  spec is_anyone_affected = any customer in customers { proposal.affects(customer) }
  claim if result.is_empty() { is_anyone_affected }

  // A form that's in order is never turned away.
  spec has_names = every plan in proposal.plans { gap_in_name(plan, proposal) is none }
  claim if has_names and is_anyone_affected and proposal.schedule.notice_on >= today {
    result.is_empty()
  }

  var gaps = proposal.plans.filter_map(plan => gap_in_name(plan, proposal))
  if not customers.any(customer => proposal.affects(customer)) {
    gaps.push(if proposal.retiring.is_empty() { :nothing_retired } else { :nobody_affected })
  }

  if proposal.schedule.notice_on < today { gaps.push(:notice_in_past) }
  gaps
}

pub spec fn has_no_retired_name(proposal: Proposal) -> Bool {
  every plan in proposal.plans {
    every retired in proposal.retiring {
      unicode.name_key(plan.name) != unicode.name_key(retired.label)
        and unicode.name_key(plan.name)
          != unicode.name_key(proposal.letter_names.in_letters(:plan, retired))
    }
  }
}

// A notice tells a customer of their new plan by its name, so that has to say which one it is.
fn gap_in_name(plan: Plan, proposal: Proposal) -> Gap? {
  name = unicode.name_key(plan.name)
  if name.is_blank() { return :unnamed(plan) }
  if proposal.plans.any(other => other.id < plan.id and unicode.name_key(other.name) == name) {
    return :name_taken(plan)
  }

  if proposal.retiring.any(retired => unicode.name_key(retired.label) == name) {
    return :name_retired(plan)
  }

  in_letters = proposal.retiring.map(retired => proposal.letter_names.in_letters(:plan, retired))
  if in_letters.any(words => unicode.name_key(words) == name) {
    return :name_retired_in_letters(plan)
  }

  none
}
