// The problems that are listed once for the whole form. Those that are listed for each customer who
// has them are faults, in review.stet.
import time { Date }
import unicode
import ./names { Feature, Name, OldPlan, as_read, looks_blank }
import ./proposal { Plan, Proposal }
import ./review { Case }
import ./roster { Roster }

// These are in the order that the form lists them, with each new plan's own first.
pub type Gap =
  | unnamed(Plan)
  | name_taken(Plan)
  | name_retired(Plan)
  | name_retired_in_letters(Plan)
  | features_alike(List<Feature>)
  | blank_loss
  | nothing_retired
  | nobody_on(List<OldPlan>)
  | notice_in_past

// `cases` is the proposal's dry run, which says whether anyone loses a feature.
pub fn find_gaps(proposal: Proposal, roster: Roster, cases: [Case], today: Date) -> List<Gap> {
  // Otherwise a backdated notice would count days on which nobody had been told.
  claim if result.is_empty() { proposal.schedule.notice_on >= today }

  // No letter retires a plan and then moves its customer to one of the same name.
  claim if result.is_empty() { has_no_retired_name(proposal) }

  // No letter hides a loss, behind another feature's name or behind none.
  spec are_features_clear =
    tells_features_apart(proposal, roster) and not has_blank_loss(proposal, roster, cases)
  claim if result.is_empty() { are_features_clear }

  // A retired plan that matches nobody may be spelled another way in the file.
  spec has_customers = not proposal.retiring.is_empty() and every plan in proposal.retiring {
    any customer in roster.customers { customer.plan.is_same(plan) }
  }

  claim if result.is_empty() { has_customers }

  // A form that's in order is never turned away.
  spec has_names = every plan in proposal.plans { gap_in_name(plan, proposal) is none }
  claim if has_names
      and are_features_clear
      and has_customers
      and proposal.schedule.notice_on >= today {
    result.is_empty()
  }

  var gaps = proposal.plans.filter_map(plan => gap_in_name(plan, proposal))
  gaps.extend(sets_read_alike(proposal, roster).map(features => Gap.features_alike(features)))
  if has_blank_loss(proposal, roster, cases) { gaps.push(:blank_loss) }
  if proposal.retiring.is_empty() { gaps.push(:nothing_retired) }
  unmatched =
    proposal.retiring.filter(plan => not roster.customers.any(it => it.plan.is_same(plan)))
  if not unmatched.is_empty() { gaps.push(:nobody_on(unmatched)) }
  if proposal.schedule.notice_on < today { gaps.push(:notice_in_past) }
  gaps
}

// A notice tells a customer of their new plan by its name, so that has to say which one it is.
fn gap_in_name(plan: Plan, proposal: Proposal) -> Gap? {
  if looks_blank(plan.name) { return :unnamed(plan) }
  reading = as_read(plan.name)
  if proposal.plans.any(other => other.id < plan.id and as_read(other.name) == reading) {
    return :name_taken(plan)
  }

  if Name(plan.name).is_in(proposal.retiring) { return :name_retired(plan) }
  in_letters = proposal.retiring.map(retired => proposal.letter_names.in_letters(:plan, retired))
  if in_letters.any(words => as_read(words) == reading) { return :name_retired_in_letters(plan) }

  none
}

data FeatureAsRead { feature: Feature, reading: Text }

// Each set of features that read the same in letters, in the form's order.
fn sets_read_alike(proposal: Proposal, roster: Roster) -> List<List<Feature>> {
  claim result.is_empty() == tells_features_apart(proposal, roster)

  offered = proposal.nameable(:feature, roster).map(feature => {
    FeatureAsRead { feature, reading: as_read(proposal.letter_names.in_letters(:feature, feature)) }
  })

  clashing = offered.filter(one => {
    offered.any(other => other.reading == one.reading and not other.feature.is_same(one.feature))
  })

  var sets = Map<Text, List<Feature>>()
  for i, it in clashing {
    invariant sets.is_empty() == (i == 0)

    sets.get_or_insert(it.reading, []).push(it.feature)
  }

  sets.values()
}

// Only a file can name a feature in invisible characters, since a name that's given so is none.
fn has_blank_loss(proposal: Proposal, roster: Roster, cases: [Case]) -> Bool {
  proposal.nameable(:feature, roster).any(feature => {
    looks_blank(proposal.letter_names.in_letters(:feature, feature))
      and cases.any(case => case.loses(feature))
  })
}

pub spec fn has_no_retired_name(proposal: Proposal) -> Bool {
  every plan in proposal.plans {
    every retired in proposal.retiring {
      unicode.name_key(plan.name) != retired.folded
        and as_read(plan.name) != as_read(proposal.letter_names.in_letters(:plan, retired))
    }
  }
}

pub spec fn tells_features_apart(proposal: Proposal, roster: Roster) -> Bool {
  (offered, names) = (proposal.nameable(:feature, roster), proposal.letter_names)
  every one in offered {
    every other in offered {
      one.is_same(other)
        or as_read(names.in_letters(:feature, one)) != as_read(names.in_letters(:feature, other))
    }
  }
}
