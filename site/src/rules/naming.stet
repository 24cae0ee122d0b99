// The plans and features that can be given a name in letters.
import ./letter_names { Kind }
import ./names { Name }
import ./proposal { Proposal }
import ./roster { Roster }

// The file's come first, as it spells them, and then any others that the form has.
pub fn nameable(kind: Kind, proposal: Proposal, roster: Roster) -> List<Name> {
  // No name is ever out of sight, whatever file has been loaded since it was given.
  claim every entry in proposal.letter_names.entries {
    entry.kind != kind or entry.original.is_in(result)
  }

  named = proposal.letter_names.entries.filter(it => it.kind == kind).map(it => it.original)
  match kind {
    :plan => roster.plans_with(
      proposal.retiring + proposal.moves.filter_map(move => move.audience.plan) + named
    )
    :feature => roster.features_with(
      proposal.plans.flat_map(plan => plan.features)
        + proposal.moves.flat_map(move => move.audience.uses_any + move.audience.uses_none)
        + named
    )
  }
}
