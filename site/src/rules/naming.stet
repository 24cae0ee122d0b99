// The plans and features that can be given a name in letters.
import ./letter_names { Kind, LetterName }
import ./names { Name }
import ./proposal { Proposal }
import ./roster { Roster }

// The file's come first, as it spells them, and then any others that the form has.
pub fn nameable(kind: Kind, proposal: Proposal, roster: Roster) -> List<Name> {
  // No name is ever out of sight, whatever file has been loaded since it was given.
  claim every entry in proposal.letter_names.visible() {
    entry.kind != kind or entry.original.is_in(result)
  }

  named = proposal.letter_names.visible().filter(it => it.kind == kind).map(it => it.original)
  match kind {
    :plan => roster.plans_with(
      proposal.retiring + proposal.moves.filter_map(move => move.audience.plan) + named
    )
    :feature => roster.features_with(
      proposal.plans.flat_map(plan => plan.features)
        + proposal.moves.flat_map(move => move.audience.uses_any + move.audience.uses_none)
        + named
    )
  }
}

// The names that the record lists, in the form's order and beside its spelling of the file's.
pub fn given_names(proposal: Proposal, roster: Roster) -> List<LetterName> {
  // They're just those that a letter would use.
  claim every it in result {
    proposal.letter_names.given(it.kind, it.original) == it.words
  }

  claim every entry in proposal.letter_names.visible() {
    any it in result {
      it.kind == entry.kind and it.original.is_same(entry.original)
    }
  }

  given_for(:plan, proposal, roster) + given_for(:feature, proposal, roster)
}

fn given_for(kind: Kind, proposal: Proposal, roster: Roster) -> List<LetterName> {
  nameable(kind, proposal, roster).filter_map(original => {
    LetterName { kind, original, words: try proposal.letter_names.given(kind, original) }
  })
}
