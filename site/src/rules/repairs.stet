// The changes that the page offers to make for broken promises.
import ./customers { Customer }
import ./proposal { Move, Proposal }
import ./review { review }

pub table Repair  | label: Str {
  hold_prices     | "Hold guaranteed prices"
  move_at_renewal | "Move them at renewal"
}

pub fn Repair.apply(self, edit proposal: Proposal, customers: [Customer]) {
  match self {
    :hold_prices => proposal.hold_guaranteed_prices()
    :move_at_renewal => move_at_renewal(edit proposal, customers)
  }
}

// This tries the repair, since the kind of promise doesn't tell. A hold can put a discount's end
// off past a paid year, and a renewal that comes before the notice has run only starts another.
pub fn Repair.would_mend(self, proposal: Proposal, customers: [Customer]) -> Bool {
  var repaired = copy proposal
  @apply(edit repaired, customers)
  count_broken(repaired, customers) < count_broken(proposal, customers)
}

fn count_broken(proposal: Proposal, customers: [Customer]) -> Int {
  migrations = review(proposal, customers).filter_map(case => case.migration())
  migrations.count(it => it.breaks_guarantee())
    + migrations.count(it => it.breaks_paid_year(proposal.schedule))
}

fn move_at_renewal(edit proposal: Proposal, customers: [Customer]) {
  // Just the moves that break a paid year change, and only in their timing.
  claim identical(proposal, Proposal { ..old proposal, moves: proposal.moves })
  claim proposal.moves.size == old proposal.moves.size
  claim every i, move in old proposal.moves {
    is_at_fault = any case in review(old proposal, customers) {
      case.outcome is :moved(migration)
        and migration.move == move
        and migration.breaks_paid_year(old proposal.schedule)
    }

    proposal.moves[i] == if is_at_fault { Move { ..move, timing: :at_renewal } } else { move }
  }

  migrations = review(proposal, customers).filter_map(case => case.migration())
  broken = migrations.filter(it => it.breaks_paid_year(proposal.schedule))
  for edit move in proposal.moves {
    if broken.any(it => it.move == move) { move.timing = :at_renewal }
  }
}
