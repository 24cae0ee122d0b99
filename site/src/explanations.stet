// A sentence for each thing that can be wrong, with the figures that someone needs to mend it.
import ./phrases { in_series, seats }
import ./rules/calendar { short_date }
import ./rules/gaps { Gap }
import ./rules/migration { Migration }
import ./rules/money { dollars }
import ./rules/proposal { Schedule }
import ./rules/review { Case, Fault }

pub fn explain_fault(case: Case, fault: Fault, schedule: Schedule) -> Text {
  require case.has(fault, schedule)

  match case.outcome {
    :stranded(:unclaimed) => "No move claims them."
    :stranded(:no_plan(move)) => "{move.title()} has no destination."
    :stranded(:too_large(_, plan)) =>
      "{plan.title()} has no room for their {seats(case.customer.seats)}."
    :contested(moves) => "Claimed by {in_series(moves.map(move => move.title()), "and")}."
    :moved(migration) if fault == :late_notice => explain_late_notice(migration, schedule)
    :moved(migration) => explain_broken_promise(migration)
    :exempt(_) => panic("an exempt customer has no faults")
  }
}

fn explain_late_notice(migration: Migration, schedule: Schedule) -> Text {
  days = migration.days_of_notice(schedule)
  moving = "Moves on {short_date(migration.moves_on)}"
  if days < 0 { return "{moving}, before the notices go out." }
  "{moving}, after {days} of the {schedule.notice_days} days of notice."
}

fn explain_broken_promise(migration: Migration) -> Text {
  (some(rise), some(last_day)) = (migration.first_rise(), migration.customer.guaranteed_through)
    else panic("a broken promise has a guarantee and a rise")
  is_after_discount = migration.has_discount() and rise == migration.full_price_from
  cause = if is_after_discount { ", when the discount ends" } else { "" }
  "Promised {dollars(migration.customer.price)} through {short_date(last_day)}, but pays "
    + "{dollars(migration.price_on(rise))} from {short_date(rise)}{cause}."
}

pub fn explain_gap(gap: Gap) -> Text {
  match gap {
    :nothing_retired => "No plan is being retired."
    :notice_in_past => "The date for the notices has already passed."
    :unnamed(plan) => "{plan.title()} needs a name."
    :name_taken(plan) => "More than one plan is called {plan.name}."
    :name_retired(plan) => "A new plan can’t be called {plan.name}, since that plan is being retired."
  }
}
