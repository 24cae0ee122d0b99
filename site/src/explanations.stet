// A sentence for each thing that can be wrong, with the figures that someone needs to mend it.
import time { Date }
import ./phrases { in_series, name_features, seats }
import ./rules/calendar { short_date }
import ./rules/gaps { Gap }
import ./rules/migration { Migration }
import ./rules/money { dollars }
import ./rules/proposal { Schedule }
import ./rules/review { Case, Fault }

pub fn explain_fault(case: Case, fault: Fault, schedule: Schedule) -> Text {
  require case.has(fault, schedule)

  match case.outcome {
    :stranded(:unclaimed) => "No move claims them."
    :stranded(:no_plan(move)) => "{move.title()} has no destination."
    :stranded(:too_large(_, plan)) =>
      "{plan.title()} has no room for their {seats(case.customer.seats)}."
    :contested(moves) => "Claimed by {in_series(moves.map(move => move.title()), "and")}."
    :moved(migration) if fault == :late_notice => explain_late_notice(migration, schedule)
    :moved(migration) => explain_broken_promises(migration, schedule)
    :exempt(_) => panic("an exempt customer has no faults")
  }
}

fn explain_late_notice(migration: Migration, schedule: Schedule) -> Text {
  days = migration.days_of_notice(schedule)
  moving = "Moves on {short_date(migration.moves_on)}"
  if days < 0 { return "{moving}, before the notices go out." }
  "{moving}, after {days} of the {schedule.notice_days} days of notice."
}

fn explain_broken_promises(migration: Migration, schedule: Schedule) -> Text {
  var reasons = List<Text>()
  if migration.breaks_guarantee() { reasons.push(explain_guarantee(migration)) }
  if migration.breaks_paid_year(schedule) { reasons.push(explain_paid_year(migration, schedule)) }
  reasons.join(" ")
}

fn explain_guarantee(migration: Migration) -> Text {
  (some(rise), some(last_day)) = (migration.first_rise(), migration.customer.guaranteed_through)
    else panic("a broken guarantee has a last day and a rise")
  "Promised {dollars(migration.customer.price)} through {short_date(last_day)}, but "
    + "{describe_rise(migration, rise)}."
}

fn explain_paid_year(migration: Migration, schedule: Schedule) -> Text {
  last_day = migration.paid_through(schedule) else panic("a broken paid year has a last day")
  lost = migration.lost_features()

  var harms = List<Text>()
  if not lost.is_empty() {
    harms.push("loses {name_features(lost, "and")} on {short_date(migration.moves_on)}")
  }

  if migration.first_rise() is some(rise) and rise <= last_day {
    harms.push(describe_rise(migration, rise))
  }

  "Paid through {short_date(last_day)}, but {harms.join(", and ")}."
}

fn describe_rise(migration: Migration, rise: Date) -> Text {
  is_after_discount = migration.has_discount() and rise == migration.full_price_from
  cause = if is_after_discount { ", when the discount ends" } else { "" }
  "pays {dollars(migration.price_on(rise))} from {short_date(rise)}{cause}"
}

pub fn explain_gap(gap: Gap) -> Text {
  match gap {
    :nothing_retired => "No plan is being retired."
    :nobody_on([plan]) => "Nobody is on {plan}, which is being retired."
    :nobody_on(plans) =>
      "Nobody is on {in_series(plans.map(plan => plan.label), "or")}, which are being retired."
    :notice_in_past => "The date for the notices has already passed."
    :unnamed(plan) => "{plan.title()} needs a name."
    :name_taken(plan) => "More than one plan is called {plan.name}."
    :name_retired(plan) =>
      "A new plan can’t be called {plan.name}, since that plan is being retired."
    :name_retired_in_letters(plan) =>
      "A new plan can’t be called {plan.name}, since that’s the name in letters of a plan that’s "
        + "being retired."
    :features_alike(features) => "The features {name_features(features, "and")} read the same in letters. Give each a name of its own."
    :blank_loss => "A feature that someone would lose has an invisible name in the file. Give it a name in letters."
  }
}
