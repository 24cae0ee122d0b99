// The approved record, which only `approve` can make. Its claims are README.md's seven rules, by
// number. listing.stet carries them on to the migration list, and wording.stet to each letter.
import time { Date }
import ./customers { Customer }
import ./gaps { find_gaps, has_no_retired_name, tells_features_apart }
import ./migration { Migration }
import ./money { Usd }
import ./names { looks_blank }
import ./notices { Notice, group_notices }
import ./proposal { Proposal, Schedule }
import ./review { Case, Fault, is_decided_by, review }
import ./roster { Roster }
import ./wording { names_every_loss }

pub data Signature { name: Text, signed_on: Date }

pub type Record {
  pub readonly proposal: Proposal,
  pub readonly roster: Roster,
  pub readonly signature: Signature,
  pub readonly cases: List<Case>,
  pub readonly notices: List<Notice>,
}
  // Rule 1. Every affected customer gets exactly one destination or an explicit exemption.
  claim @cases.map(case => case.customer) == @roster.customers.filter(it => @proposal.affects(it))
  claim every case in @cases {
    case.outcome is :moved(_) | :exempt(_) and is_decided_by(@proposal, case)
  }
  // Nobody gets two notices, and nobody who stays gets one.
  claim is_permutation(
    @notices.flat_map(notice => notice.recipients),
    @cases.filter_map(case => case.migration()),
  )
  // Rule 2. No price rises before both the notice period and any guarantee have ended.
  claim @proposal.schedule.notice_on >= @signature.signed_on
  claim every case in @cases {
    if case.outcome is :moved(migration) { keeps_promises(migration, @proposal.schedule) }
  }
  // Nobody is moved before their notice has run, even to a cheaper plan.
  claim every case in @cases {
    if case.outcome is :moved(migration) { has_notice_run(@proposal.schedule, migration.moves_on) }
  }
  // Rule 3. A customer's notice names every feature that they use and would lose, by its name in
  // letters.
  claim every case in @cases {
    if case.outcome is :moved(migration) {
      any notice in @notices { notice.recipients.has(migration) }
    }
  }
  claim every notice in @notices {
    every migration in notice.recipients {
      names_every_loss(notice.wording, migration, @proposal.letter_names)
    }
  }
  // Rule 4. No yearly customer pays more, or loses a feature that they use, in the year that
  // they've paid for.
  claim every case in @cases {
    if case.outcome is :moved(migration) { keeps_paid_year(migration, @proposal.schedule) }
  }
  // So before either happens, they come to a renewal with their full notice behind them.
  claim every case in @cases {
    if case.outcome is :moved(migration) { can_leave_first(migration, @proposal.schedule) }
  }
  // Rule 5. No new plan has the name of one that's being retired, in the file or in letters.
  claim has_no_retired_name(@proposal)
  // Rule 6. Every retired plan has a customer, who is moved or exempt.
  claim every plan in @proposal.retiring {
    any case in @cases { case.customer.plan.is_same(plan) }
  }
  // Rule 7. No two features read the same in letters, so that nobody can take one for another.
  claim tells_features_apart(@proposal, @roster)
  // Nobody loses a feature that their letter would list as a blank.
  claim every feature in @proposal.nameable(:feature, @roster) {
    if looks_blank(@proposal.letter_names.in_letters(:feature, feature)) {
      every case in @cases { not case.loses(feature) }
    }
  }

pub fn approve(proposal: Proposal, roster: Roster, signature: Signature) -> Record? {
  spec dry_run = review(proposal, roster.customers)

  // A proposal is refused only for a reason that the page shows.
  spec is_faultless = every case in dry_run {
    every fault: Fault { not case.has(fault, proposal.schedule) }
  }

  claim (result is not none)
    == (is_faultless and find_gaps(proposal, roster, dry_run, signature.signed_on).is_empty())

  // Nor does the page show a fault unless one of the record's rules would be broken.
  claim is_faultless == every case in dry_run { keeps_rules(case, proposal.schedule) }

  claim if result is some(record) {
    record.proposal == proposal and record.roster == roster and record.signature == signature
  }

  prove every case in dry_run {
    if case.outcome is :moved(migration) {
      if migration.breaks_paid_year(proposal.schedule) returns is_broken {
        keeps_paid_year(migration, proposal.schedule) == not is_broken
          and (is_broken or can_leave_first(migration, proposal.schedule))
      }
    }
  } by {
    if case.outcome is :moved(migration) { paid_year_is_checked(migration, proposal.schedule) }
  }

  cases = review(proposal, roster.customers)
  if not find_gaps(proposal, roster, cases, signature.signed_on).is_empty() { return none }
  if cases.any(case => not case.faults(proposal.schedule).is_empty()) { return none }
  notices = group_notices(
    cases.filter_map(case => case.migration()),
    proposal.explanation,
    proposal.letter_names,
  )
  Record { proposal, roster, signature, cases, notices }
}

// Rules 1, 2 and 4, which are those that one customer's case can break.
spec fn keeps_rules(case: Case, schedule: Schedule) -> Bool {
  match case.outcome {
    :moved(migration) => has_notice_run(schedule, migration.moves_on)
      and keeps_promises(migration, schedule)
      and keeps_paid_year(migration, schedule)
    :exempt(_) => true
    else => false
  }
}

spec fn keeps_promises(migration: Migration, schedule: Schedule) -> Bool {
  every day: Date {
    may_charge(migration.customer, migration.price_on(day), day, schedule)
  }
}

pub spec fn may_charge(customer: Customer, price: Usd, day: Date, schedule: Schedule) -> Bool {
  if price > customer.price {
    has_notice_run(schedule, day)
      and if customer.guaranteed_through is some(last_day) { day > last_day }
  }
}

pub spec fn has_notice_run(schedule: Schedule, day: Date) -> Bool {
  time.days_between(schedule.notice_on, day) >= schedule.notice_days
}

spec fn keeps_paid_year(migration: Migration, schedule: Schedule) -> Bool {
  if migration.customer.paid_through(schedule.notice_ends_on()) is some(last_day) {
    every day: Date { day > last_day or is_unharmed(migration, day) }
  }
}

// This doesn't take the paid-through day on trust, or even that the renewal is one.
spec fn can_leave_first(migration: Migration, schedule: Schedule) -> Bool {
  if migration.customer.billing == :monthly { return true }
  first = migration.customer.renews_on
  renewal = migration.customer.first_renewal_from(schedule.notice_ends_on())
  months = (renewal.year - first.year) * 12 + renewal.month - first.month
  months >= 0
    and months % 12 == 0
    and first.plus_months(months) == renewal
    and has_notice_run(schedule, renewal)
    and every day: Date { day >= renewal or is_unharmed(migration, day) }
}

spec fn is_unharmed(migration: Migration, day: Date) -> Bool {
  migration.price_on(day) <= migration.customer.price
    and every feature in migration.customer.features {
      day < migration.moves_on or feature.is_in(migration.plan.features)
    }
}

// The dry run's one test of the year's last day settles both of the record's claims about it.
proof fn paid_year_is_checked(migration: Migration, schedule: Schedule) {
  claim keeps_paid_year(migration, schedule) == not migration.breaks_paid_year(schedule)
  claim if migration.breaks_paid_year(schedule) returns false {
    can_leave_first(migration, schedule)
  }

  prove every day: Date {
    is_unharmed(migration, day) == not migration.is_worse_off_on(day)
  }

  if migration.paid_through(schedule) returns some(last_day) {
    renewal = migration.customer.first_renewal_from(schedule.notice_ends_on())
    prove has_notice_run(schedule, renewal)
    prove every day: Date { (day > last_day) == (day >= renewal) }
  }
}

// Whether the request could be approved again today, if this approval were withdrawn.
pub fn Record.can_be_made_again(self, today: Date) -> Bool { today <= @proposal.schedule.notice_on }

// The date is all that can stop a request that's been approved from being approved again.
pub proof fn way_back_is_real(
  proposal: Proposal,
  roster: Roster,
  first: Signature,
  again: Signature,
) {
  claim if approve(proposal, roster, first) is some(record) {
    record.can_be_made_again(again.signed_on) == (approve(proposal, roster, again) is not none)
  }
}
