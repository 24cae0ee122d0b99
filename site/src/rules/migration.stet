// What one move would do to one customer: when they'd go, what they'd pay, and what they'd lose.
import time { Date }
import ./calendar { days_after, later, months_after }
import ./customers { Customer }
import ./money { Price, discounted }
import ./names { Feature }
import ./proposal { Move, Plan, Schedule }

// The customer pays their old price until `charged_from`, then the discounted one until
// `full_price_from`, and then the plan's own.
pub type Migration {
  pub readonly customer: Customer,
  pub readonly move: Move,
  pub readonly plan: Plan,
  pub readonly moves_on: Date,
  pub readonly charged_from: Date,
  pub readonly full_price_from: Date,
}
  claim @moves_on <= @charged_from <= @full_price_from
  // A price is held only against a dearer plan, and up to the very day that it's guaranteed
  // through.
  claim if @moves_on < @charged_from {
    @move.guarantees == :hold
      and @plan.price > @customer.price
      and @customer.guaranteed_through is some(last_day)
      and time.days_between(last_day, @charged_from) == 1
  }
  // A discount runs for all of its months, and nobody gets one that their move doesn't offer.
  claim (@charged_from < @full_price_from) == (@move.discount > 0)
  claim if @move.discount > 0 {
    @charged_from.plus_months(@move.discount_months) == @full_price_from
  }
  claim if @move.guarantees == :wait and @customer.guaranteed_through is some(last_day) {
    @moves_on > last_day
  }

pub fn Migration.new(customer: Customer, move: Move, plan: Plan, starts_on: Date) -> Migration {
  claim result.customer == customer and result.move == move and result.plan == plan
  claim result.moves_on >= starts_on
  claim if move.guarantees != :ignore { not result.breaks_guarantee() }

  earliest = if move.guarantees == :wait { past_guarantee(customer, starts_on) } else { starts_on }
  moves_on = match move.timing {
    :at_renewal => customer.first_renewal_from(earliest)
    :at_start => earliest
  }

  // A discount starts once a held price has ended, so that the hold uses none of it up.
  charged_from = if move.guarantees == :hold and plan.price > customer.price {
    past_guarantee(customer, moves_on)
  } else {
    moves_on
  }

  discount_months = if move.discount == 0 { 0 } else { move.discount_months }
  full_price_from = months_after(charged_from, discount_months)
  Migration { customer, move, plan, moves_on, charged_from, full_price_from }
}

// The first day from `day` on that the customer's guarantee doesn't cover.
fn past_guarantee(customer: Customer, day: Date) -> Date {
  claim result >= day and not customer.is_guaranteed_on(result)

  last_day = customer.guaranteed_through else return day
  later(day, days_after(last_day, 1))
}

pub fn Migration.is_price_held(self) -> Bool { @moves_on < @charged_from }

pub fn Migration.has_discount(self) -> Bool { @charged_from < @full_price_from }

pub fn Migration.discounted_price(self) -> Price {
  // The percentage in the letter comes off the new plan's price, to within a cent.
  claim 0 <= @plan.price.units * (100 - @move.discount) - result.units * 100 < 100

  discounted(@plan.price, @move.discount)
}

pub fn Migration.price_on(self, day: Date) -> Price {
  if day < @charged_from { return @customer.price }
  if day < @full_price_from { @discounted_price() } else { @plan.price }
}

// The first day on which the customer pays more than they do now. A discount can put it off.
pub fn Migration.first_rise(self) -> Date? {
  claim every day: Date {
    (@price_on(day) > @customer.price) == (result is some(rise) and rise <= day)
  }

  if @plan.price <= @customer.price { return none }
  if @discounted_price() > @customer.price { @charged_from } else { @full_price_from }
}

pub fn Migration.breaks_guarantee(self) -> Bool {
  claim result == any day: Date {
    @price_on(day) > @customer.price
      and @customer.guaranteed_through is some(last_day)
      and day <= last_day
  }

  @first_rise() is some(rise) and @customer.is_guaranteed_on(rise)
}

pub fn Migration.paid_through(self, schedule: Schedule) -> Date? {
  @customer.paid_through(schedule.notice_ends_on())
}

// Whether they pay more on that day than they do now, or are without a feature that they use.
pub fn Migration.is_worse_off_on(self, day: Date) -> Bool {
  @price_on(day) > @customer.price or (day >= @moves_on and @loses_a_feature())
}

// Nothing gets better again after it has got worse, so the year's last day decides.
pub fn Migration.breaks_paid_year(self, schedule: Schedule) -> Bool {
  claim result == any day: Date {
    @is_worse_off_on(day) and @paid_through(schedule) is some(last_day) and day <= last_day
  }

  @paid_through(schedule) is some(last_day) and @is_worse_off_on(last_day)
}

// Even a move to a cheaper plan needs the full notice, since it may take a feature away.
pub fn Migration.is_notice_late(self, schedule: Schedule) -> Bool {
  // The page shows this date as the end of the notice period.
  claim result == (@moves_on < schedule.notice_ends_on())

  @days_of_notice(schedule) < schedule.notice_days
}

pub fn Migration.days_of_notice(self, schedule: Schedule) -> Int {
  time.days_between(schedule.notice_on, @moves_on)
}

pub fn Migration.loses_a_feature(self) -> Bool {
  claim result == not @lost_features().is_empty()

  @customer.features.any(feature => not feature.is_in(@plan.features))
}

pub fn Migration.lost_features(self) -> List<Feature> {
  claim every feature: Feature {
    result.has(feature) == (@customer.features.has(feature) and not feature.is_in(@plan.features))
  }

  @customer.features.filter(feature => not feature.is_in(@plan.features))
}
