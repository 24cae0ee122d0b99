// What's known about a customer before anything changes.
import json { Json }
import time { Date }
import ./calendar { FormDate, days_after, months_after }
import ./money { Price }
import ./names { Feature, OldPlan }

pub table Billing | months: Int {
  monthly         | 1
  yearly          | 12
}

pub data Customer {
  key account: Text,
  name: Text,
  plan: OldPlan,
  price: Price,
  seats: Int,
  features: List<Feature>,  // The ones that they really use.
  billing: Billing,
  renews_on: FormDate,
  guaranteed_through: FormDate? = none,  // The last day on which their price is promised.
}

pub Customer is Json

// Whether they differ in nothing but the spelling of a plan or feature, and the features' order.
pub fn Customer.has_same_facts(self, other: Customer) -> Bool {
  self == Customer { ..other, plan: @plan, features: @features }
    and @plan.is_same(other.plan)
    and @features.all(feature => feature.is_in(other.features))
    and other.features.all(feature => feature.is_in(@features))
}

pub fn Customer.is_guaranteed_on(self, day: Date) -> Bool {
  @guaranteed_through is some(last_day) and day <= last_day
}

// Each renewal is counted from the first, so one on the 31st comes back after a short month.
pub fn Customer.first_renewal_from(self, day: Date) -> Date {
  claim result >= day

  // It's a whole number of billing periods on, and the renewal before it was too early.
  spec elapsed = (result.year - @renews_on.year) * 12 + result.month - @renews_on.month
  claim elapsed >= 0 and elapsed % @billing.months == 0
  claim @renews_on.plus_months(elapsed) == result
  claim elapsed == 0
    or (@renews_on.plus_months(elapsed - @billing.months) is some(last) and last < day)

  var months = 0
  loop {
    renewal = months_after(@renews_on, months)
    if renewal >= day { return renewal }
    months += @billing.months
  }
}

// The last day of the year that a yearly customer will have bought before their notice has run.
pub fn Customer.paid_through(self, notice_ends_on: Date) -> Date? {
  claim match result {
    some(last_day) =>
      @billing == :yearly and time.days_between(last_day, @first_renewal_from(notice_ends_on)) == 1
    none => @billing == :monthly
  }

  if @billing == :yearly { days_after(@first_renewal_from(notice_ends_on), -1) } else { none }
}
