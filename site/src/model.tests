// A slow, plain version of README.md's rules, which walks the calendar a day at a time. It uses the
// program's types and none of its functions, so that one slip can't change both.
import time { Date }
import unicode
import ./rules/customers { Customer }
import ./rules/letter_names { Kind, saved_names }
import ./rules/made_up { all_features }
import ./rules/money { Usd }
import ./rules/names { Name }
import ./rules/proposal { Move, Plan, Proposal }
import ./rules/review { Fault }

pub data Journey {
  customer: Customer,
  move: Move,
  plan: Plan,
  moves_on: Date,
  held_through: Date?,
  discount: (Usd, Date)?,
  full_price_from: Date,
}

pub type Fate = unaffected | exempt(Text) | stuck(Fault) | moves(Journey)

pub fn fate_of(customer: Customer, proposal: Proposal) -> Fate {
  if not has_name(proposal.retiring, customer.plan) { return :unaffected }
  moves = match proposal.exceptions.get(customer.account) {
    some(:exempt(reason)) => return :exempt(reason)
    some(:assign(id)) => proposal.moves.filter(move => move.id == id)
    none => proposal.moves.filter(move => matches(customer, move))
  }

  if moves.size > 1 { return :stuck(:contested) }
  move = moves.first() else return :stuck(:stranded)
  plan = proposal.plans.last_where(it => it.id == move.plan_id) else return :stuck(:stranded)
  if plan.seat_limit is some(limit) and limit < customer.seats { return :stuck(:stranded) }
  :moves(travel(customer, move, plan, proposal.schedule.starts_on))
}

pub fn faults_of(fate: Fate, proposal: Proposal) -> List<Fault> {
  if fate is :stuck(fault) { return [fault] }
  :moves(journey) = fate else return []
  (customer, schedule) = (journey.customer, proposal.schedule)

  var faults = List<Fault>(), day = journey.moves_on
  while is_promised(customer, day) and bill(journey, day) <= customer.price { day = shift(day, 1) }
  if is_promised(customer, day) or spoils_paid_year(journey, proposal) {
    faults.push(:broken_promise)
  }

  if journey.moves_on < shift(schedule.notice_on, schedule.notice_days) {
    faults.push(:late_notice)
  }

  faults
}

pub fn plans_without_customers(proposal: Proposal, customers: [Customer]) -> List<Name> {
  proposal.retiring.filter(plan => not has_name(customers.map(customer => customer.plan), plan))
}

pub fn spoils_paid_year(journey: Journey, proposal: Proposal) -> Bool {
  (customer, schedule) = (journey.customer, proposal.schedule)
  if customer.billing == :monthly { return false }

  var renewal = shift(schedule.notice_on, schedule.notice_days)
  while not is_renewal(customer, renewal) { renewal = shift(renewal, 1) }

  var day = journey.moves_on
  while day < renewal {
    if bill(journey, day) > customer.price or not losses(journey).is_empty() { return true }
    day = shift(day, 1)
  }

  false
}

pub fn losses(journey: Journey) -> List<Text> {
  used = all_features.filter(feature => has_name(journey.customer.features, feature))
  used.filter(feature => not has_name(journey.plan.features, feature)).map(feature => feature.label)
}

pub fn told_as(label: Str, kind: Kind, proposal: Proposal) -> Text {
  for entry in saved_names(proposal.letter_names) {
    is_its_own = entry.kind == kind and has_name([entry.original], Name(label))
    if is_its_own and not seen_in(entry.words).is_empty() { return entry.words }
  }

  label
}

// The form offers the made-up customers' features, and any other that has been given a name.
pub fn features_read_alike(proposal: Proposal) -> List<List<Name>> {
  var offered = copy all_features
  for entry in saved_names(proposal.letter_names) {
    is_named = entry.kind == :feature and not seen_in(entry.words).is_empty()
    if is_named and not has_name(offered, entry.original) { offered.push(entry.original) }
  }

  var sets = List<List<Name>>()
  for feature in offered {
    seen = seen_in(told_as(feature.label, :feature, proposal))
    alike = offered.filter(other => seen_in(told_as(other.label, :feature, proposal)) == seen)
    if alike.size > 1 and not sets.has(alike) { sets.push(alike) }
  }

  sets
}

// These are the only invisible characters that the random requests have.
fn seen_in(words: Str) -> Text {
  words.replace("\u{ad}", "").replace("\u{200b}", "").replace("\u{3164}", "").trim().lower_ascii()
}

pub fn shift(day: Date, days: Int) -> Date { Date.from_day_number(day.day_number() + days) }

fn has_name(names: [Name], name: Name) -> Bool {
  names.any(it => unicode.name_key(it.label) == unicode.name_key(name.label))
}

fn matches(customer: Customer, move: Move) -> Bool {
  audience = move.audience
  has_name([audience.plan else customer.plan], customer.plan)
    and (audience.billing else customer.billing) == customer.billing
    and (audience.min_seats else 0) <= customer.seats <= (audience.max_seats else Int.max_value())
    and (audience.uses_any.is_empty()
      or customer.features.any(it => has_name(audience.uses_any, it)))
    and customer.features.all(it => not has_name(audience.uses_none, it))
}

fn travel(customer: Customer, move: Move, plan: Plan, starts_on: Date) -> Journey {
  var day = starts_on
  while (move.guarantees == :wait and is_promised(customer, day))
      or (move.timing == :at_renewal and not is_renewal(customer, day)) {
    day = shift(day, 1)
  }

  moves_on = copy day
  var held_through: Date? = none
  while move.guarantees == :hold and plan.price > customer.price and is_promised(customer, day) {
    held_through = day
    day = shift(day, 1)
  }

  var discount: (Usd, Date)? = none
  if move.discount > 0 {
    off = (plan.price.units * move.discount).ceil_div(100)
    discount = (Usd.units(plan.price.units - off), day)
    day = day.plus_months(move.discount_months) else panic("the tests' dates are near")
  }

  Journey { customer, move, plan, moves_on, held_through, discount, full_price_from: day }
}

fn bill(journey: Journey, day: Date) -> Usd {
  if day >= journey.full_price_from { return journey.plan.price }
  if journey.discount is some((price, from)) and day >= from { return price }
  journey.customer.price
}

fn is_promised(customer: Customer, day: Date) -> Bool {
  day <= (customer.guaranteed_through else return false)
}

fn is_renewal(customer: Customer, day: Date) -> Bool {
  first = customer.renews_on
  day >= first
    and (customer.billing == :monthly or day.month == first.month)
    and day.day == min(first.day, time.days_in_month(day.year, day.month))
}
