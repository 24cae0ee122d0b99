// The letters and lines that model.tests' journeys should be written as. Like the model, this uses
// none of the program's wording.
import time { Date }
import ./model { Journey, losses, told_as }
import ./rules/customers { Customer }
import ./rules/letter_names { Kind, saved_names }
import ./rules/money { Usd }
import ./rules/proposal { Proposal }
import ./rules/record { Record }

pub fn notice_of(journey: Journey, record: Record) -> Int {
  account = journey.customer.account
  at = record.notices.find_where(
    notice => notice.recipients.any(it => it.customer.account == account)
  )
  (at else panic("everyone who moves has a notice")) + 1
}

pub fn shown(customer: Customer, record: Record) -> Text {
  if record.roster.source is none { customer.name } else { "{customer.name} ({customer.account})" }
}

pub fn first_cells(customer: Customer, record: Record) -> List<Text> {
  if record.roster.source is none { [] } else { [customer.account] }
}

pub fn row_for(journey: Journey, notice: Int) -> List<Text> {
  (customer, plan) = (journey.customer, journey.plan)
  (reduced, from) = journey.discount.map(((price, date)) => ("{price}", "{date}")) else ("", "")
  [
    customer.name, customer.plan.label, "{customer.price}", "", "{journey.moves_on}", plan.name,
    reduced, from, "{plan.price}", "{journey.full_price_from}", losses(journey).join("; "),
    "{notice}",
  ]
}

pub fn sentence_for(journey: Journey, record: Record) -> Text {
  (customer, plan, notice) = (journey.customer, journey.plan, notice_of(journey, record))
  reduced =
    journey.discount.map(((price, from)) => "{spell_price(price)} from {spell_date(from)}, ")
  lost = if losses(journey).is_empty() { "no feature" } else { losses(journey).join("; ") }
  "{spell_date(journey.moves_on)}: {shown(customer, record)} moves from {customer.plan.label} to "
    + "{plan.name}. Pays {spell_price(customer.price)} a month now, {reduced else ""}and "
    + "{spell_price(plan.price)} from {spell_date(journey.full_price_from)}. Loses {lost}. "
    + "Gets notice {notice}."
}

// The form has the file's names, then those that it retires or matches on, and then any others.
pub fn pairs_for(record: Record) -> List<Text> {
  proposal = record.proposal
  plans =
    record.roster.plans + proposal.retiring + proposal.moves.filter_map(it => it.audience.plan)
  var pairs = List<Text>()
  for (kind, offered) in [(Kind.plan, plans), (Kind.feature, record.roster.features)] {
    var left = saved_names(proposal.letter_names).filter(entry => entry.kind == kind)
    for name in offered + left.map(entry => entry.original) {
      at = left.find_where(entry => entry.original.label.equals_no_case_ascii(name.label))
        else continue
      pairs.push("The {kind.name} {name.label} is called “{left.remove(at).words}”.")
    }
  }

  pairs
}

pub fn lines_or_none(lines: [Text]) -> Text {
  if lines.is_empty() { "None." } else { lines.join("\n") }
}

pub fn letter_for(journey: Journey, proposal: Proposal) -> Text {
  (customer, plan, move) = (journey.customer, journey.plan, journey.move)
  (moves_on, price) = (spell_date(journey.moves_on), spell_price(plan.price))
  room = plan.seat_limit.map(limit => "room for {limit} seats") else "no limit on seats"
  old_plan = told_as(customer.plan.label, :plan, proposal)
  var comparison = "the same as"
  if plan.price > customer.price { comparison = "more than" }
  if plan.price < customer.price { comparison = "less than" }

  var text = "Dear {customer.name},\n\nWe’re retiring {old_plan}. On {moves_on}, your "
    + "account will move to {plan.name}, which has {room}.\n\nIt’s old.\n\n{plan.name} costs "
    + "{price} a month, which is {comparison} the {spell_price(customer.price)} that you pay now. "
  if journey.held_through is some(last_day) {
    text.add("Your price is guaranteed, so it stays as it is through {spell_date(last_day)}. ")
  }

  if journey.discount is some((reduced, from)) {
    months = if move.discount_months == 1 { "1 month" } else { "{move.discount_months} months" }
    text.add("From {spell_date(from)}, you’ll get {move.discount}% off for {months}, and pay ")
    text.add("{spell_price(reduced)} a month. ")
  }

  text.add("From {spell_date(journey.full_price_from)}, you’ll pay {price} a month. Any change in ")
  text.add("the middle of a billing period is prorated.\n\n{plan.name} ")
  if losses(journey).is_empty() {
    text.add("has every feature that you use today.")
  } else {
    text.add("doesn’t have everything that you use today. On {moves_on}, you will lose:\n• ")
    text.add(losses(journey).map(label => told_as(label, :feature, proposal)).join("\n• "))
  }

  "{text}\n\nThank you for staying with us."
}

pub fn fill_blanks(wording: Str, journey: Journey, proposal: Proposal) -> Text {
  wording
    .replace("[customer]", journey.customer.name)
    .replace("[current plan]", told_as(journey.customer.plan.label, :plan, proposal))
    .replace("[current price]", spell_price(journey.customer.price))
    .replace("[move date]", spell_date(journey.moves_on))
    .replace("[last guaranteed day]", journey.held_through.map(spell_date) else "?")
    .replace("[discount date]", journey.discount.map(it => spell_date(it.1)) else "?")
    .replace("[new price date]", spell_date(journey.full_price_from))
}

pub fn spell_date(date: Date) -> Text {
  "{time.month_names[date.month - 1]} {date.day}, {date.year}"
}

fn spell_price(price: Usd) -> Text {
  digits = "{price}".replace(".00", "")
  if price < 1000 { "${digits}" } else { "$1,{digits.strip_prefix("1") else digits}" }
}
