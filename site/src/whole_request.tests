// Takes random requests from their dry run to their downloads, and compares each step with the
// model. Values come from small sets, so that prices tie and dates land on each other's edges.
import csv
import random { Rng }
import time { Date }
import ./customer_file { read_customers }
import ./downloads { all_letters, customers_as_csv, list_as_csv, record_as_text }
import ./model {
  Journey, fate_of, faults_of, features_read_alike, losses, plans_without_customers, shift,
  spoils_paid_year, told_as,
}
import ./rules/customers { Billing, Customer }
import ./rules/fixtures { day }
import ./rules/gaps { Gap, find_gaps }
import ./rules/letter_names { Kind, LetterNames, saved_names }
import ./rules/made_up { all_features, old_plans, roster_of }
import ./rules/money { Price, Usd }
import ./rules/names { Name }
import ./rules/proposal { Audience, GuaranteePolicy, Move, Plan, Proposal, Schedule, Timing }
import ./rules/record { Record, Signature, approve }
import ./rules/review { Fault, review }
import ./rules/roster { Roster, Source }

const signature = Signature { name: "Ines", signed_on: day("2027-01-01") }
const source = Source { file_name: "a.csv", loaded_on: day("2027-01-01") }
const prices: List<Price> = [0, 45, 59.99, 60, 60.01, 80, 1200.05]
const first_days = [day("2027-01-29"), day("2027-12-29"), day("2028-02-27"), day("2099-12-29")]

test "a dry run finds just the model's faults, and is approved only if there are none" (seed: u32) {
  var rng = random.new(seed)
  (proposal, customers) = draw_request(edit rng)
  for customer in customers {
    fate = fate_of(customer, proposal)
    faults = faults_of(fate, proposal)
    found = review(proposal, [customer]).map(case => case.faults(proposal.schedule))
    expect found == if fate is :unaffected { List<List<Fault>>() } else { [faults] }
    expect (approve(in_order(proposal, [customer]), roster_of([customer]), signature) is not none)
      == (faults.is_empty() and fate is not :unaffected)
  }
}

test "the form has just the model's problems" (seed: u32) {
  var rng = random.new(seed)
  (proposal, everyone) = draw_request(edit rng)
  customers = everyone[..1 + rng.below(6)]
  var expected = features_read_alike(proposal).map(features => Gap.features_alike(features))
  unmatched = plans_without_customers(proposal, customers)
  if not unmatched.is_empty() { expected.push(:nobody_on(unmatched)) }
  roster = roster_of(customers)
  cases = review(proposal, roster.customers)
  expect find_gaps(proposal, roster, cases, signature.signed_on) == expected
}

test "the downloaded list has the model's row for each affected customer" (seed: u32) {
  (record, journeys) = draw_record(seed)
  var expected = journeys
    .sorted_by(it => it.moves_on)
    .map(it => first_cells(it.customer, record) + row_for(it, notice_of(it, record)))
  for customer in record.roster.customers {
    :exempt(reason) = fate_of(customer, record.proposal) else continue
    cells: List<Text> = [customer.name, customer.plan.label, "{customer.price}", reason]
    expected.push(first_cells(customer, record) + cells + List.filled(8, ""))
  }

  expect csv.rows(list_as_csv(record), ',')[1..] == expected
}

test "each letter is the model's, and is its group's wording with the blanks filled" (seed: u32) {
  (record, journeys) = draw_record(seed)
  sent_on = spell_date(record.proposal.schedule.notice_on)
  var expected = ""
  for journey in journeys.sorted_by(it => notice_of(it, record)) {
    (number, text) = (notice_of(journey, record), letter_for(journey, record.proposal))
    expect fill_blanks(record.notices[number - 1].wording, journey, record.proposal) == text
    expected.add(
      "=== Notice {number}, to send to {shown(journey.customer, record)} on {sent_on} ===\n\n"
    )
    expected.add("{text}\n\n")
  }

  expect all_letters(record) == expected
}

test "the downloaded record is the model's, and names each affected customer once" (seed: u32) {
  (record, journeys) = draw_record(seed)
  text = record_as_text(record)
  var exemptions = List<Text>()
  for customer in record.roster.customers {
    fate = fate_of(customer, record.proposal)
    expect text.split_text(customer.name).size - 1 == if fate is :unaffected { 0 } else { 1 }
    if fate is :exempt(reason) {
      exemptions.push("{shown(customer, record)} stays on {customer.plan.label}: {reason}")
    }
  }

  lines = journeys.sorted_by(it => it.moves_on).map(it => sentence_for(it, record))
  var expected = "=== Migration list ===\n\n{lines_or_none(lines)}\n\n"
    + "=== Exemptions ===\n\n{lines_or_none(exemptions)}\n"
  pairs = pairs_for(record)
  if not pairs.is_empty() {
    expected.add("\n=== Names in letters ===\n\n{pairs.join("\n")}\n")
  }

  for i, notice in record.notices {
    expected.add("\n=== Notice {i + 1} ===\n\n{notice.wording}\n")
  }

  expect text.ends_with(expected)
}

test "the downloaded list is the same with names in letters as without" (seed: u32) {
  record = draw_record(seed).0
  plain =
    approve(Proposal { ..record.proposal, letter_names: LetterNames() }, record.roster, signature)
  expect plain.map(it => list_as_csv(it)) == list_as_csv(record)
}

test "random customers come back from their file as they were" (seed: u32) {
  var rng = random.new(seed)
  customers = draw_request(edit rng).1
  expect read_customers(customers_as_csv(customers)) == customers
}

test "the random requests reach the cases that matter" {
  journeys = List.filled_by(30, seed => draw_record(u32(seed)).1).flat_map(them => them)
  expect journeys.any(it => it.held_through is not none and it.discount is none)
  expect journeys.any(it => it.held_through is not none and it.discount is not none)
  expect journeys.any(it => it.held_through == it.moves_on)
  expect journeys.any(it => it.customer.guaranteed_through == shift(it.moves_on, -1))
  expect journeys.any(it => it.plan.price == it.customer.price)
  expect journeys.any(it => losses(it).size >= 2) and journeys.any(it => losses(it).is_empty())
}

test "the random requests have features that read alike, and records that name a lost one" {
  var clash_count = 0, named_count = 0
  for seed in 0..30 {
    var rng = random.new(u32(seed))
    clash_count += features_read_alike(draw_request(edit rng).0).size
    (record, journeys) = draw_record(u32(seed))
    lost = journeys.flat_map(it => losses(it))
    named_count += lost.count(label => told_as(label, :feature, record.proposal) != label)
  }

  expect clash_count > 0 and named_count > 0
}

test "the random requests break paid years in each way, and move others early without harm" {
  var spoiled = List<Journey>(), spared = List<Journey>()
  for seed in 0..60 {
    var rng = random.new(u32(seed))
    (proposal, customers) = draw_request(edit rng)
    for customer in customers.filter(it => it.billing == :yearly) {
      :moves(journey) = fate_of(customer, proposal) else continue
      if spoils_paid_year(journey, proposal) { spoiled.push(journey) } else { spared.push(journey) }
    }
  }

  expect spoiled.any(it => losses(it).is_empty())
  expect spoiled.any(it => it.plan.price <= it.customer.price)
  expect spoiled.any(it => it.move.timing == :at_renewal)
  expect spared.any(it => it.moves_on < it.customer.renews_on and it.plan.price > it.customer.price)
}

// Mends what the model finds wrong with the form itself, which changes nobody's fate.
fn in_order(draft: Proposal, customers: [Customer]) -> Proposal {
  var proposal = copy draft
  unmatched = plans_without_customers(draft, customers)
  proposal.retiring.retain(plan => not unmatched.has(plan))
  while features_read_alike(proposal).first() is some(alike) {
    for feature in alike { proposal.letter_names.give(:feature, feature, "") }
  }

  proposal
}

// Exempts whomever the model finds at fault, and returns the journeys of the rest.
fn draw_record(seed: u32) -> (Record, List<Journey>) {
  var rng = random.new(seed)
  (draft, customers) = draw_request(edit rng)
  var proposal = in_order(draft, customers), journeys = List<Journey>()
  for customer in customers {
    fate = fate_of(customer, draft)
    if not faults_of(fate, draft).is_empty() {
      proposal.exceptions[customer.account] = :exempt("It's \"hard\",\nso no")
    } else if fate is :moves(journey) {
      journeys.push(journey)
    }
  }

  roster = Roster(customers, source: seldom(edit rng, [source]), first_features: all_features)
  (approve(proposal, roster, signature) else panic("the model finds no fault"), journeys)
}

fn notice_of(journey: Journey, record: Record) -> Int {
  account = journey.customer.account
  at = record.notices.find_where(
    notice => notice.recipients.any(it => it.customer.account == account)
  )
  (at else panic("everyone who moves has a notice")) + 1
}

fn shown(customer: Customer, record: Record) -> Text {
  if record.roster.source is none { customer.name } else { "{customer.name} ({customer.account})" }
}

fn first_cells(customer: Customer, record: Record) -> List<Text> {
  if record.roster.source is none { [] } else { [customer.account] }
}

fn row_for(journey: Journey, notice: Int) -> List<Text> {
  (customer, plan) = (journey.customer, journey.plan)
  (reduced, from) = journey.discount.map(((price, date)) => ("{price}", "{date}")) else ("", "")
  [
    customer.name, customer.plan.label, "{customer.price}", "", "{journey.moves_on}", plan.name,
    reduced, from, "{plan.price}", "{journey.full_price_from}", losses(journey).join("; "),
    "{notice}",
  ]
}

fn sentence_for(journey: Journey, record: Record) -> Text {
  (customer, plan, notice) = (journey.customer, journey.plan, notice_of(journey, record))
  reduced =
    journey.discount.map(((price, from)) => "{spell_price(price)} from {spell_date(from)}, ")
  lost = if losses(journey).is_empty() { "no feature" } else { losses(journey).join("; ") }
  "{spell_date(journey.moves_on)}: {shown(customer, record)} moves from {customer.plan.label} to "
    + "{plan.name}. Pays {spell_price(customer.price)} a month now, {reduced else ""}and "
    + "{spell_price(plan.price)} from {spell_date(journey.full_price_from)}. Loses {lost}. "
    + "Gets notice {notice}."
}

// The form has the file's names, then those that it retires or matches on, and then any others.
fn pairs_for(record: Record) -> List<Text> {
  proposal = record.proposal
  plans =
    record.roster.plans + proposal.retiring + proposal.moves.filter_map(it => it.audience.plan)
  var pairs = List<Text>()
  for (kind, offered) in [(Kind.plan, plans), (Kind.feature, record.roster.features)] {
    var left = saved_names(proposal.letter_names).filter(entry => entry.kind == kind)
    for name in offered + left.map(entry => entry.original) {
      at = left.find_where(entry => entry.original.label.equals_no_case_ascii(name.label))
        else continue
      pairs.push("The {kind.name} {name.label} is called “{left.remove(at).words}”.")
    }
  }

  pairs
}

fn lines_or_none(lines: [Text]) -> Text {
  if lines.is_empty() { "None." } else { lines.join("\n") }
}

fn letter_for(journey: Journey, proposal: Proposal) -> Text {
  (customer, plan, move) = (journey.customer, journey.plan, journey.move)
  (moves_on, price) = (spell_date(journey.moves_on), spell_price(plan.price))
  room = plan.seat_limit.map(limit => "room for {limit} seats") else "no limit on seats"
  old_plan = told_as(customer.plan.label, :plan, proposal)
  var comparison = "the same as"
  if plan.price > customer.price { comparison = "more than" }
  if plan.price < customer.price { comparison = "less than" }

  var text = "Dear {customer.name},\n\nWe’re retiring {old_plan}. On {moves_on}, your "
    + "account will move to {plan.name}, which has {room}.\n\nIt’s old.\n\n{plan.name} costs "
    + "{price} a month, which is {comparison} the {spell_price(customer.price)} that you pay now. "
  if journey.held_through is some(last_day) {
    text.add("Your price is guaranteed, so it stays as it is through {spell_date(last_day)}. ")
  }

  if journey.discount is some((reduced, from)) {
    months = if move.discount_months == 1 { "1 month" } else { "{move.discount_months} months" }
    text.add("From {spell_date(from)}, you’ll get {move.discount}% off for {months}, and pay ")
    text.add("{spell_price(reduced)} a month. ")
  }

  text.add("From {spell_date(journey.full_price_from)}, you’ll pay {price} a month. Any change in ")
  text.add("the middle of a billing period is prorated.\n\n{plan.name} ")
  if losses(journey).is_empty() {
    text.add("has every feature that you use today.")
  } else {
    text.add("doesn’t have everything that you use today. On {moves_on}, you will lose:\n• ")
    text.add(losses(journey).map(label => told_as(label, :feature, proposal)).join("\n• "))
  }

  "{text}\n\nThank you for staying with us."
}

fn fill_blanks(wording: Str, journey: Journey, proposal: Proposal) -> Text {
  wording
    .replace("[customer]", journey.customer.name)
    .replace("[current plan]", told_as(journey.customer.plan.label, :plan, proposal))
    .replace("[current price]", spell_price(journey.customer.price))
    .replace("[move date]", spell_date(journey.moves_on))
    .replace("[last guaranteed day]", journey.held_through.map(spell_date) else "?")
    .replace("[discount date]", journey.discount.map(it => spell_date(it.1)) else "?")
    .replace("[new price date]", spell_date(journey.full_price_from))
}

fn spell_date(date: Date) -> Text { "{time.month_names[date.month - 1]} {date.day}, {date.year}" }

fn spell_price(price: Usd) -> Text {
  digits = "{price}".replace(".00", "")
  if price < 1000 { "${digits}" } else { "$1,{digits.strip_prefix("1") else digits}" }
}

fn draw_request(edit rng: Rng) -> (Proposal, List<Customer>) {
  first_day = pick(edit rng, first_days)
  var proposal = Proposal {
    retiring: rng.sample(shouted(old_plans), pick(edit rng, [1, 2, 3, 3])),
    explanation: "It’s old.",
    schedule: Schedule {
      notice_on: shift(first_day, -10),
      notice_days: pick(edit rng, [0, 9, 10, 11, 12, 14]),
      starts_on: shift(first_day, rng.below(3)),
    },
    plans: List.filled_by(3, i => draw_plan(edit rng, 3 - i)),
    moves: List.filled_by(1 + rng.below(3), i => draw_move(edit rng, i + 1)),
  }

  // A request that affects nobody has no record to compare.
  var customers = List.filled_by(16, i => draw_customer(edit rng, i + 1, first_day))
  if customers.all(it => fate_of(it, proposal) is :unaffected) {
    customers[0].plan = proposal.retiring[0].as_in(old_plans)
  }

  for customer in customers {
    match rng.below(8) {
      0 => proposal.exceptions[customer.account] = :exempt("A charity")
      1..=3 => proposal.exceptions[customer.account] = :assign(1 + rng.below(3))
      else => {}
    }
  }

  proposal.letter_names = draw_names(edit rng)
  (proposal, customers)
}

// A name may be given twice, or be another's in the file, or be for something that no file has.
fn draw_names(edit rng: Rng) -> LetterNames {
  originals = shouted(old_plans + all_features) + [Name("gone")]
  words: List<Text> = [
    "",
    "Extras",
    " The “old” one ",
    "Solo",
    "Audit log",
    "\u{200b} EXTRAS",
    "Audit\u{ad} log",
    "\u{3164}",
  ]
  var names = LetterNames()
  for _ in 0..pick(edit rng, [0, 3, 20]) {
    names.give(pick(edit rng, Kind.all), pick(edit rng, originals), pick(edit rng, words))
  }

  names
}

fn draw_customer(edit rng: Rng, id: Int, first_day: Date) -> Customer {
  guaranteed_for = pick(edit rng, [0, 0, 30, 90, 365]) + rng.below(5) - 1
  Customer {
    account: "N{id}",
    name: "“{id}” & Sons, Ltd",
    plan: pick(edit rng, old_plans),
    price: pick(edit rng, prices),
    seats: 1 + rng.below(4),
    features: rng.sample(all_features, rng.below(4)),
    billing: pick(edit rng, Billing.all),
    renews_on: shift(first_day, pick(edit rng, [-365, -31, 0, 0, 60]) + rng.below(4)),
    guaranteed_through: if rng.chance(0.7) { shift(first_day, guaranteed_for) } else { none },
  }
}

fn draw_plan(edit rng: Rng, id: Int) -> Plan {
  Plan {
    id,
    name: "Plan \"{id}\"",
    price: pick(edit rng, prices),
    seat_limit: seldom(edit rng, [2, 3]),
    features: rng.sample(shouted(all_features), rng.below(7)),
  }
}

fn draw_move(edit rng: Rng, id: Int) -> Move {
  Move {
    id,
    audience: Audience {
      plan: seldom(edit rng, shouted(old_plans)),
      billing: seldom(edit rng, Billing.all),
      min_seats: seldom(edit rng, [2, 3]),
      max_seats: seldom(edit rng, [2, 3]),
      uses_any: rng.sample(shouted(all_features), pick(edit rng, [0, 0, 0, 3])),
      uses_none: rng.sample(shouted(all_features), pick(edit rng, [0, 0, 0, 2])),
    },
    plan_id: if rng.chance(0.9) { 1 + rng.below(3) } else { none },
    timing: pick(edit rng, Timing.all),
    guarantees: pick(edit rng, GuaranteePolicy.all),
    discount: pick(edit rng, [0, 0, 0, 1, 25, 100]),
    discount_months: pick(edit rng, [1, 3, 12, 120]),
  }
}

// The form may have been filled in for a file that spelled its names another way.
fn shouted(names: [Name]) -> List<Name> { names.map(name => Name(name.label.upper_ascii())) }

fn pick<T: Copy + Owned>(edit rng: Rng, choices: [T]) -> T { choices[rng.below(choices.size)] }

fn seldom<T: Copy + Owned>(edit rng: Rng, choices: [T]) -> T? {
  if rng.chance(0.25) { pick(edit rng, choices) } else { none }
}
