// Draws random requests and records. Values come from small sets, so that prices tie and dates land
// on each other's edges.
import random { Rng }
import time { Date }
import ./drawing { pick, seldom }
import ./model {
  Journey, fate_of, faults_of, features_read_alike, losses, plans_without_customers, shift,
  spoils_paid_year, told_as,
}
import ./rules/customers { Billing, Customer }
import ./rules/fixtures { day }
import ./rules/letter_names { Kind, LetterNames }
import ./rules/made_up { all_features, old_plans }
import ./rules/money { Price }
import ./rules/names { Name }
import ./rules/proposal { Audience, GuaranteePolicy, Move, Plan, Proposal, Schedule, Timing }
import ./rules/record { Record, Signature, approve }
import ./rules/roster { Roster, Source }

pub const signature = Signature { name: "Ines", signed_on: day("2027-01-01") }
const source = Source { file_name: "a.csv", loaded_on: day("2027-01-01") }
const prices: List<Price> = [0, 45, 59.99, 60, 60.01, 80, 1200.05]
const first_days = [day("2027-01-29"), day("2027-12-29"), day("2028-02-27"), day("2099-12-29")]

pub fn draw_request(edit rng: Rng) -> (Proposal, List<Customer>) {
  first_day = pick(edit rng, first_days)
  var proposal = Proposal {
    retiring: rng.sample(shouted(old_plans), pick(edit rng, [1, 2, 3, 3])),
    explanation: "It’s old.",
    schedule: Schedule {
      notice_on: shift(first_day, -10),
      notice_days: pick(edit rng, [0, 9, 10, 11, 12, 14]),
      starts_on: shift(first_day, rng.below(3)),
    },
    plans: List.filled_by(3, i => draw_plan(edit rng, 3 - i)),
    moves: List.filled_by(1 + rng.below(3), i => draw_move(edit rng, i + 1)),
  }

  // A request that affects nobody has no record to compare.
  var customers = List.filled_by(16, i => draw_customer(edit rng, i + 1, first_day))
  if customers.all(it => fate_of(it, proposal) is :unaffected) {
    customers[0].plan = proposal.retiring[0].as_in(old_plans)
  }

  for customer in customers {
    match rng.below(8) {
      0 => proposal.exceptions[customer.account] = :exempt("A charity")
      1..=3 => proposal.exceptions[customer.account] = :assign(1 + rng.below(3))
      else => {}
    }
  }

  proposal.letter_names = draw_names(edit rng)
  (proposal, customers)
}

// Mends what the model finds wrong with the form itself, which changes nobody's fate.
pub fn in_order(draft: Proposal, customers: [Customer]) -> Proposal {
  var proposal = copy draft
  unmatched = plans_without_customers(draft, customers)
  proposal.retiring.retain(plan => not unmatched.has(plan))
  while features_read_alike(proposal).first() is some(alike) {
    for feature in alike { proposal.letter_names.give(:feature, feature, "") }
  }

  proposal
}

// Exempts whomever the model finds at fault, and returns the journeys of the rest.
pub fn draw_record(seed: u32) -> (Record, List<Journey>) {
  var rng = random.new(seed)
  (draft, customers) = draw_request(edit rng)
  var proposal = in_order(draft, customers), journeys = List<Journey>()
  for customer in customers {
    fate = fate_of(customer, draft)
    if not faults_of(fate, draft).is_empty() {
      proposal.exceptions[customer.account] = :exempt("It's \"hard\",\nso no")
    } else if fate is :moves(journey) {
      journeys.push(journey)
    }
  }

  roster = Roster(customers, source: seldom(edit rng, [source]), first_features: all_features)
  (approve(proposal, roster, signature) else panic("the model finds no fault"), journeys)
}

// A name may be given twice, or be another's in the file, or be for something that no file has.
fn draw_names(edit rng: Rng) -> LetterNames {
  originals = shouted(old_plans + all_features) + [Name("gone")]
  words: List<Text> = [
    "",
    "Extras",
    " The “old” one ",
    "Solo",
    "Audit log",
    "\u{200b} EXTRAS",
    "Audit\u{ad} log",
    "\u{3164}",
  ]
  var names = LetterNames()
  for _ in 0..pick(edit rng, [0, 3, 20]) {
    names.give(pick(edit rng, Kind.all), pick(edit rng, originals), pick(edit rng, words))
  }

  names
}

fn draw_customer(edit rng: Rng, id: Int, first_day: Date) -> Customer {
  guaranteed_for = pick(edit rng, [0, 0, 30, 90, 365]) + rng.below(5) - 1
  Customer {
    account: "N{id}",
    name: "“{id}” & Sons, Ltd",
    plan: pick(edit rng, old_plans),
    price: pick(edit rng, prices),
    seats: 1 + rng.below(4),
    features: rng.sample(all_features, rng.below(4)),
    billing: pick(edit rng, Billing.all),
    renews_on: shift(first_day, pick(edit rng, [-365, -31, 0, 0, 60]) + rng.below(4)),
    guaranteed_through: if rng.chance(0.7) { shift(first_day, guaranteed_for) } else { none },
  }
}

fn draw_plan(edit rng: Rng, id: Int) -> Plan {
  Plan {
    id,
    name: "Plan \"{id}\"",
    price: pick(edit rng, prices),
    seat_limit: seldom(edit rng, [2, 3]),
    features: rng.sample(shouted(all_features), rng.below(7)),
  }
}

fn draw_move(edit rng: Rng, id: Int) -> Move {
  Move {
    id,
    audience: Audience {
      plan: seldom(edit rng, shouted(old_plans)),
      billing: seldom(edit rng, Billing.all),
      min_seats: seldom(edit rng, [2, 3]),
      max_seats: seldom(edit rng, [2, 3]),
      uses_any: rng.sample(shouted(all_features), pick(edit rng, [0, 0, 0, 3])),
      uses_none: rng.sample(shouted(all_features), pick(edit rng, [0, 0, 0, 2])),
    },
    plan_id: if rng.chance(0.9) { 1 + rng.below(3) } else { none },
    timing: pick(edit rng, Timing.all),
    guarantees: pick(edit rng, GuaranteePolicy.all),
    discount: pick(edit rng, [0, 0, 0, 1, 25, 100]),
    discount_months: pick(edit rng, [1, 3, 12, 120]),
  }
}

// The form may have been filled in for a file that spelled its names another way.
fn shouted(names: [Name]) -> List<Name> { names.map(name => Name(name.label.upper_ascii())) }

test "the random requests reach the cases that matter" {
  journeys = List.filled_by(30, seed => draw_record(u32(seed)).1).flat_map(them => them)
  expect journeys.any(it => it.held_through is not none and it.discount is none)
  expect journeys.any(it => it.held_through is not none and it.discount is not none)
  expect journeys.any(it => it.held_through == it.moves_on)
  expect journeys.any(it => it.customer.guaranteed_through == shift(it.moves_on, -1))
  expect journeys.any(it => it.plan.price == it.customer.price)
  expect journeys.any(it => losses(it).size >= 2) and journeys.any(it => losses(it).is_empty())
}

test "the random requests have features that read alike, and records that name a lost one" {
  var clash_count = 0, named_count = 0
  for seed in 0..30 {
    var rng = random.new(u32(seed))
    clash_count += features_read_alike(draw_request(edit rng).0).size
    (record, journeys) = draw_record(u32(seed))
    lost = journeys.flat_map(it => losses(it))
    named_count += lost.count(label => told_as(label, :feature, record.proposal) != label)
  }

  expect clash_count > 0 and named_count > 0
}

test "the random requests break paid years in each way, and move others early without harm" {
  var spoiled = List<Journey>(), spared = List<Journey>()
  for seed in 0..60 {
    var rng = random.new(u32(seed))
    (proposal, customers) = draw_request(edit rng)
    for customer in customers.filter(it => it.billing == :yearly) {
      :moves(journey) = fate_of(customer, proposal) else continue
      if spoils_paid_year(journey, proposal) { spoiled.push(journey) } else { spared.push(journey) }
    }
  }

  expect spoiled.any(it => losses(it).is_empty())
  expect spoiled.any(it => it.plan.price <= it.customer.price)
  expect spoiled.any(it => it.move.timing == :at_renewal)
  expect spared.any(it => it.moves_on < it.customer.renews_on and it.plan.price > it.customer.price)
}
