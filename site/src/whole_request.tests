// Takes random requests from their dry run to their downloads, and compares each step with the
// model.
import csv
import random
import ./customer_file { customers_as_csv, read_customers }
import ./downloads/letters_file { all_letters }
import ./downloads/list_file { list_as_csv }
import ./downloads/record_file { record_as_text }
import ./drawn_requests { draw_record, draw_request, in_order, signature }
import ./model { fate_of, faults_of, features_read_alike, plans_without_customers }
import ./model_texts {
  fill_blanks, first_cells, letter_for, lines_or_none, notice_of, pairs_for, row_for, sentence_for,
  shown, spell_date,
}
import ./rules/gaps { Gap, find_gaps }
import ./rules/letter_names { LetterNames }
import ./rules/made_up { roster_of }
import ./rules/proposal { Proposal }
import ./rules/record { approve }
import ./rules/review { Fault, review }

test "a dry run finds just the model's faults, and is approved only if there are none" (seed: u32) {
  var rng = random.new(seed)
  (proposal, customers) = draw_request(edit rng)
  for customer in customers {
    fate = fate_of(customer, proposal)
    faults = faults_of(fate, proposal)
    found = review(proposal, [customer]).map(case => case.faults(proposal.schedule))
    expect found == if fate is :unaffected { List<List<Fault>>() } else { [faults] }
    expect (approve(in_order(proposal, [customer]), roster_of([customer]), signature) is not none)
      == (faults.is_empty() and fate is not :unaffected)
  }
}

test "the form has just the model's problems" (seed: u32) {
  var rng = random.new(seed)
  (proposal, everyone) = draw_request(edit rng)
  customers = everyone[..1 + rng.below(6)]
  var expected = features_read_alike(proposal).map(features => Gap.features_alike(features))
  unmatched = plans_without_customers(proposal, customers)
  if not unmatched.is_empty() { expected.push(:nobody_on(unmatched)) }
  roster = roster_of(customers)
  cases = review(proposal, roster.customers)
  expect find_gaps(proposal, roster, cases, signature.signed_on) == expected
}

test "the downloaded list has the model's row for each affected customer" (seed: u32) {
  (record, journeys) = draw_record(seed)
  var expected = journeys
    .sorted_by(it => it.moves_on)
    .map(it => first_cells(it.customer, record) + row_for(it, notice_of(it, record)))
  for customer in record.roster.customers {
    :exempt(reason) = fate_of(customer, record.proposal) else continue
    cells: List<Text> = [customer.name, customer.plan.label, "{customer.price}", reason]
    expected.push(first_cells(customer, record) + cells + List.filled(8, ""))
  }

  expect csv.rows(list_as_csv(record), ',')[1..] == expected
}

test "each letter is the model's, and is its group's wording with the blanks filled" (seed: u32) {
  (record, journeys) = draw_record(seed)
  sent_on = spell_date(record.proposal.schedule.notice_on)
  var expected = ""
  for journey in journeys.sorted_by(it => notice_of(it, record)) {
    (number, text) = (notice_of(journey, record), letter_for(journey, record.proposal))
    expect fill_blanks(record.notices[number - 1].wording, journey, record.proposal) == text
    expected.add(
      "=== Notice {number}, to send to {shown(journey.customer, record)} on {sent_on} ===\n\n"
    )
    expected.add("{text}\n\n")
  }

  expect all_letters(record) == expected
}

test "the downloaded record is the model's, and names each affected customer once" (seed: u32) {
  (record, journeys) = draw_record(seed)
  text = record_as_text(record)
  var exemptions = List<Text>()
  for customer in record.roster.customers {
    fate = fate_of(customer, record.proposal)
    expect text.split_text(customer.name).size - 1 == if fate is :unaffected { 0 } else { 1 }
    if fate is :exempt(reason) {
      exemptions.push("{shown(customer, record)} stays on {customer.plan.label}: {reason}")
    }
  }

  lines = journeys.sorted_by(it => it.moves_on).map(it => sentence_for(it, record))
  var expected = "=== Migration list ===\n\n{lines_or_none(lines)}\n\n"
    + "=== Exemptions ===\n\n{lines_or_none(exemptions)}\n"
  pairs = pairs_for(record)
  if not pairs.is_empty() {
    expected.add("\n=== Names in letters ===\n\n{pairs.join("\n")}\n")
  }

  for i, notice in record.notices {
    expected.add("\n=== Notice {i + 1} ===\n\n{notice.wording}\n")
  }

  expect text.ends_with(expected)
}

test "the downloaded list is the same with names in letters as without" (seed: u32) {
  record = draw_record(seed).0
  plain =
    approve(Proposal { ..record.proposal, letter_names: LetterNames() }, record.roster, signature)
  expect plain.map(it => list_as_csv(it)) == list_as_csv(record)
}

test "random customers come back from their file as they were" (seed: u32) {
  var rng = random.new(seed)
  customers = draw_request(edit rng).1
  expect read_customers(customers_as_csv(customers)) == customers
}
