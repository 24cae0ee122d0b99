// The files that the customers and an approved record can be saved as.
import csv
import ./file_rows { Column }
import ./listing { Exemption, Line, exemption_list, given_names, migration_list }
import ./phrases { describe_name, describe_source, headline }
import ./rules/calendar { long_date }
import ./rules/customers { Customer }
import ./rules/money { dollars }
import ./rules/notices { Notice }
import ./rules/proposal { Proposal }
import ./rules/record { Record }
import ./rules/roster { Roster }
import ./rules/wording { letter }

// Excel needs this at the start of a file to read it as UTF-8.
const byte_order_mark = "\u{feff}"

const headings: List<Text> = [
  "Account", "Customer", "Old plan", "Old price", "Exemption", "Moves on", "New plan",
  "Discounted price", "Discount from", "New price", "New price from", "Loses", "Notice",
]

// This file is for loading again, so it can't mark a formula with a ', as the list does.
pub fn customers_as_csv(customers: [Customer]) -> Text {
  var sheet = csv.Writer.for_programs(',')
  sheet.write_row(Column.all.map(column => "{column.label}"))
  for customer in customers {
    sheet.write_row(Column.all.map(column => without_formula(value_of(customer, column))))
  }

  "{byte_order_mark}{sheet.take_text()}"
}

fn value_of(customer: Customer, column: Column) -> Text {
  match column {
    :account => customer.account
    :customer => customer.name
    :plan => customer.plan.label
    :price => "{customer.price}"
    :seats => "{customer.seats}"
    :billing => customer.billing.name
    :renews => "{customer.renews_on}"
    :guaranteed_through => customer.guaranteed_through.map(day => "{day}") else ""
    :features => customer.features.map(feature => feature.label).join("; ")
  }
}

// A spreadsheet takes a cell that starts with a space as text, and a load ignores the space.
fn without_formula(value: Str) -> Text {
  if value.bytes.first() is some('=' | '+' | '-' | '@') { " {value}" } else { value }
}

// Exempt customers come last, so that the file accounts for everyone who's affected.
pub fn list_as_csv(record: Record) -> Text {
  var sheet = csv.Writer.for_people(',')

  // The made-up customers' accounts are left out.
  from = if record.roster.source is none { 1 } else { 0 }
  sheet.write_row(headings[from..])
  for line in migration_list(record) { sheet.write_row(cells_of(line)[from..]) }
  for case in record.cases {
    :exempt(reason) = case.outcome else continue
    customer = case.customer
    cells: List<Text> = [
      customer.account,
      customer.name,
      customer.plan.label,
      "{customer.price}",
      reason,
    ]
    sheet.write_row(cells[from..] + List.filled(headings.size - cells.size, ""))
  }

  "{byte_order_mark}{sheet.take_text()}"
}

fn cells_of(line: Line) -> List<Text> {
  [
    line.account,
    line.customer,
    line.old_plan,
    "{line.old_price}",
    "",
    "{line.moves_on}",
    line.new_plan,
    line.discounted_price.map(price => "{price}") else "",
    line.discount_from.map(day => "{day}") else "",
    "{line.new_price}",
    "{line.new_price_from}",
    line.loses,
    "{line.notice}",
  ]
}

pub fn all_letters(record: Record) -> Text {
  claim every case in record.cases {
    if case.outcome is :moved(migration) {
      result.contains(letter(migration, record.proposal.explanation, record.proposal.letter_names))
    }
  }

  sent_on = long_date(record.proposal.schedule.notice_on)
  var text = ""
  for i, notice in record.notices {
    for j, migration in notice.recipients {
      invariant has_letters(text, record.notices[..i], record.proposal)
      invariant every done in notice.recipients[..j] {
        text.contains(letter(done, record.proposal.explanation, record.proposal.letter_names))
      }

      recipient = record.roster.title_of(migration.customer)
      text.add("=== Notice {i + 1}, to send to {recipient} on {sent_on} ===\n\n")
      text.add(letter(migration, record.proposal.explanation, record.proposal.letter_names))
      text.add("\n\n")
    }
  }

  text
}

spec fn has_letters(text: Str, notices: [Notice], proposal: Proposal) -> Bool {
  every notice in notices {
    every migration in notice.recipients {
      text.contains(letter(migration, proposal.explanation, proposal.letter_names))
    }
  }
}

// A notice doesn't list those who get it, so that each customer appears just once.
pub fn record_as_text(record: Record) -> Text {
  claim result.starts_with(describe_approval(record))
  claim result.contains(
    section("Migration list", migration_list(record).map(it => describe_line(it, record.roster)))
  )
  claim result.contains(
    section("Exemptions", exemption_list(record).map(it => describe_exemption(it, record.roster)))
  )
  claim result.contains(names_section(record))
  claim every notice in record.notices { result.contains(notice.wording) }

  var text = describe_approval(record)
  text.add(
    section("Migration list", migration_list(record).map(it => describe_line(it, record.roster)))
  )
  text.add(
    section("Exemptions", exemption_list(record).map(it => describe_exemption(it, record.roster)))
  )
  text.add(names_section(record))
  text.add(all_wordings(record.notices))
  text
}

fn names_section(record: Record) -> Text {
  claim result.is_empty() == record.proposal.letter_names.all().is_empty()
  claim result.is_empty()
    or result == section("Names in letters", given_names(record).map(it => describe_name(it)))

  names = given_names(record)
  if names.is_empty() {
    ""
  } else {
    section("Names in letters", names.map(it => describe_name(it)))
  }
}

fn all_wordings(notices: [Notice]) -> Text {
  claim every notice in notices { result.contains(notice.wording) }

  var text = ""
  for i, notice in notices {
    invariant every done in notices[..i] { text.contains(done.wording) }

    text.add("\n=== Notice {i + 1} ===\n\n{notice.wording}\n")
  }

  text
}

fn section(title: Str, entries: [Text]) -> Text {
  "\n=== {title} ===\n\n{if entries.is_empty() { "None." } else { entries.join("\n") }}\n"
}

fn describe_approval(record: Record) -> Text {
  (signature, schedule) = (record.signature, record.proposal.schedule)
  "{headline(record.proposal, record.roster)}\n\n"
    + "Approved by {signature.name} on {long_date(signature.signed_on)}.\n"
    + "Notices go out on {long_date(schedule.notice_on)}.\n"
    + "The notice period ends on {long_date(schedule.notice_ends_on())}.\n"
    + (record.roster.source.map(source => "{describe_source(source)}\n") else "")
}

fn describe_line(line: Line, roster: Roster) -> Text {
  claim result.contains(line.customer) and result.contains(line.loses)
  claim roster.source is none or result.contains(line.account)

  title = roster.title(line.customer, line.account)
  lost = if line.loses.is_empty() { "no feature" } else { line.loses }
  "{long_date(line.moves_on)}: {title} moves from {line.old_plan} to {line.new_plan}. "
    + "{describe_prices(line)} Loses {lost}. Gets notice {line.notice}."
}

fn describe_prices(line: Line) -> Text {
  var text = "Pays {dollars(line.old_price)} a month now, "
  if line.discounted_price is some(price) and line.discount_from is some(from) {
    text.add("{dollars(price)} from {long_date(from)}, ")
  }

  "{text}and {dollars(line.new_price)} from {long_date(line.new_price_from)}."
}

fn describe_exemption(exemption: Exemption, roster: Roster) -> Text {
  claim result.contains(exemption.customer.name) and result.contains(exemption.reason)
  claim roster.source is none or result.contains(exemption.customer.account)

  "{roster.title_of(exemption.customer)} stays on {exemption.customer.plan.label}: {exemption.reason}"
}
