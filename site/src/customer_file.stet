// Reads a billing export: all of it, or none. It also writes the customers in that same format.
import csv
import time { Date }
import unicode
import ./file_rows { Column, FileRows, Mistake, Refusal, Row, byte_order_mark, read_rows }
import ./rules/calendar { FormDate }
import ./rules/customers { Billing, Customer }
import ./rules/money { Price, Usd }
import ./rules/names { Feature, Name }

pub const max_customers = 2000
const max_plans = 20
const max_features = 30
const max_seats = 1_000_000

// A mistake quotes no more of a value than this.
const quoted_bytes = 40

pub fn read_customers(text: Str) -> List<Customer> fails Refusal { customers_in(read_rows(text)) }

fn customers_in(file: FileRows) -> List<Customer> fails Refusal {
  // No row is passed over, and each gives its own customer as written.
  claim if succeeds { file.misshapen.is_empty() and result.size == file.rows.size }

  claim if succeeds {
    every i, row in file.rows { is_as_written(result[i], row) }
  }

  claim if succeeds { 1 <= result.size <= 2000 }

  // Otherwise a cell could have swallowed the rows below it.
  claim if succeeds {
    every row in file.rows {
      every column: Column { not row.has_line_break(column) }
    }
  }

  // Otherwise one exception would cover two customers.
  claim if succeeds {
    every later in 0..result.size {
      every earlier in 0..later { result[earlier].account != result[later].account }
    }
  }

  rows = file.rows
  if rows.size > max_customers { fail Refusal.too_many_customers(rows.size) }
  mistakes = file.misshapen
    + repeated_accounts(rows)
    + rows.flat_map(bad_values)
    + names_past(max_plans, "plans", :plan, rows, value => [Name(value)])
    + names_past(max_features, "features", :features, rows, read_features)
  if not mistakes.is_empty() {
    fail Refusal.mistakes(mistakes.sorted_by(mistake => mistake.row))
  }

  if rows.is_empty() { fail Refusal.no_customers }
  prove every row in rows { is_accepted(row, :account) }
  prove has_no_repeats(rows)
  rows.map(row => customer_in(row) else panic("each of its values has been accepted"))
}

spec fn is_as_written(customer: Customer, row: Row) -> Bool {
  guarantee = row.value(:guaranteed_through)
  customer.account == row.value(:account)
    and customer.name == row.value(:customer)
    and customer.plan.label == row.value(:plan)
    and Usd.read(row.value(:price)) == customer.price
    and row.value(:seats).parse_digits(10) == customer.seats
    and customer.billing.name == row.value(:billing).lower_ascii()
    and Date.parse(row.value(:renews)) == customer.renews_on
    and Date.parse(guarantee) == customer.guaranteed_through
    and guarantee.is_empty() == (customer.guaranteed_through is none)
    and customer.features == read_features(row.value(:features))
}

fn customer_in(row: Row) -> Customer? {
  claim if result is some(customer) { is_as_written(customer, row) }

  guarantee = row.value(:guaranteed_through)
  Customer {
    account: row.value(:account),
    name: row.value(:customer),
    plan: Name(row.value(:plan)),
    price: try read_price(row.value(:price)),
    seats: try read_seats(row.value(:seats)),
    features: read_features(row.value(:features)),
    billing: try read_billing(row.value(:billing)),
    renews_on: try read_date(row.value(:renews)),
    guaranteed_through: if guarantee.is_empty() { none } else { try read_date(guarantee) },
  }
}

fn is_accepted(row: Row, column: Column) -> Bool {
  if row.has_line_break(column) { return false }
  value = row.value(column)
  match column {
    :account | :customer | :plan => not value.is_empty()
    :price => read_price(value) is not none
    :seats => read_seats(value) is not none
    :billing => read_billing(value) is not none
    :renews => read_date(value) is not none
    :guaranteed_through => value.is_empty() or read_date(value) is not none
    :features => true
  }
}

fn bad_values(row: Row) -> List<Mistake> {
  claim result.is_empty() == every column: Column { is_accepted(row, column) }

  Column.all.filter(column => not is_accepted(row, column)).map(column => {
    value = row.value(column)
    fault = if row.has_line_break(column) {
      "It has a line break, which a stray quote can cause."
    } else if value.is_empty() {
      "It’s blank."
    } else {
      "{quoted(value)} won’t do."
    }

    Mistake { row: row.number, column: column.label, advice: "{fault} Give {column.accepts}." }
  })
}

fn repeated_accounts(rows: [Row]) -> List<Mistake> {
  claim if result.is_empty() { has_no_repeats(rows) }

  var first_rows = Map<Text, Int>(), mistakes = List<Mistake>()
  for i, row in rows {
    invariant every done in rows[..i] {
      done.value(:account).is_empty() or first_rows.has(done.value(:account))
    }

    account = row.value(:account)
    if account.is_empty() { continue }
    if first_rows.get(account) is some(first) {
      advice = "{quoted(account)} is in row {first} too. Give {Column.account.accepts}."
      mistakes.push(Mistake { row: row.number, column: Column.account.label, advice })
    } else {
      first_rows[account] = row.number
    }
  }

  mistakes
}

spec fn has_no_repeats(rows: [Row]) -> Bool {
  every later in 0..rows.size {
    account = rows[later].value(:account)
    account.is_empty() or every earlier in 0..later { rows[earlier].value(:account) != account }
  }
}

// Each plan or feature that's over the limit is one mistake, where it first appears.
fn names_past(
  limit: Int,
  noun: Str,
  column: Column,
  rows: [Row],
  names_in: fn(Str) -> List<Name>,
) -> List<Mistake> {
  var seen = Set<Text>(), mistakes = List<Mistake>()
  for row in rows {
    // That's a mistake already, and the rows that it may have swallowed aren't names.
    if row.has_line_break(column) { continue }
    for name in names_in(row.value(column)) {
      if not name.label.is_empty() and seen.add(name.folded) and seen.size > limit {
        advice = "{quoted(name.label)} makes {seen.size} {noun}. A file can have at most {limit}."
        mistakes.push(Mistake { row: row.number, column: column.label, advice })
      }
    }
  }

  mistakes
}

// Left to itself, `Usd.read` would take 1e3, +5 and 1.500.
fn read_price(value: Str) -> Price? {
  (dollars, cents) = value.cut('.')
  if dollars.parse_digits(10) is none { return none }
  if cents is some(digits) and (digits.size > 2 or digits.parse_digits(10) is none) { return none }
  Price.of(try Usd.read(value))
}

fn read_seats(value: Str) -> Int? {
  seats = try value.parse_digits(10)
  if 1 <= seats <= max_seats { seats } else { none }
}

fn read_billing(value: Str) -> Billing? { Billing.from_name(value.lower_ascii()) }

fn read_date(value: Str) -> FormDate? { FormDate.of(try Date.parse(value)) }

fn read_features(value: Str) -> List<Feature> {
  names = value.split(';').list().map(part => Name(unicode.trim(part)))
  names.filter(name => not name.label.is_empty())
}

fn quoted(value: Str) -> Text {
  if value.size <= quoted_bytes { "“{value}”" } else { "“{value.first_bytes(quoted_bytes)}…”" }
}

// This file is for loading again, so it can't mark a formula with a ', as the migration
// list's does.
pub fn customers_as_csv(customers: [Customer]) -> Text {
  var writer = csv.Writer.for_programs(',')
  writer.write_row(Column.all.map(column => "{column.label}"))
  for customer in customers {
    writer.write_row(Column.all.map(column => without_formula(value_of(customer, column))))
  }

  "{byte_order_mark}{writer.take_text()}"
}

fn value_of(customer: Customer, column: Column) -> Text {
  match column {
    :account => customer.account
    :customer => customer.name
    :plan => customer.plan.label
    :price => "{customer.price}"
    :seats => "{customer.seats}"
    :billing => customer.billing.name
    :renews => "{customer.renews_on}"
    :guaranteed_through => customer.guaranteed_through.map(day => "{day}") else ""
    :features => customer.features.map(feature => feature.label).join("; ")
  }
}

// A spreadsheet takes a cell that starts with a space as text, and a load ignores the space.
fn without_formula(value: Str) -> Text {
  if value.bytes.first() is some('=' | '+' | '-' | '@') { " {value}" } else { value }
}
