// The CSV file of "Download the list", which has a row for each affected customer.
import csv
import ../file_rows { byte_order_mark }
import ../listing { Exemption, Line, exemption_list, migration_list }
import ../rules/record { Record }

table ListColumn   | heading: Str {
  account          | "Account"
  customer         | "Customer"
  old_plan         | "Old plan"
  old_price        | "Old price"
  exemption        | "Exemption"
  moves_on         | "Moves on"
  new_plan         | "New plan"
  discounted_price | "Discounted price"
  discount_from    | "Discount from"
  new_price        | "New price"
  new_price_from   | "New price from"
  loses            | "Loses"
  notice           | "Notice"
}

// Exempt customers come last, so that the file accounts for everyone who's affected.
pub fn list_as_csv(record: Record) -> Text {
  // The made-up customers' accounts are left out.
  columns = ListColumn.all.filter(column => column != :account or record.roster.source is not none)

  var writer = csv.Writer.for_people(',')
  writer.write_row(columns.map(column => "{column.heading}"))
  for line in migration_list(record) {
    writer.write_row(columns.map(column => moving_cell(line, column)))
  }

  for exemption in exemption_list(record) {
    writer.write_row(columns.map(column => exempt_cell(exemption, column)))
  }

  "{byte_order_mark}{writer.take_text()}"
}

fn moving_cell(line: Line, column: ListColumn) -> Text {
  match column {
    :account => line.account
    :customer => line.customer
    :old_plan => line.old_plan
    :old_price => "{line.old_price}"
    :exemption => ""
    :moves_on => "{line.moves_on}"
    :new_plan => line.new_plan
    :discounted_price => line.discounted_price.map(price => "{price}") else ""
    :discount_from => line.discount_from.map(day => "{day}") else ""
    :new_price => "{line.new_price}"
    :new_price_from => "{line.new_price_from}"
    :loses => line.loses
    :notice => "{line.notice}"
  }
}

fn exempt_cell(exemption: Exemption, column: ListColumn) -> Text {
  match column {
    :account => exemption.customer.account
    :customer => exemption.customer.name
    :old_plan => exemption.customer.plan.label
    :old_price => "{exemption.customer.price}"
    :exemption => exemption.reason
    else => ""
  }
}
