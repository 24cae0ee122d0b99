import fields
import time { Date }
import extra/data_table { DataTable, Query, column }
import ../desk
import ../phrases { Standing, destination_of, standing_of }
import ../rules/calendar { short_date }
import ../rules/money { Usd, dollars }
import ../rules/proposal { Schedule }
import ../rules/review { Case }
import ../rules/roster { Roster }
import ./customer_sheet { CustomerLink }
import ./paged { usual_page_size, whole_if_printing }

data Row {
  account: Text,
  name: Text,
  old_plan: Text,
  seats: Int,
  uses: Text,
  price: Usd,
  guaranteed_through: Date?,
  destination: Text,
  moves_on: Date?,
  status: Text,
  standing: Standing,
  spelled: Spelled,
}

// The search can't see what a cell draws, so a row has these as the page writes them.
data Spelled { name: Text, price: Text, guaranteed_through: Text, moves_on: Text }

Row is fields.Fields

fn row_of(case: Case, schedule: Schedule, roster: Roster) -> Row {
  (customer, standing) = (case.customer, standing_of(case, schedule))
  faults = case.faults(schedule).map(fault => "{fault.label}")
  moves_on = case.migration()?.moves_on
  Row {
    account: customer.account,
    name: customer.name,
    old_plan: customer.plan.label,
    seats: customer.seats,
    uses: customer.features.map(feature => "{feature.label}").join(", "),
    price: customer.price,
    guaranteed_through: customer.guaranteed_through,
    destination: destination_of(case).label(),
    moves_on,
    status: if faults.is_empty() { standing.label } else { faults.join(", ") },
    standing,
    spelled: Spelled {
      name: roster.title_of(customer),
      price: dollars(customer.price),
      guaranteed_through: customer.guaranteed_through.map(short_date) else "",
      moves_on: moves_on.map(short_date) else "",
    },
  }
}

pub view CustomerTable() {
  var query = Query { page_size: usual_page_size }
  live columns = [
    column("name", "Customer", also_shows: ["spelled.name"]),
    column("old_plan", "From"),
    column("seats", "Seats"),
    column("uses", "Uses", hidden: true, cell_class: "wrap"),
    column("price", "Pays", also_shows: ["spelled.price"]),
    column("guaranteed_through", "Guarantee", hidden: true, also_shows: [
      "spelled.guaranteed_through",
    ]),
    column("destination", "Goes to", filter: true),
    column("moves_on", "On", also_shows: ["spelled.moves_on"]),
    column("status", "Status", filter: true),
  ]
  live rows = desk.cases.map(case => row_of(case, desk.schedule, desk.roster))
  live table = data_table.table(
    @rows,
    row => row.account,
    @columns,
    whole_if_printing(@query),
    on.query: @query = value,
  )

  <DataTable table={@table} label="Affected customers" class="in-pane">
    view cell(row, field) {
      match field {
        "name" => <CustomerLink account={row.account} name={row.name}/>
        "old_plan" => <div class="plan-name alone">{row.old_plan}</div>
        "price" => "{row.spelled.price}"
        "guaranteed_through" => "{row.spelled.guaranteed_through}"
        "destination" => <div class="plan-name alone">{row.destination}</div>
        "moves_on" => "{row.spelled.moves_on}"
        "status" => <span class="badge {row.standing.tone}">{row.status}</span>
        else => "{@table.cell_text(row, field)}"
      }
    }
  </DataTable>
}
