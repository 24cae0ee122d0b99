// The made-up customers, and a first draft that has one or two of every kind of mistake. Their
// dates are counted from the day that the request is opened, so the sample never goes stale.
import csv
import time { Date }
import ./rules/calendar { days_after }
import ./rules/customers { Billing, Customer }
import ./rules/made_up {
  api, audit_log, classic, classic_plus, custom_domain, guests, roster_of, single_sign_on,
}
import ./rules/money { Price }
import ./rules/names { Name, OldPlan }
import ./rules/proposal { Audience, Move, Plan, Proposal, Schedule }
import ./rules/roster { Roster }

data Row {
  name: Text,
  plan: OldPlan,
  price: Price,
  seats: Int,
  billing: Billing,
  renews_in_days: Int,
  guaranteed_for_days: Int?,
  features: Text,
}

Row is csv.Csv

const rows_text: Str = embed "customers.csv"
const rows: List<Row> = read_rows()

fn read_rows() -> List<Row> {
  csv.decode<Row>(rows_text, ',') catch problem { panic("customers.csv: {problem}") }
}

pub fn made_up_customers(today: Date) -> Roster {
  roster_of(List.filled_by(rows.size, i => rows[i].customer(made_up.account(i + 1), today)))
}

fn Row.customer(self, account: Str, today: Date) -> Customer {
  Customer {
    account,
    name: @name,
    plan: @plan,
    price: @price,
    seats: @seats,
    features: @features.split(';').list().filter(it => not it.is_empty()).map(it => Name(it)),
    billing: @billing,
    renews_on: days_after(today, @renews_in_days),
    guaranteed_through: @guaranteed_for_days.map(days => days_after(today, days)),
  }
}

const plans: List<Plan> = [
  Plan { id: 1, name: "Starter", price: 29, seat_limit: 5, features: [guests] },
  Plan { id: 2, name: "Team", price: 69, seat_limit: 25, features: [guests, api, custom_domain] },
  Plan {
    id: 3,
    name: "Business",
    price: 189,
    seat_limit: 100,
    features: [guests, api, custom_domain, single_sign_on, audit_log],
  },
]

const moves: List<Move> = [
  Move { id: 1, plan_id: 1, audience: Audience { max_seats: 5, uses_none: [api] } },
  Move {
    id: 2,
    plan_id: 2,
    audience: Audience { min_seats: 6, max_seats: 25 },
    guarantees: :ignore,
    discount: 25,
  },
  Move {
    id: 3,
    plan_id: 3,
    audience: Audience { uses_any: [single_sign_on, audit_log] },
    discount: 20,
    discount_months: 6,
  },
]

pub fn first_draft(today: Date) -> Proposal {
  Proposal {
    retiring: [classic, classic_plus],
    explanation: "Looking after fewer plans lets us spend more time on the product itself.",
    schedule: Schedule {
      notice_on: days_after(today, 7),
      notice_days: 60,
      starts_on: days_after(today, 60),
    },
    plans,
    moves,
  }
}

pub fn blank_draft(today: Date) -> Proposal {
  Proposal {
    schedule: Schedule { notice_on: today, notice_days: 30, starts_on: days_after(today, 30) },
  }
}
