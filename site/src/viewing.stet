// What the person is looking at. None of this is saved.

pub table Tab | label: Str {
  dry_run     | "Dry run"
  customers   | "Customers"
  timeline    | "Timeline"
  notices     | "Notices"
  approval    | "Approval"
}

pub var tab = Tab.dry_run
pub var customer_id: Int? = none

pub fn show(chosen: Tab) { @tab = chosen }

pub fn open_customer(id: Int) { @customer_id = id }

pub fn close_customer() { @customer_id = none }
