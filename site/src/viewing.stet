// What the person is looking at. None of this is saved.

pub table Tab | label: Str {
  dry_run     | "Dry run"
  customers   | "Customers"
  timeline    | "Timeline"
  notices     | "Notices"
  approval    | "Approval"
}

pub var tab = Tab.dry_run
pub var account: Text? = none

// A narrow screen has room for the form or the results, but not for both.
pub var is_form_in_front = false

pub fn show(chosen: Tab) {
  @tab = chosen
  @is_form_in_front = false
  Window.scroll_to("results-top")
}

pub fn show_form() { @is_form_in_front = true }

pub fn open_customer(chosen: Str) { @account = chosen }

pub fn close_customer() { @account = none }
