// What the person is looking at. None of this is saved.
import browser

pub table Tab | label: Str {
  dry_run     | "Dry run"
  customers   | "Customers"
  timeline    | "Timeline"
  notices     | "Notices"
  approval    | "Approval"
}

pub var tab = Tab.dry_run
pub var account: Text? = none

// A narrow screen has room for the form or the results, but not for both.
pub var is_form_in_front = false

// Paper has no pages to turn, so a long list is drawn whole while this is true.
pub var is_printing = false

pub fn follow_printing() {
  window.on_beforeprint(_ => @is_printing = true)
  window.on_afterprint(_ => @is_printing = false)
  paper = window.match_media("print")
  paper.on_change(_ => @is_printing = paper.matches)
}

pub fn show(chosen: Tab) {
  @tab = chosen
  @is_form_in_front = false
  Window.scroll_to("results-top")
}

pub fn show_form() { @is_form_in_front = true }

pub fn open_customer(chosen: Str) { @account = chosen }

pub fn close_customer() { @account = none }
