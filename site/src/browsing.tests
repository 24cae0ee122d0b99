// Helpers for the page tests. In all of those, today is March 1, 2027, so the sample's notices go
// out on March 8, its moves begin on April 30, and its notice period ends on May 7.
import test_tabs { BrowserTab, css }

// Types into a field and then leaves it, which is when the page takes the change.
pub fn enter(tab: BrowserTab, target: Str, text: Str) {
  tab.type(target, text)
  tab.click(css("h1"))
}

pub fn destinations(tab: BrowserTab) -> Text { tab.texts(css(".ends li")).join(", ") }

pub fn open_move(tab: BrowserTab, id: Int) {
  tab.click(css("[aria-label='Move {id}'] .move-summary"))
}

pub fn assign(tab: BrowserTab, customer: Str, move_id: Int) {
  tab.click(customer)
  tab.click(css(".choices b", text: "Always use Move {move_id}"))
  tab.click("Close")
}

pub fn exempt(tab: BrowserTab, customer: Str, reason: Str) {
  tab.click(customer)
  tab.type("Or exempt them, with a reason", reason)
  tab.click("Exempt")
  tab.click("Close")
}

// Settles each of the first draft's twelve problems.
pub fn mend_draft(tab: BrowserTab) {
  tab.click("Hold guaranteed prices")
  tab.click("Begin moves on May 7, 2027")
  assign(tab, "Gannet Robotics", 2)
  for customer in ["Pelican Freight", "Tamarack Legal", "Verity Accountants"] {
    assign(tab, customer, 3)
  }

  exempt(tab, "Riverbend Schools", "A school")
  exempt(tab, "Dunmore County", "A public contract")
}

pub fn approve_draft(tab: BrowserTab) {
  mend_draft(tab)
  tab.click("Approval")
  tab.type("Approver’s name", "Ines")
  tab.click("I accept that 7 customers will lose a feature")
  tab.click("Approve")
}
