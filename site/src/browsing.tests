// Helpers for the page tests. In all of those, today is March 1, 2027, so the sample's notices go
// out on March 8, its moves begin on April 30, and its notice period ends on May 7.
import json
import test_tabs { BrowserTab, css }
import ./files { file_b }
import ./rules/fixtures { day }
import ./rules/names { Name }
import ./rules/proposal { Move, Plan, Proposal, Schedule }
import ./rules/record { Signature }
import ./rules/request { Request }
import ./sample { first_draft, made_up_customers }
import ./saving { open_saved_text }

pub const sample_customers = made_up_customers(day("2027-03-01"))

// A selector and an entry for each kind of field that's typed in. Move 2 has to be open.
pub const typed_fields: List<(Text, Text)> = [
  (".form textarea", "These plans date from 2011."),
  (".form .fields > :first-child [type=date]", "2027-03-15"),
  (".form [max='3650']", "45"),
  ("#plan-1 [name=name]", "Basic"),
  ("#plan-1 [name=price]", "31.50"),
  ("#plan-1 [name=seats]", "6"),
  (".form [max='100']", "30"),
]

// Types into a field and then leaves it, which is when the page takes the change.
pub fn enter(tab: BrowserTab, target: Str, text: Str) {
  tab.type(target, text)
  tab.click(css("h1"))
}

// What the top of the page says of the request, such as "3 problems" or "Approved".
pub fn verdict(tab: BrowserTab) -> Text {
  [text] = tab.texts(css(".verdict-pill")) else panic("the page has one verdict")
  text
}

// What the open dialog asks, which is nothing if there's none.
pub fn question(tab: BrowserTab) -> Text { tab.texts(css("dialog p")).join(" ") }

pub fn destinations(tab: BrowserTab) -> Text { tab.texts(css(".ends li")).join(", ") }

pub fn open_move(tab: BrowserTab, id: Int) {
  tab.click(css("[aria-label='Move {id}'] .move-summary"))
}

pub fn assign(tab: BrowserTab, customer: Str, move_id: Int) {
  tab.click(customer)
  tab.click(css(".choices b", text: "Always use Move {move_id}"))
  tab.click("Close")
}

pub fn exempt(tab: BrowserTab, customer: Str, reason: Str) {
  tab.click(customer)
  tab.type("Or exempt them, with a reason", reason)
  tab.click("Exempt")
  tab.click("Close")
}

// Settles each of the first draft's twelve problems.
pub fn mend_draft(tab: BrowserTab) {
  tab.click("Hold guaranteed prices")
  tab.click("Begin moves on May 7, 2027")
  assign(tab, "Gannet Robotics", 2)
  for customer in ["Pelican Freight", "Tamarack Legal", "Verity Accountants"] {
    assign(tab, customer, 3)
  }

  exempt(tab, "Riverbend Schools", "A school")
  exempt(tab, "Dunmore County", "A public contract")
}

// `losing` is how many customers the page has to say will lose a feature.
pub fn prepare_to_sign(tab: BrowserTab, losing: Int = 0, name: Str = "Ines") {
  tab.click("Approval")
  tab.type("Approver’s name", name)
  if losing > 0 {
    tab.click("I accept that {losing.with_noun("customer", "customers")} will lose a feature")
  }
}

pub fn sign_off(tab: BrowserTab, losing: Int = 0, name: Str = "Ines") {
  prepare_to_sign(tab, losing: losing, name: name)
  tab.click("Approve")
}

pub fn approve_draft(tab: BrowserTab) {
  mend_draft(tab)
  sign_off(tab, losing: 7)
}

// Returns an approved request's list, letters and record.
pub fn download_all(tab: BrowserTab) -> List<Text> {
  before = tab.downloads().size
  for name in ["list", "letters", "record"] { tab.click("Download the {name}") }
  tab.downloads()[before..].map(file => Text(file.body.utf8() else panic("it's saved as UTF-8")))
}

// What `mend_draft` ends with, for tests that needn't click their way there.
pub fn mended() -> Proposal {
  var proposal = first_draft(day("2027-03-01"))
  proposal.hold_guaranteed_prices()
  proposal.schedule.starts_on = day("2027-05-07")
  proposal.exceptions["SAMPLE-7"] = :assign(2)
  for number in [16, 20, 22] { proposal.exceptions["SAMPLE-{number}"] = :assign(3) }
  proposal.exceptions["SAMPLE-18"] = :exempt("A school")
  proposal.exceptions["SAMPLE-29"] = :exempt("A public contract")
  proposal
}

// The mended sample with Move 2 on the day that moves begin, which breaks three paid years.
pub fn hasty() -> Proposal {
  var proposal = mended()
  proposal.moves[1].timing = :at_start
  proposal
}

pub fn approved_by(name: Str, proposal: Proposal) -> Request {
  var request = Request(sample_customers, proposal)
  request.sign(copy request, Signature { name, signed_on: day("2027-03-01") })
  request
}

pub fn open_saved(proposal: Proposal, zone: Str = "UTC") -> BrowserTab {
  open_saved_text(json.encode(Request(sample_customers, proposal)), zone: zone)
}

// Leaves the page asking whether to load the file, or saying why it won't.
pub fn choose_file(tab: BrowserTab, contents: [u8], name: Str = "a.csv") {
  tab.add_file(name, "text/csv", contents)
  tab.type(css("input[type=file]"), name)
}

pub fn load(tab: BrowserTab, contents: [u8], name: Str = "a.csv") {
  choose_file(tab, contents, name: name)
  tab.click("Load")
}

// A form that retires file A's Pro for Growth, which is too small for Tern Clinic.
pub fn growth() -> Proposal {
  Proposal {
    retiring: [Name("Pro")],
    schedule: Schedule {
      notice_on: day("2027-03-08"),
      notice_days: 60,
      starts_on: day("2027-05-07"),
    },
    plans: [Plan { id: 1, name: "Growth", price: 50, seat_limit: 10, features: [Name("Exports")] }],
    moves: [Move { id: 1, plan_id: 1 }],
  }
}

pub fn open_with_file(contents: [u8], proposal: Proposal = growth()) -> BrowserTab {
  tab = open_saved(proposal)
  load(tab, contents)
  tab
}

// Loads file B into a form that moves all three of its customers to Growth.
pub fn open_coded_draft() -> BrowserTab {
  var proposal = growth()
  proposal.retiring = [Name("pro_2019"), Name("lite_v1")]
  proposal.plans[0].features = [Name("csv_exp")]
  open_with_file(file_b, proposal: proposal)
}

pub fn unfold_names(tab: BrowserTab) { tab.click(css(".names summary")) }

// The target is a kind and the file's name, as in "plan pro_2019".
pub fn name_field(target: Str) -> Text { "Name in letters for the {target}" }

// The names aren't given in the form's order.
pub fn open_named_draft() -> BrowserTab {
  tab = open_coded_draft()
  unfold_names(tab)
  enter(tab, name_field("feature wh_out"), " Webhooks ")
  enter(tab, name_field("plan pro_2019"), "Pro (2019)")
  enter(tab, name_field("feature csv_exp"), "Spreadsheet exports")
  tab
}
