import json
import test_tabs { BrowserTab, css, open_blank_tab, wait }
import ./browsing {
  approved_by, assign, enter, hasty, mended, open_move, open_saved, prepare_to_sign,
  sample_customers, sign_off, typed_fields, verdict,
}
import ./rules/fixtures { day }
import ./rules/made_up { roster_of }
import ./sample { blank_draft }
import ./saving { earlier_area, save, save_text, saved_text }

with test_tabs

// The page looks at the calendar once a minute. After the reload, that's at 40 seconds past, so
// this ends between midnight and its next look.
fn prepare_to_sign_after_midnight(draft: Proposal) -> BrowserTab {
  tab = open_saved(draft)
  wait(40s)
  tab.reload()
  prepare_to_sign(tab, losing: 7)
  wait(day("2027-03-02").start_of_day() + 10s - Clock.now())
  tab
}

test "a signature doesn't land on a sound proposal that its signer never saw" {
  set_time_limit(120s)
  tab = open_saved(mended())
  prepare_to_sign(tab, losing: 7)
  var dearer = mended()
  dearer.plans[0].price = 31
  save(tab, Request(sample_customers, dearer), is_heard: false)
  tab.click("Approve")
  expect verdict(tab) == "Ready to approve"
  expect tab.value(css("#plan-1 [name=price]")) == "31.00"

  tab.click("I accept that 7 customers will lose a feature")
  tab.click("Approve")
  expect verdict(tab) == "Approved"
}

test "nor on the same proposal for customers with other dates" {
  set_time_limit(120s)
  tab = open_saved(mended())
  prepare_to_sign(tab, losing: 7)
  save(tab, Request(made_up_customers(day("2027-03-02")), mended()), is_heard: false)
  tab.click("Approve")
  expect verdict(tab) == "Ready to approve"
}

test "notices that were due yesterday can't be approved just after midnight" {
  set_time_limit(120s)
  var due_today = mended()
  due_today.schedule.notice_on = day("2027-03-01")
  tab = prepare_to_sign_after_midnight(due_today)
  expect verdict(tab) == "Ready to approve"
  tab.click("Approve")
  expect verdict(tab) == "1 problem"
  expect tab.texts(css(".gap")) == ["The date for the notices has already passed."]
}

test "a signature just after midnight has the new date" {
  set_time_limit(120s)
  tab = prepare_to_sign_after_midnight(mended())
  tab.click("Approve")
  expect tab.has_text(css(".record-heading p"), "Approved by Ines on March 2, 2027.")
}

test "a blank form that's started just after midnight isn't already overdue" {
  set_time_limit(120s)
  tab = prepare_to_sign_after_midnight(mended())
  tab.click("Start over")
  tab.click("Start over with a blank form")
  tab.click("Discard it")
  expect tab.value("Notices go out") == "2027-03-02"
}

test "a signature has the signer's own date" {
  set_time_limit(120s)
  tab = open_saved(mended(), zone: "Pacific/Honolulu")
  sign_off(tab, losing: 7)
  expect tab.has_text(css(".record-heading p"), "Approved by Ines on February 28, 2027.")
}

test "an edit doesn't change a request that another tab has just approved" {
  set_time_limit(120s)
  tab = open_saved(mended())
  approved = approved_by("Omar", mended())
  save(tab, approved, is_heard: false)
  tab.click("Retire Solo")
  expect saved_text(tab) == json.encode(approved)
  expect verdict(tab) == "Approved"
  expect not tab.is_checked("Retire Solo") and tab.is_disabled("Undo")
}

test "an edit keeps what another tab has just saved" {
  tab = open_saved(mended())
  var theirs = mended()
  theirs.exceptions["SAMPLE-1"] = :exempt("An old friend")
  save(tab, Request(sample_customers, theirs), is_heard: false)
  tab.click("Retire Solo")
  expect tab.is_checked("Retire Solo")
  expect tab.texts(css(".exception p"))[0] == "Alder Street Bakery is exempt: An old friend"
}

test "a repair goes by the customers that another tab has just saved" {
  tab = open_saved(hasty())
  theirs =
    Request(roster_of(sample_customers.customers.filter(it => it.billing == :monthly)), hasty())
  save(tab, theirs, is_heard: false)
  tab.click("Move them at renewal")
  expect saved_text(tab) == json.encode(theirs)
}

test "undo and redo keep what another tab has just saved" {
  step = each("Undo", "Redo")
  tab = open_saved(mended())
  tab.click("Retire Solo")
  if step == "Redo" { tab.click("Undo") }
  var theirs = mended()
  theirs.exceptions["SAMPLE-1"] = :exempt("An old friend")
  save(tab, Request(sample_customers, theirs), is_heard: false)
  tab.click(step)
  expect saved_text(tab) == json.encode(Request(sample_customers, theirs))
  expect tab.is_disabled("Undo") and tab.is_disabled("Redo")
}

test "edits add up, and can be undone, while the browser has no room to save them" {
  tab = open_saved(mended())
  tab.set_storage_full(true)
  tab.click("Retire Solo")
  tab.click("Retire Classic")
  expect tab.texts(css("h1")) == ["Retire Solo and Classic Plus"]
  tab.click("Undo")
  expect tab.texts(css("h1")) == ["Retire Solo, Classic and Classic Plus"]
}

// A test can't kill its browser. This is the one area that Stet brings back after a kill.
test "an approval is saved where a killed browser keeps it" {
  set_time_limit(120s)
  tab = open_saved(mended())
  sign_off(tab, losing: 7)
  kept = json.try_decode<Request>(saved_text(tab, area: :unsent) else "")
  expect kept?.record()?.signature.name == "Ines"
}

test "a request that an earlier version saved is still there, and can be taken further" {
  set_time_limit(120s)
  approved = approved_by("Omar", mended())
  tab = open_blank_tab()
  save_text(tab, json.encode(approved), area: earlier_area)
  tab.visit("/")
  tab.click("Approved")
  expect tab.has_text(css(".record-heading p"), "Approved by Omar on March 1, 2027.")
  expect tab.count(css(".form .alert.warning")) == 0

  tab.click("Withdraw approval")
  tab.click("Withdraw")
  tab.reload()
  expect verdict(tab) == "Ready to approve"

  // The withdrawn approval doesn't come back even if the newer copy is damaged.
  save_text(tab, "[1, 2")
  tab.reload()
  expect verdict(tab) == "12 problems"
  expect tab.count(css(".form .alert.warning")) == 1
}

test "starting over doesn't throw away an approval that its asker never saw" {
  tab = open_saved(mended())
  tab.click("Start over")
  tab.click("Start over with a blank form")
  save(tab, approved_by("Omar", mended()), is_heard: false)
  tab.click("Discard it")
  expect verdict(tab) == "Approved"
}

test "a step that can't be undone is taken only on the request that it was asked about" {
  set_time_limit(120s)
  var dearer = mended()
  dearer.plans[0].price = 31
  theirs = each(
    approved_by("Omar", mended()),
    approved_by("Ines", dearer),
    Request(sample_customers, dearer),
  )

  tab = open_saved(mended())
  save(tab, approved_by("Ines", mended()))
  tab.click("Approved")
  answer = each("Withdraw", "Discard it")
  if answer == "Withdraw" {
    tab.click("Withdraw approval")
  } else {
    tab.click("Start over")
    tab.click("Start over with the sample")
  }

  save(tab, theirs, is_heard: each(true, false))
  tab.click(answer)
  expect saved_text(tab) == json.encode(theirs)
  expect tab.is_visible("Another tab has changed the request, so it was left as it is.")
}

test "passing through a date field doesn't put back a date that another tab has changed" {
  tab = open_saved(mended())
  var theirs = mended()
  theirs.schedule.starts_on = day("2027-08-01")
  save(tab, Request(sample_customers, theirs), is_heard: false)
  tab.focus("Moves begin")
  tab.press("tab")
  tab.click(css("h1"))
  tab.reload()
  expect tab.value("Moves begin") == "2027-08-01"
}

test "no field saves anything unless it has been changed" {
  set_time_limit(120s)
  tab = open_saved(mended())
  open_move(tab, 2)
  theirs = Request(sample_customers, blank_draft(day("2027-03-02")))
  save(tab, theirs, is_heard: false)
  for (field, _) in typed_fields {
    tab.focus(css(field))
    tab.click(css("h1"))
    expect saved_text(tab) == json.encode(theirs)
  }
}

test "the locked form shows the approved date, and not one that came too late" {
  set_time_limit(120s)
  tab = open_saved(mended())
  save(tab, approved_by("Omar", mended()), is_heard: false)
  enter(tab, "Moves begin", "2027-09-01")
  expect tab.is_disabled("Moves begin") and tab.value("Moves begin") == "2027-05-07"
}

test "nor does any other entry that was cut off by an approval stay on the form" {
  set_time_limit(120s)
  (field, text) = typed_fields[each(0..typed_fields.size)]
  tab = open_saved(mended())
  open_move(tab, 2)
  approved = tab.value(css(field))
  tab.type(css(field), text)
  save(tab, approved_by("Omar", mended()), is_heard: each(true, false))
  tab.click(css("h1"))
  expect verdict(tab) == "Approved"

  // A move's fields may have been folded away.
  expect tab.count(css(field)) == 0 or tab.value(css(field)) == approved
}

test "a new move doesn't inherit a customer who was put in one that another tab had removed" {
  set_time_limit(120s)
  tab = open_saved(mended())
  var theirs = mended()
  theirs.remove_move(3)
  save(tab, Request(sample_customers, theirs), is_heard: false)
  assign(tab, "Cobalt Tattoo", 3)
  tab.click("Add a move")
  tab.type("Billing", "Only monthly")
  tab.type("Destination", "Business")
  tab.click("Customers")
  tab.click("Cobalt Tattoo")  // They're billed yearly.
  expect tab.texts(css(".verdict p")) == ["Stranded. No move claims them."]
}
