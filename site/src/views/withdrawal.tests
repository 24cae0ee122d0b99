import json
import test_tabs { BrowserTab, css, open_blank_tab, open_tab, wait }
import time
import ../browsing {
  approved_by, mended, open_coded_draft, prepare_to_sign, question, sample_customers, sign_off,
  verdict,
}
import ../rules/request { Request }
import ../saving { save_text, saved_text }

with test_tabs

const way_back = "The form unlocks, and this record is gone until the request is approved again."

const no_way_back = "The form unlocks. The date for the notices has passed, so this record can’t "
  + "be made again. Download it first if you may need it."

// The request is approved on March 1 at about 09:00, and its notices go out on March 8.
fn open_record_after(delay: Duration) -> BrowserTab {
  first = open_coded_draft()
  sign_off(first, losing: 2)
  first.close()
  wait(delay)
  tab = open_tab("/")
  tab.click("Approved")
  tab
}

test "on the notices' date, a withdrawn request can be approved again" {
  set_time_limit(120s)
  tab = open_record_after(24h * 7)
  tab.click("Withdraw approval")
  expect question(tab) == way_back and tab.texts(css("dialog button")) == ["Cancel", "Withdraw"]
  tab.click("Withdraw")
  sign_off(tab, losing: 2)
  expect verdict(tab) == "Approved"
}

test "after it, the question says that the record can't be made again, and offers it" {
  set_time_limit(120s)
  tab = open_record_after(24h * 8)
  tab.click("Download the record")
  tab.click("Withdraw approval")
  expect question(tab) == no_way_back and tab.is_focused("Cancel")
  tab.click("Download the record first")
  expect tab.downloads() is [usual, offered] and offered == usual
  expect verdict(tab) == "Approved" and question(tab) == no_way_back

  tab.click("Cancel")
  expect verdict(tab) == "Approved" and question(tab) == ""
  tab.click("Withdraw approval")
  tab.press("escape")
  expect verdict(tab) == "Approved" and question(tab) == ""
  tab.click("Withdraw approval")
  tab.click("Withdraw")
  expect verdict(tab) == "1 problem" and question(tab) == ""
}

// Midnight may come before the question or while it's open, and sooner than the page would notice.
test "whenever it's withdrawn, the last question says truly whether there's a way back" {
  set_time_limit(240s)
  (zone, midnight) = each(("UTC", "2027-03-09T00:00:00Z"), ("Asia/Tokyo", "2027-03-08T15:00:00Z"))
  (before_asking, before_answering) = each((0s, 0s), (40s, 0s), (0s, 40s), (0s, 1h))
  first = open_coded_draft()
  sign_off(first, losing: 2)
  first.close()
  wait((time.parse(midnight) else panic("it's a moment")) - Clock.now() - 30s)
  tab = open_blank_tab()
  tab.set_time_zone(zone)
  tab.visit("/")
  tab.click("Approved")

  wait(before_asking)
  tab.click("Withdraw approval")
  wait(before_answering)
  var last_asked = ""
  for _ in 0..2 {
    if verdict(tab) != "Approved" { break }
    last_asked = question(tab)
    tab.click("Withdraw")
  }

  expect verdict(tab) != "Approved"
  prepare_to_sign(tab, losing: 2)
  if tab.is_enabled("Approve") { tab.click("Approve") }
  expect (verdict(tab) == "Approved") == (before_asking + before_answering == 0s)
  expect last_asked == if verdict(tab) == "Approved" { way_back } else { no_way_back }
}

test "the final question offers and withdraws only the record that it asked about" {
  set_time_limit(120s)
  tab = open_record_after(24h * 8)
  tab.click("Download the record")
  tab.click("Withdraw approval")
  theirs = json.encode(each(approved_by("Omar", mended()), Request(sample_customers, mended())))
  save_text(tab, theirs, is_heard: each(true, false))
  tab.click("Download the record first")
  expect tab.downloads() is [usual, offered] and offered == usual
  tab.click("Withdraw")
  expect saved_text(tab) == theirs
  expect tab.is_visible("Another tab has changed the request, so it was left as it is.")
}
