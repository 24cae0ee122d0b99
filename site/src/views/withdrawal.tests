import test_tabs { BrowserTab, css, open_tab, wait }
import ../browsing { approve_coded_draft, open_coded_draft }

with test_tabs

const way_back = "The form unlocks, and this record is gone until the request is approved again."

const no_way_back = "The form unlocks. The date for the notices has passed, so this record can’t "
  + "be made again. Download it first if you may need it."

// The request is approved on March 1 at about 09:00, and its notices go out on March 8.
fn open_record_after(time: Duration) -> BrowserTab {
  first = open_coded_draft()
  approve_coded_draft(first)
  first.close()
  wait(time)
  tab = open_tab("/")
  tab.click("Approved")
  tab
}

fn question(tab: BrowserTab) -> Text { tab.texts(css("dialog p")).join(" ") }

fn verdict(tab: BrowserTab) -> Text { tab.texts(css(".verdict-pill")).join(" ") }

test "on the notices' date, a withdrawn request can be approved again" {
  set_time_limit(120s)
  tab = open_record_after(24h * 7)
  tab.click("Withdraw approval")
  expect question(tab) == way_back and tab.texts(css("dialog button")) == ["Cancel", "Withdraw"]
  tab.click("Withdraw")
  approve_coded_draft(tab)
  expect verdict(tab) == "Approved"
}

test "after it, the question says that the record can't be made again, and offers it" {
  set_time_limit(120s)
  tab = open_record_after(24h * 8)
  tab.click("Download the record")
  tab.click("Withdraw approval")
  expect question(tab) == no_way_back and tab.is_focused("Cancel")
  tab.click("Download the record first")
  expect tab.downloads() is [usual, offered] and offered == usual
  expect verdict(tab) == "Approved" and question(tab) == no_way_back

  tab.click("Cancel")
  expect verdict(tab) == "Approved" and question(tab) == ""
  tab.click("Withdraw approval")
  tab.press("escape")
  expect verdict(tab) == "Approved" and question(tab) == ""
  tab.click("Withdraw approval")
  tab.click("Withdraw")
  expect verdict(tab) == "1 problem" and question(tab) == ""
}
