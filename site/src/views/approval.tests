import test_tabs { css, open_tab, wait }
import ../browsing { approve_draft, mend_draft }

with test_tabs

test "a draft with problems can't be approved" {
  tab = open_tab("/")
  expect tab.is_visible("12 problems")
  tab.click("Approval")
  expect tab.texts(css(".checklist .badge")) == ["3 to fix", "3 to fix", "3 to fix", "3 to fix"]
  tab.click("I accept that 6 customers will lose a feature")
  tab.type("Approver’s name", "Ines")
  tab.press("enter")
  expect tab.is_disabled("Approve") and tab.is_visible("Not ready to approve")
}

test "an approval needs a name, and the losses accepted as they now stand" {
  set_time_limit(120s)
  tab = open_tab("/")
  mend_draft(tab)
  tab.click("Ready to approve")
  tab.click("I accept that 7 customers will lose a feature")
  expect tab.is_disabled("Approve")
  tab.type("Approver’s name", "Ines")
  expect not tab.is_disabled("Approve")
  tab.click("I accept that 7 customers will lose a feature")
  expect tab.is_disabled("Approve")
  tab.click("I accept that 7 customers will lose a feature")
  tab.type("Approver’s name", " ")
  expect tab.is_disabled("Approve")
  tab.type("Approver’s name", "Ines")
  expect not tab.is_disabled("Approve")
  tab.click("Guest access in Starter")
  expect not tab.is_checked("I accept that 10 customers will lose a feature")
  expect tab.is_disabled("Approve")
}

test "the record lists every move by date, and every exemption" {
  set_time_limit(120s)
  tab = open_tab("/")
  approve_draft(tab)
  expect tab.count(css("tbody tr")) == 28 and tab.count(css(".notice li")) == 28
  cells = tab.texts(css("tbody :is(th, td)"))
  expect cells[..6]
    == ["May 10, 2027", "Halcyon Yoga", "Classic → Starter", "$35", "$29 from May 10, 2027", "1"]
  expect cells.has("$51.75 from Dec 27, 2027, $69 from Mar 27, 2028")  // Kestrel's price was held.
  expect cells[27 * 6..][..2] == ["Dec 16, 2027", "Zephyr Cycles"]
  expect tab.texts(css(".exemptions li")) == [
    "Riverbend Schools stays on Classic: A school",
    "Dunmore County stays on Classic Plus: A public contract",
  ]
}

test "an approval locks the form in every tab, until it's withdrawn" {
  set_time_limit(120s)
  (tab, other) = (open_tab("/"), open_tab("/"))
  other.click("Kestrel Surveying")
  expect other.is_visible("Where they go")
  approve_draft(tab)
  expect tab.is_disabled("Retire Solo") and tab.is_disabled("Undo")
  expect not other.is_visible("Where they go")

  tab.click("Withdraw approval")
  tab.click("Cancel")
  expect tab.is_disabled("Retire Solo")
  tab.click("Withdraw approval")
  tab.click("Withdraw")
  tab.click("Retire Solo")
  expect tab.is_visible("1 problem")
}

test "the record is still there after its notices have gone out" {
  set_time_limit(120s)
  tab = open_tab("/")
  approve_draft(tab)
  tab.close()
  wait(24h * 30)
  later = open_tab("/")
  later.click("Approved")
  expect later.texts(css(".record-heading p")) == [
    "Approved by Ines on March 1, 2027. Notices go out on March 8, 2027, and the notice period "
      + "ends on May 7, 2027.",
  ]
  expect later.texts(css("tbody :is(th, td)"))[0] == "May 10, 2027"
  expect later.count(css(".gap")) == 0
}

test "the approver's name is kept while they look at the notices, and until a reload" {
  tab = open_tab("/")
  tab.click("Approval")
  tab.type("Approver’s name", "Ines")
  tab.click("Notices")
  tab.click("Approval")
  expect tab.value("Approver’s name") == "Ines"
  tab.reload()
  tab.click("Approval")
  expect tab.value("Approver’s name") == ""
}
