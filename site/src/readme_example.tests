// Follows README.md's example step by step. If this changes, change the example too.
import test_tabs { css, open_tab, wait }
import ./browsing { download_all, enter, exempt, load, sign_off, verdict }
import ./files { file_of }

const customers = file_of([
  "A1,Moss & Reed,Pro,40,3,monthly,2027-03-15,,Exports; Webhooks",
  "A2,Kiln Studio,Pro,60,2,monthly,2027-03-10,,Exports",
  "A3,Tern Clinic,Pro,30,40,monthly,2027-03-20,,Exports",
])

test "README.md's example runs as shown, today or years from now" with test_tabs {
  set_time_limit(120s)
  wait(24h * each(0, 4000))
  tab = open_tab("/")
  tab.click("Start over")
  tab.click("Start over with a blank form")
  tab.click("Discard it")
  load(tab, customers, name: "customers.csv")

  tab.click("Retire Pro")
  enter(tab, "Notices go out", "2099-03-01")
  expect tab.value("Days of notice") == "30"
  enter(tab, "Moves begin", "2099-04-01")
  tab.click("Add a plan")
  enter(tab, "Name", "Growth")
  enter(tab, "$ a month", "50")
  enter(tab, "Seat limit", "10")
  tab.click("Exports in Growth")
  tab.click("Add a move")
  tab.type("Destination", "Growth")
  expect verdict(tab) == "1 problem"
  expect tab.texts(css(".stranded li"))
    == ["Tern Clinic (A3) Growth has no room for their 40 seats."]

  exempt(tab, "Tern Clinic (A3)", "A clinic")
  expect verdict(tab) == "Ready to approve"
  sign_off(tab, losing: 1)
  [list, letters, _] = download_all(tab) else panic("three were saved")
  expect list.trim().split_text("\r\n")[1..] == [
    "A2,Kiln Studio,Pro,60.00,,2099-04-10,Growth,,,50.00,2099-04-10,,2",
    "A1,Moss & Reed,Pro,40.00,,2099-04-15,Growth,,,50.00,2099-04-15,Webhooks,1",
    "A3,Tern Clinic,Pro,30.00,A clinic,,,,,,,,",
  ]
  expect letters.split_text("\n\n")[..6] == [
    "=== Notice 1, to send to Moss & Reed (A1) on March 1, 2099 ===",
    "Dear Moss & Reed,",
    "We’re retiring Pro. On April 15, 2099, your account will move to Growth, which has room for "
      + "10 seats.",
    "Growth costs $50 a month, which is more than the $40 that you pay now. From April 15, 2099, "
      + "you’ll pay $50 a month. Any change in the middle of a billing period is prorated.",
    "Growth doesn’t have everything that you use today. On April 15, 2099, you will lose:\n"
      + "• Webhooks",
    "Thank you for staying with us.",
  ]
}
