// Takes loaded customers all the way from a blank form to the downloads.
import test_tabs { BrowserTab, css, open_tab }
import ./browsing {
  assign, choose_file, download_all, enter, exempt, load, open_with_file, question, sign_off,
  verdict,
}
import ./files { file_a, rows_of_a, with_regions }
import ./saving { saved_text }

with test_tabs

fn approve_with_a5_exempt() -> BrowserTab {
  tab = open_with_file(file_a)
  exempt(tab, "Tern Clinic (A5)", "A clinic")
  sign_off(tab, losing: 1)
  tab
}

test "a blank form offers the file's plans and features, and finds who's stranded" {
  set_time_limit(120s)
  tab = open_tab("/")
  tab.click("Start over")
  tab.click("Start over with a blank form")
  tab.click("Discard it")
  load(tab, file_a)
  expect tab.texts(css(".tile")) == ["Pro 4 customers", "Basic 1 customer"]

  tab.click("Retire Pro")
  enter(tab, "Notices go out", "2027-03-08")
  enter(tab, "Days of notice", "60")
  enter(tab, "Moves begin", "2027-05-07")
  tab.click("Add a plan")
  expect tab.texts(css(".ticks label")) == ["Exports", "Webhooks"]
  enter(tab, "Name", "Growth")
  enter(tab, "$ a month", "50")
  enter(tab, "Seat limit", "10")
  tab.click("Exports in Growth")
  tab.click("Add a move")
  tab.type("Destination", "Growth")
  expect verdict(tab) == "1 problem"
  expect tab.texts(css(".stranded li"))
    == ["Tern Clinic (A5) Growth has no room for their 40 seats."]

  tab.click(css(`[data-tip="Kiln Studio (A2) → Growth"]`))
  expect tab.texts(css(".customer h2")) == ["Kiln Studio (A2)"]
  expect tab.texts(css(".facts dt"))[4] == "Paid through"
  expect tab.texts(css(".facts dd"))
    == ["Pro", "$40.50 a month", "8", "Sep 15, 2026", "Sep 14, 2027", "No guarantee", "Exports"]
}

test "every list has the account with the name, and the search finds it" {
  set_time_limit(120s)
  tab = open_with_file(file_a)
  (moss, kiln, other_kiln) = ("Moss, Reed & Co (A1)", "Kiln Studio (A2)", "Kiln Studio (A3)")
  tab.click("Timeline")
  expect tab.texts(css(".who")) == [other_kiln, moss, kiln]
  tab.click("Notices")
  expect tab.texts(css(".notice li")) == [moss, kiln, other_kiln]
  tab.click("Customers")
  expect tab.texts(css("tbody .customer-link")) == [moss, kiln, other_kiln, "Tern Clinic (A5)"]
  tab.type(css(".results input[type=search]"), each("a3", other_kiln))
  expect tab.texts(css("tbody .customer-link")) == [other_kiln]
}

test "the record gives the file and each account, and takes no load until it's withdrawn" {
  set_time_limit(120s)
  tab = approve_with_a5_exempt()
  expect tab.texts(css(".record-heading p"))[1]
    == "The customers were loaded from a.csv on March 1, 2027."
  expect tab.texts(css("tbody :is(th, td)")).chunks(6).map(cells => cells.join("|")) == [
    "May 10, 2027|Kiln Studio (A3)|Pro → Growth|$60|$50 from May 10, 2027|3",
    "May 31, 2027|Moss, Reed & Co (A1)|Pro → Growth|$40|$50 from May 31, 2027|1",
    "Sep 15, 2027|Kiln Studio (A2)|Pro → Growth|$40.50|$50 from Sep 15, 2027|2",
  ]
  expect tab.texts(css(".exemptions li")) == ["Tern Clinic (A5) stays on Pro: A clinic"]
  expect tab.count(css(".notice")) == 3
  expect tab.texts(css(".stats dd"))[6..] == ["$180", "at full price, $170.50 now"]

  expect tab.is_disabled("Load customers")
  tab.click("Withdraw approval")
  tab.click("Withdraw")
  expect tab.is_enabled("Load customers")
}

test "each download tells the two Kiln Studios apart" {
  set_time_limit(120s)
  tab = approve_with_a5_exempt()
  [list, letters, record] = download_all(tab) else panic("three were saved")

  expect list.trim().split_text("\r\n") == [
    "\u{feff}Account,Customer,Old plan,Old price,Exemption,Moves on,New plan,Discounted price,"
      + "Discount from,New price,New price from,Loses,Notice",
    "A3,Kiln Studio,Pro,60.00,,2027-05-10,Growth,,,50.00,2027-05-10,,3",
    `A1,"Moss, Reed & Co",Pro,40.00,,2027-05-31,Growth,,,50.00,2027-05-31,Webhooks,1`,
    "A2,Kiln Studio,Pro,40.50,,2027-09-15,Growth,,,50.00,2027-09-15,,2",
    "A5,Tern Clinic,Pro,30.00,A clinic,,,,,,,,",
  ]

  expect letters.lines().filter(line => line.starts_with("===") or line.starts_with("Dear")) == [
    "=== Notice 1, to send to Moss, Reed & Co (A1) on March 8, 2027 ===",
    "Dear Moss, Reed & Co,",
    "=== Notice 2, to send to Kiln Studio (A2) on March 8, 2027 ===",
    "Dear Kiln Studio,",
    "=== Notice 3, to send to Kiln Studio (A3) on March 8, 2027 ===",
    "Dear Kiln Studio,",
  ]
  expect letters.split_text("=== Notice")[1].contains("you will lose:\n• Webhooks\n\n")
  expect not letters.contains("Exports")

  expect record.contains("May 7, 2027.\nThe customers were loaded from a.csv on March 1, 2027.\n")
  expect record.contains("May 10, 2027: Kiln Studio (A3) moves from Pro to Growth.")
  expect record.contains("September 15, 2027: Kiln Studio (A2) moves from Pro to Growth.")
  expect record.contains("Tern Clinic (A5) stays on Pro: A clinic")
}

test "an exception follows its account into a fresher file, and one Undo brings back the rest" {
  set_time_limit(120s)
  tab = open_with_file(file_a)
  exempt(tab, "Tern Clinic (A5)", "A clinic")
  tab.click("Customers")
  assign(tab, "Kiln Studio (A3)", 1)
  tab.click("Dry run")
  before = saved_text(tab)

  rows = rows_of_a.reversed()
    .filter(row => not row.starts_with("A3"))
    .map(row => row.replace("Clinic", "Health"))
  fresher = with_regions(rows + ["A6,Tern Clinic,Pro,30,40,monthly,2027-03-20,,Sandbox,North"])
  choose_file(tab, fresher)
  expect question(tab)
    == "Accounts: 1 added, 1 removed and 1 changed. An exception goes with its account, so this "
      + "would drop: • Kiln Studio (A3) always uses Move 1."
  tab.click("Cancel")
  expect saved_text(tab) == before

  load(tab, fresher)
  expect tab.texts(css(".exception p")) == ["Tern Health (A5) is exempt: A clinic"]
  expect tab.texts(css(".stranded .customer-link")) == ["Tern Clinic (A6)"]
  expect tab.is_checked("Exports in Growth") and not tab.is_checked("Sandbox in Growth")

  tab.click("Undo")
  expect saved_text(tab) == before
  expect tab.texts(css(".exception p"))
    == ["Kiln Studio (A3) always uses Move 1.", "Tern Clinic (A5) is exempt: A clinic"]
}

test "a half-written reason stays with its account too" {
  tab = open_with_file(file_a)
  tab.click("Tern Clinic (A5)")
  tab.type("Or exempt them, with a reason", "Perhaps")
  tab.click("Close")
  load(tab, file_a.replace("A5,", "A6,"))
  tab.click("Tern Clinic (A6)")
  expect tab.value("Or exempt them, with a reason") == ""
}
