import test_tabs { css, open_tab }
import ../browsing {
  approve_draft, choose_file, download_all, mended, open_saved, question, verdict,
}

with test_tabs

test "the files have a row for every affected customer, and a letter for each who moves" {
  set_time_limit(120s)
  tab = open_tab("/")
  approve_draft(tab)
  [list, letters, _] = download_all(tab) else panic("three were saved")
  expect tab.downloads().map(file => file.name)
    == ["migration-list.csv", "letters.txt", "record.txt"]

  rows = list.replace("\"", "").trim().split_text("\r\n")
  expect rows.size == 31
  expect rows[0]
    == "\u{feff}Customer,Old plan,Old price,Exemption,Moves on,New plan,"
      + "Discounted price,Discount from,New price,New price from,Loses,Notice"
  expect rows[1] == "Halcyon Yoga,Classic,35.00,,2027-05-10,Starter,,,29.00,2027-05-10,,1"
  expect rows.has(
    "Wren Health,Classic Plus,149.00,,2027-06-29,Business,151.20,2028-04-05,189.00,"
      + "2028-10-05,Phone support,9"
  )
  expect rows.has("Bramble & Finch,Classic,25.00,,2027-05-21,Starter,,,29.00,2027-09-18,,2")
  expect rows[30] == "Dunmore County,Classic Plus,149.00,A public contract,,,,,,,,"

  expect letters.lines().count(line => line.starts_with("Dear ")) == 28
  expect letters.lines().count(line => line == "• Phone support") == 5
  expect letters.contains(
    "Notice 9, to send to Wren Health on March 8, 2027 ===\n\nDear Wren Health,"
  )
  expect letters.contains("Dear Wren Health,\n\nWe’re retiring Classic Plus. On June 29, 2027, ")
  expect letters.contains("through September 17, 2027. From September 18, 2027, you’ll pay $29 a ")
  expect not letters.has('[')
}

test "the record's file has the approval, the list, the exemptions and the notices" {
  set_time_limit(120s)
  tab = open_tab("/")
  approve_draft(tab)
  tab.click("Download the record")
  [file] = tab.downloads() else panic("one was saved")
  expect file.name == "record.txt"

  parts = file.body.utf8_lossy().split_text("\n=== ").map(part => "{part}")
  expect parts[0]
    == "Retire Classic and Classic Plus\n\nApproved by Ines on March 1, 2027.\nNotices go out on "
      + "March 8, 2027.\nThe notice period ends on May 7, 2027.\n"

  lines = parts[1].lines()[2..]
  expect lines.size == 28
  expect lines[0]
    == "May 10, 2027: Halcyon Yoga moves from Classic to Starter. Pays $35 a month now, and $29 "
      + "from May 10, 2027. Loses no feature. Gets notice 1."
  expect lines[27]
    == "December 16, 2027: Zephyr Cycles moves from Classic Plus to Team. Pays $95 a month now, "
      + "$51.75 from December 16, 2027, and $69 from March 16, 2028. Loses Phone support. Gets "
      + "notice 8."
  expect parts[2]
    == "Exemptions ===\n\nRiverbend Schools stays on Classic: A school\n"
      + "Dunmore County stays on Classic Plus: A public contract\n"

  expect parts[3..].size == 12
  for i, part in parts[3..] {
    expect part.starts_with("Notice {i + 1} ===\n\nDear [customer],")
  }
}

test "the made-up customers can be downloaded, and loaded with nothing changed" {
  set_time_limit(120s)
  tab = open_saved(mended())
  tab.click("Download the customers")
  [file] = tab.downloads() else panic("one was saved")
  rows = file.body.utf8_lossy().trim().split_text("\r\n")
  expect rows.size == 35 and rows[34].starts_with("SAMPLE-34,")
  expect rows[0]
    == "\u{feff}Account,Customer,Plan,Price,Seats,Billing,Renews,Guaranteed through,Features"
  expect rows[2]
    == "SAMPLE-2,Bramble & Finch,Classic,25.00,2,monthly,2027-03-21,2027-09-17,Guest access"

  choose_file(tab, file.body)
  expect question(tab)
    == "Accounts: 0 added, 0 removed and 0 changed. No exception would be dropped."
  tab.click("Load")
  expect tab.count(css(".exception")) == 6 and tab.texts(css(".stats dd"))[0] == "28 of 30"
  expect verdict(tab) == "Ready to approve"
}

test "the customers can still be downloaded once the request is approved" {
  set_time_limit(120s)
  tab = open_tab("/")
  approve_draft(tab)
  tab.click("Download the customers")
  expect tab.downloads().map(file => file.name) == ["customers.csv"]
}
