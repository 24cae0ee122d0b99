import test_tabs { open_tab }
import ./browsing { approve_draft }

test "the files have a row for every affected customer, and a letter for each who moves"
    with test_tabs {
  set_time_limit(120s)
  tab = open_tab("/")
  approve_draft(tab)
  tab.click("Download the list")
  tab.click("Download the letters")
  [list, letters] = tab.downloads().map(file => file.body.utf8_lossy()) else panic("two were saved")

  rows = list.replace("\"", "").trim().split_text("\r\n")
  expect rows.size == 31
  expect rows[0]
    == "\u{feff}Customer,Old plan,Old price,Exemption,Moves on,New plan,"
      + "Discounted price,Discount from,New price,New price from,Loses,Notice"
  expect rows[1] == "Halcyon Yoga,Classic,35.00,,2027-05-10,Starter,,,29.00,2027-05-10,,1"
  expect rows.has(
    "Wren Health,Classic Plus,149.00,,2027-06-29,Business,151.20,2028-04-05,189.00,"
      + "2028-10-05,Phone support,9"
  )
  expect rows.has("Bramble & Finch,Classic,25.00,,2027-05-21,Starter,,,29.00,2027-09-18,,2")
  expect rows[30] == "Dunmore County,Classic Plus,149.00,A public contract,,,,,,,,"

  expect letters.lines().count(line => line.starts_with("Dear ")) == 28
  expect letters.lines().count(line => line == "• Phone support") == 5
  expect letters.contains(
    "Notice 9, to send to Wren Health on March 8, 2027 ===\n\nDear Wren Health,"
  )
  expect letters.contains("Dear Wren Health,\n\nWe’re retiring Classic Plus. On June 29, 2027, ")
  expect letters.contains("through September 17, 2027. From September 18, 2027, you’ll pay $29 a ")
  expect not letters.has('[')
}
