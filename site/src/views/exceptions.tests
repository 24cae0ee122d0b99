import test_tabs { css, open_tab }
import ../browsing { assign, destinations, download_all, exempt, open_coded_draft, sign_off }

with test_tabs

test "the form lists each exception, and can remove one" {
  tab = open_tab("/")
  exempt(tab, "Dunmore County", "A public contract")
  assign(tab, "Gannet Robotics", 2)
  expect tab.texts(css(".exception p"))
    == ["Gannet Robotics always uses Move 2.", "Dunmore County is exempt: A public contract"]
  tab.click("Remove the exception for Dunmore County")
  expect destinations(tab) == "Starter 7, Team 12, Business 6, Claimed twice 3, Stranded 2"
}

test "an exemption is kept out of sight while its customer's plan isn't being retired" {
  set_time_limit(120s)
  tab = open_coded_draft()
  exempt(tab, "Dune Books (B3)", "A charity")
  tab.click("Retire lite_v1")
  expect tab.count(css(".exception")) == 0

  sign_off(tab, losing: 1)
  expect tab.texts(css(".exemptions li")) == ["Nobody is exempt."]
  for text in download_all(tab) {
    expect text.contains("B1") and not text.contains("B3") and not text.contains("Dune Books")
  }

  tab.click("Withdraw approval")
  tab.click("Withdraw")
  tab.click("Retire lite_v1")
  expect tab.texts(css(".exception p")) == ["Dune Books (B3) is exempt: A charity"]
}
