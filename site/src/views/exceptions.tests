import test_tabs { css, open_tab }
import ../browsing { assign, destinations, exempt }

test "the form lists each exception, and can remove one" with test_tabs {
  tab = open_tab("/")
  exempt(tab, "Dunmore County", "A public contract")
  assign(tab, "Gannet Robotics", 2)
  expect tab.texts(css(".exception p"))
    == ["Gannet Robotics always uses Move 2.", "Dunmore County is exempt: A public contract"]
  tab.click("Remove the exception for Dunmore County")
  expect destinations(tab) == "Starter 7, Team 12, Business 6, Claimed twice 3, Stranded 2"
}
