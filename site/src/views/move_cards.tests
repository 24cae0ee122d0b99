import test_tabs { css, open_tab, role }
import ../browsing { destinations, enter, open_move }

with test_tabs

test "each move says whom it claims, how many, and on what terms" {
  tab = open_tab("/")
  expect tab.texts(css(".move-summary .claims")) == [
    "Customers with up to 5 seats, not using API access",
    "Customers with 6 to 25 seats",
    "Customers using Single sign-on or Audit log",
  ]
  expect tab.texts(css(".move-summary .badge")) == ["7 customers", "14 customers", "10 customers"]
  expect tab.texts(css(".move-summary small"))[..2] == [
    "At their next renewal · holds guaranteed prices",
    "At their next renewal · ignores guarantees · 25% off for 3 months",
  ]
}

test "narrowing a move ends its overlap with another" {
  tab = open_tab("/")
  open_move(tab, 2)
  for feature in ["Single sign-on", "Audit log"] {
    tab.type("Uses none of", feature)
    tab.click(role(:option, feature))
  }

  expect destinations(tab) == "Starter 7, Team 11, Business 9, Stranded 3"
}

test "a new move opens, and can be narrowed to one stranded customer" {
  tab = open_tab("/")
  tab.click("Add a move")
  expect tab.is_visible("Move 4 → no plan yet") and tab.is_visible("Every affected customer")
  tab.type("Destination", "Team")
  tab.type("Current plan", "Classic")
  tab.type("Billing", "Only monthly")
  enter(tab, "Fewest seats", "2")
  enter(tab, "Most seats", "5")
  tab.type("Uses any of", "api")
  tab.click(role(:option, "API access"))
  expect tab.is_visible("Customers on Classic, billed monthly, with 2 to 5 seats, using API access")
  expect destinations(tab) == "Starter 7, Team 12, Business 6, Claimed twice 3, Stranded 2"
}

test "removing a move strands those whom no other claims" {
  tab = open_tab("/")
  open_move(tab, 2)
  tab.click("Remove Move 2")
  expect destinations(tab) == "Starter 7, Team 0, Business 9, Stranded 14"
}

test "a move's timing and its care for guarantees set the last date" {
  tab = open_tab("/")
  open_move(tab, 2)
  tab.type("When they move", "On the day that moves begin")
  expect tab.is_visible("by Oct 12, 2027")  // Beacon Credit Union's renewal, under Move 3.
  tab.type("If they have a price guarantee", "Wait until it has ended")
  expect tab.is_visible("by Mar 1, 2028")  // The day after Quince Catering's guarantee.
}
