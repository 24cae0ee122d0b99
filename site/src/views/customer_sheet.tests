import test_tabs { css, open_tab }
import ../browsing { assign, destinations, enter, exempt, mended, open_move, open_saved }

with test_tabs

test "a customer's sheet has their facts, and what each move would do to them" {
  tab = open_tab("/")
  tab.click("Tamarack Legal")
  expect tab.texts(css(".facts dd")) == [
    "Classic Plus",
    "$119 a month",
    "20",
    "Aug 8, 2027",
    "Aug 7, 2027",
    "Jan 25, 2028",
    "Audit log and Phone support",
  ]
  expect tab.texts(css(".verdict p")) == ["Claimed twice. Claimed by Move 2 and Move 3."]
  expect tab.texts(css(".choices small")) == [
    "Starter has no room for their 20 seats.",
    "Team ($69) on Aug 8, 2027. Loses Audit log and Phone support.",
    "Business ($189) on Aug 8, 2027. Loses Phone support.",
  ]
  expect tab.count(css(".letter")) == 0
}

test "only a yearly customer is paid through a date, which follows the notice period" {
  tab = open_saved(mended())
  tab.click("Customers")
  tab.click("Oxbow Brewing")
  expect tab.texts(css(".facts dt"))[4] == "Paid through"
  expect tab.texts(css(".facts dd"))[4] == "Nov 5, 2027"
  tab.click("Close")
  enter(tab, "Days of notice", "244")
  tab.click("Oxbow Brewing")
  expect tab.texts(css(".facts dd"))[4] == "Nov 5, 2028"
  tab.click("Close")
  tab.click("Juniper Dental")
  expect not tab.texts(css(".facts dt")).has("Paid through")
}

test "choosing a move settles a conflict and writes the notice, and can be taken back" {
  tab = open_tab("/")
  tab.click("Tamarack Legal")
  tab.click(css(".choices b", text: "Always use Move 2"))
  expect tab.texts(css(".verdict p")) == ["Moves to Team on Aug 8, 2027."]
  expect tab.has_text(
    css(".letter"),
    "On August 8, 2027, you will lose:\n• Audit log\n• Phone support",
  )
  tab.click("Follow the moves’ conditions")
  expect tab.texts(css(".verdict p")) == ["Claimed twice. Claimed by Move 2 and Move 3."]
}

test "a customer's sheet has their whole letter" {
  tab = open_tab("/")
  tab.click("Customers")
  tab.click("Bramble & Finch")
  expect tab.texts(css(".letter")) == [
    "Dear Bramble & Finch, We’re retiring Classic. On May 21, 2027, your account will move to "
      + "Starter, which has room for 5 seats. Looking after fewer plans lets us spend more time on "
      + "the product itself. Starter costs $29 a month, which is more than the $25 that you pay now. "
      + "Your price is guaranteed, so it stays as it is through September 17, 2027. From September "
      + "18, 2027, you’ll pay $29 a month. Any change in the middle of a billing period is prorated. "
      + "Starter has every feature that you use today. Thank you for staying with us.",
  ]
}

test "an exemption needs a reason, and a half-written one doesn't pass to the next customer" {
  tab = open_tab("/")
  tab.click("Dunmore County")
  tab.type("Or exempt them, with a reason", "  ")
  tab.press("enter")
  expect tab.is_disabled("Exempt")
  tab.type("Or exempt them, with a reason", "Perhaps")
  tab.press("escape")
  expect tab.is_disabled("Undo")
  tab.click("Gannet Robotics")
  expect tab.value("Or exempt them, with a reason") == ""
}

test "an exemption rescues a customer who is too large for any plan, and an assignment can't" {
  tab = open_tab("/")
  assign(tab, "Dunmore County", 2)
  expect tab.texts(css(".stranded li"))[2] == "Dunmore County Team has no room for their 140 seats."
  exempt(tab, "Dunmore County", "A public contract")
  expect destinations(tab)
    == "Starter 7, Team 11, Business 6, Exempt 1, Claimed twice 3, Stranded 2"
}

test "an assignment goes when its move does" {
  tab = open_tab("/")
  assign(tab, "Pelican Freight", 3)
  open_move(tab, 3)
  tab.click("Remove Move 3")
  expect destinations(tab) == "Starter 7, Team 14, Business 0, Stranded 9"
}

test "a thread opens its customer" {
  tab = open_tab("/")
  tab.click(css(`[data-tip="Halcyon Yoga → Starter"]`))
  expect tab.texts(css(".verdict p")) == ["Moves to Starter on May 10, 2027."]
}

test "a half-written reason is still there after the sheet has been closed" {
  set_time_limit(120s)
  tab = open_tab("/")
  tab.click("Dunmore County")
  tab.type("Or exempt them, with a reason", "Their contract runs to")
  tab.press("escape")
  tab.click("Dunmore County")
  expect tab.value("Or exempt them, with a reason") == "Their contract runs to"
}

test "each customer keeps their own half-written reason, until it's used" {
  set_time_limit(120s)
  (field, customers) = ("Or exempt them, with a reason", ["Dunmore County", "Gannet Robotics"])
  tab = open_tab("/")
  for customer in customers {
    tab.click(customer)
    tab.type(field, "Ask {customer}")
    tab.click("Close")
  }

  tab.click("Customers")
  for customer in customers {
    tab.click(customer)
    expect tab.value(field) == "Ask {customer}"
    tab.press_in(field, "enter")
    tab.click("Close")
    tab.click(customer)
    expect tab.value(field) == ""
    tab.click("Close")
  }

  expect tab.texts(css(".exception p")) == [
    "Gannet Robotics is exempt: Ask Gannet Robotics",
    "Dunmore County is exempt: Ask Dunmore County",
  ]
}

test "a sheet whose customer has stopped being affected stays closed" {
  (tab, other) = (open_tab("/"), open_tab("/"))
  tab.click("Gannet Robotics")
  expect tab.is_visible("Where they go")
  other.click("Retire Classic")
  tab.click("Retire Classic")
  expect not tab.is_visible("Where they go")
}
