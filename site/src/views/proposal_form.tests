import test_tabs { css, open_tab, role }
import ../browsing { destinations, enter, open_move, typed_fields }

with test_tabs

const price_advice = "$ a month: enter a number from 0 to 1,000,000, with at most two decimals."

test "ticking a plan brings in its customers, and with none there's nothing to show" {
  tab = open_tab("/")
  tab.click("Retire Solo")
  expect tab.texts(css("h1")) == ["Retire Solo, Classic and Classic Plus"]
  expect destinations(tab) == "Starter 10, Team 11, Business 6, Claimed twice 3, Stranded 4"
  for plan in ["Solo", "Classic", "Classic Plus"] { tab.click("Retire {plan}") }
  expect tab.is_visible("Tick a plan to retire, and its customers will appear here.")
}

test "the end of the notice period follows its date and its length" {
  tab = open_tab("/")
  enter(tab, "Notices go out", "2027-04-01")
  enter(tab, "Days of notice", "30")
  expect tab.is_visible("The notice period ends on May 1, 2027.")
}

test "a plan's name, price, seats and features reach the dry run, and outlast a reload" {
  tab = open_tab("/")
  enter(tab, css("#plan-3 [name=name]"), " Scale ")
  enter(tab, css("#plan-3 [name=price]"), "149")
  enter(tab, css("#plan-3 [name=seats]"), "")
  tab.click("Phone support in Scale")
  tab.reload()
  expect destinations(tab) == "Starter 7, Team 11, Scale 7, Claimed twice 3, Stranded 2"
  expect tab.texts(css(".stats dt + dd")) == ["25 of 30", "11", "4", "$2,382"]
}

test "an entry that makes no sense changes nothing" {
  tab = open_tab("/")
  enter(tab, css("#plan-1 [name=price]"), each("-5", "cheap", ""))
  enter(tab, css("#plan-1 [name=seats]"), "0")
  enter(tab, "Days of notice", "-1")
  enter(tab, "Moves begin", "0202-05-01")
  expect tab.is_visible("Moves begin: enter a whole date, from 2000 to 2199.")
  expect tab.value("Moves begin") == "2027-04-30"
  expect tab.is_disabled("Undo")
}

test "a price that's refused is answered with what's accepted" {
  tab = open_tab("/")
  enter(tab, css("#plan-1 [name=price]"), each("$70", "1.234"))
  expect tab.is_visible(price_advice) and tab.count(role(:alert)) == 0
  expect tab.value(css("#plan-1 [name=price]")) == "29.00"
}

test "a price is either taken as that advice says, or gets the advice" {
  set_time_limit(120s)
  (typed, taken) = each(
    ("0", "0.00"),
    ("0.01", "0.01"),
    (" 70.5 ", "70.50"),
    ("1,000,000", "1000000.00"),
    ("-0.01", ""),
    ("0.001", ""),
    ("1000000.01", ""),
    ("99999999999999999999", ""),
    ("ten", ""),
  )

  tab = open_tab("/")
  tab.type(css("#plan-1 [name=price]"), typed)
  if each(true, false) { tab.press("enter") } else { tab.click(css("h1")) }
  expect tab.is_visible(price_advice) == taken.is_empty()
  tab.reload()
  expect tab.value(css("#plan-1 [name=price]")) == if taken.is_empty() { "29.00" } else { taken }
}

test "every other field for a number names the limit that an entry has crossed" {
  set_time_limit(120s)
  (field, typed, limit) = each(
    ("[max='3650']", "-1", "0"),
    ("[max='3650']", "3651", "3650"),
    ("#plan-1 [name=seats]", "0", "1"),
    ("[max='100']", "-1", "0"),
    ("[max='100']", "101", "100"),
    ("[max='120']", "0", "1"),
    ("[max='120']", "121", "120"),
    (".fields > :nth-child(3) [placeholder=Any]", "0", "1"),
    (".fields > :nth-child(4) [placeholder=Any]", "0", "1"),
  )

  tab = open_tab("/")
  open_move(tab, 2)
  enter(tab, css(field), typed)
  expect tab.has_text(role(:alert), "or equal to {limit}.")
}

test "removing a plan strands its customers, and can be undone and redone" {
  tab = open_tab("/")
  tab.click("Remove Starter")
  expect destinations(tab) == "Team 11, Business 6, Claimed twice 3, Stranded 10"
  tab.click("Undo")
  expect destinations(tab) == "Starter 7, Team 11, Business 6, Claimed twice 3, Stranded 3"
  tab.click("Redo")
  tab.click("Add a plan")
  expect destinations(tab) == "Team 11, Business 6, Unnamed plan 4 0, Claimed twice 3, Stranded 10"
}

test "two tabs share the request, and neither can undo the other's work" {
  (first, second) = (open_tab("/"), open_tab("/"))
  first.click("Retire Solo")
  second.click("Retire Classic")
  expect first.texts(css("h1")) == ["Retire Solo and Classic Plus"]
  expect first.is_disabled("Undo") and not second.is_disabled("Undo")
}

test "a reason that's still being typed outlasts a reload" {
  tab = open_tab("/")
  tab.type("The reason to give customers", "These plans date from 2011.")
  tab.reload()
  expect tab.value("The reason to give customers") == "These plans date from 2011."
}

test "an entry in any field is saved as one step, however the page is left" {
  set_time_limit(120s)
  (field, text) = typed_fields[each(0..typed_fields.size)]
  tab = open_tab("/")
  open_move(tab, 2)
  before = tab.value(css(field))
  tab.type(css(field), text)
  way = each("reload", "close", "hide")
  match way {
    "reload" => tab.reload()
    "close" => tab.close()
    else => tab.hide()
  }

  other = open_tab("/")
  open_move(other, 2)
  expect other.value(css(field)) == text
  if way == "hide" {
    tab.show()
    expect tab.is_focused(css(field))
    tab.click("Undo")
    expect tab.value(css(field)) == before
  }
}
