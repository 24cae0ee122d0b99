import test_tabs { css, open_tab }
import ../browsing { destinations, enter, sign_off }
import ../saving { current_area, earlier_area, open_saved_text, save_text }

with test_tabs

test "a blank form can be filled in, approved, and thrown away for the sample" {
  set_time_limit(120s)
  tab = open_tab("/")
  tab.click("Start over")
  tab.click("Start over with a blank form")
  tab.click("Discard it")
  tab.click("Retire Solo")
  expect destinations(tab) == "Stranded 4"
  tab.click("Timeline")
  expect tab.is_visible("Not shown: 4 customers with no move date.")
  tab.click("Notices")
  expect tab.is_visible("Nobody has a destination yet, so there’s nothing to tell them.")

  tab.click("Add a plan")
  enter(tab, "Name", "Free")
  tab.click("Add a move")
  tab.type("Destination", "Free")
  sign_off(tab, losing: 3, name: "Omar")
  expect tab.count(css("tbody tr")) == 4 and tab.is_visible("Nobody is exempt.")

  tab.click("Start over")
  tab.click("Start over with the sample")
  tab.click("Discard it")
  expect tab.is_visible("12 problems") and tab.is_disabled("Undo")
}

test "damaged storage gives the sample, and says so" {
  tab = open_saved_text("[1, 2", area: each(current_area, earlier_area))
  expect tab.is_visible("The saved request couldn’t be read, so this is the sample.")
  expect tab.is_visible("12 problems")
}

test "starting over works even if storage is damaged or full" {
  set_time_limit(120s)
  tab = open_tab("/")
  if each(false, true) {
    tab.set_storage_full(true)
    tab.click("Retire Solo")
  } else {
    save_text(tab, "[1, 2", area: each(current_area, earlier_area))
    tab.reload()
  }

  tab.click("Start over")
  tab.click("Start over with a blank form")
  tab.click("Discard it")
  expect tab.texts(css("h1")) == ["Retire a plan"] and tab.count(css(".form .alert.warning")) == 0
}
