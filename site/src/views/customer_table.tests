import test_tabs { css, open_blank_tab, open_tab }

with test_tabs

test "the table gives each customer's destination, date and status" {
  tab = open_tab("/")
  tab.click("Customers")
  expect tab.count(css("tbody tr")) == 30
  cells = tab.texts(css("tbody :is(th, td)"))
  expect cells[..7]
    == ["Alder Street Bakery", "Classic", "3", "$35", "Starter", "May 13, 2027", "Ready"]
  expect tab.texts(css("tbody .badge"))[2..9] == [
    "Loses a feature", "Late notice", "Ready", "Loses a feature", "Stranded", "Ready",
    "Broken promise",
  ]
}

test "a customer can be found and opened" {
  tab = open_tab("/")
  tab.click("Customers")
  tab.type(css(".results input[type=search]"), "ember")
  tab.click("Ember Insurance")
  expect tab.texts(css(".verdict p")) == ["Moves to Business on May 17, 2027."]
}

test "a search for a price finds those who pay it" {
  tab = open_tab("/")
  tab.click("Customers")
  tab.type(css(".results input[type=search]"), "$35")
  expect tab.texts(css("tbody .customer-link")) == [
    "Alder Street Bakery",
    "Cobalt Tattoo",
    "Driftwood Kayaks",
    "Foxglove Florists",
    "Halcyon Yoga",
  ]
}

test "whatever a cell shows finds its row, in any browser's language" {
  set_time_limit(120s)
  tab = open_blank_tab()
  tab.set_language(each("de", "en"))
  tab.visit("/")
  tab.click("Customers")
  tab.click("Columns")
  for hidden in ["Uses", "Guarantee"] { tab.click(hidden) }
  tab.press("escape")

  rows = tab.texts(css("tbody :is(th, td)")).chunks(9).map(cells => cells.map(it => "{it}"))
  expect rows.size == 30

  // A search is slow to simulate, so this tries the cells of one row in six.
  for shown in Set.of(rows.chunks(6).map(six => six[1]).flat_map(cells => cells)) {
    tab.type(css(".results input[type=search]"), shown)
    found = tab.texts(css("tbody .customer-link"))
    expect rows.all(cells => not cells.has(shown) or found.has(cells[0]))
  }
}
