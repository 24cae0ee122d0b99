import test_tabs { BrowserTab, css, open_tab }
import ./browsing {
  approved_by, choose_file, enter, growth, mended, open_move, open_saved, sign_off, unfold_names,
}
import ./files { file_of }
import ./rules/names { Name }
import ./saving { save }

with test_tabs

test "the first screen sums up the draft" {
  tab = open_tab("/")
  expect tab.texts(css("h1")) == ["Retire Classic and Classic Plus"]
  expect tab.texts(css(".stats dd")) == [
    "24 of 30",
    "by Dec 16, 2027",
    "16",
    "and 8 will pay less",
    "6",
    "that they use today",
    "$2,622",
    "at full price, $2,304 now",
  ]
}

// How many of the four figures are in each row.
fn figure_rows(tab: BrowserTab) -> List<Int> {
  tops = tab.bounding_boxes(css(".stats > div")).map(box => box.y.to_int_clamped(0, 10_000))
  var counts = Map<Int, Int>()
  for top in tops { counts.get_or_insert(top, 0) += 1 }
  counts.values()
}

test "no figure sits alone in a window that's 1100 pixels wide" {
  tab = open_tab("/")
  tab.resize(1100, 800)
  expect figure_rows(tab) == [2, 2]
}

test "the figures are four across or two and two, at any width and however large" {
  set_time_limit(120s)
  var proposal = mended()
  if each(false, true) {
    for edit plan in proposal.plans { plan.price = 1_000_000 }
  }

  tab = open_saved(proposal)
  for width in 360..=1600 by 40 {
    tab.resize(width, 800)
    expect figure_rows(tab) is [4] | [2, 2]
    expect not tab.overflows_horizontally(css(".stats, .stats > div"))
  }
}

test "the diagram has a thread for each affected customer" {
  tab = open_tab("/")
  expect tab.texts(css(".sources li")) == ["Classic 18", "Classic Plus 12"]
  expect tab.texts(css(".ends li"))
    == ["Starter 7", "Team 11", "Business 6", "Claimed twice 3", "Stranded 3"]
  expect tab.count(css(".thread.blocked")) == 12
  expect tab.count(css(".thread.losing")) == 6
  expect tab.count(css(".thread.ready")) == 12

  // Dunmore County is last on both sides, and the shorter side is centered.
  last = css(`[data-tip="Dunmore County → Stranded"]`)
  expect tab.attribute(last, "d") == "M 0 237 C 50 237 50 267 100 267"
}

// Goes to a field that only its own button saves.
fn go_to(tab: BrowserTab, field: Str) {
  if field == "Approver’s name" { return tab.click("Approval") }
  tab.click("Dry run")
  tab.click("Gannet Robotics")
}

test "what's typed and not yet used is still there, whatever has been shown meanwhile" {
  set_time_limit(120s)
  field = each("Approver’s name", "Or exempt them, with a reason")
  tab = open_tab("/")
  go_to(tab, field)
  tab.type(field, "Half writt")
  if tab.is_visible("Close") { tab.click("Close") }
  match each("every tab", "no customers") {
    "every tab" => for result in viewing.Tab.all { tab.click(result.label) }
    else => for _ in 0..2 {
      tab.click("Retire Classic")
      tab.click("Retire Classic Plus")
    }
  }

  go_to(tab, field)
  expect tab.value(field) == "Half writt"
}

test "a phone shows the form or the results, and each fits" {
  set_time_limit(120s)
  tab = open_tab("/")
  tab.resize(390, 800)
  for result in viewing.Tab.all {
    tab.click(result.label)
    expect not tab.overflows_horizontally(css(".pane:has(.results)"))
  }

  expect not tab.is_visible("Retire Solo")
  tab.click("Edit the form")
  tab.click("Retire Solo")
  expect not tab.overflows_horizontally(css(".pane:has(.form)"))
  expect not tab.overflows_horizontally(css("html"))
  tab.click("13 problems")
  expect tab.is_visible("Ivy Translates")
}

test "a plan's name of 90 letters doesn't make the panes scroll sideways" {
  set_time_limit(120s)
  tab = open_tab("/")
  enter(tab, css("#plan-2 [name=name]"), "W".repeat(90))
  expect not tab.overflows_horizontally(css(".pane:has(.form)"))
  expect not tab.overflows_horizontally(css(".pane:has(.results)"))
}

fn expect_to_fit(tab: BrowserTab) {
  boxes = [
    "html", ".pane", ".entry", ".finding", ".gap", ".notice", ".stats > div", "dialog", "[popover]",
    ":has(> table)",
  ]
  for box in boxes {
    expect not tab.is_visible(css(box)) or not tab.overflows_horizontally(css(box))
  }
}

test "no word that's typed is too long for its box, on any screen" {
  set_time_limit(240s)
  word = "W".repeat(90)
  var proposal = mended()
  proposal.explanation = word
  proposal.exceptions["SAMPLE-18"] = :exempt(word)
  for edit plan in proposal.plans { plan.name = "{word}{plan.id}" }
  proposal.letter_names.give(:plan, Name("Classic"), word)
  for feature in ["Phone support", word] {
    proposal.letter_names.give(:feature, Name(feature), "{word}{feature.size}")
  }

  approved = approved_by(word, proposal)

  // The draft also has a plan that's too small, and two that have one name.
  proposal.remove_exception("SAMPLE-29")
  proposal.plans[0].name = "{word}2"
  tab = open_saved(proposal)
  is_approved = each(false, true)
  if is_approved { save(tab, approved) }
  width = each(1280, 390)
  tab.resize(width, 800)
  for result in viewing.Tab.all {
    tab.click(result.label)
    expect_to_fit(tab)
  }

  tab.click("Customers")
  for customer in ["Zephyr Cycles", "Riverbend Schools"] {
    tab.click(customer)
    expect_to_fit(tab)
    tab.click("Close")
  }

  tab.click("Filter by Goes to")
  tab.click(css("[popover] label", showing: "{word}3"))
  expect_to_fit(tab)
  tab.press("escape")

  if width == 390 { tab.click("Edit the form") }
  if not is_approved { open_move(tab, 2) }
  unfold_names(tab)
  expect_to_fit(tab)
}

test "nor is any word from a file, or any sum of its prices" {
  set_time_limit(240s)
  word = "W".repeat(90)
  var proposal = growth()
  proposal.retiring = [Name(word)]
  proposal.plans[0].price = 999_999.98
  proposal.moves[0].audience.uses_any = [Name(word)]
  tab = open_saved(proposal)
  width = each(1280, 390)
  tab.resize(width, 800)
  if width == 390 { tab.click("Edit the form") }
  choose_file(tab, file_of(["{word},{word},{word},{word},1,monthly,2027-03-31,,"]), name: word)
  expect_to_fit(tab)
  tab.click("Close")
  rows = List.filled_by(2000, i => "{word}{i},{word},{word},999999.99,1,monthly,2027-03-31,,{word}")
  choose_file(tab, file_of(rows), name: word)
  expect_to_fit(tab)
  tab.click("Load")
  open_move(tab, 1)
  expect_to_fit(tab)

  if width == 390 { tab.click("See the results") }
  tab.click("{word} ({word}0)")
  expect_to_fit(tab)
  tab.click("Close")
  sign_off(tab, losing: 2000)
  for result in viewing.Tab.all {
    tab.click(result.label)
    expect_to_fit(tab)
  }
}

test "the furthest dates that the form takes can still be shown" {
  set_time_limit(120s)
  tab = open_tab("/")
  enter(tab, "Notices go out", "2199-12-31")
  enter(tab, "Days of notice", "3650")
  starts_on = each("2000-01-01", "2199-12-31")
  enter(tab, "Moves begin", starts_on)
  expect tab.texts(css(".late_notice h2")) == ["Late notice 24"]
  tab.click("Timeline")
  expect tab.count(css(".goes-on.too-soon")) == 24

  // The timeline ends in 2003 if moves begin in 2000, and nobody renews until 2027.
  expect tab.count(css(".move-day.late")) == if starts_on == "2000-01-01" { 0 } else { 24 }
}

test "clicking and typing at random breaks nothing" {
  set_time_limit(120s)
  tab = open_tab("/")
  open_move(tab, each(1, 2, 3))
  tab.run_random_steps(60)
}
