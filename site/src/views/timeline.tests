import test_tabs { BrowserTab, css, open_tab }
import ../browsing { enter, hasty, load, open_coded_draft, open_move, open_saved, open_with_file }
import ../files { file_a, file_b }

with test_tabs

fn tip(tab: BrowserTab, selector: Str) -> Text? { tab.attribute(css(selector), "data-tip") }

test "a broken promise is drawn from the end of the discount to the end of the guarantee" {
  tab = open_tab("/")
  tab.click("Timeline")
  expect tab.texts(css("[data-account=SAMPLE-11] > span")) == ["Kestrel Surveying", "$55 → $69"]
  expect tip(tab, "[data-account=SAMPLE-11] .move-day") == "Moves to Team on May 23, 2027"
  expect tip(tab, "[data-account=SAMPLE-11] .lower") == "$51.75 from May 23, 2027"
  expect tip(tab, "[data-account=SAMPLE-11] .breach") == "$69 from Aug 23, 2027"
  expect tip(tab, "[data-account=SAMPLE-11] .guarantee") == "Guaranteed through Dec 26, 2027"
  expect tip(tab, "[data-account=SAMPLE-11] .higher") == "$69 from Dec 27, 2027"

  // The track has the 641 days from March 1, 2027 up to December 1, 2028.
  track = tab.bounding_box(css("[data-account=SAMPLE-11] .track"))
  breach = tab.bounding_box(css("[data-account=SAMPLE-11] .breach"))
  expect ((breach.x - track.x) / track.width * 641.0).round() == 175.0
  expect (breach.width / track.width * 641.0).round() == 126.0
}

test "a broken paid year is drawn as too soon, up to the renewal" {
  tab = open_saved(hasty())
  tab.click("Timeline")
  expect tab.count(css(".track .breach")) == 5

  // Oxbow Brewing pays more once the discount ends.
  expect tip(tab, "[data-account=SAMPLE-15] .lower") == "$51.75 from May 7, 2027"
  expect tip(tab, "[data-account=SAMPLE-15] .breach") == "$69 from Aug 7, 2027"
  expect tip(tab, "[data-account=SAMPLE-15] .higher") == "$69 from Nov 6, 2027"

  // Zephyr Cycles pays less, but loses a feature.
  expect tab.count(css("[data-account=SAMPLE-25] .breach")) == 2
  expect tip(tab, "[data-account=SAMPLE-25] .lower") == "$69 from Dec 16, 2027"
}

test "lanes are in date order, and their breaches go as they're fixed" {
  tab = open_tab("/")
  tab.click("Timeline")
  expect tab.texts(css(".who"))[..3] == ["Marlow Architects", "Driftwood Kayaks", "Atlas Removals"]
  expect tab.texts(css(".tick"))[..3] == ["Mar 2027", "Jun 2027", "Sep 2027"]
  expect tab.is_visible("Not shown: 6 customers with no move date.")
  expect tab.count(css(".move-day.late")) == 3

  // Six customers have a breach, and Inkwell's and Quince's each run through two prices.
  expect tab.count(css(".track .breach")) == 8
  tab.click("Dry run")
  tab.click("Hold guaranteed prices")
  tab.click("Begin moves on May 7, 2027")
  tab.click("Timeline")
  expect tab.count(css(".track .breach")) == 0
}

test "a guarantee that was long over when its file was loaded doesn't stretch the timeline" {
  tab = open_with_file(file_a.replace("2027-08-31", "2019-08-31"))
  tab.click("Timeline")
  expect tab.texts(css(".tick"))[..2] == ["Mar 2027", "Apr 2027"]
  expect tab.count(css(".track .guarantee")) == 0
  expect tip(tab, "[data-account=A3] .unchanged") == "$60 from Mar 1, 2027"
}

fn open_with_b1_guaranteed(last_day: Str) -> BrowserTab {
  tab = open_coded_draft()
  load(tab, file_b.replace("2027-03-31,", "2027-03-31,{last_day}"))
  tab.click("Timeline")
  tab
}

test "a guarantee for life ends with the timeline in May 2030, and its row is marked" {
  set_time_limit(120s)
  tab = open_with_b1_guaranteed("2099-12-31")
  expect tab.count(css(".goes-on")) == 1 and tab.count(css(".too-soon")) == 0
  expect tip(tab, "[data-account=B1] .goes-on")
    == "Goes on past May 2030. Guaranteed through Dec 31, 2099. $50 from Jan 1, 2100."
  expect tab.texts(css(".legend > span")).last() == "Goes on past May 2030"

  // The track has the 1,188 days from March 1, 2027 through May 31, 2030.
  track = tab.bounding_box(css("[data-account=B1] .track"))
  dot = tab.bounding_box(css("[data-account=B1] .move-day"))
  expect ((dot.x + dot.width / 2.0 - track.x) / track.width * 1188.0).round() == 91.0
  for drawn in tab.bounding_boxes(css(".track > i")) {
    expect drawn.x + drawn.width <= track.x + track.width + 1.0
  }

  tab.click("Moss & Reed (B1)")
  expect tab.has_text(css(".customer .letter"), "From January 1, 2100, you’ll pay $50 a month.")
}

test "a row is marked from the first day that's beyond the end" {
  set_time_limit(120s)

  // B1's price is held, and changes on the day after the guarantee. B2's has fallen by then.
  (b1, b2, marked) = each(
    ("2030-05-30", "2030-05-31", ""),
    ("2030-05-31", "", "Moss & Reed (B1)"),
    ("", "2030-06-01", "Kiln Studio (B2)"),
  )

  tab = open_coded_draft()
  load(
    tab,
    file_b.replace("2027-03-31,", "2027-03-31,{b1}").replace("2027-03-10,", "2027-03-10,{b2}"),
  )
  tab.click("Timeline")
  expect tab.texts(css(".lane:has(.goes-on) .who")).join(", ") == marked
  expect tab.has_text(css(".legend"), "Goes on past May 2030") == not marked.is_empty()
}

test "the mark tells of a move or a broken promise that's beyond the end" {
  set_time_limit(120s)
  tab = open_with_b1_guaranteed("2099-12-31")
  open_move(tab, 1)
  tab.type("If they have a price guarantee", "Wait until it has ended")
  expect tab.count(css("[data-account=B1] .move-day")) == 0
  expect tip(tab, ".goes-on")
    == "Goes on past May 2030. Guaranteed through Dec 31, 2099. Moves to Growth on Jan 31, 2100. "
      + "$50 from Jan 31, 2100."

  tab.type("If they have a price guarantee", "Charge the new price anyway")
  enter(tab, "Discount, in %", "50")
  enter(tab, "Months of discount", "48")
  expect tab.count(css(".track .breach")) == 0 and tab.count(css(".goes-on")) == 3
  expect tip(tab, ".goes-on.too-soon")
    == "Goes on past May 2030. Guaranteed through Dec 31, 2099. $50 from May 31, 2031, which is "
      + "too soon. $50 from Jan 1, 2100."
}
