import test_tabs { BrowserTab, css, open_tab }
import ../browsing { hasty, open_saved, open_with_file }
import ../files { file_a }

with test_tabs

fn tip(tab: BrowserTab, selector: Str) -> Text? { tab.attribute(css(selector), "data-tip") }

test "a broken promise is drawn from the end of the discount to the end of the guarantee" {
  tab = open_tab("/")
  tab.click("Timeline")
  expect tab.texts(css("[data-account=SAMPLE-11] > span")) == ["Kestrel Surveying", "$55 → $69"]
  expect tip(tab, "[data-account=SAMPLE-11] .move-day") == "Moves to Team on May 23, 2027"
  expect tip(tab, "[data-account=SAMPLE-11] .lower") == "$51.75 from May 23, 2027"
  expect tip(tab, "[data-account=SAMPLE-11] .breach") == "$69 from Aug 23, 2027"
  expect tip(tab, "[data-account=SAMPLE-11] .guarantee") == "Guaranteed through Dec 26, 2027"
  expect tip(tab, "[data-account=SAMPLE-11] .higher") == "$69 from Dec 27, 2027"

  // The track has the 641 days from March 1, 2027 up to December 1, 2028.
  track = tab.bounding_box(css("[data-account=SAMPLE-11] .track"))
  breach = tab.bounding_box(css("[data-account=SAMPLE-11] .breach"))
  expect ((breach.x - track.x) / track.width * 641.0).round() == 175.0
  expect (breach.width / track.width * 641.0).round() == 126.0
}

test "a broken paid year is drawn as too soon, up to the renewal" {
  tab = open_saved(hasty())
  tab.click("Timeline")
  expect tab.count(css(".track .breach")) == 5

  // Oxbow Brewing pays more once the discount ends.
  expect tip(tab, "[data-account=SAMPLE-15] .lower") == "$51.75 from May 7, 2027"
  expect tip(tab, "[data-account=SAMPLE-15] .breach") == "$69 from Aug 7, 2027"
  expect tip(tab, "[data-account=SAMPLE-15] .higher") == "$69 from Nov 6, 2027"

  // Zephyr Cycles pays less, but loses a feature.
  expect tab.count(css("[data-account=SAMPLE-25] .breach")) == 2
  expect tip(tab, "[data-account=SAMPLE-25] .lower") == "$69 from Dec 16, 2027"
}

test "lanes are in date order, and their breaches go as they're fixed" {
  tab = open_tab("/")
  tab.click("Timeline")
  expect tab.texts(css(".who"))[..3] == ["Marlow Architects", "Driftwood Kayaks", "Atlas Removals"]
  expect tab.texts(css(".tick"))[..3] == ["Mar 2027", "Jun 2027", "Sep 2027"]
  expect tab.is_visible("Not shown: 6 customers with no move date.")
  expect tab.count(css(".move-day.late")) == 3

  // Six customers have a breach, and Inkwell's and Quince's each run through two prices.
  expect tab.count(css(".track .breach")) == 8
  tab.click("Dry run")
  tab.click("Hold guaranteed prices")
  tab.click("Begin moves on May 7, 2027")
  tab.click("Timeline")
  expect tab.count(css(".track .breach")) == 0
}

test "a guarantee that was long over when its file was loaded doesn't stretch the timeline" {
  tab = open_with_file(file_a.replace("2027-08-31", "2019-08-31"))
  tab.click("Timeline")
  expect tab.texts(css(".tick"))[..2] == ["Mar 2027", "Apr 2027"]
  expect tab.count(css(".track .guarantee")) == 0
  expect tip(tab, "[data-account=A3] .unchanged") == "$60 from Mar 1, 2027"
}
