import test_tabs { css, open_tab, wait }
import ../browsing {
  enter, hasty, load, mended, name_field, open_coded_draft, open_move, open_saved, sample_customers,
  unfold_names, verdict,
}
import ../files { file_of, rows_of_b }
import ../rules/fixtures { day }
import ../rules/made_up { api, roster_of, solo }
import ../rules/request { Request }
import ../saving { save }

with test_tabs

const promises_kept = "No price rises during a guarantee, and every paid year is honored."

test "each of the draft's mistakes is explained" {
  tab = open_tab("/")
  expect tab.texts(css(".finding h2"))
    == ["Stranded 3", "Claimed twice 3", "Broken promise 3", "Late notice 3", "Lost features 6"]
  expect tab.texts(css(".stranded li")) == [
    "Gannet Robotics No move claims them.",
    "Riverbend Schools No move claims them.",
    "Dunmore County Business has no room for their 140 seats.",
  ]
  expect tab.texts(css(".contested li"))[0] == "Pelican Freight Claimed by Move 2 and Move 3."
  expect tab.texts(css(".broken_promise li")) == [
    "Inkwell Press Promised $45 through Oct 27, 2027, but pays $51.75 from May 19, 2027.",
    "Kestrel Surveying Promised $55 through Dec 26, 2027, but pays $69 from Aug 23, 2027, when "
      + "the discount ends.",
    "Quince Catering Promised $45 through Feb 29, 2028, but pays $51.75 from Jun 19, 2027.",
  ]
  expect tab.texts(css(".late_notice li")) == [
    "Driftwood Kayaks Moves on May 4, 2027, after 57 of the 60 days of notice.",
    "Marlow Architects Moves on May 3, 2027, after 56 of the 60 days of notice.",
    "Atlas Removals Moves on May 5, 2027, after 58 of the 60 days of notice.",
  ]
  expect tab.texts(css(".losses li")) == [
    "Cobalt Tattoo Loses Custom domain on Starter.",
    "Foxglove Florists Loses Custom domain on Starter.",
    "Saltmarsh Vets Loses Phone support on Team.",
    "Wren Health Loses Phone support on Business.",
    "Zephyr Cycles Loses Phone support on Team.",
    "Beacon Credit Union Loses Phone support on Business.",
  ]
}

test "the two offered fixes clear their findings" {
  tab = open_tab("/")
  tab.click("Hold guaranteed prices")
  expect tab.is_visible(promises_kept)
  tab.click("Begin moves on May 7, 2027")
  expect tab.is_visible("Everyone who moves gets their full notice.")
  expect tab.value("Moves begin") == "2027-05-07"
}

test "a discount keeps a promise only if it's deep enough and long enough" {
  tab = open_tab("/")
  open_move(tab, 2)
  enter(tab, "Discount, in %", "35")
  enter(tab, "Months of discount", "8")
  expect tab.count(css(".broken_promise li")) == 1
  enter(tab, "Months of discount", "9")
  expect tab.is_visible(promises_kept)
}

test "a higher price or a lost feature in a paid year is a broken promise" {
  tab = open_saved(mended())
  expect verdict(tab) == "Ready to approve"
  open_move(tab, 2)
  tab.type("When they move", "On the day that moves begin")
  expect verdict(tab) == "3 problems"

  // Quince Catering moves early too, but their price is held and they lose nothing.
  expect tab.texts(css(".broken_promise li")) == [
    "Lantern Theatre Paid through Aug 27, 2027, but pays $51.75 from May 7, 2027.",
    "Oxbow Brewing Paid through Nov 5, 2027, but pays $69 from Aug 7, 2027, when the discount ends.",
    "Zephyr Cycles Paid through Dec 15, 2027, but loses Phone support on May 7, 2027.",
  ]

  tab.click("Approval")
  expect tab.texts(css(".checklist .failed")) == ["{promises_kept} 3 to fix"]
}

test "a customer with a broken guarantee and a broken paid year is one problem" {
  var proposal = hasty()
  proposal.moves[1].guarantees = :ignore
  tab = open_saved(proposal)
  expect verdict(tab) == "6 problems"
  expect tab.texts(css(".broken_promise .customer-link")) == [
    "Inkwell Press", "Kestrel Surveying", "Lantern Theatre", "Oxbow Brewing", "Quince Catering",
    "Zephyr Cycles",
  ]
  expect tab.texts(css(".broken_promise li"))[4]
    == "Quince Catering Promised $45 through Feb 29, 2028, but pays $51.75 from May 7, 2027. Paid "
      + "through Jun 18, 2027, but pays $51.75 from May 7, 2027."
}

test "moving them at renewal mends the paid years, in one step that can be undone" {
  tab = open_saved(hasty())
  expect tab.texts(css(".broken_promise footer button")) == ["Move them at renewal"]
  tab.click("Move them at renewal")
  expect verdict(tab) == "Ready to approve" and tab.is_visible(promises_kept)
  tab.click("Undo")
  expect tab.texts(css(".broken_promise .customer-link"))
    == ["Lantern Theatre", "Oxbow Brewing", "Zephyr Cycles"]
  expect tab.is_disabled("Undo")
}

test "each repair is offered only while it would mend something" {
  var proposal = hasty()
  proposal.moves[1].guarantees = :ignore
  tab = open_saved(proposal)
  repairs = css(".broken_promise footer button")
  expect tab.texts(repairs) == ["Hold guaranteed prices", "Move them at renewal"]
  tab.click("Move them at renewal")
  expect tab.texts(repairs) == ["Hold guaranteed prices"]
  tab.click("Undo")
  tab.click("Hold guaranteed prices")
  expect tab.texts(repairs) == ["Move them at renewal"]

  // Everyone now renews before the notice has run.
  enter(tab, "Days of notice", "400")
  expect tab.count(repairs) == 0 and tab.is_visible("Give them their full notice first.")
}

test "a finding gives each thing that would happen in the paid year, and nothing that's later" {
  var proposal = hasty()
  proposal.plans[1].features = [api]
  proposal.moves[1].discount_months = 7
  tab = open_saved(proposal)
  expect tab.texts(css(".broken_promise li"))[..2] == [
    "Lantern Theatre Paid through Aug 27, 2027, but loses Guest access and Custom domain on May 7, "
      + "2027, and pays $51.75 from May 7, 2027.",
    "Oxbow Brewing Paid through Nov 5, 2027, but loses Guest access on May 7, 2027.",
  ]
}

test "a paid year covers its last day, and no more" {
  var proposal = hasty()
  proposal.moves[1].discount_months = 6
  proposal.schedule.notice_days = 59
  proposal.schedule.starts_on = day("2027-05-06")
  tab = open_saved(proposal)
  expect tab.texts(css(".broken_promise .customer-link")) == ["Lantern Theatre", "Zephyr Cycles"]

  enter(tab, "Days of notice", "58")
  enter(tab, "Moves begin", "2027-05-05")
  expect tab.texts(css(".broken_promise .customer-link"))
    == ["Lantern Theatre", "Oxbow Brewing", "Zephyr Cycles"]
  expect tab.has_text(css(".broken_promise"), "Nov 5, 2027, but pays $69 from Nov 5, 2027")
}

test "a year that's bought before the notice has run counts too" {
  var proposal = mended()
  proposal.moves[0].timing = :at_start
  proposal.schedule.notice_days = 88
  proposal.schedule.starts_on = day("2027-06-10")
  tab = open_saved(proposal)
  cobalt = "Cobalt Tattoo Paid through Jul 18, 2027, but loses Custom domain on Jun 10, 2027."
  expect tab.texts(css(".broken_promise li")) == [cobalt]

  enter(tab, "Days of notice", "89")
  expect tab.texts(css(".broken_promise li"))
    == [cobalt, "Elm Row Choir Paid through Jun 3, 2028, but pays $29 from Jun 10, 2027."]
}

test "a move before the notices, or to no plan, is called that" {
  tab = open_tab("/")
  enter(tab, "Notices go out", "2027-05-14")
  expect tab.texts(css(".late_notice li"))[0]
    == "Alder Street Bakery Moves on May 13, 2027, before the notices go out."
  tab.click("Remove Starter")
  expect tab.texts(css(".stranded li"))[0] == "Alder Street Bakery Move 1 has no destination."
}

test "mistakes in the form itself are listed" {
  tab = open_tab("/")
  enter(tab, css("#plan-2 [name=name]"), "starter")
  tab.click("Add a plan")
  expect tab.texts(css(".gap"))
    == ["More than one plan is called starter.", "Unnamed plan 4 needs a name."]
}

test "the form's problems come in a fixed order, with the plans' names first" {
  set_time_limit(120s)
  tab = open_coded_draft()
  tab.click("Add a plan")
  unfold_names(tab)
  enter(tab, name_field("plan pro_2019"), "growth")
  enter(tab, name_field("feature wh_out"), "csv_exp")
  enter(tab, "Notices go out", "2027-02-28")
  load(tab, file_of(rows_of_b[..2]))
  expect verdict(tab) == "5 problems"
  expect tab.texts(css(".gap")) == [
    "A new plan can’t be called Growth, since that’s the name in letters of a plan that’s being "
      + "retired.",
    "Unnamed plan 2 needs a name.",
    "The features csv_exp and wh_out read the same in letters. Give each a name of its own.",
    "Nobody is on lite_v1, which is being retired.",
    "The date for the notices has already passed.",
  ]
}

test "plans that are ticked with nobody on them are one problem, in the form" {
  tab = open_tab("/")
  on_solo = roster_of(sample_customers.customers.filter(it => it.plan == solo))
  save(tab, Request(on_solo, mended()))
  expect verdict(tab) == "1 problem"
  expect tab.texts(css(".gap"))
    == ["Nobody is on Classic or Classic Plus, which are being retired."]
  for plan in ["Solo", "Classic"] { tab.click("Retire {plan}") }
  expect tab.texts(css(".gap")) == ["Nobody is on Classic Plus, which is being retired."]
  tab.click("Retire Classic Plus")
  expect tab.count(css(".gap")) == 0
}

test "a new plan can't have the name of a plan that's being retired" {
  tab = open_saved(mended())
  enter(tab, css("#plan-2 [name=name]"), "classic")
  expect verdict(tab) == "1 problem"
  expect tab.texts(css(".gap"))
    == ["A new plan can’t be called classic, since that plan is being retired."]

  enter(tab, css("#plan-2 [name=name]"), "Solo")
  expect verdict(tab) == "Ready to approve"
  tab.click("Retire Solo")
  expect tab.texts(css(".gap"))
    == ["A new plan can’t be called Solo, since that plan is being retired."]
}

test "a notice date can pass while the page is open" {
  tab = open_tab("/")
  enter(tab, "Notices go out", "2027-03-01")
  expect tab.count(css(".gap")) == 0
  wait(16h)
  expect tab.texts(css(".gap")) == ["The date for the notices has already passed."]
}
