import test_tabs { css, open_tab }
import ../browsing { enter, mended, open_saved, open_with_file }
import ../files { file_a }

with test_tabs

test "customers who lose a feature get a notice of their own, which names it" {
  tab = open_tab("/")
  tab.click("Notices")
  expect tab.count(css(".notice")) == 11 and tab.count(css(".notice li")) == 24
  third = ".notice:nth-of-type(3)"
  expect tab.texts(css("{third} li")) == ["Cobalt Tattoo", "Foxglove Florists"]
  expect tab.texts(css("{third} .badge")) == ["lower price", "loses Custom domain"]
  expect tab.has_text(css("{third} .letter"), "On [move date], you will lose:\n• Custom domain")
}

test "a notice with a discount gives it in its wording" {
  tab = open_tab("/")
  tab.click("Notices")
  fifth = ".notice:nth-of-type(5)"
  expect tab.texts(css("{fifth} .badge")) == ["higher price", "25% off"]
  expect tab.has_text(
    css("{fifth} .letter"),
    "From [discount date], you’ll get 25% off for 3 months, and pay $51.75 a month. From [new "
      + "price date], you’ll pay $69 a month.",
  )
}

test "what's copied is what's shown, even with stray brackets in the reason" {
  tab = open_tab("/")
  enter(tab, "The reason to give customers", "Sorry] :[ <b>")
  tab.click("Notices")
  tab.click("Copy notice 2")
  copied = tab.copied() else ""
  expect copied.contains("\n\nSorry] :[ <b>\n\n") and copied.contains("Your price is guaranteed")
  expect tab.has_text(css(".notice:nth-of-type(2) .letter"), copied)
}

test "brackets in the reason aren't shown as a blank, since no letter fills them in" {
  tab = open_tab("/")
  enter(tab, "The reason to give customers", "[current plan] is old.")
  tab.click("Notices")
  expect tab.texts(css(".notice:nth-of-type(1) mark"))
    == ["[customer]", "[current plan]", "[move date]", "[current price]", "[new price date]"]
}

test "whatever is typed, a notice shows all of its wording and marks just its own blanks" {
  set_time_limit(120s)
  var proposal = mended()
  proposal.plans[0].name = each("Starter [2027]", "Café ][")
  proposal.explanation = each("", " [move date] ", "é]\n\n[[é")
  tab = open_saved(proposal)
  tab.click("Notices")
  expect tab.texts(css(".notice:nth-of-type(1) mark"))
    == ["[customer]", "[current plan]", "[move date]", "[current price]", "[new price date]"]
  tab.click("Copy notice 1")
  copied = tab.copied() else ""
  expect tab.texts(css(".notice:nth-of-type(1) .letter")) == [copied.words().list().join(" ")]
}

test "the notices follow the reason and a plan's name as they're edited" {
  tab = open_tab("/")
  tab.click("Notices")
  enter(tab, "The reason to give customers", "")
  enter(tab, css("#plan-1 [name=name]"), "É")
  expect tab.texts(css(".letter"))[0].contains("É, which has room for 5 seats. É costs $29")
}

test "brackets in a feature's name aren't shown as a blank either" {
  tab = open_with_file(file_a.replace("Webhooks", "Hooks [beta]"))
  tab.click("Notices")
  expect tab.has_text(css(".notice:nth-of-type(1) .letter"), "you will lose:\n• Hooks [beta]")
  expect tab.texts(css(".notice:nth-of-type(1) mark")).last() == "[move date]"
}
