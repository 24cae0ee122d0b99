import test_tabs { BrowserTab, css, open_tab }
import ../browsing {
  enter, growth, load, mended, name_field, open_coded_draft, open_named_draft, open_saved,
  open_with_file, sign_off, unfold_names, verdict,
}
import ../files { file_b, file_of, rows_of_b }
import ../rules/names { Name }

with test_tabs

const moss = "Moss & Reed (B1)"
const dune = "Dune Books (B3)"
const webhooks = name_field("feature wh_out")

fn letter_to(tab: BrowserTab, customer: Str) -> Text {
  tab.click(css(".losses .customer-link", text: customer))
  text = tab.texts(css(".customer .letter")).join("")
  tab.click("Close")
  text
}

fn listed_for(tab: BrowserTab, customer: Str) -> Text {
  text = letter_to(tab, customer)
  text.cut_text("you will lose: ").1?.cut_text(" Thank you").0 else panic("they lose a feature")
}

fn offered(tab: BrowserTab) -> List<Text> { tab.texts(css(".names label")) }

test "the fields are folded away until they're opened, and stay open through an edit" {
  tab = open_coded_draft()
  expect not tab.is_visible(webhooks)
  unfold_names(tab)
  expect offered(tab) == ["pro_2019", "lite_v1", "csv_exp", "wh_out", "Sandbox"]
  enter(tab, webhooks, " Webhooks ")
  expect tab.is_visible(webhooks) and tab.value(webhooks) == "Webhooks"
  expect tab.texts(css(".names .badge")) == ["1 name"]
}

test "letters and wordings use the names, and the rest of the page keeps the file's" {
  set_time_limit(120s)
  tab = open_named_draft()
  expect letter_to(tab, moss)
    .contains("We’re retiring Pro (2019). On May 31, 2027, your account will move to Growth")
  expect listed_for(tab, moss) == "• Webhooks • Sandbox"
  expect letter_to(tab, dune).contains("We’re retiring lite_v1.")
  expect listed_for(tab, dune) == "• Webhooks"
  expect tab.texts(css(".losses li"))
    == ["{moss} Loses wh_out and Sandbox on Growth.", "{dune} Loses wh_out on Growth."]
  expect tab.texts(css(".stats dd"))[6..] == ["$150", "at full price, $110 now"]

  // The names' own fields are folded away again.
  tab.click(css(".names summary"))
  for result in ["Dry run", "Customers", "Timeline", "Approval"] {
    tab.click(result)
    expect ["Pro (2019)", "Webhooks", "Spreadsheet"].all(name => not tab.screen().contains(name))
  }

  tab.click("Notices")
  wordings = tab.texts(css(".notice .letter"))
  expect wordings.map(it => it.contains("• Webhooks")) == [true, false, true]
  expect wordings.all(it => not it.contains("pro_2019") and not it.contains("wh_out"))
  expect tab.texts(css(".notice .warning")) == ["loses wh_out", "loses Sandbox", "loses wh_out"]
  tab.click("Copy notice 1")
  expect (tab.copied() else "").contains("you will lose:\n• Webhooks\n• Sandbox\n\n")
}

test "a blank name gives the file's, and a name can be undone and outlasts a reload" {
  set_time_limit(120s)
  tab = open_named_draft()
  enter(tab, webhooks, "   ")
  expect listed_for(tab, dune) == "• wh_out" and tab.value(webhooks) == ""
  tab.click("Undo")
  expect listed_for(tab, dune) == "• Webhooks" and tab.value(webhooks) == "Webhooks"
  tab.reload()
  expect listed_for(tab, dune) == "• Webhooks"

  unfold_names(tab)
  tab.type(webhooks, "Still typing")
  tab.reload()
  expect listed_for(tab, dune) == "• Still typing"
}

test "an approval locks the names, though they can still be read" {
  set_time_limit(120s)
  tab = open_named_draft()
  sign_off(tab, losing: 2)
  unfold_names(tab)
  expect tab.value(webhooks) == "Webhooks" and tab.is_visible(webhooks)
  expect tab.count(css(".names input:disabled")) == 5 and tab.is_disabled("Undo")
  tab.click("Withdraw approval")
  tab.click("Withdraw")
  unfold_names(tab)
  expect tab.count(css(".names input:enabled")) == 5
}

test "a name outlasts a file that lacks its feature, and follows it into another spelling" {
  set_time_limit(120s)
  tab = open_named_draft()
  load(tab, file_of([rows_of_b[1]]))
  expect offered(tab)[2..] == ["csv_exp", "wh_out No customer has this."]
  expect tab.value(webhooks) == "Webhooks"

  load(tab, file_b.replace("wh_out", "WH_OUT"))
  expect listed_for(tab, dune) == "• Webhooks"
  expect tab.texts(css(".losses li"))[1] == "{dune} Loses WH_OUT on Growth."
  expect offered(tab)[2..] == ["csv_exp", "WH_OUT", "Sandbox"]
  expect tab.value(name_field("feature WH_OUT")) == "Webhooks"
}

test "names that the file lacks keep their places until they're cleared" {
  set_time_limit(120s)
  tab = open_named_draft()
  enter(tab, name_field("feature Sandbox"), "Test space")
  tab.click("Retire pro_2019")
  load(tab, file_of(["B3,Dune Books,lite_v1,10,1,monthly,2027-03-20,,csv_exp"]))
  enter(tab, webhooks, "Hooks")
  expect tab.texts(css(".names label:has(small)"))
      .map(it => it.replace(" No customer has this.", ""))
    == ["pro_2019", "wh_out", "Sandbox"]
  for target in ["plan pro_2019", "feature wh_out"] { enter(tab, name_field(target), "") }
  expect offered(tab) == ["lite_v1", "csv_exp", "Sandbox No customer has this."]
}

test "whatever the rest of the form offers can be named, even if the file lacks it" {
  var proposal = growth()
  edit audience = proposal.moves[0].audience
  (audience.plan, audience.uses_any, audience.uses_none) = (Name("Old"), [Name("A")], [Name("B")])
  tab = open_with_file(file_of([rows_of_b[1]]), proposal: proposal)
  unfold_names(tab)
  expect offered(tab).map(it => it.replace(" No customer has this.", ""))
    == ["pro_2019", "Pro", "Old", "csv_exp", "Exports", "A", "B"]
}

test "the made-up customers' features can be named too" {
  set_time_limit(120s)
  tab = open_saved(mended())
  unfold_names(tab)
  enter(tab, name_field("feature Custom domain"), "Your own web address")
  expect listed_for(tab, "Cobalt Tattoo") == "• Your own web address"
  expect not letter_to(tab, "Cobalt Tattoo").contains("Custom domain")
  expect verdict(tab) == "Ready to approve"
  figures = tab.texts(css(".stats dt + dd"))
  expect (figures[0], figures[2]) == ("28 of 30", "7")
  tab.click("Notices")
  expect tab.count(css(".notice")) == 12
}

test "brackets in a name in letters aren't shown as a blank" {
  set_time_limit(120s)
  tab = open_named_draft()
  enter(tab, webhooks, "Café [beta] ][")
  tab.click("Notices")
  expect tab.has_text(css(".notice:nth-of-type(1) .letter"), "• Café [beta] ][\n• Sandbox")
  expect tab.texts(css(".notice:nth-of-type(1) mark")).last() == "[move date]"
}

test "two tabs that give names at once keep them both" {
  set_time_limit(120s)
  first = open_coded_draft()
  second = open_tab("/")
  for tab in [first, second] { unfold_names(tab) }
  first.type(webhooks, "Webhooks")
  enter(second, name_field("feature Sandbox"), "Test space")
  first.press("enter")
  expect listed_for(second, moss) == "• Webhooks • Test space"
}

test "no letter retires Growth and moves its customer to Growth" {
  set_time_limit(120s)
  tab = open_coded_draft()
  unfold_names(tab)
  enter(tab, name_field("feature csv_exp"), "Growth")
  expect verdict(tab) == "Ready to approve"

  enter(tab, name_field("plan lite_v1"), " GROWTH ")
  expect verdict(tab) == "1 problem"
  expect tab.texts(css(".gap")) == [
    "A new plan can’t be called Growth, since that’s the name in letters of a plan that’s being "
      + "retired.",
  ]
  tab.click("Retire lite_v1")
  expect verdict(tab) == "Ready to approve"
}

test "two features that read the same in letters are one problem, which says which" {
  set_time_limit(120s)
  tab = open_coded_draft()
  unfold_names(tab)
  clashes: List<(List<Text>, Text, Text)> = [
    (["wh_out", "csv_exp"], "Exports", "csv_exp and wh_out"),
    (["wh_out"], " CSV_EXP ", "csv_exp and wh_out"),
    (["wh_out", "Sandbox"], "Webhooks", "wh_out and Sandbox"),
    (["wh_out"], "Sand\u{ad}box", "wh_out and Sandbox"),
    (["wh_out", "csv_exp"], "sandbox", "csv_exp, wh_out and Sandbox"),
  ]

  for (features, words, named) in clashes {
    for feature in features { enter(tab, name_field("feature {feature}"), words) }
    expect verdict(tab) == "1 problem"
    expect tab.texts(css(".gap"))
      == ["The features {named} read the same in letters. Give each a name of its own."]
    for _ in features { tab.click("Undo") }
    expect verdict(tab) == "Ready to approve"
  }
}

test "an invisible character doesn't set a retired plan apart from a new one, but two old ones may share a name" {
  set_time_limit(120s)
  tab = open_coded_draft()
  unfold_names(tab)
  enter(tab, name_field("plan pro_2019"), "Growth")
  problems = tab.texts(css(".gap"))
  enter(tab, name_field("plan pro_2019"), "Gro\u{200b}wth")
  expect verdict(tab) == "1 problem" and tab.texts(css(".gap")) == problems

  for plan in ["pro_2019", "lite_v1"] { enter(tab, name_field("plan {plan}"), "Pro") }
  expect verdict(tab) == "Ready to approve"
}

test "a name of only invisible characters is none" {
  set_time_limit(120s)
  tab = open_coded_draft()
  unfold_names(tab)
  enter(tab, webhooks, each("\u{2060}\u{ad}", "\u{3164}"))
  expect listed_for(tab, dune) == "• wh_out" and tab.value(webhooks) == ""
  expect verdict(tab) == "Ready to approve"
}

test "a lost feature that the file names in invisible characters needs a name" {
  set_time_limit(120s)
  tab = open_coded_draft()
  load(tab, file_b.replace("Sandbox", "\u{3164}"))
  expect tab.texts(css(".gap")) == [
    "A feature that someone would lose has an invisible name in the file. Give it a name in letters.",
  ]
  unfold_names(tab)
  enter(tab, css(".names label:last-of-type input"), "Sandbox")
  expect verdict(tab) == "Ready to approve"
  expect listed_for(tab, moss) == "• wh_out • Sandbox"
}
