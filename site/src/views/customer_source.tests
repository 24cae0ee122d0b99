import json
import test_tabs { css, open_tab }
import ../browsing {
  approved_by, choose_file, destinations, growth, load, mended, open_coded_draft, open_move,
  open_saved, open_with_file, question, sample_customers, verdict,
}
import ../files { file_a, file_b, file_of, headings, repeated_a, rows_of_b }
import ../rules/request { Request }
import ../saving { save_text, saved_text }

with test_tabs

test "a load keeps the form, and what it says of plans and features that the file lacks" {
  set_time_limit(120s)
  tab = open_saved(mended())
  choose_file(tab, file_a)
  expect question(tab)
    == "Accounts: 5 added, 34 removed and 0 changed. An exception goes with its account, so this "
      + "would drop: • Gannet Robotics always uses Move 2. • Pelican Freight always uses Move 3. "
      + "• Riverbend Schools is exempt: A school • Tamarack Legal always uses Move 3. • Verity "
      + "Accountants always uses Move 3. • Dunmore County is exempt: A public contract"

  tab.click("Load")
  expect tab.texts(css(".tile small"))
    == ["4 customers", "1 customer", "0 customers", "0 customers"]
  expect tab.is_checked("Retire Classic") and tab.is_checked("Retire Classic Plus")
  expect verdict(tab) == "1 problem"
  expect tab.texts(css(".gap"))
    == ["Nobody is on Classic or Classic Plus, which are being retired."]
  expect tab.texts(css("#plan-1 .ticks label")) == ["Exports", "Webhooks", "Guest access"]
  expect tab.count(css("#plan-1 :checked")) == 1 and tab.is_checked("Guest access in Starter")

  tab.click("Retire Pro")
  expect tab.texts(css(".claims"))[2] == "Customers using Single sign-on or Audit log"
  expect tab.texts(css(".move-summary .badge")) == ["2 customers", "1 customer", "0 customers"]
  expect destinations(tab) == "Starter 2, Team 1, Business 0, Stranded 1"
  expect verdict(tab) == "2 problems"
  expect tab.texts(css(".stranded li")) == ["Tern Clinic (A5) No move claims them."]
  expect tab.texts(css(".losses li")) == [
    "Moss, Reed & Co (A1) Loses Exports and Webhooks on Starter.",
    "Kiln Studio (A2) Loses Exports on Team.",
  ]

  // Each goes once it's removed.
  tab.click("Retire Classic")
  tab.click("Guest access in Starter")
  expect tab.count(css(".tile")) == 3 and tab.count(css("#plan-1 .ticks label")) == 2
}

test "a retired plan that a fresh file spells another way is a problem, until it's unticked" {
  set_time_limit(120s)
  tab = open_coded_draft()
  load(tab, file_b.replace("pro_2019", "pro-2019"))
  for plan in ["pro-2019", "pro_2019"] {
    expect verdict(tab) == "1 problem"
    expect tab.texts(css(".gap")) == ["Nobody is on pro_2019, which is being retired."]
    tab.click("Retire {plan}")
  }

  expect verdict(tab) == "Ready to approve"
  figures = tab.texts(css(".stats dd"))
  expect figures[0] == "3 of 3" and figures[6..] == ["$150", "at full price, $110 now"]
}

test "a file's mistakes are listed by row and column, and nothing is loaded" {
  tab = open_saved(mended())
  before = saved_text(tab)
  choose_file(
    tab,
    file_a.replace("40.50", "$40.50").replace("A3,", "A1,").replace("2027-03-05", "03/05/2027"),
  )
  expect tab.texts(css(".refusal p")) == ["a.csv: It has 3 mistakes."]
  expect tab.texts(css(".refusal li")) == [
    "Row 3, Price: “$40.50” won’t do. Give a monthly price from 0 to 1,000,000, in digits with at "
      + "most two decimals.",
    "Row 4, Account: “A1” is in row 2 too. Give any text that no other row has.",
    "Row 5, Renews: “03/05/2027” won’t do. Give a date like 2027-03-31, from 2000 to 2199.",
  ]

  tab.click("Close")
  expect saved_text(tab) == before and tab.is_disabled("Undo")

  // It can be chosen again once it's been mended.
  load(tab, file_a)
  expect tab.is_visible("Retire Pro")
}

test "a damaged row is told with both counts, or its line break, and nothing is loaded" {
  tab = open_saved(mended())
  before = saved_text(tab)
  choose_file(
    tab,
    file_b
      .replace("; wh_out;", ", wh_out,")
      .replace(",,csv_exp\n", ",,\"\n\"\n")
      .replace(",,wh_out\n", ""),
  )
  expect tab.texts(css(".refusal li")) == [
    "Row 2: It has 11 cells, and the first row has 9. Put quotes around a value that has a comma.",
    "Row 3, Features: It has a line break, which a stray quote can cause. Give names separated by "
      + "semicolons, or nothing.",
    "Row 4: It has 7 cells, and the first row has 9. The file may have been cut off. A blank cell "
      + "needs its comma too.",
  ]
  expect saved_text(tab) == before
}

test "a file with semicolons for commas lacks each of the nine columns" {
  tab = open_coded_draft()
  choose_file(tab, file_b.replace(",", ";"))
  expect tab.texts(css(".refusal p")) == ["a.csv: It has 9 mistakes."]
  expect tab.texts(css(".refusal li b")) == headings.split(',').list().map(it => "Row 1, {it}:")
}

test "rows keep their numbers past empty ones, up to a quote that's never closed" {
  tab = open_coded_draft()
  lines: List<Text> = [
    "",
    "",
    headings,
    rows_of_b[0].replace(",40,", ",forty,"),
    ",,,",
    rows_of_b[1].replace(",,", ","),
    rows_of_b[2].replace("Dune", "\"Dune"),
  ]
  choose_file(tab, lines.join("\n"))
  expect tab.texts(css(".refusal p")) == ["a.csv: It has 3 mistakes."]
  expect tab.texts(css(".refusal li")) == [
    "Row 4, Price: “forty” won’t do. Give a monthly price from 0 to 1,000,000, in digits with at "
      + "most two decimals.",
    "Row 6: It has 8 cells, and the first row has 9. The file may have been cut off. A blank cell "
      + "needs its comma too.",
    "Row 7, Customer: Put quotes around the whole value, and double any quote inside it. Nothing "
      + "after this could be read.",
  ]
}

test "a quote in a name reaches its letter, from a file whose lines end in CR" {
  tab = open_coded_draft()
  load(tab, file_b.replace("Moss & Reed", `The 12" Record Shop`).replace("\n", "\r"))
  tab.click(`The 12" Record Shop (B1)`)
  expect tab.texts(css(".letter"))[0].starts_with(`Dear The 12" Record Shop,`)
}

test "a file that's refused as a whole is told why" {
  set_time_limit(120s)
  tab = open_saved(mended())
  before = saved_text(tab)
  limits = "A file needs 1 to 2,000, under a row of column names."
  files: List<(List<u8>, Text)> = [
    (
      concat([file_a.replace("Seats", "Chairs")]),
      "Row 1, Seats: The first row has to name one such column, and it has none.",
    ),
    (concat([headings]), "It has no customers. {limits}"),
    (concat([repeated_a(2001)]), "It has 2,001 customers. {limits}"),
    (concat([file_a, [0xe9]]), "It couldn’t be read as UTF-8 text."),
  ]

  for (contents, reason) in files {
    choose_file(tab, contents)
    expect tab.has_text(css(".refusal"), reason)
    tab.click("Close")
  }

  expect saved_text(tab) == before
}

test "only the first 20 mistakes are listed, and the rest are counted" {
  tab = open_tab("/")
  count = each(20, 21)
  choose_file(tab, file_of(List.filled_by(count, i => "N{i},Acme,Pro,1,0,monthly,2027-03-31,,")))
  expect tab.texts(css(".refusal li b")) == List.filled_by(20, i => "Row {i + 2}, Seats:")
  expect tab.is_visible("And 1 more.") == (count == 21)
}

test "a load is one step, outlasts a reload, and ends with starting over" {
  set_time_limit(120s)
  source = "The customers were loaded from a.csv on March 1, 2027."
  tab = open_saved(mended())
  tab.click("Retire Solo")
  before = saved_text(tab)
  load(tab, file_a)
  after = saved_text(tab)
  expect tab.is_visible(source) and not tab.screen().contains("made-up")
  tab.click("Undo")
  expect saved_text(tab) == before and tab.screen().contains("34 made-up customers")
  tab.click("Redo")
  expect saved_text(tab) == after

  tab.reload()
  expect tab.is_visible(source) and tab.is_visible("Retire Pro")
  tab.click("Start over")
  tab.click(each("Start over with a blank form", "Start over with the sample"))
  tab.click("Discard it")
  expect not tab.is_visible(source) and tab.screen().contains("34 made-up customers")
}

test "nothing is loaded if another tab changes the request while the page asks" {
  set_time_limit(120s)
  theirs = json.encode(each(approved_by("Omar", mended()), Request(sample_customers, growth())))
  tab = open_saved(mended())
  choose_file(tab, file_a)
  save_text(tab, theirs, is_heard: each(true, false))
  tab.click("Load")
  expect saved_text(tab) == theirs and tab.is_disabled("Undo")
  expect tab.is_visible("Another tab has changed the request, so it was left as it is.")
}

test "nor if another has approved it while the file was being chosen" {
  tab = open_saved(mended())
  theirs = json.encode(approved_by("Omar", mended()))
  save_text(tab, theirs, is_heard: false)
  choose_file(tab, file_a)
  expect tab.is_visible("The request has been approved, so nothing was loaded.")
  expect saved_text(tab) == theirs and tab.is_disabled("Load customers")
}

test "nor if the browser has no room to save it" {
  tab = open_saved(mended())
  tab.set_storage_full(true)
  load(tab, file_a)
  expect tab.is_visible("This browser has no room to save those customers, so nothing was loaded.")
  expect verdict(tab) == "Ready to approve" and tab.is_disabled("Undo")

  tab.set_storage_full(false)
  load(tab, file_a)
  expect tab.is_visible("Retire Pro")
}

test "a tab that's behind makes no exception for an account that another's load has removed" {
  theirs = saved_text(open_with_file(file_a))
  tab = open_saved(mended())
  tab.click("Cobalt Tattoo")
  save_text(tab, theirs, is_heard: false)
  tab.click(css(".choices b", text: "Always use Move 1"))
  expect saved_text(tab) == theirs
}

test "the losses have to be accepted again after a load" {
  var proposal = growth()
  proposal.plans[0].seat_limit = none
  tab = open_with_file(file_a, proposal: proposal)
  tab.click("Approval")
  tab.click("I accept that 2 customers will lose a feature")
  load(tab, file_a.replace("Tern Clinic", "Tern Health"))
  expect not tab.is_checked("I accept that 2 customers will lose a feature")
}

test "the form follows a file's spelling, and a condition that the file lacks stays in sight" {
  set_time_limit(120s)
  tab = open_with_file(file_a)
  open_move(tab, 1)
  tab.type("Current plan", "Pro")
  tab.type("Uses any of", "e")
  expect tab.texts(css("[role=option]")) == ["Exports", "Webhooks"]
  tab.click(css("[role=option]", text: "Webhooks"))
  tab.click(css("h1"))

  load(
    tab,
    file_a.replace("Pro", "PRO").replace("Exports", "EXPORTS").replace("Webhooks", "webhooks"),
  )
  expect tab.texts(css("h1, .claims")) == ["Retire PRO", "Customers on PRO, using webhooks"]
  expect tab.value("Current plan") == "PRO" and tab.is_checked("EXPORTS in Growth")
  expect tab.texts(css(".move-summary .badge")) == ["2 customers"]

  load(tab, file_of(["B1,Acme,Gold,1,1,monthly,2027-03-31,,Fax"]))
  tab.click("Retire Gold")
  expect tab.value("Current plan") == "Pro" and tab.texts(css(".chip")) == ["Webhooks ×"]
  expect destinations(tab) == "Growth 0, Stranded 1"
}
