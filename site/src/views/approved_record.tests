import csv
import test_tabs { BrowserTab, css }
import ../browsing {
  download_all, exempt, growth, load, mended, open_coded_draft, open_named_draft, open_saved,
  open_with_file, sample_customers, sign_off,
}
import ../files { file_b, file_of }
import ../rules/fixtures { day }
import ../rules/names { Name }
import ../rules/record { Signature, approve }

with test_tabs

// These were worked out from customers.csv and README.md's rules, and not copied from the page.
const mended_list: Str = embed "mended_list.txt"

// An A4 sheet is this many pixels wide inside its margins, and a Letter one is wider.
const paper_width = 718

fn open_record() -> BrowserTab {
  tab = open_saved(mended())
  sign_off(tab, losing: 7)
  tab
}

fn expect_whole_record(tab: BrowserTab) {
  rows = tab.texts(css("tbody :is(th, td)")).chunks(6)
  expect rows.map(cells => cells.join("|")) == mended_list.lines().map(line => "{line}")
  expect tab.texts(css(".exemptions b")) == ["Riverbend Schools", "Dunmore County"]

  signature = Signature { name: "Ines", signed_on: day("2027-03-01") }
  record = approve(mended(), sample_customers, signature) else panic("it's been mended")
  expect tab.count(css(".notice")) == 12
  for i, notice in record.notices {
    card = ".notice:nth-of-type({i + 1})"
    listed = rows.filter(cells => cells[5] == "{i + 1}").map(cells => "{cells[1]}")
    expect tab.texts(css("{card} h3")) == ["Notice {i + 1}: to {notice.terms.plan.name}"]
    expect tab.texts(css("{card} li")).sorted() == listed.sorted()
    expect tab.texts(css("{card} .letter")) == [notice.wording.words().list().join(" ")]
  }
}

test "the record shows every line of the list, and each notice with those who get it" {
  set_time_limit(120s)
  expect_whole_record(open_record())
}

test "a printout has the whole record, with nothing cut off, and none of the controls" {
  set_time_limit(120s)
  controls = [".masthead", ".form", "[role=tablist]", ".screen-only"].map(selector => css(selector))
  tab = open_record()
  expect controls.all(control => tab.is_visible(control))

  tab.resize(paper_width, 1040)
  if each(false, true) { tab.click("Edit the form") }
  tab.set_printing(true)
  expect not controls.any(control => tab.is_visible(control))
  expect not tab.is_visible("Edit the form")
  expect tab.has_text(css(".record-heading p"), "Approved by Ines on March 1, 2027.")
  expect_whole_record(tab)

  // Paper doesn't scroll, so each box around the list and the notices has to hold all of them.
  for part in ["tbody tr:last-child", ".notice:last-of-type"] {
    inner = tab.bounding_box(css(part))
    for outer in tab.bounding_boxes(css("body :has({part})")) {
      expect inner.y + inner.height <= outer.y + outer.height + 1.0
      expect inner.x + inner.width <= outer.x + outer.width + 1.0
    }
  }

  expect not tab.overflows_horizontally(css("html"))
}

test "the list can be sorted by what each customer will pay" {
  set_time_limit(120s)
  tab = open_record()
  tab.click("Will pay")
  rows = tab.texts(css("tbody :is(th, td)")).chunks(6)
  plans = rows.map(cells => "{cells[2].words().list().last() else ""}")
  expect plans
    == List<Text>.filled(7, "Starter")
      + List<Text>.filled(12, "Team")
      + List<Text>.filled(9, "Business")
}

test "a printed list has room for long names from a file" {
  set_time_limit(120s)
  word = "W".repeat(90)
  var proposal = growth()
  proposal.retiring = [Name(word)]
  tab = open_with_file(
    file_of(["{word},{word},{word},999999.99,1,monthly,2027-03-31,,"]),
    proposal: proposal,
  )
  sign_off(tab)
  tab.resize(paper_width, 1040)
  tab.set_printing(true)
  last = tab.bounding_box(css("tbody td:last-child"))
  expect last.x + last.width <= F64(paper_width) and not tab.overflows_horizontally(css("html"))
}

test "the record lists the names in letters, which change the letters and not the list" {
  set_time_limit(120s)
  tab = open_named_draft()
  sign_off(tab, losing: 2)
  [list, letters, record] = download_all(tab) else panic("three were saved")
  tab.click("Download the customers")
  pairs: List<Text> = [
    "The plan pro_2019 is called “Pro (2019)”.",
    "The feature csv_exp is called “Spreadsheet exports”.",
    "The feature wh_out is called “Webhooks”.",
  ]
  expect record.contains("None.\n\n=== Names in letters ===\n\n{pairs.join("\n")}\n\n=== Notice 1")
  expect record.contains("moves from pro_2019 to Growth")
    and record.contains("Loses wh_out; Sandbox.")
  expect not record.split_text("=== Notice 1")[1].contains("wh_out")
  expect letters.contains("retiring Pro (2019).") and letters.contains("• Webhooks\n• Sandbox")
  expect not letters.contains("pro_2019") and not letters.contains("wh_out")
  expect csv.rows(list, ',')[3].join("|")
    == "B1|Moss & Reed|pro_2019|40.00||2027-05-31|Growth|||50.00|2027-05-31|wh_out; Sandbox|1"
  for is_printing in [true, false] {
    tab.set_printing(is_printing)
    expect tab.texts(css(".given-names li")) == pairs and tab.is_visible(css(".given-names"))
    expect tab.texts(css(".plan-name"))
      .all(it => it.starts_with("pro_2019") or it.starts_with("lite_v1"))
    expect tab.texts(css(".notice .letter")).count(it => it.contains("• Webhooks")) == 2
  }

  customers = tab.downloads()[3].body
  tab.close()
  plain = open_coded_draft()
  plain.click("Download the customers")
  expect plain.downloads()[4].body == customers
  sign_off(plain, losing: 2)
  expect download_all(plain)[0] == list
  expect plain.texts(css(".panel > h2")) == ["Migration list", "Exemptions", "Notices to send"]
}

test "the record spells the names as the newest file does, and lists last those that it lacks" {
  set_time_limit(120s)
  tab = open_named_draft()
  load(tab, file_b.replace("csv_exp; ", "").replace("csv_exp", "").replace("wh_out", "WH_OUT"))
  sign_off(tab, losing: 2)
  expect tab.texts(css(".given-names li"))[1..] == [
    "The feature WH_OUT is called “Webhooks”.",
    "The feature csv_exp is called “Spreadsheet exports”.",
  ]
}

test "a record in which everyone is exempt has no moves, notices or letters" {
  set_time_limit(120s)
  tab = open_coded_draft()
  tab.click("Customers")
  for customer in ["Moss & Reed (B1)", "Kiln Studio (B2)", "Dune Books (B3)"] {
    exempt(tab, customer, "A charity")
  }

  tab.click("Approval")
  expect tab.count(css(".approval [type=checkbox]")) == 0
  sign_off(tab)
  expect tab.texts(css(".stats dd"))[0] == "0 of 3" and tab.is_visible("Nobody moves.")
  expect tab.count(css(".exemptions li")) == 3 and tab.count(css(".notice")) == 0

  [list, letters, record] = download_all(tab) else panic("three were saved")
  expect list.trim().split_text("\r\n")[1..] == [
    "B1,Moss & Reed,pro_2019,40.00,A charity,,,,,,,,",
    "B2,Kiln Studio,pro_2019,60.00,A charity,,,,,,,,",
    "B3,Dune Books,lite_v1,10.00,A charity,,,,,,,,",
  ]
  expect letters == ""
  expect record.contains("=== Migration list ===\n\nNone.\n")
  expect record.ends_with("\nDune Books (B3) stays on lite_v1: A charity\n")
}

test "a reason that a spreadsheet would run is marked in the downloaded list, and nowhere else" {
  set_time_limit(120s)
  tab = open_coded_draft()
  exempt(tab, "Dune Books (B3)", "=1+1, they said")
  sign_off(tab, losing: 1)
  [list, _, record] = download_all(tab) else panic("three were saved")
  expect csv.rows(list, ',')[3][..5] == ["B3", "Dune Books", "lite_v1", "10.00", "'=1+1, they said"]
  line = "Dune Books (B3) stays on lite_v1: =1+1, they said"
  expect tab.texts(css(".exemptions li")) == [line] and record.contains("\n{line}\n")
}
