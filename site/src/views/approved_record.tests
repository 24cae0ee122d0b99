import test_tabs { BrowserTab, css }
import ../browsing { growth, mended, open_saved, open_with_file, prepare_to_sign, sample_customers }
import ../files { file_of }
import ../rules/fixtures { day }
import ../rules/names { Name }
import ../rules/record { Signature, approve }

with test_tabs

// These were worked out from customers.csv and README.md's rules, and not copied from the page.
const mended_list: Str = embed "mended_list.txt"

// An A4 sheet is this many pixels wide inside its margins, and a Letter one is wider.
const paper_width = 718

fn open_record() -> BrowserTab {
  tab = open_saved(mended())
  prepare_to_sign(tab)
  tab.click("Approve")
  tab
}

fn expect_whole_record(tab: BrowserTab) {
  rows = tab.texts(css("tbody :is(th, td)")).chunks(6)
  expect rows.map(cells => cells.join("|")) == mended_list.lines().map(line => "{line}")
  expect tab.texts(css(".exemptions b")) == ["Riverbend Schools", "Dunmore County"]

  signature = Signature { name: "Ines", signed_on: day("2027-03-01") }
  record = approve(mended(), sample_customers, signature) else panic("it's been mended")
  expect tab.count(css(".notice")) == 12
  for i, notice in record.notices {
    card = ".notice:nth-of-type({i + 1})"
    listed = rows.filter(cells => cells[5] == "{i + 1}").map(cells => "{cells[1]}")
    expect tab.texts(css("{card} h3")) == ["Notice {i + 1}: to {notice.terms.plan.name}"]
    expect tab.texts(css("{card} li")).sorted() == listed.sorted()
    expect tab.texts(css("{card} .letter")) == [notice.wording.words().list().join(" ")]
  }
}

test "the record shows every line of the list, and each notice with those who get it" {
  set_time_limit(120s)
  expect_whole_record(open_record())
}

test "a printout has the whole record, with nothing cut off, and none of the controls" {
  set_time_limit(120s)
  controls = [".masthead", ".form", "[role=tablist]", ".screen-only"].map(selector => css(selector))
  tab = open_record()
  expect controls.all(control => tab.is_visible(control))

  tab.resize(paper_width, 1040)
  if each(false, true) { tab.click("Edit the form") }
  tab.set_printing(true)
  expect not controls.any(control => tab.is_visible(control))
  expect not tab.is_visible("Edit the form")
  expect tab.has_text(css(".record-heading p"), "Approved by Ines on March 1, 2027.")
  expect_whole_record(tab)

  // Paper doesn't scroll, so each box around the list and the notices has to hold all of them.
  for part in ["tbody tr:last-child", ".notice:last-of-type"] {
    inner = tab.bounding_box(css(part))
    for outer in tab.bounding_boxes(css("body :has({part})")) {
      expect inner.y + inner.height <= outer.y + outer.height + 1.0
      expect inner.x + inner.width <= outer.x + outer.width + 1.0
    }
  }

  expect not tab.overflows_horizontally(css("html"))
}

test "the list can be sorted by what each customer will pay" {
  set_time_limit(120s)
  tab = open_record()
  tab.click("Will pay")
  rows = tab.texts(css("tbody :is(th, td)")).chunks(6)
  plans = rows.map(cells => "{cells[2].words().list().last() else ""}")
  expect plans
    == List<Text>.filled(7, "Starter")
      + List<Text>.filled(12, "Team")
      + List<Text>.filled(9, "Business")
}

test "a printed list has room for long names from a file" {
  set_time_limit(120s)
  word = "W".repeat(90)
  var proposal = growth()
  proposal.retiring = [Name(word)]
  tab = open_with_file(
    file_of(["{word},{word},{word},999999.99,1,monthly,2027-03-31,,"]),
    proposal: proposal,
  )
  tab.click("Approval")
  tab.type("Approver’s name", "Ines")
  tab.click("Approve")
  tab.resize(paper_width, 1040)
  tab.set_printing(true)
  last = tab.bounding_box(css("tbody td:last-child"))
  expect last.x + last.width <= F64(paper_width) and not tab.overflows_horizontally(css("html"))
}
