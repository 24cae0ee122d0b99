import csv
import test_tabs { BrowserTab, css }
import ../browsing { download_all, enter, growth, open_with_file, sign_off, verdict }
import ../files { file_of, repeated_a }
import ../rules/proposal { Proposal }

with test_tabs

// Growth with room for Tern Clinic, so that it can be approved.
fn roomy() -> Proposal {
  var proposal = growth()
  proposal.plans[0].seat_limit = none
  proposal
}

fn turn(tab: BrowserTab, within: Str, page: Int) {
  tab.click(css("{within} nav button", text: "{page}"))
}

fn terns(from: Int, until: Int) -> List<Text> {
  List.filled_by(until - from, i => "Tern Clinic (N{(from + i + 1) * 5})")
}

test "2,000 customers are tried, approved, downloaded and kept" {
  set_time_limit(240s)
  tab = open_with_file(repeated_a(2000))
  expect verdict(tab) == "400 problems"
  expect tab.texts(css(".stats dd"))[0] == "1,200 of 1,600"
  expect tab.texts(css(".stranded .customer-link")) == terns(0, 10)
  turn(tab, ".stranded", 40)
  expect tab.texts(css(".stranded .customer-link")) == terns(390, 400)

  enter(tab, "Seat limit", "")
  sign_off(tab, losing: 800)
  tab.reload()
  tab.click("Approved")
  expect tab.texts(css(".stats dd"))[6..] == ["$80,000", "at full price, $68,200 now"]
  [list, letters, record] = download_all(tab) else panic("three were saved")
  rows = csv.rows(list, ',')[1..]
  expect rows.size == 1600 and rows.count(row => row[11] == "Webhooks") == 800
  expect rows[..400].map(row => row[0]) == List.filled_by(400, i => "N{i * 5 + 3}")
  expect letters.lines().count(line => line.starts_with("Dear ")) == 1600
  expect record.lines().count(line => line.contains(" moves from Pro to Growth.")) == 1600
}

test "a finding's pages have everyone once, and follow an edit that shortens it" {
  set_time_limit(120s)
  tab = open_with_file(repeated_a(105))
  for page in 1..=3 {
    turn(tab, ".stranded", page)
    expect tab.texts(css(".stranded .customer-link")) == terns(page * 10 - 10, min(page * 10, 21))
  }

  enter(tab, "Seat limit", "")
  turn(tab, ".losses", 5)
  expect tab.texts(css(".losses .customer-link"))
    == ["Moss, Reed & Co (N101)", "Tern Clinic (N105)"]
  enter(tab, "Seat limit", "10")
  expect tab.texts(css(".losses .customer-link")) == ["Moss, Reed & Co (N101)"]
}

test "a printout of any tab leaves nobody out" {
  set_time_limit(240s)
  tab = open_with_file(repeated_a(255), proposal: roomy())
  sign_off(tab, losing: 102)
  lists = [
    ("Dry run", ".losses li", 10, 102),
    ("Customers", "tbody tr", 50, 204),
    ("Timeline", ".who", 50, 204),
    ("Notices", ".notice li", 150, 204),
    ("Approval", "tbody tr", 50, 204),
    ("Approval", ".notice li", 150, 204),
  ]

  for (name, item, on_screen, on_paper) in lists {
    tab.click(name)
    expect tab.count(css(item)) == on_screen
    tab.set_printing(true)
    expect Set.of(tab.texts(css(item))).size == on_paper
    tab.set_printing(false)
  }
}

test "notices keep their numbers on a later page, and are all printed" {
  set_time_limit(120s)
  letters = ["A", "B", "C", "D", "E", "F"]
  rows = List.filled_by(64, i => {
    used = List.filled_by(6, bit => if (i >> bit) % 2 == 1 { letters[bit] } else { "" })
    "N{i},Acme,Pro,1,1,monthly,2027-03-31,,{used.join(";")}"
  })

  tab = open_with_file(file_of(rows))
  tab.click("Notices")
  turn(tab, ".panel >", 2)
  expect tab.texts(css(".notice h3")) == List.filled_by(14, i => "Notice {i + 51}: to Growth")
  tab.set_printing(true)
  expect tab.count(css(".notice")) == 64
}
