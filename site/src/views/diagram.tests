import test_tabs { css }
import ../browsing { destinations, growth, load, open_coded_draft, open_with_file }
import ../files { crowded_file, file_of, repeated_a }
import ../rules/names { Name }
import ../rules/proposal { Audience, Move, Plan }

with test_tabs

test "up to 40 customers are threads, and more are bands" {
  tab = open_with_file(repeated_a(50))
  expect tab.count(css(".thread")) == 40 and tab.count(css(".band")) == 0

  tab.click("Retire Basic")
  expect destinations(tab) == "Growth 40, Stranded 10" and tab.count(css(".thread")) == 0
  tips = [
    "Pro → Growth: 10 customers · Loses a feature",
    "Pro → Growth: 20 customers · Ready",
    "Pro → Stranded: 10 customers · Needs a fix",
    "Basic → Growth: 10 customers · Ready",
  ]
  expect tab.count(css(".band")) == 4
  for tip in tips { expect tab.count(css(".band[data-tip='{tip}']")) == 1 }

  // Ten of the fifty have a fifth of the 280 pixels, at the bottom of Pro and all of Stranded.
  expect tab.attribute(css(".band.blocked"), "d")
    == "M 0 178 C 50 178 50 254 100 254 V 310 C 50 310 50 234 0 234 Z"
}

test "the 41st customer turns the threads into a band for each way that they fare" {
  set_time_limit(120s)
  rows = List.filled_by(41, i => {
    (seats, feature) = (if i < 38 { 1 } else { 11 }, if i < 8 { "wh_out" } else { "csv_exp" })
    "N{i},Acme,pro_2019,40,{seats},monthly,2027-03-31,,{feature}"
  })

  tab = open_coded_draft()
  tab.click("Retire lite_v1")
  load(tab, file_of(rows))
  expect tab.count(css(".thread")) == 0 and tab.count(css(".band")) == 3
  expect [1, 2, 3].map(n => tab.attribute(css(".band:nth-of-type({n})"), "data-tip") else "") == [
    "pro_2019 → Growth: 8 customers · Loses a feature",
    "pro_2019 → Growth: 30 customers · Ready",
    "pro_2019 → Stranded: 3 customers · Needs a fix",
  ]

  load(tab, file_of(rows[..40]))
  expect tab.count(css(".thread")) == 40 and tab.count(css(".band")) == 0
}

test "2,000 customers on 20 plans fit on one screen, with no label on another" {
  set_time_limit(240s)
  var proposal = growth()
  proposal.retiring = List.filled_by(20, i => Name("Plan {i}"))
  proposal.plans = List.filled_by(20, i => Plan { id: i + 1, name: "New {i}", seat_limit: 11 })
  proposal.moves = List.filled_by(20, i => {
    Move { id: i + 1, plan_id: i + 1, audience: Audience { plan: Name("Plan {i}") } }
  })

  tab = open_with_file(crowded_file(2000), proposal: proposal)
  tab.resize(1280, 720)
  expect tab.bounding_box(css("figure")).height <= 560.0
  labels = tab.bounding_boxes(css(".sources b"))
  expect labels.size == 20
  for i in 1..20 { expect not labels[i].overlaps(labels[i - 1]) }
}
