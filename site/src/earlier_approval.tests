// Approvals that earlier versions of the page saved: before paid years and retired names were
// checked, before customers could be loaded, and before there were names in letters.
import codec
import json
import sha256 { sha256 }
import test_tabs { css }
import ./browsing {
  approved_by, download_all, enter, mended, name_field, open_coded_draft, sign_off, unfold_names,
  verdict,
}
import ./rules/made_up { classic_plus, phone_support, solo }
import ./rules/request { Request }
import ./saving { current_area, earlier_area, open_saved_text }

with test_tabs

// That version of the page wrote this. It's the mended sample with Move 2 at once, signed by Ines.
const hasty_text: Str = embed "earlier_approval.json"
const mended_text = hasty_text.replace("at_start", "at_renewal")

// A later version wrote this, just before names in letters. It has file B, and Ines signed it too.
const coded_text: Str = embed "coded_approval.json"

// The hashes of its list, letters and record, as that version made them.
const coded_hashes: List<Text> = [
  "2956ed71e65559bb594f0652c2aeb8b66542619c78b11872823c83f90b0df1ab",
  "26ac327889ba74d8cfdab52337789f883dfd2c8c50564a896548842a1fedd6f2",
  "582ca426dcbfea9c0c491bc343b6fd752b968c5235427f72f8e8843b969c26a1",
]

const lapse = "Ines’s approval of March 1, 2027 no longer holds, since today’s rules refuse this "
  + "request. It’s a draft again."

test "an approval that breaks a paid year opens as a draft, and says so until the next edit" {
  set_time_limit(120s)
  tab = open_saved_text(hasty_text)
  expect verdict(tab) == "3 problems" and not tab.is_disabled("Retire Solo")
  expect tab.count(css(".exception")) == 6
  tab.reload()
  for name in ["Customers", "Timeline", "Notices", "Approval", "Dry run"] {
    tab.click(name)
    expect tab.is_visible(lapse)
  }

  tab.click("Move them at renewal")
  expect verdict(tab) == "Ready to approve" and not tab.is_visible(lapse)
  tab.click("Undo")
  expect not tab.is_visible(lapse)
  tab.click("Redo")
  tab.reload()
  expect verdict(tab) == "Ready to approve"
  sign_off(tab, losing: 7)
  expect verdict(tab) == "Approved" and not tab.is_visible(lapse)
}

test "so does one whose new plan has a retired plan's name, wherever it was saved" {
  area = each(earlier_area, current_area)
  tab = open_saved_text(mended_text.replace("Team", "Classic"), area: area)
  expect verdict(tab) == "1 problem" and tab.is_visible(lapse)
  enter(tab, css("#plan-2 [name=name]"), "Team")
  expect verdict(tab) == "Ready to approve" and not tab.is_visible(lapse)
}

test "a sound one opens approved, with the very list, letters and record that it had" {
  set_time_limit(120s)
  tab = open_saved_text(mended_text)
  tab.click("Approved")
  expect not tab.is_visible(lapse)

  // These are the hashes of the files that earlier versions made.
  expect download_all(tab).map(text => codec.hex(sha256(text))) == [
    "2dc8f0d66ab55ca74e52c468aa0876218d101f88f410a4f70ce5376c0cdb6759",
    "fbc3bc77ee2e85bb1397dbcf0bc153e4465a7cab31daf0d04293b5089abde0e5",
    "6d77eac7ac39dc29bde8625b9c46abeb42e715ffc6837b4d7b64f9103ef5f886",
  ]
}

test "every part of an earlier request is read as it was" {
  expect json.try_decode<Request>(mended_text) == approved_by("Ines", mended())

  // These are the names and conditions that the sample's form doesn't use.
  text = mended_text
    .replace(`"retiring":["classic",`, `"retiring":["solo",`)
    .replace(
      `{"max_seats":5,"uses_any":[]`,
      `{"plan":"classic_plus","billing":"yearly","uses_any":["phone_support"]`,
    )
  var proposal = mended()
  proposal.retiring[0] = solo
  edit audience = proposal.moves[0].audience
  (audience.plan, audience.billing, audience.max_seats) = (classic_plus, :yearly, none)
  audience.uses_any = [phone_support]
  expect json.try_decode<Request>(text)?.proposal == proposal
}

test "file B's downloads are as they were before names in letters, whenever it was approved" {
  set_time_limit(120s)
  is_earlier = each(true, false)
  tab = if is_earlier { open_saved_text(coded_text) } else { open_coded_draft() }
  if is_earlier { tab.click("Approved") } else { sign_off(tab, losing: 2) }
  expect download_all(tab).map(text => codec.hex(sha256(text))) == coded_hashes
}

test "an approval lapses if one of its retired plans has no customers" {
  text = coded_text
    .replace(`"plan":"pro_2019"`, `"plan":"pro-2019"`)
    .replace(`"plans":["pro_2019"`, `"plans":["pro-2019"`)
  tab = open_saved_text(text)
  expect verdict(tab) == "1 problem" and tab.is_visible(lapse)
}

// Each name has its kind, the file's name and the words, which are saved just as they're given.
fn with_names(names: [(Str, Str, Str)]) -> Text {
  entries = names.map(((kind, original, words)) => {
    "\{\"kind\":\"{kind}\",\"original\":\"{original}\",\"words\":\"{words}\"}"
  })

  coded_text.replace(
    `"exceptions":{}`,
    `"exceptions":{},"letter_names":{"entries":[` + entries.join(",") + "]}",
  )
}

test "an approval lapses if two of its features read the same in letters" {
  tab = open_saved_text(with_names([("feature", "wh_out", "Sand\u{ad}box")]))
  expect verdict(tab) == "1 problem" and tab.is_visible(lapse)
}

test "an approval with an invisible name still holds, as if it had no name" {
  set_time_limit(120s)
  tab = open_saved_text(with_names([("feature", "wh_out", "\u{3164}")]))
  tab.click("Approved")
  expect download_all(tab).map(text => codec.hex(sha256(text))) == coded_hashes
  expect tab.count(css(".names .badge")) == 0
}

test "a draft's invisible names aren't counted, offered or listed, and its others are" {
  set_time_limit(120s)
  text = with_names([
    ("plan", "pro_2019", "\u{3164}"),
    ("feature", "wh_out", "Webhooks"),
    ("feature", "fax", "\u{2060}\u{ad}"),
  ])
  tab = open_saved_text(text.cut_text(",\n\"signature\"").0 + "}")
  expect tab.texts(css(".names .badge")) == ["1 name"]
  unfold_names(tab)
  expect tab.texts(css(".names label")) == ["pro_2019", "lite_v1", "csv_exp", "wh_out", "Sandbox"]
  expect tab.value(name_field("plan pro_2019")) == ""

  sign_off(tab, losing: 2)
  expect tab.texts(css(".given-names li")) == ["The feature wh_out is called “Webhooks”."]
  letter = download_all(tab)[1].split_text("=== Notice")[1]
  expect letter.contains("Dear Moss & Reed,\n\nWe’re retiring pro_2019. ")
  expect letter.contains("you will lose:\n• Webhooks\n• Sandbox\n\n")
}
