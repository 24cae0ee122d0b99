import ./customers { Customer }
import ./fixtures { acme, day, simple, team }
import ./made_up { classic, classic_plus, roster_of, solo }
import ./record { Signature, approve }
import ./review { review }

const signature = Signature { name: "Ines", signed_on: day("2027-02-01") }

fn gaps_in(proposal: Proposal, roster: Roster) -> List<Gap> {
  find_gaps(proposal, roster, review(proposal, roster.customers), signature.signed_on)
}

test "the form has to retire something, and to tell its plans apart" {
  (blank, twin) = (Plan { id: 2, name: " " }, Plan { id: 3, name: "TEAM" })
  proposal = Proposal { ..simple, retiring: [], plans: [team, blank, twin] }
  expect gaps_in(proposal, roster_of([acme]))
    == [:unnamed(blank), :name_taken(twin), :nothing_retired]
  expect approve(proposal, roster_of([acme]), signature) is none
}

test "someone has to be on each plan that's being retired, even if they're exempt" {
  var proposal = Proposal { ..simple, retiring: [solo, classic_plus] }
  expect gaps_in(proposal, roster_of([acme])) == [:nobody_on([solo, classic_plus])]
  expect approve(proposal, roster_of([acme]), signature) is none
  proposal.retiring = [classic, solo]
  expect gaps_in(proposal, roster_of([acme])) == [:nobody_on([solo])]
  expect approve(proposal, roster_of([acme]), signature) is none
  proposal.retiring = [classic]
  proposal.exceptions["A1"] = :exempt("A charity")
  expect approve(proposal, roster_of([acme]), signature) is not none
}

test "a new plan can have an old plan's name only if that one is staying" {
  namesake = Plan { ..team, name: each("Classic Plus", "CLASSIC plus", " classic plus\u{a0}") }
  var proposal = Proposal { ..simple, plans: [namesake] }
  expect approve(proposal, roster_of([acme]), signature) is not none
  proposal.retiring.push(classic_plus)
  customers = [acme, Customer { ..acme, account: "A2", plan: classic_plus }]
  expect gaps_in(proposal, roster_of(customers)) == [:name_retired(namesake)]
  expect approve(proposal, roster_of(customers), signature) is none
}

test "a retired plan's name is barred from the new plans, both in the file and in letters" {
  var proposal = simple
  proposal.letter_names.give(:plan, acme.plan, "Legacy")
  expect approve(proposal, roster_of([acme]), signature) is not none
  proposal.plans[0].name = each("Classic", "legacy")
  expect approve(proposal, roster_of([acme]), signature) is none
}

test "a new plan's own name is judged as it reads too" {
  (blank, twin) = (Plan { id: 2, name: "\u{3164}" }, Plan { id: 3, name: "Te\u{ad}am" })
  namesake = Plan { id: 4, name: "\u{2060} Classic" }
  proposal = Proposal { ..simple, plans: [team, blank, twin, namesake] }
  expect gaps_in(proposal, roster_of([acme]))
    == [:unnamed(blank), :name_taken(twin), :name_retired_in_letters(namesake)]
  expect blank.title() == "Unnamed plan 2"
}

test "two of a file's features that read the same stay two, and one of them needs a name" {
  twins = [Name("Sandbox"), Name("Sand\u{200b}box")]
  roster = roster_of([Customer { ..acme, features: twins }])
  var proposal = simple
  expect gaps_in(proposal, roster) == [:features_alike(twins)]
  proposal.letter_names.give(:feature, twins[1], "Old sandbox")
  expect approve(proposal, roster, signature) is not none
}

test "a feature that the form offers counts, even if the file lacks it" {
  var proposal = simple
  proposal.letter_names.give(:feature, Name("fax"), "Telex")
  expect approve(proposal, roster_of([acme]), signature) is not none
  match each("plan", "move") {
    "plan" => proposal.plans[0].features.push(Name("telex"))
    else => proposal.moves[0].audience.uses_none.push(Name("telex"))
  }

  expect gaps_in(proposal, roster_of([acme])) == [:features_alike([Name("telex"), Name("fax")])]
}

test "a file's invisible feature is a problem only while a letter would list it as a blank" {
  unseen = Name("\u{3164}")
  roster = roster_of([Customer { ..acme, features: [unseen] }])
  var proposal = simple
  expect gaps_in(proposal, roster) == [:blank_loss]
  match each("name", "keep", "exempt") {
    "name" => proposal.letter_names.give(:feature, unseen, "Fax")
    "keep" => proposal.plans[0].features.push(unseen)
    else => proposal.exceptions["A1"] = :exempt("A charity")
  }

  expect approve(proposal, roster, signature) is not none
}
