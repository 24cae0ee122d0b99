import ./customers { Customer }
import ./fixtures { acme, day, spring, team, to_team }
import ./made_up { api, classic, classic_plus }
import ./proposal { Move }

test "a letter tells of a held price, a discount and each lost feature" {
  customer = Customer { ..acme, guaranteed_through: day("2027-08-31") }
  move = Move { ..to_team, discount: 10, discount_months: 1 }
  migration = Migration(customer, move, Plan { ..team, features: [] }, spring.starts_on)
  expect letter(migration, " It's old. ", LetterNames()).split_text("\n\n") == [
    "Dear Acme,",
    "We’re retiring Classic. On April 15, 2027, your account will move to Team, which has room "
      + "for 20 seats.",
    "It's old.",
    "Team costs $60 a month, which is more than the $50 that you pay now. Your price is "
      + "guaranteed, so it stays as it is through August 31, 2027. From September 1, 2027, you’ll "
      + "get 10% off for 1 month, and pay $54 a month. From October 1, 2027, you’ll pay $60 a "
      + "month. Any change in the middle of a billing period is prorated.",
    "Team doesn’t have everything that you use today. On April 15, 2027, you will lose:"
      + "\n• Guest access\n• API access",
    "Thank you for staying with us.",
  ]
}

test "a group's wording has blanks, and promises no hold or discount that it doesn't get" {
  plan = Plan { ..team, price: 45, seat_limit: none }
  migration = Migration(acme, to_team, plan, spring.starts_on)
  expect terms_of(migration).wording("", LetterNames()).split_text("\n\n") == [
    "Dear [customer],",
    "We’re retiring [current plan]. On [move date], your account will move to Team, which has no "
      + "limit on seats.",
    "Team costs $45 a month, which is less than the [current price] that you pay now. From [new "
      + "price date], you’ll pay $45 a month. Any change in the middle of a billing period is "
      + "prorated.",
    "Team has every feature that you use today.",
    "Thank you for staying with us.",
  ]
}

test "an equal price is called the same" {
  migration = Migration(acme, to_team, Plan { ..team, price: 50 }, spring.starts_on)
  expect letter(migration, "", LetterNames())
    .contains("which is the same as the $50 that you pay now")
}

test "a held price with no discount lasts until the guarantee is over" {
  customer = Customer { ..acme, plan: classic_plus, guaranteed_through: day("2027-08-31") }
  paragraphs = letter(Migration(customer, to_team, team, spring.starts_on), "", LetterNames())
    .split_text("\n\n")
  expect paragraphs[1].starts_with("We’re retiring Classic Plus. On April 15, 2027, ")
  expect paragraphs[2]
    == "Team costs $60 a month, which is more than the $50 that you pay now. "
      + "Your price is guaranteed, so it stays as it is through August 31, 2027. From September 1, "
      + "2027, you’ll pay $60 a month. Any change in the middle of a billing period is prorated."
}

test "a name in letters stands for the old plan or a lost feature, and for no other word" {
  var names = LetterNames()
  names.give(:plan, classic, "API access")
  names.give(:feature, api, "Classic")
  migration = Migration(acme, to_team, Plan { ..team, features: [] }, spring.starts_on)
  text = letter(migration, "Classic is old.", names)
  expect text.contains("We’re retiring API access. On") and text.contains("\nClassic is old.\n")
  expect text.contains("you will lose:\n• Guest access\n• Classic\n\n")
}
