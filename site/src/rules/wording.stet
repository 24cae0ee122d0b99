// The words of a notice. They come from the terms, which a group shares, and from details that are
// each customer's own. One function writes both a group's wording and a customer's letter.
import ./calendar { days_after, long_date }
import ./letter_names { LetterNames }
import ./migration { Migration }
import ./money { Percent, Price, dollars }
import ./names { Feature }
import ./proposal { Months, Plan }

pub table PriceChange | comparison: Str {
  higher              | "more than"
  same                | "the same as"
  lower               | "less than"
}

pub data Discount { percent: Percent, months: Months, price: Price }

pub data Terms {
  plan: Plan,
  change: PriceChange,
  is_price_held: Bool,
  discount: Discount?,
  lost: List<Feature>,  // By the file's names, so that a name in letters never merges two groups.
}

// The defaults are the blanks that a group's wording shows.
data Details {
  name: Text = "[customer]",
  old_plan: Text = "[current plan]",
  old_price: Text = "[current price]",
  moves_on: Text = "[move date]",
  held_through: Text = "[last guaranteed day]",
  discount_from: Text = "[discount date]",
  full_price_from: Text = "[new price date]",
}

pub fn terms_of(migration: Migration) -> Terms {
  claim never panics
  claim result.plan == migration.plan and result.lost == migration.lost_features()
  claim (result.change == :higher) == (migration.plan.price > migration.customer.price)
  claim (result.change == :lower) == (migration.plan.price < migration.customer.price)
  claim result.is_price_held == (migration.moves_on < migration.charged_from)
  claim match result.discount {
    none => migration.move.discount == 0
    some(offer) => offer.percent == migration.move.discount > 0
      and offer.months == migration.move.discount_months
      and offer.price == migration.price_on(migration.charged_from)
  }

  (now, then) = (migration.customer.price, migration.plan.price)
  discount = Discount {
    percent: migration.move.discount,
    months: migration.move.discount_months,
    price: migration.discounted_price(),
  }

  Terms {
    plan: migration.plan,
    change: if then > now { :higher } else if then < now { :lower } else { :same },
    is_price_held: migration.is_price_held(),
    discount: if migration.has_discount() { discount } else { none },
    lost: migration.lost_features(),
  }
}

fn details_of(migration: Migration, names: LetterNames) -> Details {
  spec customer = migration.customer
  claim result.name == customer.name and result.old_plan == names.in_letters(:plan, customer.plan)
  claim result.old_price == dollars(customer.price)
  claim result.moves_on == long_date(migration.moves_on)
  claim result.discount_from == long_date(migration.charged_from)
  claim result.full_price_from == long_date(migration.full_price_from)
  claim if migration.moves_on < migration.charged_from {
    customer.guaranteed_through is some(last_day) and result.held_through == long_date(last_day)
  }

  Details {
    name: migration.customer.name,
    old_plan: names.in_letters(:plan, migration.customer.plan),
    old_price: dollars(migration.customer.price),
    moves_on: long_date(migration.moves_on),
    held_through: long_date(days_after(migration.charged_from, -1)),
    discount_from: long_date(migration.charged_from),
    full_price_from: long_date(migration.full_price_from),
  }
}

// The text itself names every feature that the customer uses and that their new plan lacks.
pub spec fn names_every_loss(text: Str, migration: Migration, names: LetterNames) -> Bool {
  every feature in migration.customer.features {
    feature.is_in(migration.plan.features) or text.contains(names.in_letters(:feature, feature))
  }
}

// The text gives the customer's own terms, with a blank wherever their letter has a detail.
pub spec fn is_wording_for(text: Str, migration: Migration) -> Bool {
  tells(text, terms_of(migration), Details {})
}

pub spec fn is_letter_for(text: Str, migration: Migration, names: LetterNames) -> Bool {
  tells(text, terms_of(migration), details_of(migration, names))
}

// The claims on `terms_of` and `details_of` say that these are the customer's own.
spec fn tells(text: Str, terms: Terms, details: Details) -> Bool {
  text.starts_with("Dear {details.name},")
    and tells_of_move(text, terms.plan, details)
    and tells_of_price(text, terms, details)
}

spec fn tells_of_move(text: Str, plan: Plan, details: Details) -> Bool {
  text.contains(
    "retiring {details.old_plan}. On {details.moves_on}, your account will move to {plan.title()}"
  )
}

spec fn tells_of_price(text: Str, terms: Terms, details: Details) -> Bool {
  text.contains("{terms.change.comparison} the {details.old_price} that you pay now")
    and text.contains(
      "From {details.full_price_from}, you’ll pay {dollars(terms.plan.price)} a month"
    )
    and (not terms.is_price_held
      or text.contains("it stays as it is through {details.held_through}"))
    and if terms.discount is some(discount) {
      months = discount.months.with_noun("month", "months")
      text.contains(
        "From {details.discount_from}, you’ll get {discount.percent}% off for {months}, and pay {dollars(discount.price)} a month"
      )
    }
}

pub fn letter(migration: Migration, explanation: Str, names: LetterNames) -> Text {
  claim names_every_loss(result, migration, names)
  claim is_letter_for(result, migration, names)

  write(terms_of(migration), details_of(migration, names), explanation, names)
}

pub fn Terms.wording(self, explanation: Str, names: LetterNames) -> Text {
  claim every feature in @lost { result.contains(names.in_letters(:feature, feature)) }
  claim tells(result, self, Details {})

  write(self, Details {}, explanation, names)
}

fn write(terms: Terms, details: Details, explanation: Str, names: LetterNames) -> Text {
  claim every feature in terms.lost { result.contains(names.in_letters(:feature, feature)) }
  claim tells(result, terms, details)

  var text = "Dear {details.name},\n\n{about_move(terms.plan, details)}\n\n"
  if not explanation.is_blank() { text.add("{explanation.trim()}\n\n") }
  text.add("{about_price(terms, details)}\n\n")
  text.add(about_features(terms, details, names))
  text.add("\n\nThank you for staying with us.")
  text
}

fn about_move(plan: Plan, details: Details) -> Text {
  claim tells_of_move(result, plan, details)

  room = if plan.seat_limit is some(limit) {
    "room for {limit.with_noun("seat", "seats")}"
  } else {
    "no limit on seats"
  }

  "We’re retiring {details.old_plan}. On {details.moves_on}, your account will move to "
    + "{plan.title()}, which has {room}."
}

fn about_price(terms: Terms, details: Details) -> Text {
  claim tells_of_price(result, terms, details)

  var text = "{terms.plan.title()} costs {dollars(terms.plan.price)} a month, which is "
    + "{terms.change.comparison} the {details.old_price} that you pay now. "

  if terms.is_price_held {
    text.add("Your price is guaranteed, so it stays as it is through {details.held_through}. ")
  }

  if terms.discount is some(discount) {
    text.add("From {details.discount_from}, you’ll get {discount.percent}% off for ")
    text.add(
      "{discount.months.with_noun("month", "months")}, and pay {dollars(discount.price)} a month. "
    )
  }

  text.add("From {details.full_price_from}, you’ll pay {dollars(terms.plan.price)} a month. ")
  text.add("Any change in the middle of a billing period is prorated.")
  text
}

fn about_features(terms: Terms, details: Details, names: LetterNames) -> Text {
  claim every feature in terms.lost { result.contains(names.in_letters(:feature, feature)) }

  if terms.lost.is_empty() {
    return "{terms.plan.title()} has every feature that you use today."
  }

  var text = "{terms.plan.title()} doesn’t have everything that you use today. "
    + "On {details.moves_on}, you will lose:"

  for i, feature in terms.lost {
    invariant every named in terms.lost[..i] { text.contains(names.in_letters(:feature, named)) }

    name = names.in_letters(:feature, feature)
    text.add("\n• ")
    text.add(name)
    prove text.contains(name)
  }

  text
}
