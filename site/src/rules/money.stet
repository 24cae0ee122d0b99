// Every price is a rate for one month, even for a customer who is billed once a year.

pub type Usd = Decimal(2)
pub type Price = Usd where 0 <= it <= 1_000_000, "Enter a price from 0 to 1,000,000."
pub type Percent = Int where 0 <= it <= 100, "Enter a percentage from 0 to 100."

// A fraction of a cent goes to the customer.
pub fn discounted(price: Price, percent: Percent) -> Price {
  claim result <= price
  claim 0 <= price.units * (100 - percent) - result.units * 100 < 100

  Usd.units(price.units * (100 - percent) / 100)
}

// Whole dollars are written without their cents.
pub fn dollars(amount: Usd) -> Text {
  sign = if amount < 0 { "−" } else { "" }
  cents = amount.units.abs()
  whole = "{sign}${(cents / 100).with_commas()}"
  if cents % 100 == 0 { whole } else { "{whole}.{(cents % 100).zero_pad(2)}" }
}

expect discounted(19.99, 25) == 14.99
expect dollars(1250) == "$1,250"
expect dollars(-3.05) == "−$3.05"
