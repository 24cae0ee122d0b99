import ./fixtures { acme, day }

test "a renewal on the very day counts" {
  expect acme.first_renewal_from(day("2027-04-15")) == day("2027-04-15")
  expect acme.first_renewal_from(day("2027-04-16")) == day("2027-05-15")
}

test "a yearly customer who has just renewed waits a year" {
  yearly = Customer { ..acme, billing: :yearly }
  expect yearly.first_renewal_from(day("2027-01-16")) == day("2028-01-15")
}

test "a renewal on the 31st comes back after February" {
  late = Customer { ..acme, renews_on: day("2027-01-31") }
  expect late.first_renewal_from(day("2027-02-01")) == day("2027-02-28")
  expect late.first_renewal_from(day("2027-03-01")) == day("2027-03-31")
  expect late.first_renewal_from(day("2199-12-31")) == day("2199-12-31")
}

test "a yearly customer is paid up to their first renewal once the notice has run" {
  yearly = Customer { ..acme, billing: :yearly, renews_on: day("2028-02-29") }
  expect yearly.paid_through(day("2028-02-29")) == day("2028-02-28")
  expect yearly.paid_through(day("2028-03-01")) == day("2029-02-27")
  expect yearly.paid_through(day("2199-12-31")) == day("2200-02-27")
  expect acme.paid_through(day("2027-03-01")) is none
}
