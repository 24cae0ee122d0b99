// Sums on dates, and the way that the page and the notices write them.
import time { Date }

// A date that someone may enter. The limits turn away a year that's only half typed, and keep every
// sum below far from the calendar's end.
pub type FormDate = Date where 2000 <= it.year <= 2199, "Enter a year from 2000 to 2199."

pub fn days_after(date: Date, days: Int) -> Date {
  date.plus_days(days) else panic("a form's dates are far from the calendar's end")
}

pub fn months_after(date: Date, months: Int) -> Date {
  date.plus_months(months) else panic("a form's dates are far from the calendar's end")
}

pub fn later(a: Date, b: Date) -> Date {
  if a < b { b } else { a }
}

pub fn long_date(date: Date) -> Text {
  "{time.month_names[date.month - 1]} {date.day}, {date.year}"
}

pub fn short_month(date: Date) -> Text { time.month_names[date.month - 1].first_bytes(3) }

pub fn short_date(date: Date) -> Text { "{short_month(date)} {date.day}, {date.year}" }

expect long_date(Date { year: 2027, month: 9, day: 3 }) == "September 3, 2027"
expect short_date(Date { year: 2027, month: 12, day: 31 }) == "Dec 31, 2027"
