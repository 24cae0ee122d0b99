// Turns migrations into spans of days, for the timeline to draw.
import time { Date, days_between }
import ./rules/calendar { days_after, later, months_after }
import ./rules/migration { Migration }
import ./rules/money { Price }
import ./rules/proposal { Schedule }

const max_ticks = 8
const max_years = 3

pub table Phase | label: Str {
  unchanged     | "Same price"
  lower         | "Pays less"
  higher        | "Pays more"
  breach        | "Too soon"
}

// `until` is the first day that isn't in the span.
pub data Span { from: Date, until: Date }
pub data Stretch { span: Span, phase: Phase, price: Price }

// Whole months, which take in every date that's drawn and leave room to see the last price. A
// file can have guarantees that ended years before it was loaded, and those don't stretch it. Nor
// does anything stretch it past the month that's three years after moves begin.
pub fn whole_span(migrations: [Migration], schedule: Schedule, loaded_on: Date?) -> Span {
  spec begins = schedule.starts_on
  claim result.until.day == 1
    and (result.until.year - begins.year) * 12 + result.until.month - begins.month <= 37
  claim result.from < result.until

  dates = migrations.flat_map(it => turning_points(it, schedule))
    + [schedule.notice_on, schedule.notice_ends_on()]
  starts = dates.filter(day => day >= (loaded_on else day))
    + migrations.map(it => it.moves_on)
    + [schedule.notice_on]
  (some(first), some(last)) = (starts.min(), dates.max()) else panic("the notices have a date")
  limit = months_after(schedule.starts_on.with_day(1), max_years * 12 + 1)

  // If moves begin years before the notices, even the first date can be past the limit.
  from = if first < limit { first } else { schedule.starts_on }
  until = months_after(last.with_day(1), 2)
  Span { from: from.with_day(1), until: if until < limit { until } else { limit } }
}

pub fn Span.percent_at(self, day: Date) -> F64 {
  100.0 * F64(days_between(@from, day)) / F64(days_between(@from, @until))
}

pub fn Span.ticks(self) -> List<Date> {
  months = @from.months_until(@until)
  step = months.ceil_div(max_ticks)
  List.filled_by(months / step, i => months_after(@from, i * step))
}

// Whether the customer's row has something that the whole span has no room for.
pub fn goes_on(migration: Migration, schedule: Schedule, whole: Span) -> Bool {
  // A row with no mark hides no move, no change of price and no day of a guarantee.
  claim result or migration.moves_on < whole.until
  claim result or every day: Date {
    day < whole.until
      or (migration.price_on(day) == migration.plan.price
        and not migration.customer.is_guaranteed_on(day))
  }

  migration.full_price_from >= whole.until
    or migration.customer.is_guaranteed_on(whole.until)
    or phase_on(whole.until, migration, schedule) == :breach
}

// Cuts the row wherever the customer's price changes, or a breach starts or ends. If it goes on,
// the last stretches are beyond the whole span.
pub fn stretches(migration: Migration, schedule: Schedule, whole: Span) -> List<Stretch> {
  var found = List<Stretch>()
  cuts = turning_points(migration, schedule) + [whole.from, schedule.notice_ends_on()]
  for from in cuts.filter(day => day >= whole.from).sorted() {
    (phase, price) = (phase_on(from, migration, schedule), migration.price_on(from))
    if edit found.last() is some(last) {
      if last.phase == phase and last.price == price { continue }
      last.span.until = from
    }

    found.push(Stretch { span: Span { from, until: later(from, whole.until) }, phase, price })
  }

  found
}

// Whether any of it is both too soon and beyond the end of the whole span.
pub fn Stretch.is_too_soon_beyond(self, whole: Span) -> Bool {
  @phase == :breach and @span.until > whole.until
}

pub fn guarantee_ends_on(migration: Migration) -> Date? {
  days_after(try migration.customer.guaranteed_through, 1)
}

fn turning_points(migration: Migration, schedule: Schedule) -> List<Date> {
  var dates: List<Date> = [migration.moves_on, migration.charged_from, migration.full_price_from]
  if guarantee_ends_on(migration) is some(day) { dates.push(day) }
  if migration.breaks_paid_year(schedule) and migration.paid_through(schedule) is some(last_day) {
    dates.push(days_after(last_day, 1))
  }

  dates
}

fn phase_on(day: Date, migration: Migration, schedule: Schedule) -> Phase {
  (customer, price) = (migration.customer, migration.price_on(day))
  if migration.moves_on <= day < schedule.notice_ends_on() { return :breach }
  is_paid_for = migration.paid_through(schedule) is some(last_day) and day <= last_day
  if is_paid_for and migration.is_worse_off_on(day) { return :breach }
  if price == customer.price { return :unchanged }
  if price < customer.price { return :lower }
  if customer.is_guaranteed_on(day) { :breach } else { :higher }
}
