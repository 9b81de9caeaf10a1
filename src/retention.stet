// How long mail is kept, and when that time has run out.
import time

pub type Period = days(Size) | months(Size) | years(Size) | forever

// Reads a period such as "30 days", "1 month", "7 years" or "forever".
pub fn Period.parse(text: Str) -> Period? {
  words = text.words().list()
  if words is ["forever"] { return :forever }
  [digits, unit] = words else return none
  count = try Size.of(try digits.parse_digits(10))
  match unit {
    "day" | "days" => :days(count)
    "month" | "months" => :months(count)
    "year" | "years" => :years(count)
    else => none
  }
}

pub Period is Shown {
  fn text(self) -> Text {
    (count, unit) = match self {
      :days(count) => (count, "day")
      :months(count) => (count, "month")
      :years(count) => (count, "year")
      :forever => return "forever"
    }

    if count == 1 { "1 {unit}" } else { "{count} {unit}s" }
  }
}

// Returns the last moment of the period that begins at `start`, or none if it outlasts the
// calendar. Months and years are the calendar's, in UTC, so seven years includes their leap days.
pub fn Period.end(self, start: Moment) -> Moment? {
  first_day = time.date(start)
  last_day = match self {
    :days(count) => first_day.plus_days(count)
    :months(count) => first_day.plus_months(count)
    :years(count) => first_day.plus_months(12 * count)
    :forever => none
  }

  start + 24h * time.days_between(first_day, try last_day)
}

pub fn Period.is_exceeded(self, start: Moment, now: Moment) -> Bool {
  claim if result { is_older_than(self, start, now) }
  claim if is_in_calendar(start) and is_in_calendar(now) and is_older_than(self, start, now) {
    result
  }

  // Whatever the calendar does, nothing goes before it has reached the shortest such period.
  claim if result {
    now.micros() - start.micros() > fewest_days(self) * micros_per_day
  } by {
    first_day = time.date(start)
    if self is :months(count) and first_day.plus_months(count) is some(last_day) {
      months_have_28_days(first_day, last_day, count)
    }

    if self is :years(count) and first_day.plus_months(12 * count) is some(last_day) {
      years_have_365_days(first_day, last_day, count)
    }
  }

  @end(start) is some(end) and now > end
}

const micros_per_day = 86_400_000_000

// The years 0 to 9999.
pub spec fn is_in_calendar(moment: Moment) -> Bool {
  -719_528 * micros_per_day <= moment.micros() < 2_932_897 * micros_per_day
}

spec fn fewest_days(period: Period) -> Int {
  match period {
    :days(count) => count
    :months(count) => 28 * count
    :years(count) => 365 * count
    :forever => 0
  }
}

// The age, from `start` to `now`, exceeds the period.
pub spec fn is_older_than(period: Period, start: Moment, now: Moment) -> Bool {
  match period {
    :days(count) => now.micros() - start.micros() > count * micros_per_day
    :months(count) => is_over_months(count, start, now)
    :years(count) => is_over_months(12 * count, start, now)
    :forever => false
  }
}

spec fn is_over_months(count: Int, start: Moment, now: Moment) -> Bool {
  first_day = time.date(start)
  count <= 120_000
    and first_day.plus_months(count) is some(last_day)
    and now.micros() - start.micros() > time.days_between(first_day, last_day) * micros_per_day
}

proof fn months_have_28_days(first: time.Date, last: time.Date, count: Size) {
  require first.plus_months(count) == last
  claim time.days_between(first, last) >= 28 * count
}

proof fn years_have_365_days(first: time.Date, last: time.Date, count: Size) {
  require first.plus_months(12 * count) == last
  claim time.days_between(first, last) >= 365 * count

  prove last.year == first.year + count and last.month == first.month

  same_month_is_years_apart(first.year, last.year, first.month)
  if last.day < first.day {
    // Only a leap day is missing from the same month of another year.
    prove first.month == 2 and first.day == 29 and last.day == 28 and count > 0
    same_month_is_years_apart(first.year + 1, last.year, 2)
    leap_february(first)
  }
}

spec fn month_start(year: time.Year, month: time.Month) -> time.Date {
  time.Date { year, month, day: 1 }
}

proof fn same_month_is_years_apart(first: time.Year, last: time.Year, month: time.Month) {
  require first <= last
  claim time.days_between(month_start(first, month), month_start(last, month))
    >= 365 * (last - first)
}

proof fn leap_february(date: time.Date) {
  require date.month == 2 and date.day == 29 and date.year < 9999
  claim time.days_between(month_start(date.year, 2), month_start(date.year + 1, 2)) == 366
}
