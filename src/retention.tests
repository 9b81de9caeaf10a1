import time

fn at(text: Str) -> Moment { time.parse(text) else panic("not a time") }

test Period.parse {
  "30 days"                   => some(:days(30))
  "1 month"                   => some(:months(1))
  " 7  years "                => some(:years(7))
  "forever"                   => some(:forever)
  ""                          => none
  "7"                         => none
  "-1 days"                   => none
  "1.5 years"                 => none
  "3 weeks"                   => none
  "1 year 6 months"           => none
  "99999999999999999999 days" => none
}

test "a period reads back as it's printed" (period: Period) {
  expect Period.parse("{period}") == period
}

test "a period is exceeded just after its last moment" {
  (period, start, end) = each(
    (Period.days(0), "2026-03-01T10:00:00Z", "2026-03-01T10:00:00Z"),
    (Period.days(30), "2026-02-01T10:00:00Z", "2026-03-03T10:00:00Z"),
    (Period.months(1), "2026-12-07T23:59:59Z", "2027-01-07T23:59:59Z"),
    (Period.months(1), "2026-01-31T10:00:00Z", "2026-02-28T10:00:00Z"),
    (Period.years(7), "2020-01-07T10:00:00Z", "2027-01-07T10:00:00Z"),
    (Period.years(7), "2020-02-29T10:00:00Z", "2027-02-28T10:00:00Z"),
    (Period.years(1), "1969-06-01T10:00:00Z", "1970-06-01T10:00:00Z"),
  )
  expect not period.is_exceeded(at(start), at(end))
  expect period.is_exceeded(at(start), at(end) + 1ms)
}

test "a period that outlasts the calendar is never exceeded" {
  period = each(Period.forever, Period.years(9000), Period.years(1 << 56), Period.days(1 << 56))
  expect not period.is_exceeded(at("2020-01-01T00:00:00Z"), at("9999-12-31T23:59:59Z"))
}
