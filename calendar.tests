fn dates(start: Str, interval: Interval, periods: Count) -> Text {
  first = Date.parse(start) else panic("that's a date")
  service_dates(first, interval, periods).map(date => "{date}").join(" ")
}

expect dates("2027-12-20", :days(10), 2) == "2027-12-20 2027-12-30 2028-01-09"
expect dates("2028-01-31", :months(1), 2) == "2028-01-31 2028-02-29 2028-03-31"
expect dates("2027-01-07", :days(Int.max_value()), 0) == "2027-01-07"
expect dates("9999-12-30", :days(1), 1) == "9999-12-30 9999-12-31"

test "a plan can't run off the calendar" {
  expect dates("9999-12-30", :days(1), 2) fails :ends_too_late
  expect dates("2027-01-07", :months(12), Int.max_value()) fails :ends_too_late
  expect dates(
    "2027-01-07",
    each(:days(Int.max_value()), :months(Int.max_value())),
    2,
  ) fails :ends_too_late
}

test "a date is reached by the first service that's on or after it" {
  start = Date { year: 2027, month: 12, day: each(1, 15, 29, 31) }
  interval = each(Interval.days(1), :days(7), :months(1), :months(2))
  services = service_dates(start, interval, 130)
  for offset in -70..130 {
    date = try start.plus_days(offset)
    expect services.find_where(service => service >= date) == periods_before(start, interval, date)
  }
}
