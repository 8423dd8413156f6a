// When the services are, and whether a unit has arrived by then.

part of rules

// Whether `date` is this many intervals after `start`. A month that's too short for the start's day
// has its service on its last day.
pub spec fn is_service_date(start: Date, interval: Interval, elapsed: Int, date: Date) -> Bool {
  match interval {
    :days(count) => time.epoch_day(date) == time.epoch_day(start) + count * elapsed
    :months(count) => month_number(date) == month_number(start) + count * elapsed
      and date.day == min(start.day, time.month_length(date.year, date.month))
  }
}

spec fn month_number(date: Date) -> Int { date.year * 12 + date.month }

// Whether `dates` are those of the services, up to the plan's end or the lead time's, whichever is
// later.
pub spec fn are_service_dates(request: Request, dates: [Date]) -> Bool {
  dates.size == max(request.periods, request.buying?.lead_time else 0) + 1
    and every at, date in dates { is_service_date(request.start, request.interval, at, date) }
}

// Whether each service that's at least this many intervals after `start` is on or after `date`.
pub spec fn is_reached_after(start: Date, interval: Interval, periods: Int, date: Date) -> Bool {
  every elapsed: Int {
    every service: Date {
      if elapsed >= periods and is_service_date(start, interval, elapsed, service) {
        date <= service
      }
    }
  }
}

// Whether each period runs from its own service date to the next.
pub spec fn follows_calendar(request: Request, periods: [Period]) -> Bool {
  every at, period in periods {
    is_service_date(request.start, request.interval, at, period.start)
      and is_service_date(request.start, request.interval, at + 1, period.end)
  }
}

pub spec fn are_in_order(periods: [Period]) -> Bool {
  every a in 0..periods.size {
    every b in 0..a { periods[b].end <= periods[a].end }
  }
}

pub spec fn periods_until(periods: [Period], date: Date) -> Int {
  periods.count(period => period.end <= date)
}

pub spec fn periods_apart(periods: [Period], a: Date, b: Date) -> Int {
  (periods_until(periods, a) - periods_until(periods, b)).abs()
}

pub spec fn has_arrived(unit: Unit, date: Date) -> Bool {
  if unit.arrives is some(arrival) { arrival <= date } else { true }
}
