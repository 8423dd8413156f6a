// Works out the dates of a plan's services.

import time { Date }
import ./inputs { Count, Interval, Problem, Request }
import ./outputs { Period }
import ./rules

// Returns the first day of each period, and then the day after the last period.
pub fn service_dates(start: Date, interval: Interval, periods: Count) -> List<Date> fails Problem {
  claim if rules.ends_in_time(start, interval, periods) { succeeds } else { fails :ends_too_late }
  claim if succeeds {
    result.size == periods + 1
      and every at, date in result { rules.is_service_date(start, interval, at, date) }
  }

  var dates = List<Date>()
  for period in 0..=periods {
    dates.push(service_date(start, interval, period) else fail :ends_too_late)
  }

  dates
}

// Counts from the start and not from the last service, so that a plan which starts on the 31st
// returns to the 31st after February.
fn service_date(start: Date, interval: Interval, period: Count) -> Date? {
  claim (result is not none) == rules.ends_in_time(start, interval, period)
  claim if result is some(date) { rules.is_service_date(start, interval, period, date) }

  proof time.epoch_day_round_trip(start)
  match interval {
    :days(count) => start.plus_days(try count.checked_mul(period))
    :months(count) => start.plus_months(try count.checked_mul(period))
  }
}

// Returns how many periods pass before the first service that's on or after `date`.
pub fn periods_before(start: Date, interval: Interval, date: Date) -> Count {
  claim rules.is_reached_after(start, interval, result, date)

  periods = match interval {
    :days(count) => (date.day_number() - start.day_number()).ceil_div(count)
    :months(count) => {
      months = 12 * (date.year - start.year) + date.month - start.month
      (months + Int(date.day > start.day)).ceil_div(count)
    }
  }

  max(periods, 0)
}

// A later service has a later date.
pub proof fn dates_rise(
  start: Date,
  interval: Interval,
  a: Int,
  date_a: Date,
  b: Int,
  date_b: Date,
) {
  require rules.is_service_date(start, interval, a, date_a)
  require rules.is_service_date(start, interval, b, date_b)
  claim (date_a <= date_b) == (a <= b)
}

pub proof fn ends_rise(request: Request, periods: [Period]) {
  require rules.follows_calendar(request, periods)
  claim rules.are_in_order(periods)
}

pub proof fn reaches_service(start: Date, interval: Interval, periods: Int, date: Date) {
  require rules.is_service_date(start, interval, periods, date)
  claim rules.is_reached_after(start, interval, periods, date)
}
