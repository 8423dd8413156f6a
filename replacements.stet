// Reads the dates on which units wear out from a plan's projected wear.

import time { Date }
import ./calendar
import ./inputs { Request, Unit }
import ./outputs { Period, Replacement }
import ./rules

// Returns them earliest first, and in the request's order on the same date.
pub fn due(request: Request, periods: [Period]) -> List<Replacement> {
  require every period in periods { period.wear.size == request.units.size }
  claim rules.lists_replacements(request, periods, result)
  claim rules.are_earliest_first(result)
  claim if rules.are_units_distinct(request.units) { rules.are_listed_once(result) }

  var replacements = List<Replacement>()
  for index, unit in request.units {
    if worn_out_on(request, periods, index) is some(date) {
      replacements.push(Replacement { unit: unit.name, date })
    }
  }

  replacements.sorted_by(replacement => replacement.date)
}

fn worn_out_on(request: Request, periods: [Period], index: Size) -> Date? {
  require index < request.units.size
  require every period in periods { period.wear.size == request.units.size }
  claim every date: Date {
    (result == date) == rules.wears_out_on(request, periods, index, date)
  }

  unit = request.units[index]
  most_useful_wear = unit.limit - unit.least_useful_life(request.positions)
  if unit.wear > most_useful_wear { return request.start }
  periods.first_where(period => period.wear[index] > most_useful_wear)?.end
}

// Wear never falls and dates only rise, so a unit that's due is worn out in every later period.
pub proof fn none_is_used_once_due(request: Request, periods: [Period], listed: [Replacement]) {
  require rules.follows_calendar(request, periods), rules.projects_exactly(request, periods)
  require rules.uses_nothing_worn_out(request, periods)
  require rules.lists_replacements(request, periods, listed)
  claim rules.retires_when_due(periods, listed)

  prove every at, period in periods {
    every index, unit in request.units {
      every date: Date {
        if period.layout.has(unit.name) and rules.wears_out_on(request, periods, index, date) {
          period.end <= date
        }
      }
    }
  } by {
    serves_before_wearing_out(request, periods, at, index, date)
  }
}

proof fn serves_before_wearing_out(
  request: Request,
  periods: [Period],
  at: Int,
  index: Int,
  date: Date,
) {
  require 0 <= at < periods.size, 0 <= index < request.units.size
  require rules.follows_calendar(request, periods), rules.projects_exactly(request, periods)
  require rules.uses_nothing_worn_out(request, periods)
  require periods[at].layout.has(request.units[index].name)
  require rules.wears_out_on(request, periods, index, date)
  claim periods[at].end <= date

  unit = request.units[index]
  prove every done in 0..=at {
    rules.wear_after(request, unit, periods[..done])
      <= rules.wear_after(request, unit, periods[..at])
  } by {
    wear_never_falls(request, unit, periods, done, at)
  }

  prove every later in at..periods.size { periods[at].end <= periods[later].end } by {
    calendar.dates_rise(
      request.start,
      request.interval,
      at + 1,
      periods[at].end,
      later + 1,
      periods[later].end,
    )
  }
}

proof fn wear_never_falls(request: Request, unit: Unit, periods: [Period], from: Int, to: Int) {
  require 0 <= from <= to <= periods.size
  claim rules.wear_after(request, unit, periods[..from])
    <= rules.wear_after(request, unit, periods[..to])
}
