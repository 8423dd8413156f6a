// Reads the dates on which units step down or wear out from a plan's projected wear.

import time { Date }
import ./calendar
import ./inputs { DateKind, Request, Unit }
import ./outputs { Milestone, Period }
import ./rules

// Returns those of one kind, earliest first, and in the request's order on the same date.
pub fn dates_of(kind: DateKind, request: Request, periods: [Period]) -> List<Milestone> {
  require every period in periods { period.wear.size == request.units.size }
  claim rules.lists_dates(kind, request, periods, result)
  claim rules.are_earliest_first(result)
  claim if rules.are_units_distinct(request.units) { rules.are_listed_once(result) }

  var listed = List<Milestone>()
  for index, unit in request.units {
    if reached_on(kind, request, periods, index) is some(date) {
      listed.push(Milestone { unit: unit.name, date })
    }
  }

  listed.sorted_by(milestone => milestone.date)
}

fn reached_on(kind: DateKind, request: Request, periods: [Period], index: Size) -> Date? {
  require index < request.units.size
  require every period in periods { period.wear.size == request.units.size }
  claim every date: Date {
    (result == date) == rules.reaches_on(kind, request, periods, index, date)
  }

  unit = request.units[index]
  most_wear = unit.limit - unit.life_needed(kind, request.positions)
  if unit.wear > most_wear { return request.start }
  periods.first_where(period => period.wear[index] > most_wear)?.end
}

// A unit that's worn out has stepped down, so the first date of that can't be later.
pub proof fn each_steps_down_first(
  request: Request,
  periods: [Period],
  step_downs: [Milestone],
  replacements: [Milestone],
) {
  require rules.follows_calendar(request, periods)
  require rules.lists_dates(:step_downs, request, periods, step_downs)
  require rules.lists_dates(:replacements, request, periods, replacements)
  claim rules.step_down_first(step_downs, replacements)

  calendar.ends_rise(request, periods)
}

// Wear never falls and dates only rise, so a unit that's worn out stays so in every later period.
pub proof fn none_is_used_once_worn_out(request: Request, periods: [Period], listed: [Milestone]) {
  require rules.follows_calendar(request, periods), rules.projects_exactly(request, periods)
  require rules.uses_nothing_worn_out(request, periods)
  require rules.lists_dates(:replacements, request, periods, listed)
  claim rules.retires_when_worn_out(periods, listed)

  prove every at, period in periods {
    every index, unit in request.units {
      every date: Date {
        if period.layout.has(unit.name)
            and rules.reaches_on(:replacements, request, periods, index, date) {
          period.end <= date
        }
      }
    }
  } by {
    serves_before_wearing_out(request, periods, at, index, date)
  }
}

proof fn serves_before_wearing_out(
  request: Request,
  periods: [Period],
  at: Int,
  index: Int,
  date: Date,
) {
  require 0 <= at < periods.size, 0 <= index < request.units.size
  require rules.follows_calendar(request, periods), rules.projects_exactly(request, periods)
  require rules.uses_nothing_worn_out(request, periods)
  require periods[at].layout.has(request.units[index].name)
  require rules.reaches_on(:replacements, request, periods, index, date)
  claim periods[at].end <= date

  unit = request.units[index]
  prove every done in 0..=at {
    rules.wear_after(request, unit, periods[..done])
      <= rules.wear_after(request, unit, periods[..at])
  } by {
    wear_never_falls(request, unit, periods, done, at)
  }

  prove every later in at..periods.size { periods[at].end <= periods[later].end } by {
    calendar.dates_rise(
      request.start,
      request.interval,
      at + 1,
      periods[at].end,
      later + 1,
      periods[later].end,
    )
  }
}

proof fn wear_never_falls(request: Request, unit: Unit, periods: [Period], from: Int, to: Int) {
  require 0 <= from <= to <= periods.size
  claim rules.wear_after(request, unit, periods[..from])
    <= rules.wear_after(request, unit, periods[..to])
}
