// The dates when units step down and wear out, and the gaps between them.

part of rules

// Whether a unit with this wear has reached a kind of milestone.
pub spec fn has_reached(kind: DateKind, positions: [Position], unit: Unit, wear: Int) -> Bool {
  match kind {
    :replacements => is_worn_out(positions, unit, wear)
    :step_downs => has_stepped_down(positions, unit, wear)
  }
}

// Whether `date` is the first on which the unit at `index` has reached its milestone, among the
// plan's start and the ends of its periods.
pub spec fn reaches_on(
  kind: DateKind,
  request: Request,
  periods: [Period],
  index: Int,
  date: Date,
) -> Bool {
  unit = request.units.get(index) else return false
  if has_reached(kind, request.positions, unit, unit.wear) { return date == request.start }
  first = periods.find_where(
    period => has_reached(kind, request.positions, unit, period.wear.get(index) else 0)
  )
  first is some(at) and date == periods[at].end
}

// Whether the listed units are just those that reach this kind of milestone, each with its date.
pub spec fn lists_dates(
  kind: DateKind,
  request: Request,
  periods: [Period],
  listed: [Milestone],
) -> Bool {
  (every index, unit in request.units {
    every date: Date {
      if reaches_on(kind, request, periods, index, date) {
        listed.has(Milestone { unit: unit.name, date })
      }
    }
  })
    and every milestone in listed {
      any index, unit in request.units {
        unit.name == milestone.unit and reaches_on(kind, request, periods, index, milestone.date)
      }
    }
}

pub spec fn are_earliest_first(listed: [Milestone]) -> Bool {
  every a in 0..listed.size {
    every b in 0..a { listed[b].date <= listed[a].date }
  }
}

pub spec fn are_listed_once(listed: [Milestone]) -> Bool {
  listed.all_distinct(milestone => milestone.unit)
}

// Whether each unit that needs replacing is listed as stepping down, on that date or before it.
pub spec fn step_down_first(step_downs: [Milestone], replacements: [Milestone]) -> Bool {
  every replacement in replacements {
    any step_down in step_downs {
      step_down.unit == replacement.unit and step_down.date <= replacement.date
    }
  }
}

// Whether no unit is in a position on its replacement date, or on any day after it.
pub spec fn retires_when_worn_out(periods: [Period], replacements: [Milestone]) -> Bool {
  every replacement in replacements {
    every period in periods {
      if period.layout.has(replacement.unit) { period.end <= replacement.date }
    }
  }
}

// Whether `gap` is the fewest periods between any two of the listed dates that come after `start`,
// or none if there aren't two.
pub spec fn is_smallest_gap(
  start: Date,
  periods: [Period],
  listed: [Milestone],
  gap: Int?,
) -> Bool {
  (every a in 0..listed.size {
    every b in 0..a {
      if listed[a].date > start and listed[b].date > start {
        gap is some(least) and least <= periods_apart(periods, listed[a].date, listed[b].date)
      }
    }
  })
    and (gap is none or any a in 0..listed.size {
      any b in 0..a {
        listed[a].date > start
          and listed[b].date > start
          and gap == periods_apart(periods, listed[a].date, listed[b].date)
      }
    })
}
