// Which requests are accepted.

part of rules

// Whether each name means one thing, and no unit starts in two positions.
pub spec fn is_well_named(units: [Unit], positions: [Position]) -> Bool {
  are_units_distinct(units)
    and are_positions_distinct(positions)
    and holds_are_known(units, positions)
    and fits_are_known(units, positions)
}

pub spec fn are_units_distinct(units: [Unit]) -> Bool {
  every a in 0..units.size {
    every b in 0..a { units[a].name != units[b].name }
  }
}

pub spec fn are_positions_distinct(positions: [Position]) -> Bool {
  every a in 0..positions.size {
    every b in 0..a {
      positions[a].name != positions[b].name
        and (positions[a].holds is none or positions[a].holds != positions[b].holds)
    }
  }
}

pub spec fn holds_are_known(units: [Unit], positions: [Position]) -> Bool {
  every position in positions {
    if position.holds is some(name) {
      any unit in units { unit.name == name }
    }
  }
}

pub spec fn fits_are_known(units: [Unit], positions: [Position]) -> Bool {
  every unit in units {
    if unit.fits is :only(names) {
      every name in names {
        any position in positions { position.name == name }
      }
    }
  }
}

pub spec fn holds_have_arrived(request: Request) -> Bool {
  every unit in request.units {
    every position in request.positions {
      if position.holds == unit.name { has_arrived(unit, request.start) }
    }
  }
}

// Whether this many intervals after `start` is no later than the year 9999.
pub spec fn ends_in_time(start: Date, interval: Interval, periods: Int) -> Bool {
  last = Date { year: 9999, month: 12, day: 31 }
  match interval {
    :days(count) => time.epoch_day(start) + count * periods <= time.epoch_day(last)
    :months(count) => month_number(start) + count * periods <= month_number(last)
  }
}
