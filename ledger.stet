// Turns the layouts that the planner chose into the periods that a caller sees.
//
// It trusts nothing about how they were chosen, and refuses a layout that breaks a rule. It works
// from the caller's request with the units that were bought added, and account.stet checks those.

import time { Date }
import ./inputs { Position, Request, Unit, Wear }
import ./outputs { Period, Removal, Swap }
import ./rules

// The rule that a layout broke. It's proved that the planner's layouts break none.
pub type Breach =
  | wrong_size
  | unit_twice
  | misfit
  | too_many_swaps
  | past_limit
  | worn_out
  | not_arrived

// Returns a period for each layout. `dates` has the start of each, and then the end of the last.
pub fn record(request: Request, dates: [Date], layouts: [List<Text?>]) -> List<Period> {
  require dates.size == layouts.size + 1
  claim if rules.are_units_distinct(request.units) and rules.are_legal(request, dates, layouts) {
    succeeds
  }

  claim if succeeds {
    rules.are_sound(request, result) and rules.projects_exactly(request, result)
  }

  claim if succeeds { rules.uses_nothing_worn_out(request, result) }
  claim if succeeds {
    result.size == layouts.size and every at, period in result {
      period.layout == layouts[at] and period.wear == rules.wear_from(request, layouts[..at + 1])
    }
  }

  claim if succeeds {
    result.size == layouts.size
      and every at, period in result { period.start == dates[at] and period.end == dates[at + 1] }
  }

  least_lives = request.units.map(unit => unit.least_useful_life(request.positions))
  var periods = List<Period>()
  var before = request.positions.map(position => position.holds)
  var wear: List<Wear> = request.units.map(unit => unit.wear)
  for at, layout in layouts {
    invariant periods.size == at and before == rules.layout_after(request, periods)
    invariant rules.are_sound(request, periods) and rules.projects_exactly(request, periods)
    invariant rules.uses_nothing_worn_out(request, periods)
    invariant wear == rules.wear_from(request, layouts[..at])
    invariant every done, period in periods {
      period.layout == layouts[done]
        and period.wear == rules.wear_from(request, layouts[..done + 1])
    }

    invariant wear.size == request.units.size and every index, unit in request.units {
      wear[index] == rules.wear_after(request, unit, periods)
    }

    period = record_period(request, before, wear, layout, dates[at], dates[at + 1])
    check_none_worn_out(request, least_lives, wear, layout)
    before = layout
    wear = period.wear
    periods.push(period)
  }

  periods
}

fn record_period(
  request: Request,
  before: [Text?],
  wear: [Wear],
  layout: [Text?],
  start: Date,
  end: Date,
) -> Period {
  require before.size == request.positions.size, wear.size == request.units.size
  claim if rules.are_units_distinct(request.units)
      and rules.is_legal(request, start, before, wear, layout) {
    succeeds
  }

  claim if succeeds {
    result.layout == layout and result.start == start and result.end == end
  }

  claim if succeeds { rules.is_sound(request, before, result) }
  claim if succeeds {
    every at, unit in request.units {
      result.wear[at] == wear[at] + rules.wear_in(request.positions, layout, unit.name)
    }
  }

  check_layout(request, layout)
  check_arrived(request.units, layout, start)

  // A unit is in just one position, so it wears at just that rate.
  prove every at, position in request.positions {
    if layout[at] is some(name) {
      rules.wear_in(request.positions, layout, name) == position.rate
    }
  }

  swaps = swaps_between(request.positions, before, layout)
  if swaps.size > request.swaps_per_service { fail Breach.too_many_swaps }
  Period {
    start,
    end,
    swaps,
    removals: removals_between(request.positions, before, layout),
    layout: copy layout,
    shortages: shortages_in(request.positions, layout),
    wear: add_wear(request, wear, layout),
  }
}

fn check_layout(request: Request, layout: [Text?]) {
  claim succeeds == (rules.has_no_unit_twice(layout) and rules.is_compatible(request, layout))

  if layout.size != request.positions.size { fail Breach.wrong_size }
  for at, position in request.positions {
    name = layout[at] else continue
    if layout[..at].has(layout[at]) { fail Breach.unit_twice }
    if not request.units.any(unit => unit.name == name and unit.fits_in(position)) {
      fail Breach.misfit
    }
  }
}

fn check_arrived(units: [Unit], layout: [Text?], date: Date) {
  claim succeeds == rules.uses_only_arrived(units, layout, date)

  for unit in units {
    if not unit.has_arrived(date) and layout.has(unit.name) { fail Breach.not_arrived }
  }
}

// Keeping to the limits isn't enough, since a worn-out unit could still sit in a standby.
fn check_none_worn_out(request: Request, least_lives: [Wear], wear: [Wear], layout: [Text?]) {
  require least_lives.size == request.units.size, wear.size == request.units.size
  proved require every at, unit in request.units {
    rules.is_least_useful_life(request.positions, unit, least_lives[at])
  }

  claim succeeds == every at, unit in request.units {
    if layout.has(unit.name) { not rules.is_worn_out(request.positions, unit, wear[at]) }
  }

  for at, unit in request.units {
    if unit.limit - wear[at] < least_lives[at] and layout.has(unit.name) { fail Breach.worn_out }
  }
}

fn swaps_between(positions: [Position], before: [Text?], after: [Text?]) -> List<Swap> {
  require before.size == positions.size, after.size == positions.size
  claim rules.lists_swaps(positions, before, after, result)
  claim result.size == rules.swap_count(before, after)

  var swaps = List<Swap>()
  for at, position in positions {
    if after[at] is some(unit) and after[at] != before[at] {
      swaps.push(Swap { position: position.name, unit, replaces: before[at] })
    }
  }

  swaps
}

fn removals_between(positions: [Position], before: [Text?], after: [Text?]) -> List<Removal> {
  require before.size == positions.size, after.size == positions.size
  claim rules.lists_removals(positions, before, after, result)

  var removals = List<Removal>()
  for at, position in positions {
    if before[at] is some(unit) and after[at] is none {
      removals.push(Removal { position: position.name, unit })
    }
  }

  removals
}

fn shortages_in(positions: [Position], layout: [Text?]) -> List<Text> {
  require layout.size == positions.size
  claim rules.reports_shortages(positions, layout, result)

  var shortages = List<Text>()
  for at, position in positions {
    if layout[at] is none { shortages.push(position.name) }
  }

  shortages
}

// Returns each unit's wear after one period in this layout.
fn add_wear(request: Request, wear: [Wear], layout: [Text?]) -> List<Wear> {
  require wear.size == request.units.size, layout.size == request.positions.size
  claim if succeeds {
    result.size == wear.size and every at, unit in request.units {
      result[at] == wear[at] + rules.wear_in(request.positions, layout, unit.name)
        and if layout.has(unit.name) { result[at] <= unit.limit }
    }
  }

  claim succeeds == every at, unit in request.units {
    if layout.has(unit.name) {
      wear[at] + rules.wear_in(request.positions, layout, unit.name) <= unit.limit
    }
  }

  var totals = List<Wear>()
  for at, unit in request.units {
    totals.push(add_unit_wear(unit, wear[at], request.positions, layout))
  }

  totals
}

fn add_unit_wear(unit: Unit, wear: Wear, positions: [Position], layout: [Text?]) -> Wear {
  require layout.size == positions.size
  claim if succeeds { result == wear + rules.wear_in(positions, layout, unit.name) }
  claim fails
    == (layout.has(unit.name) and wear + rules.wear_in(positions, layout, unit.name) > unit.limit)

  var total = wear
  for at, position in positions {
    if layout[at] != unit.name { continue }
    if total + position.rate > unit.limit { fail Breach.past_limit }
    total += position.rate
  }

  total
}
