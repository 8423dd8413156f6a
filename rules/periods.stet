// What a finished period must keep to, and report.

part of rules

// Whether each position is empty, or has one of the request's units that's allowed there.
pub spec fn is_compatible(request: Request, layout: [Text?]) -> Bool {
  layout.size == request.positions.size and every at, position in request.positions {
    layout[at] is none
      or any unit in request.units { layout[at] == unit.name and is_allowed(unit, position) }
  }
}

// Whether each unit that serves in a period ends it within its limit.
pub spec fn keeps_limits(units: [Unit], period: Period) -> Bool {
  period.wear.size == units.size and every at, unit in units {
    if period.layout.has(unit.name) { period.wear[at] <= unit.limit }
  }
}

// Whether each unit in a layout has arrived by `date`.
pub spec fn uses_only_arrived(units: [Unit], layout: [Text?], date: Date) -> Bool {
  every unit in units {
    if layout.has(unit.name) { has_arrived(unit, date) }
  }
}

// Whether the shortages are exactly the empty positions.
pub spec fn reports_shortages(positions: [Position], layout: [Text?], shortages: [Text]) -> Bool {
  layout.size == positions.size
    and shortages == range_list(0, positions.size)
      .filter(at => layout[at] is none)
      .map(at => positions[at].name)
}

// Whether there's a swap for each position that gets a different unit, and no other swap.
pub spec fn lists_swaps(
  positions: [Position],
  before: [Text?],
  after: [Text?],
  swaps: [Swap],
) -> Bool {
  before.size == positions.size
    and after.size == positions.size
    and swaps
      == range_list(0, positions.size)
        .filter(at => after[at] is not none and after[at] != before[at])
        .map(at => Swap {
          position: positions[at].name,
          unit: after[at] else "",
          replaces: before[at],
        })
}

// Whether there's a removal for each position that becomes empty, and no other removal.
pub spec fn lists_removals(
  positions: [Position],
  before: [Text?],
  after: [Text?],
  removals: [Removal],
) -> Bool {
  before.size == positions.size
    and after.size == positions.size
    and removals
      == range_list(0, positions.size)
        .filter(at => before[at] is not none and after[at] is none)
        .map(at => Removal { position: positions[at].name, unit: before[at] else "" })
}

// Whether a period keeps every rule that concerns it alone, if it begins from the layout `before`.
pub spec fn is_sound(request: Request, before: [Text?], period: Period) -> Bool {
  has_no_unit_twice(period.layout)
    and is_compatible(request, period.layout)
    and period.swaps.size <= request.swaps_per_service
    and lists_swaps(request.positions, before, period.layout, period.swaps)
    and lists_removals(request.positions, before, period.layout, period.removals)
    and reports_shortages(request.positions, period.layout, period.shortages)
    and keeps_limits(request.units, period)
    and uses_only_arrived(request.units, period.layout, period.start)
}

pub spec fn layout_after(request: Request, periods: [Period]) -> [Text?] {
  if periods.last() is some(last) { last.layout } else { request.positions.map(p => p.holds) }
}

// Whether each period is sound, beginning from the layout that the one before it left.
pub spec fn are_sound(request: Request, periods: [Period]) -> Bool {
  every at, period in periods {
    is_sound(request, layout_after(request, periods[..at]), period)
  }
}

// Whether no unit is in a position in a period that it begins worn out.
pub spec fn uses_nothing_worn_out(request: Request, periods: [Period]) -> Bool {
  every at, period in periods {
    every unit in request.units {
      if period.layout.has(unit.name) {
        not is_worn_out(request.positions, unit, wear_after(request, unit, periods[..at]))
      }
    }
  }
}
