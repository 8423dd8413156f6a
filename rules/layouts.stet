// Which layouts a service may choose, how full they must be, and when they must stay.

part of rules

pub spec fn has_no_unit_twice(layout: [Text?]) -> Bool {
  every a in 0..layout.size {
    every b in 0..a { layout[a] is none or layout[a] != layout[b] }
  }
}

pub spec fn swap_count(before: [Text?], after: [Text?]) -> Int {
  range_list(0, min(before.size, after.size))
    .count(at => after[at] is not none and after[at] != before[at])
}

// Whether a service on `date` may choose `layout`, if it finds the layout `before` and units with
// this wear.
pub spec fn is_legal(
  request: Request,
  date: Date,
  before: [Text?],
  wear: [Int],
  layout: [Text?],
) -> Bool {
  layout.size == request.positions.size
    and wear.size == request.units.size
    and has_no_unit_twice(layout)
    and swap_count(before, layout) <= request.swaps_per_service
    and every at, position in request.positions {
      layout[at] is none or any index, unit in request.units {
        layout[at] == unit.name
          and has_arrived(unit, date)
          and may_serve(request.positions, unit, wear[index], position)
      }
    }
}

pub spec fn last_layout(request: Request, layouts: [List<Text?>]) -> [Text?] {
  if layouts.last() is some(last) { last } else { request.positions.map(p => p.holds) }
}

// Whether each layout is legal on its date, after a period in each of those before it.
pub spec fn are_legal(request: Request, dates: [Date], layouts: [List<Text?>]) -> Bool {
  layouts.size <= dates.size and every at, layout in layouts {
    is_legal(
      request,
      dates[at],
      last_layout(request, layouts[..at]),
      wear_from(request, layouts[..at]),
      layout,
    )
  }
}

pub spec fn filled_count(layout: [Text?]) -> Int { layout.count(held => held is not none) }

// Whether no legal layout fills more than `most` positions.
pub spec fn fills_at_most(
  request: Request,
  date: Date,
  before: [Text?],
  wear: [Wear],
  most: Int,
) -> Bool {
  every other: List<Text?> {
    if is_legal(request, date, before, wear, other) { filled_count(other) <= most }
  }
}

// Whether each service fills as many positions as any layout that it could have chosen.
pub spec fn are_as_full_as_possible(request: Request, periods: [Period]) -> Bool {
  every at, period in periods {
    fills_at_most(
      request,
      period.start,
      layout_after(request, periods[..at]),
      latest_wear(request, periods[..at]),
      filled_count(period.layout),
    )
  }
}

// Whether each position holds a unit that can serve another period there.
pub spec fn can_all_stay(request: Request, layout: [Text?], wear: [Int]) -> Bool {
  layout.size == request.positions.size
    and wear.size == request.units.size
    and every at, position in request.positions {
      any index, unit in request.units {
        layout[at] == unit.name and may_serve(request.positions, unit, wear[index], position)
      }
    }
}

// Whether each service between rotations that finds such a layout leaves it as it is.
pub spec fn keep_good_layouts(request: Request, layouts: [List<Text?>]) -> Bool {
  every at in 1..layouts.size {
    if at % request.rotate_every != 0
        and can_all_stay(request, layouts[at - 1], wear_from(request, layouts[..at])) {
      layouts[at] == layouts[at - 1]
    }
  }
}

// Whether each service between rotations that finds such a layout has no work.
pub spec fn rests_between_rotations(request: Request, periods: [Period]) -> Bool {
  every at in 1..periods.size {
    if at % request.rotate_every != 0
        and can_all_stay(request, periods[at - 1].layout, periods[at - 1].wear) {
      periods[at].swaps.is_empty() and periods[at].removals.is_empty()
    }
  }
}
