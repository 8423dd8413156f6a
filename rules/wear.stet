// How units wear, and where that leaves them able to serve.

part of rules

pub spec fn is_allowed(unit: Unit, position: Position) -> Bool {
  if unit.fits is :only(names) { names.has(position.name) } else { true }
}

pub spec fn wears(position: Position, unit: Unit) -> Bool {
  position.rate > 0 and is_allowed(unit, position)
}

// The sum of the rates of the positions that a unit has in one layout.
pub spec fn wear_in(positions: [Position], layout: [Text?], unit: Text) -> Int {
  range_list(0, min(positions.size, layout.size))
    .sum(at => if layout[at] == unit { positions[at].rate } else { 0 })
}

pub spec fn wear_from(request: Request, layouts: [List<Text?>]) -> [Int] {
  request.units.map(unit => {
    unit.wear + layouts.sum(layout => wear_in(request.positions, layout, unit.name))
  })
}

// A unit's starting wear, plus the rate of each position that it serves in these periods.
pub spec fn wear_after(request: Request, unit: Unit, periods: [Period]) -> Int {
  unit.wear + periods.sum(period => wear_in(request.positions, period.layout, unit.name))
}

// Each unit's wear as the last of these periods projects it, or as the request gives it.
pub spec fn latest_wear(request: Request, periods: [Period]) -> [Wear] {
  if periods.last() is some(last) { last.wear } else { request.units.map(unit => unit.wear) }
}

// Whether each period projects exactly that wear for each unit.
pub spec fn projects_exactly(request: Request, periods: [Period]) -> Bool {
  every at, period in periods {
    period.wear.size == request.units.size and every index, unit in request.units {
      period.wear[index] == wear_after(request, unit, periods[..at + 1])
    }
  }
}

// Whether a unit with this wear is past its limit, or would pass it in each wearing position that
// it fits. One that fits no wearing position never wears out.
pub spec fn is_worn_out(positions: [Position], unit: Unit, wear: Int) -> Bool {
  wear > unit.limit
    or ((any position in positions { wears(position, unit) }) and every position in positions {
      if wears(position, unit) { wear + position.rate > unit.limit }
    })
}

// Whether `life` is the rate of the gentlest position that wears a unit, or 0 if none does.
pub spec fn is_least_useful_life(positions: [Position], unit: Unit, life: Int) -> Bool {
  (every position in positions {
    if wears(position, unit) { 0 < life <= position.rate }
  })
    and (life == 0 or any position in positions { wears(position, unit) and position.rate == life })
}

// Whether a unit with this wear is past its limit, or would pass it in some position that it fits.
pub spec fn has_stepped_down(positions: [Position], unit: Unit, wear: Int) -> Bool {
  wear > unit.limit or any position in positions {
    is_allowed(unit, position) and wear + position.rate > unit.limit
  }
}

// Whether `rate` is the highest among the positions that a unit fits, or 0 if it fits none.
pub spec fn is_harshest_rate(positions: [Position], unit: Unit, rate: Int) -> Bool {
  (every position in positions {
    if is_allowed(unit, position) { position.rate <= rate }
  })
    and (rate == 0
      or any position in positions { is_allowed(unit, position) and position.rate == rate })
}

// Whether a unit with this wear may spend the next period in a position.
pub spec fn may_serve(positions: [Position], unit: Unit, wear: Int, position: Position) -> Bool {
  is_allowed(unit, position)
    and wear + position.rate <= unit.limit
    and not is_worn_out(positions, unit, wear)
}
