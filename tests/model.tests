// Small random requests, and a slow model that tries every layout.

import random
import rotation { Fit, Position, Request, Unit }
import ./helpers { daily, position, unit }

// Returns a request with ties, rates of 0, units past their limits and units in the wrong place.
pub fn random_request(seed: u64) -> Request {
  var rng = random.new(seed), units = List<Unit>(), positions = List<Position>()
  var unplaced = List.filled_by(rng.below(7), at => "u{at}")
  names = List.filled_by(rng.below(5), at => "p{at}")
  for name in unplaced {
    fits: Fit = if rng.below(3) == 0 {
      :anywhere
    } else {
      :only(names.filter(_ => rng.below(3) > 0))
    }

    units.push(unit(name, 5 + rng.below(25), rng.below(8), fits))
  }

  rng.shuffle(edit unplaced)
  for name in names {
    positions.push(
      position(name, rng.below(6), if rng.below(5) > 0 { unplaced.pop() } else { none })
    )
  }

  daily(units, positions, rng.below(5), 1 + rng.below(10))
}

// Returns the request as it stands at each service of its plan, with that service's layout. Each
// has all the units that the plan buys, which are on order until they arrive.
pub fn services(request: Request) -> List<(Request, List<Text?>)> {
  planned = rotation.plan(request)
  var now = Request { ..request, units: planned.units, buying: none }
  var all = List<(Request, List<Text?>)>()
  for period in planned.periods {
    now.start = period.start
    all.push((now, period.layout))
    for at, held in period.layout {
      now.positions[at].holds = held
      for edit each_unit in now.units {
        if held == each_unit.name { each_unit.wear += now.positions[at].rate }
      }
    }
  }

  all
}

pub fn has_life_for(unit: Unit, position: Position) -> Bool {
  if unit.fits is :only(names) and not names.has(position.name) { return false }
  unit.wear + position.rate <= unit.limit
}

pub fn is_usable(request: Request, unit: Unit) -> Bool {
  if unit.arrives is some(date) and date > request.start { return false }
  not is_worn_out(request, unit)
}

pub fn is_worn_out(request: Request, unit: Unit) -> Bool {
  new = Unit { ..unit, wear: 0, limit: 1_000_000_000_000_000 }
  wearing = request.positions.filter(position => position.rate > 0 and has_life_for(new, position))
  unit.wear > unit.limit
    or (not wearing.is_empty() and not wearing.any(position => has_life_for(unit, position)))
}

pub fn has_stepped_down(request: Request, unit: Unit) -> Bool {
  fitting = request.positions.filter(position => if unit.fits is :only(names) {
    names.has(position.name)
  } else {
    true
  })

  unit.wear + (fitting.map(position => position.rate).max() else 0) > unit.limit
}

// Whether buying is at step-downs, and some unit has a price that the budget covers.
pub fn buys_at_step_downs(request: Request) -> Bool {
  buying = request.buying else return false
  cheapest = request.units.filter_map(each_unit => each_unit.price).min() else return false
  buying.due is :step_downs and cheapest <= (buying.budget else cheapest)
}

// Every layout that the first service of a request may choose.
pub fn legal_layouts(request: Request) -> List<List<Text?>> {
  usable = request.units.filter(unit => is_usable(request, unit))
  var layouts: List<List<Text?>> = [[]]
  for position in request.positions {
    var longer = List<List<Text?>>()
    for layout in layouts {
      longer.push(layout + [none])
      for unit in usable {
        if has_life_for(unit, position) and not layout.has(unit.name) {
          longer.push(layout + [some(unit.name)])
        }
      }
    }

    layouts = longer
  }

  layouts.filter(layout => swap_count(request, layout) <= request.swaps_per_service)
}

pub fn swap_count(request: Request, layout: [Text?]) -> Int {
  var count = 0
  for at, held in layout {
    if held is not none and held != request.positions[at].holds { count += 1 }
  }

  count
}

// The rates of the filled positions, harshest first.
pub fn filled_rates(request: Request, layout: [Text?]) -> List<Int> {
  var rates = List<Int>()
  for at, held in layout {
    if held is not none { rates.push(request.positions[at].rate) }
  }

  rates.sorted().reversed()
}

pub fn filled(layout: [Text?]) -> Int { layout.count(held => held is not none) }

// Even wear makes this as great as it can, by giving the units with the most life the highest
// rates.
pub fn life_times_rate(request: Request, layout: [Text?]) -> i128 {
  request.units.sum(unit => {
    at = layout.find_where(held => held == unit.name) else return i128(0)
    i128(unit.limit - unit.wear) * request.positions[at].rate
  })
}
