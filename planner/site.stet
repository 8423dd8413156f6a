// The request as the planner works on it, with each unit and position known by its index.

import ../inputs { Count, Request, Wear }

// The unit in each position.
pub type Layout = List<Int?>

// What stays the same throughout a plan.
pub data Site {
  rates: List<Wear>,
  harshest_first: List<Int>,
  // Indexed by unit, and then by position.
  fits: List<List<Bool>>,
  // For each unit, the life below which it's worn out.
  least_life: List<Wear>,
  allowance: Count,
}

// What changes from one period to the next.
pub data State {
  layout: Layout,
  // The wear that each unit can still take. It's negative for one that came in past its limit.
  lives: List<Int>,
}

pub fn Site.new(request: Request) -> Site {
  rates: List<Wear> = request.positions.map(position => position.rate)
  Site {
    rates,
    harshest_first: List.filled_by(rates.size, at => at).sorted_by(at => -rates[at]),
    fits: request.units.map(unit => request.positions.map(position => unit.fits_in(position))),
    least_life: request.units.map(unit => unit.least_useful_life(request.positions)),
    allowance: request.swaps_per_service,
  }
}

pub fn State.new(request: Request) -> State {
  State {
    layout: request.positions.map(position => {
      name = try position.holds
      request.units.find_where(unit => unit.name == name)
    }),
    lives: request.units.map(unit => unit.limit - unit.wear),
  }
}

// Whether a unit with this much life left can serve a whole period in a position.
pub fn Site.can_serve(self, unit: Int, life: Int, position: Int) -> Bool {
  @fits[unit][position] and life >= max(@rates[position], @least_life[unit])
}

pub fn Site.is_worn_out(self, unit: Int, life: Int) -> Bool { life < @least_life[unit] }

// Runs for one period in a new layout.
pub fn State.advance(edit self, site: Site, take layout: Layout) {
  for position, held in layout {
    if held is some(unit) { @lives[unit] -= site.rates[position] }
  }

  @layout = layout
}
