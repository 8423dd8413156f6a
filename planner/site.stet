// The request as the planner works on it, with each unit and position known by its index.

import ../inputs { Count, Request, Wear }
import ../rules

// The unit in each position.
pub type Layout = List<Int?>

// What stays the same throughout a plan.
pub data Site {
  rates: List<Wear>,
  harshest_first: List<Int>,
  // Indexed by unit, and then by position.
  fits: List<List<Bool>>,
  // For each unit, the life below which it's worn out.
  least_life: List<Wear>,
  // For each unit, the rate of the harshest position that it fits, or 0 if it fits none.
  harshest_rate: List<Wear>,
  allowance: Count,
}

// What changes from one period to the next.
pub type State {
  pub readonly layout: Layout,
  // The wear that each unit can still take. It's negative for one that came in past its limit.
  pub readonly lives: List<Int>,
}
  claim has_no_unit_twice(@layout)

pub fn Site.new(request: Request) -> Site {
  claim result.describes(request)

  rates: List<Wear> = request.positions.map(position => position.rate)
  fits = request.units.map(unit => request.positions.map(position => unit.fits_in(position)))
  harshest_first = List.filled_by(rates.size, at => at).sorted_by(at => -rates[at])
  Site {
    rates,
    harshest_first,
    fits,
    least_life: request.units.map(unit => unit.least_useful_life(request.positions)),
    harshest_rate: request.units.map(unit => unit.harshest_rate(request.positions)),
    allowance: request.swaps_per_service,
  }
}

pub fn State.new(request: Request) -> State {
  proved require rules.is_well_named(request.units, request.positions)

  State {
    layout: request.positions.map(position => {
      name = try position.holds
      request.units.find_where(unit => unit.name == name)
    }),
    lives: request.units.map(unit => unit.limit - unit.wear),
  }
}

// Whether a unit with this much life left can serve a whole period in a position.
pub fn Site.can_serve(self, unit: Int, life: Int, position: Int) -> Bool {
  @fits[unit][position] and life >= max(@rates[position], @least_life[unit])
}

pub fn Site.is_worn_out(self, unit: Int, life: Int) -> Bool { life < @least_life[unit] }

// Runs for one period in a new layout.
pub fn State.advance(edit self, site: Site, take layout: Layout) {
  proved require site.allows(self, layout)
  claim @layout == layout and @lives.size == old @lives.size
  claim every unit, life in @lives { life == (old @lives)[unit] - site.wear_in(layout, unit) }

  for position, held in layout {
    if held is some(unit) { @lives[unit] -= site.rates[position] }
  }

  @layout = layout
}

pub spec fn Site.describes(self, request: Request) -> Bool {
  @allowance == request.swaps_per_service
    and @rates == request.positions.map(position => position.rate)
    and @fits.size == request.units.size
    and @least_life.size == request.units.size
    and every index, unit in request.units {
      rules.is_least_useful_life(request.positions, unit, @least_life[index])
        and @fits[index] == request.positions.map(position => rules.is_allowed(unit, position))
    }
}

pub spec fn Site.wear_in(self, layout: [Int?], unit: Int) -> Int {
  range_list(0, min(@rates.size, layout.size))
    .sum(at => if layout[at] == unit { @rates[at] } else { 0 })
}

// Whether a service that finds this state may choose `layout`.
pub spec fn Site.allows(self, state: State, layout: [Int?]) -> Bool {
  layout.size == state.layout.size
    and has_no_unit_twice(layout)
    and swap_count(state.layout, layout) <= @allowance
    and every position, held in layout {
      if held is some(unit) { @may_serve(state.lives, unit, position) }
    }
}

pub spec fn Site.may_serve(self, lives: [Int], unit: Int, position: Int) -> Bool {
  0 <= unit < min(lives.size, min(@fits.size, @least_life.size))
    and 0 <= position < min(@rates.size, @fits[unit].size)
    and @fits[unit][position]
    and lives[unit] >= max(@rates[position], @least_life[unit])
}

pub spec fn has_no_unit_twice(layout: [Int?]) -> Bool {
  every a in 0..layout.size {
    every b in 0..a { layout[a] is none or layout[a] != layout[b] }
  }
}

pub spec fn swap_count(before: [Int?], after: [Int?]) -> Int {
  range_list(0, min(before.size, after.size))
    .count(at => after[at] is not none and after[at] != before[at])
}
