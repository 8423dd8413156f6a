// The request as the planner works on it, with each unit and position known by its index.

import ../calendar
import ../inputs { Count, Positive, Request, Wear }
import ../rules

// The unit in each position.
pub type Layout = List<Int?>

// What stays the same throughout a plan, except that purchases add units.
pub data Site {
  rates: List<Wear>,
  harshest_first: List<Int>,
  // Indexed by unit, and then by position.
  fits: List<List<Bool>>,
  limits: List<Wear>,
  // For each unit, the life below which it's worn out.
  least_life: List<Wear>,
  // For each unit, the rate of the harshest position that it fits, or 0 if it fits none.
  harshest_rate: List<Wear>,
  // For each unit, how many periods pass before it can first serve.
  arrivals: List<Count>,
  allowance: Count,
  rotate_every: Positive,
}

// What changes from one period to the next.
pub type State {
  pub readonly layout: Layout,
  // The wear that each unit can still take. It's negative for one that came in past its limit.
  pub readonly lives: List<Int>,
  // How many periods have passed.
  pub readonly elapsed: Count,
}
  claim has_no_unit_twice(@layout)

pub fn Site.new(request: Request) -> Site {
  claim result.describes(request)

  rates: List<Wear> = request.positions.map(position => position.rate)
  fits = request.units.map(unit => request.positions.map(position => unit.fits_in(position)))
  Site {
    rates,
    harshest_first: List.filled_by(rates.size, at => at).sorted_by(at => -rates[at]),
    fits,
    limits: request.units.map(unit => unit.limit),
    least_life: request.units.map(unit => unit.least_useful_life(request.positions)),
    harshest_rate: request.units.map(unit => unit.harshest_rate(request.positions)),
    arrivals: request.units.map(
      unit => calendar.periods_before(
        request.start,
        request.interval,
        unit.arrives else request.start,
      )
    ),
    allowance: request.swaps_per_service,
    rotate_every: request.rotate_every,
  }
}

pub fn State.new(request: Request) -> State {
  proved require rules.is_well_named(request.units, request.positions)

  State {
    layout: request.positions.map(position => {
      name = try position.holds
      request.units.find_where(unit => unit.name == name)
    }),
    lives: request.units.map(unit => unit.limit - unit.wear),
    elapsed: 0,
  }
}

// Adds a unit that has the same limit and fit as another.
pub fn Site.add_like(edit self, unit: Int, arrival: Count) {
  @fits.push(@fits[unit])
  @limits.push(@limits[unit])
  @least_life.push(@least_life[unit])
  @harshest_rate.push(@harshest_rate[unit])
  @arrivals.push(arrival)
}

// Adds a spare.
pub fn State.add(edit self, life: Int) { @lives.push(life) }

// Whether a unit with this much life left can serve a whole period in a position, once it's there.
pub fn Site.can_serve(self, unit: Int, life: Int, position: Int) -> Bool {
  @fits[unit][position] and life >= max(@rates[position], @least_life[unit])
}

pub fn Site.is_worn_out(self, unit: Int, life: Int) -> Bool { life < @least_life[unit] }

pub fn Site.has_arrived(self, unit: Int, elapsed: Int) -> Bool { elapsed >= @arrivals[unit] }

pub fn Site.is_rotation(self, elapsed: Count) -> Bool { elapsed % @rotate_every == 0 }

// Runs for one period in a new layout.
pub fn State.advance(edit self, site: Site, take layout: Layout) {
  proved require site.allows(self, layout)
  claim @layout == layout and @lives.size == old @lives.size and @elapsed == old @elapsed + 1
  claim every unit, life in @lives { life == (old @lives)[unit] - site.wear_in(layout, unit) }

  for position, held in layout {
    if held is some(unit) { @lives[unit] -= site.rates[position] }
  }

  @layout = layout
  @elapsed += 1
}

pub spec fn Site.describes(self, request: Request) -> Bool {
  @allowance == request.swaps_per_service
    and @rotate_every == request.rotate_every
    and @rates == request.positions.map(position => position.rate)
    and @limits == request.units.map(unit => unit.limit)
    and @fits.size == request.units.size
    and @least_life.size == request.units.size
    and @arrivals.size == request.units.size
    and every index, unit in request.units {
      rules.is_least_useful_life(request.positions, unit, @least_life[index])
        and @fits[index] == request.positions.map(position => rules.is_allowed(unit, position))
        and if unit.arrives is some(date) {
          rules.is_reached_after(request.start, request.interval, @arrivals[index], date)
        }
    }
}

pub spec fn Site.wear_in(self, layout: [Int?], unit: Int) -> Int {
  range_list(0, min(@rates.size, layout.size))
    .sum(at => if layout[at] == unit { @rates[at] } else { 0 })
}

// Whether a service that finds this state may choose `layout`.
pub spec fn Site.allows(self, state: State, layout: [Int?]) -> Bool {
  layout.size == state.layout.size
    and has_no_unit_twice(layout)
    and swap_count(state.layout, layout) <= @allowance
    and every position, held in layout {
      if held is some(unit) { @may_serve(state, unit, position) }
    }
}

// Whether each position holds a unit that may serve another period there.
pub spec fn Site.can_all_stay(self, state: State) -> Bool {
  every position, held in state.layout { held is some(unit) and @may_serve(state, unit, position) }
}

pub spec fn Site.holds_have_arrived(self, state: State) -> Bool {
  every held in state.layout {
    if held is some(unit) {
      0 <= unit < @arrivals.size and state.elapsed >= @arrivals[unit]
    }
  }
}

pub spec fn Site.may_serve(self, state: State, unit: Int, position: Int) -> Bool {
  0 <= unit < min(min(state.lives.size, @arrivals.size), min(@fits.size, @least_life.size))
    and 0 <= position < min(@rates.size, @fits[unit].size)
    and @fits[unit][position]
    and state.lives[unit] >= max(@rates[position], @least_life[unit])
    and state.elapsed >= @arrivals[unit]
}

pub spec fn has_no_unit_twice(layout: [Int?]) -> Bool {
  every a in 0..layout.size {
    every b in 0..a { layout[a] is none or layout[a] != layout[b] }
  }
}

pub spec fn swap_count(before: [Int?], after: [Int?]) -> Int {
  range_list(0, min(before.size, after.size))
    .count(at => after[at] is not none and after[at] != before[at])
}
