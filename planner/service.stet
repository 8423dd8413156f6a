// One service, while its layout is being decided. Nothing is really moved until the end, so a
// position counts as one swap however often the planner changes its mind, or as none if it ends up
// with the unit that it began with.

import ./measure { Measure }
import ./site { Layout, Site, State, has_no_unit_twice, swap_count }

// Give `position` this unit, or leave it empty.
pub data Placement { position: Int, unit: Int? }

pub type Service {
  pub readonly site: read Site,
  state: read State,
  // The higher a unit's priority, the more wear it should get.
  priorities: [Int],
  pub readonly measure: read Measure,
  pub readonly layout: Layout,
  is_spare: List<Bool>,
  // The units that have arrived and aren't worn out, from the highest priority down.
  ranked: List<Int>,
  pub readonly swaps_left: Int,
}
  // Whatever a search proposes, and wherever it stops, the layout is a legal one.
  claim @site.allows(@state, @layout)

// Begins by taking out each unit that can't serve another period where it is.
pub fn Service.new(site: Site, state: State, priorities: [Int], measure: Measure) -> Service {
  claim if site.can_all_stay(state) { result.layout == state.layout }

  var layout = copy state.layout, is_spare = List.filled(state.lives.size, true)
  for position, held in state.layout {
    unit = held else continue
    if site.has_arrived(unit, state.elapsed) and site.can_serve(unit, state.lives[unit], position) {
      is_spare[unit] = false
    } else {
      layout[position] = none
    }
  }

  var ranked = List<Int>()
  ranked.reserve(state.lives.size)
  for unit, life in state.lives {
    if not site.is_worn_out(unit, life) and site.has_arrived(unit, state.elapsed) {
      ranked.push(unit)
    }
  }

  ranked.sort_by(unit => -priorities[unit])
  Service { site, state, priorities, measure, layout, is_spare, ranked, swaps_left: site.allowance }
}

// Begins the same service again, on a site that may have other fits.
pub fn Service.begun_on(self, site: Site) -> Service {
  Service.new(site, @state, @priorities, @measure)
}

// The unit must have arrived. This is the searches' inner loop, so `spares` asks that once instead.
pub fn Service.can_serve(self, unit: Int, position: Int) -> Bool {
  @site.can_serve(unit, @state.lives[unit], position)
}

pub fn Service.has_arrived(self, unit: Int) -> Bool { @site.has_arrived(unit, @state.elapsed) }

// Whether one position may be given what another holds. It's only left empty in favor of one that's
// just as harsh, so that passing units along doesn't change which rates are served.
pub fn Service.can_take(self, taker: Int, giver: Int) -> Bool {
  unit = @layout[giver] else return @site.rates[taker] == @site.rates[giver]
  @can_serve(unit, taker)
}

// Where a unit was when the service began, unless it was a spare.
pub fn Service.position_before(self, unit: Int) -> Int? { @state.layout.find(unit) }

// A search numbers the store of spares as if it came after the last position.
pub fn Service.store(self) -> Size { @layout.size }

// The units that have arrived, are in no position, and aren't worn out.
pub fn Service.spares(self) -> List<Int> { @ranked.filter(unit => @is_spare[unit]) }

// Returns the one of `spares` with the highest priority that can serve in a position.
pub fn Service.best_spare(self, spares: [Int], position: Int) -> Int? {
  var best: Int? = none
  for unit in spares {
    if best is some(other) and @priorities[other] >= @priorities[unit] { continue }
    if @can_serve(unit, position) { best = unit }
  }

  best
}

// Returns `best_spare` for each position. With buying, half-worn spares can pile up, so each is
// only tried in the positions that it has the life for, and that have no better one.
pub fn Service.best_spares(self) -> List<Int?> {
  var best: List<Int?> = List.filled(@layout.size, none)
  var open = @site.harshest_first.reversed()
  for unit in @ranked {
    if not @is_spare[unit] { continue }
    gentlest = open.first() else break
    if @state.lives[unit] < @site.rates[gentlest] { continue }
    for position in open {
      if @can_serve(unit, position) { best[position] = unit }
    }

    open.retain(position => best[position] is none)
  }

  best
}

// The unit that a position held when the service began, if it's a spare now.
pub fn Service.taken_out_of(self, position: Int) -> Int? {
  unit = try @state.layout[position]
  if @is_spare[unit] { unit } else { none }
}

// How many more swaps the service takes if `position` gets `unit`: 1, 0 or -1.
pub fn Service.extra_swaps(self, position: Int, unit: Int?) -> Int {
  @swaps_for(position, unit) - @swaps_for(position, @layout[position])
}

fn Service.swaps_for(self, position: Int, unit: Int?) -> Int {
  if unit is none or unit == @state.layout[position] { 0 } else { 1 }
}

// The score, and then the swaps that are left. A greater standing is better.
pub fn Service.standing(self) -> (i128, Int) {
  var score: i128 = 0
  for position, held in @layout { score += i128(@priority(held)) * @measure.weights[position] }

  (score, @swaps_left)
}

// How much the score rises if `position` gets `unit`. The score is the sum of priority times
// weight. An empty position adds nothing to it, so it also rises if a unit moves to a harsher one
// that's empty.
pub fn Service.gain(self, position: Int, unit: Int?) -> i128 {
  i128(@priority(unit) - @priority(@layout[position])) * @measure.weights[position]
}

pub fn Service.priority(self, held: Int?) -> Int {
  if held is some(unit) { @priorities[unit] } else { 0 }
}

// Makes the placements all at once, or returns false and changes nothing if that would break a
// rule. A unit that's displaced and not placed again becomes a spare.
pub fn Service.try_place(edit self, placements: [Placement]) -> Bool {
  claim result or identical(self, old self)

  var layout = copy @layout
  for placement in placements { layout[placement.position] = placement.unit }

  var is_spare = List.filled(@is_spare.size, true), swaps = 0
  for position, held in layout {
    invariant has_no_unit_twice(layout[..position])
    invariant every done in 0..position {
      if layout[done] is some(placed) {
        @site.may_serve(@state, placed, done) and is_spare.get(placed) == false
      }
    }

    unit = held else continue
    if not is_spare[unit] or not @has_arrived(unit) or not @can_serve(unit, position) {
      return false
    }

    is_spare[unit] = false
    swaps += @swaps_for(position, unit)
  }

  if swaps > @site.allowance { return false }
  @layout = layout
  @is_spare = is_spare
  @swaps_left = @site.allowance - swaps
  true
}
