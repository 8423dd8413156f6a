// Chooses the layout for each period in turn.

import ../inputs { Request }
import ../rules
import ../shortages { Prices }
import ./site { Site, State }
import ./stagger { choose_biases }
import ./step { next_layout, next_prices }

pub data Schedule {
  // The name of the unit in each position, for each period.
  layouts: List<List<Text?>>,
  // For each period that has a shortage, the evidence that it couldn't be avoided.
  prices: List<Prices?>,
}

pub fn choose(request: Request) -> Schedule {
  proved require rules.is_well_named(request.units, request.positions)
  claim result.layouts.size == request.periods and result.prices.size == request.periods

  site = Site.new(request)
  var state = State.new(request), layouts = List<List<Text?>>(), prices = List<Prices?>()
  biases = match request.goal {
    :even => List.filled(request.units.size, 0)
    :staggered(stagger) => choose_biases(site, state, stagger, request.periods)
  }

  for _ in 0..request.periods {
    layout = next_layout(site, state, biases)
    prices.push(if layout.has(none) { next_prices(site, state) } else { none })
    state.advance(site, layout)
    layouts.push(state.layout.map(held => held.map(unit => request.units[unit].name)))
  }

  Schedule { layouts, prices }
}
