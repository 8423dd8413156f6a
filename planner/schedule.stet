// Chooses the layout for each period in turn.

import ../inputs { Request }
import ../rules
import ../shortages { Prices }
import ./names
import ./site { Site, State }
import ./stagger { choose_policy }
import ./step { Policy, next_layout, next_prices }

pub data Schedule {
  // The name of the unit in each position, for each period.
  layouts: List<List<Text?>>,
  // For each period that has a shortage, the evidence that it couldn't be avoided.
  prices: List<Prices?>,
}

pub fn choose(request: Request) -> Schedule {
  proved require rules.is_well_named(request.units, request.positions)
  claim result.layouts.size == request.periods and result.prices.size == request.periods
  claim rules.are_legal(request, result.layouts)

  site = Site.new(request)
  var state = State.new(request), layouts = List<List<Text?>>(), prices = List<Prices?>()
  policy = match request.goal {
    :even => Policy.biased(List.filled(request.units.size, 0))
    :staggered(stagger) => choose_policy(site, state, stagger, request.periods)
  }

  for _ in 0..request.periods {
    invariant names.is_state_after(request, layouts, state)

    layout = next_layout(site, state, policy)
    named = names.names_in(request.units, layout)
    proof names.allowed_is_legal(request, site, layouts, state, layout, named)
    layouts.push(named)
    prices.push(if layout.has(none) { next_prices(site, state) } else { none })
    state.advance(site, layout)
  }

  Schedule { layouts, prices }
}
