// Chooses the layout for each period in turn.

import ../inputs { Request }
import ./site { Site, State }
import ./stagger { choose_biases }
import ./step { next_layout }

// Returns the name of the unit in each position, for each period.
pub fn choose_layouts(request: Request) -> List<List<Text?>> {
  claim result.size == request.periods

  site = Site.new(request)
  var state = State.new(request), layouts = List<List<Text?>>()
  biases = match request.goal {
    :even => List.filled(request.units.size, 0)
    :staggered(stagger) => choose_biases(site, state, stagger, request.periods)
  }

  for _ in 0..request.periods {
    state.advance(site, next_layout(site, state, biases))
    layouts.push(state.layout.map(held => held.map(unit => request.units[unit].name)))
  }

  layouts
}
