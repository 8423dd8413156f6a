// Chooses the layout for each period in turn.

import ../inputs { Request }
import ./exchange { exchange }
import ./fill { fill }
import ./service { Service }
import ./site { Layout, Site, State }

// Returns the name of the unit in each position, for each period.
pub fn choose_layouts(request: Request) -> List<List<Text?>> {
  claim result.size == request.periods

  site = Site.new(request)
  var state = State.new(request), layouts = List<List<Text?>>()
  for _ in 0..request.periods {
    state.advance(site, next_layout(site, state))
    layouts.push(state.layout.map(held => held.map(unit => request.units[unit].name)))
  }

  layouts
}

// The units with the most life left have the highest priority, which evens out their lives.
fn next_layout(site: Site, state: State) -> Layout {
  var service = Service.new(site, state, state.lives, site.allowance)
  fill(edit service)
  exchange(edit service)
  service.layout
}
