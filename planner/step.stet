// One period of a plan.

import ../shortages { Prices }
import ./exchange { exchange }
import ./fill { begin_long_chain, fill, find_prices }
import ./service { Service }
import ./site { Layout, Site, State }

// A unit's priority is its life plus its bias. Wear goes to the highest priorities and so evens
// them out, which means that a unit with a bias is used up that much ahead of one with none.
pub fn next_layout(site: Site, state: State, biases: [Int]) -> Layout {
  claim site.allows(state, result)

  priorities = List.filled_by(biases.size, unit => state.lives[unit] + biases[unit])
  var service = Service.new(site, state, priorities)
  fill(edit service)
  if not begin_long_chain(edit service) { exchange(edit service) }
  service.layout
}

// Biases don't change how many positions can be filled, so these prices hold for any.
pub fn next_prices(site: Site, state: State) -> Prices {
  find_prices(Service.new(site, state, state.lives))
}
