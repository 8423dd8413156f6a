// One period of a plan.

import ./exchange { exchange }
import ./fill { fill }
import ./service { Service }
import ./site { Layout, Site, State }

// A unit's priority is its life plus its bias. Wear goes to the highest priorities and so evens
// them out, which means that a unit with a bias is used up that much ahead of one with none.
pub fn next_layout(site: Site, state: State, biases: [Int]) -> Layout {
  priorities = List.filled_by(biases.size, unit => state.lives[unit] + biases[unit])
  var service = Service.new(site, state, priorities, site.allowance)
  fill(edit service)
  exchange(edit service)
  service.layout
}
