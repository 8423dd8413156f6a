// One period of a plan.

import ../shortages { Prices }
import ./exchange { exchange }
import ./fill { begin_long_chain, fill, find_prices }
import ./service { Service }
import ./site { Layout, Site, State }
import ./turns { hand_over }

// How a service spends the swaps that are left once it has filled what it can. The lists are
// indexed by unit.
pub type Policy =
  // A unit's priority is its life plus its bias. Wear goes to the highest priorities and so evens
  // them out, which means that a unit with a bias is used up that much ahead of one with none.
  | biased(List<Int>)
  // The units take turns in the harshest position, from the highest of these priorities down.
  | in_turn(List<Int>)

// Covers a unit that has just been bought.
pub fn Policy.add_unit(edit self) {
  match edit self {
    :biased(biases) => biases.push(0)
    :in_turn(priorities) => priorities.push(0)
  }
}

pub fn next_layout(site: Site, state: State, policy: Policy) -> Layout {
  claim site.allows(state, result)

  priorities = match policy {
    :biased(biases) => List.filled_by(biases.size, unit => state.lives[unit] + biases[unit])
    :in_turn(fixed) => copy fixed
  }

  var service = Service.new(site, state, priorities)
  fill(edit service)
  if not begin_long_chain(edit service) {
    match policy {
      :biased(_) => exchange(edit service)
      :in_turn(_) => hand_over(edit service)
    }
  }

  service.layout
}

// A policy doesn't change how many positions can be filled, so these prices hold for any.
pub fn next_prices(site: Site, state: State) -> Prices {
  find_prices(Service.new(site, state, state.lives))
}
