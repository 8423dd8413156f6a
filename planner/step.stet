// One period of a plan.

import ../shortages { Prices }
import ./biases { Biases }
import ./exchange { exchange }
import ./fill { begin_long_chain, fill, find_prices }
import ./service { Service }
import ./site { Layout, Site, State }
import ./turns { hand_over }
import ./upkeep { keep_up }

// How a rotation spends the swaps that are left once it has filled what it can.
pub type Policy =
  // A unit's priority is its life, and wear goes to the highest priorities.
  | even
  // The same, with each unit's bias added.
  | biased(Biases)
  // The units take turns in the harshest position, from the highest priority down. This has one for
  // each unit.
  | in_turn(List<Int>)

// Covers a unit that's bought for `worn`, and has this much more life than it.
pub fn Policy.add_unit(edit self, worn: Int, extra_life: Int) {
  match edit self {
    :even => {}
    :biased(biases) => biases.add_unit(worn, extra_life)
    // Its turn comes last.
    :in_turn(priorities) => priorities = priorities.map(priority => priority + 1) + [1]
  }
}

pub fn next_layout(site: Site, state: State, policy: Policy) -> Layout {
  claim site.allows(state, result)
  claim if not site.is_rotation(state.elapsed) and site.can_all_stay(state) {
    result == state.layout
  }

  priorities = match policy {
    :even => site.measure.lives(state.lives)
    :biased(biases) => biases.priorities(site.measure.lives(state.lives))
    :in_turn(fixed) => copy fixed
  }

  var service = Service.new(site, state, priorities)
  if not site.is_rotation(state.elapsed) {
    keep_up(edit service)
    return service.layout
  }

  fill(edit service)
  if not begin_long_chain(edit service) {
    match policy {
      :even | :biased(_) => exchange(edit service)
      :in_turn(_) => {
        for duty in site.measure.duties { hand_over(edit service, duty) }
      }
    }
  }

  service.layout
}

// A policy doesn't change how many positions can be filled, so these prices hold for any.
pub fn next_prices(site: Site, state: State) -> Prices {
  find_prices(Service.new(site, state, state.lives))
}
