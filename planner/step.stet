// One period of a plan.

import ../shortages { Evidence }
import ./exchange { exchange }
import ./fill { begin_long_chain, fill_most_then_harshest, find_evidence }
import ./policy { Policy }
import ./service { Service }
import ./site { Layout, Site, State }
import ./turns { hand_over }
import ./upkeep { keep_up }

pub fn next_layout(site: Site, state: State, policy: Policy) -> Layout {
  claim site.allows(state, result)
  claim if not site.is_rotation(state.elapsed) and site.can_all_stay(state) {
    result == state.layout
  }

  priorities = policy.priorities(state.lives)
  var service = Service.new(site, state, priorities, policy.measure)
  if not site.is_rotation(state.elapsed) {
    keep_up(edit service)
    return service.layout
  }

  fill_most_then_harshest(edit service)
  if not begin_long_chain(edit service) {
    match policy.method {
      :even | :biased(_) => exchange(edit service)
      :in_turn(turns) => {
        for duty in turns.duties { hand_over(edit service, duty) }
      }
    }
  }

  service.layout
}

// A policy doesn't change how many positions can be filled, so this evidence holds for any.
pub fn next_evidence(site: Site, state: State, policy: Policy) -> Evidence {
  find_evidence(Service.new(site, state, state.lives, policy.measure))
}
