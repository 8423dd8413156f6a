// A plan that's under way. Its site gains a unit with each purchase.

import ../inputs { Count, Request }
import ../rules
import ./buyer { Buyer }
import ./policy { Policy }
import ./site { Site, State }

pub data Run { site: Site, state: State, policy: Policy, buyer: Buyer, lead_time: Count }

// Returns a run for even wear.
pub fn Run.new(request: Request) -> Run {
  proved require rules.is_well_named(request.units, request.positions)

  site = Site.new(request)
  Run {
    site,
    state: State.new(request),
    policy: Policy.even(site),
    buyer: Buyer.new(request),
    lead_time: request.lead_time(),
  }
}

// Adds a new unit for one that has just fallen due, and returns how many periods pass before it
// arrives. It was ordered in time, unless that would have been before the start.
pub fn Run.renew(edit self, worn: Int) -> Count {
  arrival = max(@state.elapsed, @lead_time)
  @site.add_like(worn, arrival)
  @state.add(@site.limits[worn])
  @policy.add_unit(worn, @site.limits[worn] - @state.lives[worn])
  arrival
}
