// Chooses the layout for each period in turn.

import time { Date }
import ../inputs { Request }
import ../rules
import ../shortages { Prices }
import ./names
import ./site { Site, State }
import ./stagger { choose_policy }
import ./step { Policy, next_layout, next_prices }

pub data Schedule {
  // The name of the unit in each position, for each period.
  layouts: List<List<Text?>>,
  // For each period that has a shortage, the evidence that it couldn't be avoided.
  prices: List<Prices?>,
}

// `dates` has the start of each period, and then the end of the last.
pub fn choose(request: Request, dates: [Date]) -> Schedule {
  proved require rules.is_well_named(request.units, request.positions)
  proved require dates.size == request.periods + 1
  proved require every at, date in dates {
    rules.is_service_date(request.start, request.interval, at, date)
  }

  claim result.layouts.size == request.periods and result.prices.size == request.periods
  claim rules.are_legal(request, dates, result.layouts)

  site = Site.new(request)
  var state = State.new(request), layouts = List<List<Text?>>(), prices = List<Prices?>()
  policy = match request.goal {
    :even => Policy.biased(List.filled(request.units.size, 0))
    :staggered(stagger) => choose_policy(site, state, stagger, request.periods)
  }

  for date in dates[..request.periods] {
    invariant names.is_state_after(request, layouts, state)

    layout = next_layout(site, state, policy)
    named = names.names_in(request.units, layout)
    proof names.allowed_is_legal(request, site, date, layouts, state, layout, named)
    layouts.push(named)
    prices.push(if layout.has(none) { next_prices(site, state) } else { none })
    state.advance(site, layout)
  }

  Schedule { layouts, prices }
}
