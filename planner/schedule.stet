// Chooses the layout for each period in turn, and buys units as they fall due.

import time { Date }
import ../inputs { Request, Unit }
import ../rules
import ../shortages { Prices }
import ./names
import ./run { Run }
import ./stagger { choose_policy }
import ./step { next_layout, next_prices }

pub data Schedule {
  // The request's units, and then those that were bought.
  units: List<Unit>,
  // The name of the unit in each position, for each period.
  layouts: List<List<Text?>>,
  // For each period that has a shortage, the evidence that it couldn't be avoided.
  prices: List<Prices?>,
}

// `dates` are those of the services, up to the plan's end or the lead time's, whichever is later.
pub fn choose(request: Request, dates: [Date]) -> Schedule {
  proved require rules.is_well_named(request.units, request.positions)
  proved require dates.size == max(request.periods, request.lead_time()) + 1
  proved require every at, date in dates {
    rules.is_service_date(request.start, request.interval, at, date)
  }

  claim result.layouts.size == request.periods and result.prices.size == request.periods
  claim rules.are_legal(request.with_units(result.units), dates, result.layouts)

  var run = Run.new(request), stocked = copy request
  if request.goal is :staggered(stagger) {
    run.policy = choose_policy(run, stagger, request.periods)
  }

  var layouts = List<List<Text?>>(), prices = List<Prices?>()
  buy(edit run, edit stocked, request.units.size, dates)
  for date in dates[..request.periods] {
    invariant names.is_state_after(stocked, layouts, run.state)

    layout = next_layout(run.site, run.state, run.policy)
    named = names.names_in(stocked.units, layout)
    proof names.allowed_is_legal(stocked, run.site, date, layouts, run.state, layout, named)
    layouts.push(named)
    prices.push(if layout.has(none) { next_prices(run.site, run.state) } else { none })
    run.state.advance(run.site, layout)
    buy(edit run, edit stocked, request.units.size, dates)
  }

  // Units that were bought after a service had no part in it.
  for edit offered in prices {
    if edit offered is some(found) { found.rents.grow_to(stocked.units.size, 0) }
  }

  Schedule { units: stocked.units, layouts, prices }
}

// Adds a new unit, to both the run and the request, for each that has just fallen due. The request
// began with `given` units.
fn buy(edit run: Run, edit stocked: Request, given: Int, dates: [Date]) {
  for worn in run.buyer.take_due(run.state.lives) {
    arrives = dates[run.renew(worn)]
    name = names.next_name(stocked.units, stocked.units.size - given)
    stocked.units.push(Unit { ..stocked.units[worn], name, wear: 0, arrives })
  }
}
