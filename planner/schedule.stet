// Chooses the layout for each period in turn, and buys units as they fall due.

import time { Date }
import ../calendar
import ../inputs { Request, Stagger, Unit }
import ../rules
import ../shortages { Evidence }
import ./names
import ./run { Run }
import ./stagger { choose_policy }
import ./step { next_layout, next_evidence }

pub data Schedule {
  // The request's units, and then those that were bought.
  units: List<Unit>,
  // The name of the unit in each position, for each period.
  layouts: List<List<Text?>>,
  // For each period that has a shortage, the evidence that it couldn't be avoided.
  evidence: List<Evidence?>,
}

pub fn choose(request: Request, dates: [Date]) -> Schedule {
  proved require rules.is_well_named(request.units, request.positions)
  proved require rules.are_service_dates(request, dates)
  claim result.layouts.size == request.periods and result.evidence.size == request.periods
  claim rules.are_legal(request.with_units(result.units), dates, result.layouts)
  claim rules.keep_good_layouts(request.with_units(result.units), result.layouts)
  claim rules.are_units_distinct(result.units)
  claim result.units.size >= request.units.size
    and result.units[..request.units.size] == request.units

  var run = Run.new(request), stocked = copy request
  if request.goal is :staggered(stagger) {
    first = request.spaced_first(stagger.first)
    run.policy = choose_policy(run, Stagger { ..stagger, first }, request.periods)
  }

  var layouts = List<List<Text?>>(), evidence = List<Evidence?>()
  buy(edit run, edit stocked, request, dates, layouts)
  for at, date in dates[..request.periods] {
    invariant layouts.size == at and evidence.size == at
    invariant is_in_step(run, stocked, request, dates, layouts)

    layout = next_layout(run.site, run.state, run.policy)
    named = names.names_in(stocked.units, layout)
    proof names.allowed_is_legal(stocked, run.site, date, layouts, run.state, layout, named)
    proof names.staying_means_the_same(stocked, run.site, layouts, run.state)
    layouts.push(named)
    evidence.push(
      if layout.has(none) { next_evidence(run.site, run.state, run.policy) } else { none }
    )
    run.state.advance(run.site, layout)
    buy(edit run, edit stocked, request, dates, layouts)
  }

  // Units that were bought after a service had no part in it.
  for edit offered in evidence {
    if edit offered is some(found) { found.rents.grow_to(stocked.units.size, 0) }
  }

  Schedule { units: stocked.units, layouts, evidence }
}

// Adds a new unit, to both the run and `stocked`, for each that falls due after these layouts.
fn buy(
  edit run: Run,
  edit stocked: Request,
  request: Request,
  dates: [Date],
  layouts: [List<Text?>],
) {
  proved require rules.are_service_dates(request, dates),
    is_in_step(run, stocked, request, dates, layouts)
  claim is_in_step(run, stocked, request, dates, layouts)

  for worn in run.buyer.take_due(run.state.lives) {
    invariant is_in_step(run, stocked, request, dates, layouts)

    spec before = stocked
    arrival = run.renew(worn)
    name = names.next_name(stocked.units, stocked.units.size - request.units.size)
    stocked.units.push(Unit { ..stocked.units[worn], name, wear: 0, arrives: dates[arrival] })
    proof calendar.reaches_service(request.start, request.interval, arrival, dates[arrival])
    proof names.spare_changes_nothing(
      before,
      stocked,
      stocked.units[before.units.size],
      dates,
      layouts,
    )
  }
}

// Whether `stocked` is the request with some new units, and the run is where these layouts leave
// it.
spec fn is_in_step(
  run: Run,
  stocked: Request,
  request: Request,
  dates: [Date],
  layouts: [List<Text?>],
) -> Bool {
  stocked == (Request { ..request, units: stocked.units })
    and stocked.units.size >= request.units.size
    and stocked.units[..request.units.size] == request.units
    and rules.are_units_distinct(stocked.units)
    and run.site.describes(stocked)
    and names.is_state_after(stocked, layouts, run.state)
    and rules.are_legal(stocked, dates, layouts)
    and rules.keep_good_layouts(stocked, layouts)
    and (layouts.is_empty() or run.site.holds_have_arrived(run.state))
}
