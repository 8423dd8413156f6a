// Proves that a well supplied site is never short. None of this is compiled.
//
// Give each position its first unit, or the one that was bought for that, and so on, up to the
// latest that has arrived. That one hasn't stepped down, or it too would have a successor. So this
// layout is legal and full, and a service fills as many positions as any legal layout does.

import time { Date }
import ./inputs { Position, Request, Unit }
import ./outputs { Milestone, Period, Purchase }
import ./rules

pub proof fn is_never_short(
  request: Request,
  stocked: Request,
  periods: [Period],
  step_downs: [Milestone],
  purchases: [Purchase],
  total: Int,
  passed_over: [Milestone],
  at: Int,
) {
  require 0 <= at < periods.size, stocked == (Request { ..request, units: stocked.units })
  require rules.is_well_supplied(request), rules.holds_have_arrived(request)
  require rules.are_positions_distinct(request.positions), rules.are_units_distinct(stocked.units)
  require rules.follows_calendar(request, periods), rules.are_sound(stocked, periods)
  require rules.are_as_full_as_possible(stocked, periods), rules.are_listed_once(step_downs)
  require rules.lists_dates(:step_downs, stocked, periods, step_downs)
  require rules.buys_by_the_rules(request, stocked.units, step_downs, purchases, total, passed_over)
  claim periods[at].shortages.is_empty()

  date = periods[at].start
  layout = successors(request.positions, purchases, date)
  wear = rules.latest_wear(stocked, periods[..at])
  successors_are_latest(request, stocked.units, purchases, date, purchases.size)
  prove every index, unit in stocked.units {
    if is_latest(request.positions, purchases, date, unit) {
      not rules.has_stepped_down(request.positions, unit, wear[index])
    }
  } by {
    latest_has_not_stepped_down(
      request, stocked, periods, step_downs, purchases, total, passed_over, at, index,
    )
  }

  prove rules.is_legal(stocked, date, rules.layout_after(stocked, periods[..at]), wear, layout)
  prove rules.filled_count(layout) == layout.size
  prove rules.filled_count(periods[at].layout) == periods[at].layout.size
  prove every held in periods[at].layout { held is not none }
}

// The starting layout, once each of these purchases that arrives by `date` has taken the place of
// the unit that it's for.
spec fn successors(positions: [Position], purchases: [Purchase], date: Date) -> [Text?] {
  claim result.size == positions.size

  last = purchases.last() else return positions.map(position => position.holds)
  successors(positions, purchases[..purchases.size - 1], date).map(held => {
    if held == last.for_unit and last.arrives <= date { some(last.name) } else { held }
  })
}

// Whether a unit can be renewed and is there on `date`, and none that was bought for it is.
spec fn is_latest(positions: [Position], purchases: [Purchase], date: Date, unit: Unit) -> Bool {
  unit.price is not none
    and not rules.has_stepped_down(positions, unit, 0)
    and rules.has_arrived(unit, date)
    and every purchase in purchases {
      if purchase.for_unit == unit.name { date < purchase.arrives }
    }
}

spec fn fills_with_latest(
  positions: [Position],
  units: [Unit],
  purchases: [Purchase],
  date: Date,
  layout: [Text?],
) -> Bool {
  layout.size == positions.size
    and rules.has_no_unit_twice(layout)
    and every at, position in positions {
      any unit in units {
        layout[at] == unit.name
          and rules.is_allowed(unit, position)
          and is_latest(positions, purchases, date, unit)
      }
    }
}

proof fn successors_are_latest(
  request: Request,
  units: [Unit],
  purchases: [Purchase],
  date: Date,
  count: Int,
) {
  require 0 <= count <= purchases.size, request.start <= date
  require rules.is_well_supplied(request), rules.holds_have_arrived(request)
  require rules.are_positions_distinct(request.positions), rules.are_units_distinct(units)
  require rules.adds_purchases(request.units, purchases, units)
  claim fills_with_latest(
    request.positions,
    units[..request.units.size + count],
    purchases[..count],
    date,
    successors(request.positions, purchases[..count], date),
  )
  decreases count

  if count == 0 { return }
  successors_are_latest(request, units, purchases, date, count - 1)
  new = units[request.units.size + count - 1]
  prove not successors(request.positions, purchases[..count - 1], date).has(new.name)
}

proof fn latest_has_not_stepped_down(
  request: Request,
  stocked: Request,
  periods: [Period],
  step_downs: [Milestone],
  purchases: [Purchase],
  total: Int,
  passed_over: [Milestone],
  at: Int,
  index: Int,
) {
  require 0 <= at < periods.size, 0 <= index < stocked.units.size
  require stocked == (Request { ..request, units: stocked.units }), rules.is_well_supplied(request)
  require rules.follows_calendar(request, periods)
  require every period in periods { period.wear.size == stocked.units.size }
  require rules.lists_dates(:step_downs, stocked, periods, step_downs)
  require rules.buys_by_the_rules(request, stocked.units, step_downs, purchases, total, passed_over)
  require rules.are_listed_once(step_downs)
  require is_latest(request.positions, purchases, periods[at].start, stocked.units[index])
  claim not rules.has_stepped_down(
    request.positions,
    stocked.units[index],
    rules.latest_wear(stocked, periods[..at])[index],
  )

  unit = stocked.units[index]
  if not rules.has_stepped_down(
    request.positions,
    unit,
    rules.latest_wear(stocked, periods[..at])[index],
  ) {
    return
  }

  first = periods.find_where(
    period => rules.has_reached(:step_downs, stocked.positions, unit, period.wear.get(index) else 0)
  )
  date = if not rules.has_stepped_down(request.positions, unit, unit.wear)
      and first is some(found) {
    periods[found].end
  } else {
    request.start
  }

  prove rules.reaches_on(:step_downs, stocked, periods, index, date)
  prove date <= periods[at].start
  prove step_downs.has(Milestone { unit: unit.name, date })
  prove rules.is_bought_for(purchases, unit.name)
  prove every purchase in purchases {
    if purchase.for_unit == unit.name { purchase.arrives == date }
  }
}
