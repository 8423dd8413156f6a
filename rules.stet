// The terms that the claims use. None of this is compiled, and it calls none of the code that it
// judges.

import time { Date }
import ./inputs { Buying, DateKind, Interval, Position, Request, Unit, Wear }
import ./outputs { Milestone, Period, Purchase, Removal, Swap }

// Whether each name means one thing, and no unit starts in two positions.
pub spec fn is_well_named(units: [Unit], positions: [Position]) -> Bool {
  are_units_distinct(units)
    and are_positions_distinct(positions)
    and holds_are_known(units, positions)
    and fits_are_known(units, positions)
}

pub spec fn are_units_distinct(units: [Unit]) -> Bool {
  every a in 0..units.size {
    every b in 0..a { units[a].name != units[b].name }
  }
}

pub spec fn are_positions_distinct(positions: [Position]) -> Bool {
  every a in 0..positions.size {
    every b in 0..a {
      positions[a].name != positions[b].name
        and (positions[a].holds is none or positions[a].holds != positions[b].holds)
    }
  }
}

pub spec fn holds_are_known(units: [Unit], positions: [Position]) -> Bool {
  every position in positions {
    if position.holds is some(name) {
      any unit in units { unit.name == name }
    }
  }
}

pub spec fn fits_are_known(units: [Unit], positions: [Position]) -> Bool {
  every unit in units {
    if unit.fits is :only(names) {
      every name in names {
        any position in positions { position.name == name }
      }
    }
  }
}

pub spec fn holds_have_arrived(request: Request) -> Bool {
  every unit in request.units {
    every position in request.positions {
      if position.holds == unit.name { has_arrived(unit, request.start) }
    }
  }
}

pub spec fn has_arrived(unit: Unit, date: Date) -> Bool {
  if unit.arrives is some(arrival) { arrival <= date } else { true }
}

// Whether `date` is this many intervals after `start`. A month that's too short for the start's day
// has its service on its last day.
pub spec fn is_service_date(start: Date, interval: Interval, elapsed: Int, date: Date) -> Bool {
  match interval {
    :days(count) => time.epoch_day(date) == time.epoch_day(start) + count * elapsed
    :months(count) => month_number(date) == month_number(start) + count * elapsed
      and date.day == min(start.day, time.month_length(date.year, date.month))
  }
}

// Whether each service that's at least this many intervals after `start` is on or after `date`.
pub spec fn is_reached_after(start: Date, interval: Interval, periods: Int, date: Date) -> Bool {
  every elapsed: Int {
    every service: Date {
      if elapsed >= periods and is_service_date(start, interval, elapsed, service) {
        date <= service
      }
    }
  }
}

spec fn month_number(date: Date) -> Int { date.year * 12 + date.month }

// Whether this many intervals after `start` is no later than the year 9999.
pub spec fn ends_in_time(start: Date, interval: Interval, periods: Int) -> Bool {
  last = Date { year: 9999, month: 12, day: 31 }
  match interval {
    :days(count) => time.epoch_day(start) + count * periods <= time.epoch_day(last)
    :months(count) => month_number(start) + count * periods <= month_number(last)
  }
}

// Whether each period runs from its own service date to the next.
pub spec fn follows_calendar(request: Request, periods: [Period]) -> Bool {
  every at, period in periods {
    is_service_date(request.start, request.interval, at, period.start)
      and is_service_date(request.start, request.interval, at + 1, period.end)
  }
}

pub spec fn are_in_order(periods: [Period]) -> Bool {
  every a in 0..periods.size {
    every b in 0..a { periods[b].end <= periods[a].end }
  }
}

pub spec fn has_no_unit_twice(layout: [Text?]) -> Bool {
  every a in 0..layout.size {
    every b in 0..a { layout[a] is none or layout[a] != layout[b] }
  }
}

// Whether each position is empty, or has one of the request's units that's allowed there.
pub spec fn is_compatible(request: Request, layout: [Text?]) -> Bool {
  layout.size == request.positions.size and every at, position in request.positions {
    layout[at] is none
      or any unit in request.units { layout[at] == unit.name and is_allowed(unit, position) }
  }
}

pub spec fn is_allowed(unit: Unit, position: Position) -> Bool {
  if unit.fits is :only(names) { names.has(position.name) } else { true }
}

// The sum of the rates of the positions that a unit has in one layout.
pub spec fn wear_in(positions: [Position], layout: [Text?], unit: Text) -> Int {
  range_list(0, min(positions.size, layout.size))
    .sum(at => if layout[at] == unit { positions[at].rate } else { 0 })
}

// Whether each unit that serves in a period ends it within its limit.
pub spec fn keeps_limits(units: [Unit], period: Period) -> Bool {
  period.wear.size == units.size and every at, unit in units {
    if period.layout.has(unit.name) { period.wear[at] <= unit.limit }
  }
}

// Whether each unit in a layout has arrived by `date`.
pub spec fn uses_only_arrived(units: [Unit], layout: [Text?], date: Date) -> Bool {
  every unit in units {
    if layout.has(unit.name) { has_arrived(unit, date) }
  }
}

// Whether the shortages are exactly the empty positions.
pub spec fn reports_shortages(positions: [Position], layout: [Text?], shortages: [Text]) -> Bool {
  layout.size == positions.size
    and shortages == range_list(0, positions.size)
      .filter(at => layout[at] is none)
      .map(at => positions[at].name)
}

// Whether there's a swap for each position that gets a different unit, and no other swap.
pub spec fn lists_swaps(
  positions: [Position],
  before: [Text?],
  after: [Text?],
  swaps: [Swap],
) -> Bool {
  before.size == positions.size
    and after.size == positions.size
    and swaps
      == range_list(0, positions.size)
        .filter(at => after[at] is not none and after[at] != before[at])
        .map(at => Swap {
          position: positions[at].name,
          unit: after[at] else "",
          replaces: before[at],
        })
}

// Whether there's a removal for each position that becomes empty, and no other removal.
pub spec fn lists_removals(
  positions: [Position],
  before: [Text?],
  after: [Text?],
  removals: [Removal],
) -> Bool {
  before.size == positions.size
    and after.size == positions.size
    and removals
      == range_list(0, positions.size)
        .filter(at => before[at] is not none and after[at] is none)
        .map(at => Removal { position: positions[at].name, unit: before[at] else "" })
}

// Whether a period keeps every rule that concerns it alone, if it begins from the layout `before`.
pub spec fn is_sound(request: Request, before: [Text?], period: Period) -> Bool {
  has_no_unit_twice(period.layout)
    and is_compatible(request, period.layout)
    and period.swaps.size <= request.swaps_per_service
    and lists_swaps(request.positions, before, period.layout, period.swaps)
    and lists_removals(request.positions, before, period.layout, period.removals)
    and reports_shortages(request.positions, period.layout, period.shortages)
    and keeps_limits(request.units, period)
    and uses_only_arrived(request.units, period.layout, period.start)
}

// Whether each period is sound, beginning from the layout that the one before it left.
pub spec fn are_sound(request: Request, periods: [Period]) -> Bool {
  every at, period in periods {
    is_sound(request, layout_after(request, periods[..at]), period)
  }
}

pub spec fn layout_after(request: Request, periods: [Period]) -> [Text?] {
  if periods.last() is some(last) { last.layout } else { request.positions.map(p => p.holds) }
}

// A unit's starting wear, plus the rate of each position that it serves in these periods.
pub spec fn wear_after(request: Request, unit: Unit, periods: [Period]) -> Int {
  unit.wear + periods.sum(period => wear_in(request.positions, period.layout, unit.name))
}

// Whether each period projects exactly that wear for each unit.
pub spec fn projects_exactly(request: Request, periods: [Period]) -> Bool {
  every at, period in periods {
    period.wear.size == request.units.size and every index, unit in request.units {
      period.wear[index] == wear_after(request, unit, periods[..at + 1])
    }
  }
}

// Whether a unit with this wear is past its limit, or would pass it in each wearing position that
// it fits. One that fits no wearing position never wears out.
pub spec fn is_worn_out(positions: [Position], unit: Unit, wear: Int) -> Bool {
  wear > unit.limit
    or ((any position in positions { wears(position, unit) }) and every position in positions {
      if wears(position, unit) { wear + position.rate > unit.limit }
    })
}

// Whether `life` is the rate of the gentlest position that wears a unit, or 0 if none does.
pub spec fn is_least_useful_life(positions: [Position], unit: Unit, life: Int) -> Bool {
  (every position in positions {
    if wears(position, unit) { 0 < life <= position.rate }
  })
    and (life == 0 or any position in positions { wears(position, unit) and position.rate == life })
}

pub spec fn wears(position: Position, unit: Unit) -> Bool {
  position.rate > 0 and is_allowed(unit, position)
}

// Whether a unit with this wear is past its limit, or would pass it in some position that it fits.
pub spec fn has_stepped_down(positions: [Position], unit: Unit, wear: Int) -> Bool {
  wear > unit.limit or any position in positions {
    is_allowed(unit, position) and wear + position.rate > unit.limit
  }
}

// Whether `rate` is the highest among the positions that a unit fits, or 0 if it fits none.
pub spec fn is_harshest_rate(positions: [Position], unit: Unit, rate: Int) -> Bool {
  (every position in positions {
    if is_allowed(unit, position) { position.rate <= rate }
  })
    and (rate == 0
      or any position in positions { is_allowed(unit, position) and position.rate == rate })
}

// Whether a unit with this wear has reached a kind of milestone.
pub spec fn has_reached(kind: DateKind, positions: [Position], unit: Unit, wear: Int) -> Bool {
  match kind {
    :replacements => is_worn_out(positions, unit, wear)
    :step_downs => has_stepped_down(positions, unit, wear)
  }
}

// Whether `date` is the first on which the unit at `index` has reached its milestone, among the
// plan's start and the ends of its periods.
pub spec fn reaches_on(
  kind: DateKind,
  request: Request,
  periods: [Period],
  index: Int,
  date: Date,
) -> Bool {
  unit = request.units.get(index) else return false
  if has_reached(kind, request.positions, unit, unit.wear) { return date == request.start }
  first = periods.find_where(
    period => has_reached(kind, request.positions, unit, period.wear.get(index) else 0)
  )
  first is some(at) and date == periods[at].end
}

// Whether the listed units are just those that reach this kind of milestone, each with its date.
pub spec fn lists_dates(
  kind: DateKind,
  request: Request,
  periods: [Period],
  listed: [Milestone],
) -> Bool {
  (every index, unit in request.units {
    every date: Date {
      if reaches_on(kind, request, periods, index, date) {
        listed.has(Milestone { unit: unit.name, date })
      }
    }
  })
    and every milestone in listed {
      any index, unit in request.units {
        unit.name == milestone.unit and reaches_on(kind, request, periods, index, milestone.date)
      }
    }
}

pub spec fn are_earliest_first(listed: [Milestone]) -> Bool {
  every a in 0..listed.size {
    every b in 0..a { listed[b].date <= listed[a].date }
  }
}

pub spec fn are_listed_once(listed: [Milestone]) -> Bool {
  listed.all_distinct(milestone => milestone.unit)
}

// Whether each unit that needs replacing is listed as stepping down, on that date or before it.
pub spec fn step_down_first(step_downs: [Milestone], replacements: [Milestone]) -> Bool {
  every replacement in replacements {
    any step_down in step_downs {
      step_down.unit == replacement.unit and step_down.date <= replacement.date
    }
  }
}

// Whether `gap` is the fewest periods between any two of the listed dates that come after `start`,
// or none if there aren't two.
pub spec fn is_smallest_gap(
  start: Date,
  periods: [Period],
  listed: [Milestone],
  gap: Int?,
) -> Bool {
  (every a in 0..listed.size {
    every b in 0..a {
      if listed[a].date > start and listed[b].date > start {
        gap is some(least) and least <= periods_apart(periods, listed[a].date, listed[b].date)
      }
    }
  })
    and (gap is none or any a in 0..listed.size {
      any b in 0..a {
        listed[a].date > start
          and listed[b].date > start
          and gap == periods_apart(periods, listed[a].date, listed[b].date)
      }
    })
}

pub spec fn periods_apart(periods: [Period], a: Date, b: Date) -> Int {
  (periods_until(periods, a) - periods_until(periods, b)).abs()
}

pub spec fn periods_until(periods: [Period], date: Date) -> Int {
  periods.count(period => period.end <= date)
}

// Whether no unit is in a position in a period that it begins worn out.
pub spec fn uses_nothing_worn_out(request: Request, periods: [Period]) -> Bool {
  every at, period in periods {
    every unit in request.units {
      if period.layout.has(unit.name) {
        not is_worn_out(request.positions, unit, wear_after(request, unit, periods[..at]))
      }
    }
  }
}

// Whether no unit is in a position on its replacement date, or on any day after it.
pub spec fn retires_when_worn_out(periods: [Period], replacements: [Milestone]) -> Bool {
  every replacement in replacements {
    every period in periods {
      if period.layout.has(replacement.unit) { period.end <= replacement.date }
    }
  }
}

// Whether a unit with this wear may spend the next period in a position.
pub spec fn may_serve(positions: [Position], unit: Unit, wear: Int, position: Position) -> Bool {
  is_allowed(unit, position)
    and wear + position.rate <= unit.limit
    and not is_worn_out(positions, unit, wear)
}

// Whether a service on `date` may choose `layout`, if it finds the layout `before` and units with
// this wear.
pub spec fn is_legal(
  request: Request,
  date: Date,
  before: [Text?],
  wear: [Int],
  layout: [Text?],
) -> Bool {
  layout.size == request.positions.size
    and wear.size == request.units.size
    and has_no_unit_twice(layout)
    and swap_count(before, layout) <= request.swaps_per_service
    and every at, position in request.positions {
      layout[at] is none or any index, unit in request.units {
        layout[at] == unit.name
          and has_arrived(unit, date)
          and may_serve(request.positions, unit, wear[index], position)
      }
    }
}

// Whether each layout is legal on its date, after a period in each of those before it.
pub spec fn are_legal(request: Request, dates: [Date], layouts: [List<Text?>]) -> Bool {
  layouts.size <= dates.size and every at, layout in layouts {
    is_legal(
      request,
      dates[at],
      last_layout(request, layouts[..at]),
      wear_from(request, layouts[..at]),
      layout,
    )
  }
}

pub spec fn last_layout(request: Request, layouts: [List<Text?>]) -> [Text?] {
  if layouts.last() is some(last) { last } else { request.positions.map(p => p.holds) }
}

pub spec fn wear_from(request: Request, layouts: [List<Text?>]) -> [Int] {
  request.units.map(unit => {
    unit.wear + layouts.sum(layout => wear_in(request.positions, layout, unit.name))
  })
}

pub spec fn swap_count(before: [Text?], after: [Text?]) -> Int {
  range_list(0, min(before.size, after.size))
    .count(at => after[at] is not none and after[at] != before[at])
}

pub spec fn filled_count(layout: [Text?]) -> Int { layout.count(held => held is not none) }

// Each unit's wear as the last of these periods projects it, or as the request gives it.
pub spec fn latest_wear(request: Request, periods: [Period]) -> [Wear] {
  if periods.last() is some(last) { last.wear } else { request.units.map(unit => unit.wear) }
}

// Whether no legal layout fills more than `most` positions.
pub spec fn fills_at_most(
  request: Request,
  date: Date,
  before: [Text?],
  wear: [Wear],
  most: Int,
) -> Bool {
  every other: List<Text?> {
    if is_legal(request, date, before, wear, other) { filled_count(other) <= most }
  }
}

// Whether each service fills as many positions as any layout that it could have chosen.
pub spec fn are_as_full_as_possible(request: Request, periods: [Period]) -> Bool {
  every at, period in periods {
    fills_at_most(
      request,
      period.start,
      layout_after(request, periods[..at]),
      latest_wear(request, periods[..at]),
      filled_count(period.layout),
    )
  }
}

// Whether `units` are the ones that were given, and then a new one for each purchase, with the same
// limit, fit and price as the earlier unit that it's for.
pub spec fn adds_purchases(given: [Unit], purchases: [Purchase], units: [Unit]) -> Bool {
  units.size == given.size + purchases.size
    and units[..given.size] == given
    and every at, purchase in purchases {
      is_bought_by(purchase, units[..given.size + at], units[given.size + at])
    }
}

pub spec fn is_bought_by(purchase: Purchase, earlier: [Unit], new: Unit) -> Bool {
  new.name == purchase.name
    and new.wear == 0
    and new.arrives == purchase.arrives
    and new.price == purchase.price
    and any worn in earlier {
      worn.name == purchase.for_unit
        and worn.limit == new.limit
        and worn.fits == new.fits
        and worn.price == new.price
    }
}

// Whether a unit has a price, and a new one wouldn't already be due.
pub spec fn is_renewable(buying: Buying, positions: [Position], unit: Unit) -> Bool {
  unit.price is not none and not has_reached(buying.due, positions, unit, 0)
}

// Whether a purchase is ordered one lead time before `due`, or on the start if that's later, and
// arrives one lead time after its order.
pub spec fn is_on_time(request: Request, buying: Buying, due: Date, purchase: Purchase) -> Bool {
  any elapsed in 0..=max(request.periods, buying.lead_time) {
    is_service_date(request.start, request.interval, elapsed, due)
      and is_service_date(
        request.start,
        request.interval,
        max(elapsed - buying.lead_time, 0),
        purchase.ordered,
      )
      and is_service_date(
        request.start,
        request.interval,
        max(elapsed - buying.lead_time, 0) + buying.lead_time,
        purchase.arrives,
      )
  }
}

// Whether each purchase is for a different one of the units that are due, and is on time for it.
pub spec fn buys_only_for_due(
  request: Request,
  buying: Buying,
  due: [Milestone],
  purchases: [Purchase],
) -> Bool {
  purchases.all_distinct(purchase => purchase.for_unit) and every purchase in purchases {
    any milestone in due {
      milestone.unit == purchase.for_unit and is_on_time(request, buying, milestone.date, purchase)
    }
  }
}

// Whether each unit that's due is either bought for or passed over if it's renewable, and otherwise
// neither.
pub spec fn settles_each_due(
  buying: Buying,
  positions: [Position],
  units: [Unit],
  due: [Milestone],
  purchases: [Purchase],
  passed_over: [Milestone],
) -> Bool {
  every milestone in due {
    every unit in units {
      if unit.name == milestone.unit {
        Int(is_bought_for(purchases, unit.name)) + Int(passed_over.has(milestone))
          == Int(is_renewable(buying, positions, unit))
      }
    }
  }
}

pub spec fn is_bought_for(purchases: [Purchase], name: Text) -> Bool {
  any purchase in purchases { purchase.for_unit == name }
}

// Whether each unit that's passed over is due, and costs more than the plan leaves of the budget.
pub spec fn passes_over_only_unaffordable(
  buying: Buying,
  units: [Unit],
  due: [Milestone],
  total: Int,
  passed_over: [Milestone],
) -> Bool {
  every milestone in passed_over {
    due.has(milestone) and buying.budget is some(budget) and any unit in units {
      unit.name == milestone.unit and unit.price is some(price) and total + price > budget
    }
  }
}

// Whether these purchases, their total and the units passed over keep all the rules of buying.
pub spec fn buys_by_the_rules(
  request: Request,
  units: [Unit],
  due: [Milestone],
  purchases: [Purchase],
  total: Int,
  passed_over: [Milestone],
) -> Bool {
  adds_purchases(request.units, purchases, units)
    and total == purchases.sum(purchase => purchase.price)
    and if request.buying is some(buying) {
      total <= (buying.budget else total)
        and buys_only_for_due(request, buying, due, purchases)
        and settles_each_due(buying, request.positions, units, due, purchases, passed_over)
        and passes_over_only_unaffordable(buying, units, due, total, passed_over)
    } else {
      purchases.is_empty() and passed_over.is_empty()
    }
}

// Whether `dates` are those of the services, up to the plan's end or the lead time's, whichever is
// later.
pub spec fn are_service_dates(request: Request, dates: [Date]) -> Bool {
  dates.size == max(request.periods, request.buying?.lead_time else 0) + 1
    and every at, date in dates { is_service_date(request.start, request.interval, at, date) }
}

// Whether no position ever holds a purchase before its arrival date.
pub spec fn waits_for_purchases(periods: [Period], purchases: [Purchase]) -> Bool {
  every purchase in purchases {
    every period in periods {
      if period.layout.has(purchase.name) { purchase.arrives <= period.start }
    }
  }
}

// Whether buying is at step-downs, with no lead time, no budget and a swap for each position, and
// each position starts with a priced unit that fits it and hasn't stepped down.
pub spec fn is_well_supplied(request: Request) -> Bool {
  request.buying == (Buying { lead_time: 0, budget: none, due: :step_downs })
    and request.swaps_per_service >= request.positions.size
    and every position in request.positions {
      any unit in request.units {
        position.holds == unit.name
          and unit.price is not none
          and is_allowed(unit, position)
          and not has_stepped_down(request.positions, unit, unit.wear)
      }
    }
}

// Whether each position holds a unit that can serve another period there.
pub spec fn can_all_stay(request: Request, layout: [Text?], wear: [Int]) -> Bool {
  layout.size == request.positions.size
    and wear.size == request.units.size
    and every at, position in request.positions {
      any index, unit in request.units {
        layout[at] == unit.name and may_serve(request.positions, unit, wear[index], position)
      }
    }
}

// Whether each service between rotations that finds such a layout leaves it as it is.
pub spec fn keep_good_layouts(request: Request, layouts: [List<Text?>]) -> Bool {
  every at in 1..layouts.size {
    if at % request.rotate_every != 0
        and can_all_stay(request, layouts[at - 1], wear_from(request, layouts[..at])) {
      layouts[at] == layouts[at - 1]
    }
  }
}

// Whether each service between rotations that finds such a layout has no work.
pub spec fn rests_between_rotations(request: Request, periods: [Period]) -> Bool {
  every at in 1..periods.size {
    if at % request.rotate_every != 0
        and can_all_stay(request, periods[at - 1].layout, periods[at - 1].wear) {
      periods[at].swaps.is_empty() and periods[at].removals.is_empty()
    }
  }
}
