// What a caller tells the planner, and the ways in which that can be wrong.

import time { Date }
import ./rules

// The planner multiplies lives by rates and adds up the products, and this keeps those sums exact.
pub const max_wear = 1_000_000_000_000_000

// An amount of wear, in whatever measure the caller likes, such as kilometers or running hours.
pub type Wear = Int where 0 <= it <= max_wear

// An amount of money, in whatever currency the caller likes.
pub type Price = Int where 0 <= it <= 1_000_000_000_000

pub type Count = Int where it >= 0
pub type Positive = Int where it >= 1

// Where a unit may go: in any position, or only in those with these names.
pub type Fit = anywhere | only(List<Text>)

// A tire, a pump or a filter. It may be worn up to its limit exactly, and no further.
pub data Unit {
  name: Text,
  limit: Wear,
  wear: Wear = 0,
  fits: Fit = :anywhere,
  // What a new one costs. Without a price, none is ever bought.
  price: Price? = none,
  // For a unit that's on order. It can serve from the first service on or after this date.
  arrives: Date? = none,
}

// A place for one unit, which gains `rate` wear in each period that it serves there. `holds` names
// the unit that's there now. A unit that no position holds is a spare.
pub data Position { name: Text, rate: Wear, holds: Text? = none }

// The time from one service to the next, which is the length of a period.
pub type Interval = days(Positive) | months(Positive)

// Whether to keep the units' remaining lives level, or to have them wear out at different times.
pub type Goal = even | staggered(Stagger)

// A unit needs replacing once it can't serve another period in any position that wears it. It steps
// down once it can't in the harshest position that it fits, though it may serve on in gentler ones.
pub type DateKind = replacements | step_downs

pub data Stagger {
  // The number of periods wanted between one unit's date and the next.
  gap: Positive,
  // How many periods past the plan's end to look for dates that would be too close together.
  look_ahead: Count = 1000,
  // The most alternatives to try in a search. Each costs about as much as a plan that includes the
  // look-ahead. Left out, it's from 200 for a large site up to 2,000 for a small one. A site with
  // more dates than periods may be searched twice: for its early dates, and then for them all.
  tries: Count? = none,
  // Which dates to space first. The others are spaced as far as that allows. It's always the
  // step-downs if buying is at step-downs, and the budget covers some unit's price.
  first: DateKind = :replacements,
}

// When a priced unit falls due, one new unit like it is bought.
pub data Buying {
  // The number of periods from an order to its arrival.
  lead_time: Count = 0,
  // The most to spend over the whole plan. Left out, there's no limit.
  budget: Count? = none,
  // The date on which a unit falls due.
  due: DateKind = :step_downs,
}

pub fn Buying.can_afford(self, spent: Int, price: Price) -> Bool {
  if @budget is some(budget) { price <= budget - spent } else { true }
}

// Each period begins with a service, and the first is on `start`. A swap puts one unit into one
// position, so fitting a spare takes one, and exchanging two working units takes two.
pub data Request {
  units: List<Unit>,
  positions: List<Position>,
  swaps_per_service: Count,
  start: Date,
  interval: Interval,
  periods: Count,
  goal: Goal = :even,
  buying: Buying? = none,
  // How many services apart rotations are. The first service is one. Those in between only take out
  // units that can't go on, and fill empty positions.
  rotate_every: Positive = 1,
}

pub fn Request.with_units(self, take units: List<Unit>) -> Request { Request { ..self, units } }

pub fn Request.lead_time(self) -> Count { @buying?.lead_time else 0 }

// The dates that a stagger spaces first. A caller who buys at step-downs really replaces units on
// those dates, and the old ones may never be used up.
pub fn Request.spaced_first(self, chosen: DateKind) -> DateKind {
  buying = @buying else return chosen
  can_buy = @units.any(unit => unit.price is some(price) and buying.can_afford(0, price))
  if buying.due is :step_downs and can_buy { :step_downs } else { chosen }
}

// Why a request was refused. Each text is the name at fault.
pub type Problem =
  | duplicate_unit(Text)
  | duplicate_position(Text)
  | unknown_unit(Text)
  | unknown_position(Text)
  | held_twice(Text)
  | held_before_arrival(Text)
  | ends_too_late

pub Problem is Shown {
  fn text(self) -> Text {
    match self {
      :duplicate_unit(name) => "two units are named \"{name}\""
      :duplicate_position(name) => "two positions are named \"{name}\""
      :unknown_unit(name) => "a position holds \"{name}\", but no unit has that name"
      :unknown_position(name) => "a unit fits \"{name}\", but no position has that name"
      :held_twice(name) => "two positions hold \"{name}\""
      :held_before_arrival(name) => "a position holds \"{name}\", which arrives after the start"
      :ends_too_late => "the plan or its lead time would end after the year 9999"
    }
  }
}

pub fn Unit.fits_in(self, position: Position) -> Bool {
  match @fits {
    :anywhere => true
    :only(names) => names.has(position.name)
  }
}

pub fn Unit.has_arrived(self, date: Date) -> Bool { (@arrives else date) <= date }

// A unit with less life than this is worn out, since it can't serve a period anywhere that wears
// it. A position whose rate is 0 doesn't count, or a unit could sit there forever and never be
// replaced.
pub fn Unit.least_useful_life(self, positions: [Position]) -> Wear {
  claim rules.is_least_useful_life(positions, self, result)

  var least: Wear? = none
  for position in positions {
    if position.rate > 0 and @fits_in(position) { least = min(position.rate, least else max_wear) }
  }

  least else 0
}

// A unit with less life than this has stepped down. It's 0 for one that fits no position.
pub fn Unit.harshest_rate(self, positions: [Position]) -> Wear {
  claim rules.is_harshest_rate(positions, self, result)

  var harshest: Wear = 0
  for position in positions {
    if position.rate > harshest and @fits_in(position) { harshest = position.rate }
  }

  harshest
}

// A unit with less life than this has reached its date of this kind.
pub fn Unit.life_needed(self, kind: DateKind, positions: [Position]) -> Wear {
  claim every wear: Int {
    rules.has_reached(kind, positions, self, wear) == (@limit - wear < result)
  }

  match kind {
    :replacements => @least_useful_life(positions)
    :step_downs => @harshest_rate(positions)
  }
}

// The price of a new unit like this one, unless it has none or a new one would already be due.
pub fn Unit.renewal_price(self, kind: DateKind, positions: [Position]) -> Price? {
  claim result == if rules.has_reached(kind, positions, self, 0) { none } else { @price }

  if @price is none or @limit < @life_needed(kind, positions) { none } else { @price }
}

// Fails unless each name means one thing, and each unit starts in at most one position.
pub fn check_names(units: [Unit], positions: [Position]) fails Problem {
  claim succeeds == rules.is_well_named(units, positions)

  check_units_distinct(units)
  check_positions_distinct(positions)
  check_holds_known(units, positions)
  check_fits_known(units, positions)
}

// Fails if a position holds a unit that's still on its way.
pub fn check_arrivals(request: Request) fails Problem {
  claim succeeds == rules.holds_have_arrived(request)

  for unit in request.units {
    if not unit.has_arrived(request.start)
        and request.positions.any(position => position.holds == unit.name) {
      fail :held_before_arrival(unit.name)
    }
  }
}

fn check_units_distinct(units: [Unit]) fails Problem {
  claim succeeds == rules.are_units_distinct(units)

  var names = Set<Text>()
  for at, unit in units {
    invariant every name in names {
      any earlier in 0..at { units[earlier].name == name }
    }

    if names.has(unit.name) { fail :duplicate_unit(unit.name) }
    names.add(unit.name)
  }
}

fn check_positions_distinct(positions: [Position]) fails Problem {
  claim succeeds == rules.are_positions_distinct(positions)

  for at, position in positions {
    for earlier in positions[..at] {
      if earlier.name == position.name { fail :duplicate_position(position.name) }
      if position.holds is some(name) and earlier.holds == name { fail :held_twice(name) }
    }
  }
}

fn check_holds_known(units: [Unit], positions: [Position]) fails Problem {
  claim succeeds == rules.holds_are_known(units, positions)

  for position in positions {
    name = position.holds else continue
    if not units.any(unit => unit.name == name) { fail :unknown_unit(name) }
  }
}

fn check_fits_known(units: [Unit], positions: [Position]) fails Problem {
  claim succeeds == rules.fits_are_known(units, positions)

  known = Set.of(positions.map(position => position.name))
  for unit in units {
    :only(names) = unit.fits else continue
    for name in names {
      if not known.has(name) { fail :unknown_position(name) }
    }
  }
}
