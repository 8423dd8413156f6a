// Plans large sites of several shapes, and checks that each plan meets its goal.

import rotation { Buying, DateKind, Fit, Plan, Position, Request, Stagger, Unit }
import time { Date }

// Every third unit fits only every other position.
fn site(units: Int, positions: Int, swaps: Int, periods: Int) -> Request {
  narrow: Fit = :only(List.filled_by(positions / 2, at => "p{at * 2}"))
  Request {
    units: List.filled_by(units, at => {
      Unit {
        name: "u{at}",
        limit: 4000,
        wear: at * 37 % 500,
        fits: if at % 3 == 2 { narrow } else { :anywhere },
      }
    }),
    positions: List.filled_by(positions, at => Position {
      name: "p{at}",
      rate: 10 + at % 7 * 3,
      holds: if at % 6 == 5 { none } else { "u{at}" },
    }),
    swaps_per_service: swaps,
    start: Date { year: 2027, month: 1, day: 4 },
    interval: :days(7),
    periods,
  }
}

// Each unit fits its own position and the next. The last position is empty and the spare only fits
// the first, so filling them all takes a swap in each.
fn chain(size: Int, swaps: Int) -> Request {
  var request = site(size, size, swaps, 1)
  for at, edit unit in request.units {
    unit.fits = :only(if at == size - 1 { ["p0"] } else { ["p{at}", "p{at + 1}"] })
  }

  for at, edit position in request.positions {
    position.holds = if at == size - 1 { none } else { "u{at}" }
  }

  request
}

// Every rate is different, and there are only units for half of the positions, the gentler half.
fn scarce(units: Int, swaps: Int, periods: Int) -> Request {
  var request = site(units, units * 2, swaps, periods)
  for edit unit in request.units { unit = Unit { name: unit.name, limit: 50_000 } }
  for at, edit position in request.positions {
    position.rate = at + 1
    position.holds = if at < units { "u{at}" } else { none }
  }

  request
}

fn timed(label: Str, request: Request) -> Plan {
  began = Clock.monotonic()
  plan = rotation.plan(request)
  Console.print("{label}: {Clock.monotonic() - began}")
  plan
}

fn main() {
  check_goals()
  check_step_downs()
  check_long_chain()
  check_scarce_units()
  check_buying()
  check_staggered_buying()
  check_short_lives()
  check_rotations()
}

fn check_goals() {
  even = timed("even, 150 units", site(150, 100, 20, 350))
  wear = even.periods[200].wear.sorted()
  if wear[149] - wear[0] > 200 {
    panic("the wear wasn't evened out: {wear[0]} to {wear[149]}")
  }

  if even.periods[..260].any(period => not period.shortages.is_empty()) {
    panic("an early shortage")
  }

  if even.replacements.size != 150 { panic("some units were never used up") }

  goal = rotation.Goal.staggered(Stagger { gap: 2 })
  staggered = timed("staggered, 60 units", Request { ..site(60, 40, 8, 500), goal })
  if staggered.replacements.size != 60 { panic("some units were never used up") }
  if staggered.smallest_gap() is not some(2..) { panic("two units wear out too close together") }
}

// Each pump lasts 40 periods on duty, and the last has lost under one of those by its turn.
fn check_step_downs() {
  var request = site(20, 10, 2, 800)
  for edit unit in request.units { unit = Unit { name: unit.name, limit: 40_000 } }
  for at, edit position in request.positions {
    position.rate = if at == 0 { 1000 } else { 1 }
  }

  request.goal = :staggered(Stagger { gap: 39, first: :step_downs })
  plan = timed("step-downs first, 20 pumps", request)
  if plan.step_downs.size != 20 { panic("some pumps never stepped down") }
  if plan.smallest_step_down_gap() is not some(39..) {
    panic("two pumps step down too close together")
  }
}

fn check_long_chain() {
  enough = timed("a chain of 500", chain(500, 500))
  if not enough.periods[0].shortages.is_empty() { panic("the chain wasn't found") }

  one_short = timed("a chain of 500, with 499 swaps", chain(500, 499))
  if one_short.periods[0].shortages.size != 1 { panic("just one position should be empty") }
}

fn check_scarce_units() {
  plan = timed("100 units for 200 positions", scarce(100, 10, 400))

  // Ten units move at each service, from the gentlest positions to the harshest.
  for at, period in plan.periods[..10] {
    moved = 10 * (at + 1)
    for position, held in period.layout {
      if (held is not none) != (moved <= position < 100 or position >= 200 - moved) {
        panic("the wrong positions are empty in period {at}")
      }
    }
  }
}

fn priced(take request: Request, lead_time: Int) -> Request {
  for edit unit in request.units { unit.price = 1_000_000_000_000 }
  Request { ..request, buying: Buying { lead_time } }
}

fn check_buying() {
  plan = timed("buying, 150 units", priced(site(150, 100, 20, 1000), 2))

  // Even wear has a whole generation give out at once, which takes a few services of 20 swaps.
  short = plan.periods.filter(period => not period.shortages.is_empty())
  if short.any(period => period.swaps.size < 20) { panic("a shortage with swaps to spare") }
  if plan.purchases.size < 300 or plan.purchases.size != plan.step_downs.size {
    panic("each step-down should have a purchase")
  }
}

// New units that fit anywhere.
fn like_units(units: Int, limit: Int, rates: [Int], swaps: Int, periods: Int) -> Request {
  var request = site(units, rates.size, swaps, periods)
  for edit unit in request.units { unit = Unit { name: unit.name, limit } }
  for at, edit position in request.positions { position.rate = rates[at] }
  request
}

fn check_staggered_buying() {
  check_spaced("a car", priced(like_units(5, 60_000, [4000, 4000, 2000, 2000], 4, 100), 1), 3)
  check_spaced("3 pumps", priced(like_units(3, 20_000, [500, 2, 2], 2, 400), 6), 36)
}

fn check_spaced(label: Str, request: Request, gap: Int) {
  began = Clock.monotonic()
  goal = rotation.Goal.staggered(Stagger { gap, first: :step_downs })
  plan = timed("staggered buying, {label}", Request { ..request, goal })
  if Clock.monotonic() - began >= 10s { panic("that should take less than 10 seconds") }
  if plan.first_shortage() is some(date) { panic("a shortage on {date}") }
  if (plan.smallest_step_down_gap() else 0) < gap {
    panic("two units step down too close together")
  }
}

fn check_short_lives() {
  two_rates = like_units(60, 6, List.filled(20, 2) + List.filled(20, 1), 40, 12)
  _ = staggered_year("at two rates", Request { ..two_rates, rotate_every: 6 }, :step_downs)

  plan = staggered_year("at one rate", like_units(60, 6, List.filled(60, 1), 60, 12), :replacements)
  expected = List<Text>.filled(60, "2027-07-01") + List<Text>.filled(60, "2028-01-01")
  if plan.purchases.map(order => "{order.ordered}") != expected or plan.total_cost != 1200 {
    panic("60 filters should be bought every six months")
  }
}

fn staggered_year(label: Str, take request: Request, first: DateKind) -> Plan {
  for edit unit in request.units { unit.price = 10 }
  for at, edit position in request.positions { position.holds = "u{at}" }
  request.start = Date { year: 2027, month: 1, day: 1 }
  request.interval = :months(1)
  request.buying = Buying {}
  request.goal = :staggered(Stagger { gap: 1, first })

  began = Clock.monotonic()
  plan = timed("staggered buying, 60 short-lived filters {label}", request)
  if Clock.monotonic() - began >= 1m { panic("that should take less than a minute") }
  if plan.first_shortage() is some(date) { panic("a shortage on {date}") }
  plan
}

fn check_rotations() {
  seldom = Request { ..priced(site(150, 100, 20, 1000), 2), rotate_every: 6 }
  plan = timed("a rotation in 6, buying, 150 units", seldom)
  for at, period in plan.periods {
    for swap in period.swaps {
      name = swap.replaces else continue
      unit = plan.units.find_where(unit => unit.name == name) else panic("an unknown unit")
      position = seldom.positions.first_where(position => position.name == swap.position)
        else panic("an unknown position")
      if at % 6 != 0 and not period.layout.has(name) and period.wear[unit] + position.rate <= 4000 {
        panic("{name} was changed between rotations, in period {at}")
      }
    }
  }

  // The spare arrives too late for the rotation.
  var late = Request { ..chain(500, 500), periods: 2, rotate_every: 2 }
  late.units[499].arrives = late.start.plus_days(1)
  for edit position in late.positions { position.rate = 10 }
  if not timed("a chain of 500, between rotations", late).periods[1].shortages.is_empty() {
    panic("the chain wasn't found")
  }
}
