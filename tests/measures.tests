// Units that share no position may have their wear in different measures.

import random
import rotation { DateKind, Request, Stagger, plan }
import ./checks { expect_fullest_and_harshest }
import ./helpers { daily, gap_within, periods_before, position, priced, readme_car, unit }
import ./model

// README.md's car, with five filters for four positions of their own. A filter lasts 40 periods.
fn car_with_filters(filter_rate: Int) -> Request {
  var request = readme_car(:staggered(Stagger { gap: 2 }), 130)
  wheels = request.positions.map(wheel => wheel.name)
  for edit tire in request.units { tire.fits = :only(wheels) }

  housings = List.filled_by(4, at => position("housing {at}", filter_rate, "filter {at}"))
  for at in 0..5 {
    fits = housings.map(housing => housing.name)
    request.units.push(unit("filter {at}", 40 * filter_rate, fits: :only(fits)))
  }

  Request { ..request, positions: request.positions + housings }
}

test "tires and filters are spaced apart, whatever the filters' wear is measured in" {
  planned = plan(car_with_filters(each(1, 1000, 1_000_000, 1_000_000_000)))
  expect planned.replacements.size == 10 and planned.smallest_gap() is some(2..)
}

test "tires in kilometers and filters in quarters get these exact dates for a gap of 2" {
  planned = plan(car_with_filters(1))
  expect periods_before(planned, planned.replacements[..5]) == "A 18, B 21, C 23, D 26, E 28"
  expect periods_before(planned, planned.replacements[5..])
    == "filter 0 42, filter 1 45, filter 2 48, filter 3 52, filter 4 55"
}

// Adds new units that fit only these new positions. Any beyond the positions are spares.
fn add_group(edit request: Request, limits: [Int], rates: [Int], scale: Int) {
  first = request.units.size
  added = List.filled_by(rates.size, at => {
    position("p{first + at}", rates[at] * scale, "u{first + at}")
  })

  for at, limit in limits {
    fits = added.map(place => place.name)
    request.units.push(unit("u{first + at}", limit * scale, fits: :only(fits)))
  }

  request.positions.append(added)
}

// A site with a group for each scale, and a swap for each position. A seed gives the same site
// whatever the scales are.
fn grouped_site(seed: u64, scales: [Int]) -> Request {
  var rng = random.new(seed), request = daily([], [], 0, 60)
  for scale in scales {
    rates = List.filled_by(rng.between(1, 3), _ => rng.below(5))
    (life, spread) = (rng.between(20, 60), [1, 20][rng.below(2)])
    limits = List.filled_by(rates.size + rng.below(3), _ => life + rng.below(spread))
    add_group(edit request, limits, rates, scale)
  }

  request.swaps_per_service = request.positions.size
  request.rotate_every = [1, 1, 3][rng.below(3)]
  if rng.below(3) == 0 { priced(request, 1) } else { request }
}

test "any site is spaced just as widely when its groups are measured differently" {
  seed = u64(each(0..100))
  first = each(DateKind.all)
  stagger = Stagger { gap: 4, look_ahead: 0, tries: 40, first }
  gaps = [[1, 1, 1], [1000, 1, 7], [3, 1_000_000_000_000, 1000]].map(scales => {
    request = grouped_site(seed, scales[..2 + Int(seed % 2)])
    gap_within(4, plan(Request { ..request, goal: :staggered(stagger) }), first)
  })

  expect gaps.min() == gaps.max()
}

test "pumps are run in turn, whether or not an unrelated position has a larger rate" {
  var request = daily([], [], 2, 300)
  add_group(edit request, [1000], [1], each(1, 1_000_000))
  add_group(edit request, [10_156, 5926, 10_105], [100, 2, 2], 1)
  request.goal = :staggered(Stagger { gap: 98, look_ahead: 0, tries: 60, first: :step_downs })
  expect plan(request).smallest_step_down_gap() is some(98..)
}

test "even wear spends scarce swaps on the larger numbers" {
  var request = daily([], [], 2, 20)
  add_group(edit request, [60_000; 5], [4000, 4000, 2000, 2000], 1)
  add_group(edit request, [100, 100], [3, 1], 1)
  expect plan(request).periods[19].wear[5..] == [60, 20]
}

test "with few swaps, a stagger still spaces tires and filters in different measures" {
  few_swaps = Request { ..car_with_filters(each(1, 1_000_000_000)), swaps_per_service: each(1, 2) }
  expect plan(few_swaps).smallest_gap() is some(2..)
}

test "a position that wears nothing can be shared by units in different measures" {
  var request = car_with_filters(each(1, 1_000_000_000))
  request.positions.push(position("shelf", 0))
  for edit each_unit in request.units {
    if edit each_unit.fits is :only(names) { names.push("shelf") }
  }

  expect plan(request).smallest_gap() is some(2..)
}

test "the gentler position is left empty, however little its rate differs" {
  var request = grouped_site(u64(each(0..40)), [1, 1_000_000_000_000])
  for at, edit place in request.positions { place.rate += at }
  request.rotate_every = 1
  request.goal = :staggered(Stagger { gap: 4, look_ahead: 0, tries: 20 })
  for (now, layout) in model.services(request) { expect_fullest_and_harshest(now, layout) }
}
