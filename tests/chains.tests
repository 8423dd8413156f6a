// Shortages that take more swaps to end than one service has.

import rotation { Request, plan }
import ./flow
import ./helpers { daily, layouts, position, unit }
import ./model
import ./sites { random_site }

test "a spare that only fits one position frees its unit for the empty one" {
  units = [unit("a", 100), unit("b", 40, fits: :only(["q"]))]
  request = daily(units, [position("p", 1), position("q", 1, "a")], 1, 4)
  expect layouts(plan(request).periods) == "-b ab ab ab"
}

test "units move over one at a time, until the gentle position is the empty one" {
  units = [unit("a", 99, fits: :only(["p", "q"])), unit("b", 99, fits: :only(["q", "r"]))]
  request = daily(units, [position("p", 5), position("q", 5, "a"), position("r", 1, "b")], 1, 4)
  expect layouts(plan(request).periods) == "a-b ab- ab- ab-"
}

test "a harsher position isn't emptied to begin a chain of moves" {
  units = [unit("a", 99, fits: :only(["p", "q"])), unit("b", 99, fits: :only(["q", "r"]))]
  request = daily(units, [position("p", 5), position("q", 9, "a"), position("r", 1, "b")], 1, 4)
  expect layouts(plan(request).periods) == "-ab -ab -ab -ab"
}

// A site with few swaps, where nothing wears out. So a layout that's possible stays possible.
fn lasting_site(seed: u64, rates: [Int]) -> Request {
  var request = random_site(seed, 12)
  for at, edit lasting in request.units {
    lasting = unit(lasting.name, 10_000 + 1000 * at, fits: lasting.fits)
  }

  for at, edit place in request.positions { place.rate = rates[at % rates.size] }
  request.swaps_per_service = each(1, 2, 3)
  request.periods = 3 * request.positions.size
  request
}

test "given time, a plan fills as many positions as any number of swaps could" {
  request = lasting_site(u64(each(0..200)), each([3, 3, 3, 3], [9, 0, 4, 2]))
  unlimited = Request { ..request, swaps_per_service: Int.max_value() }
  last = try plan(request).periods.last()
  expect not flow.can_fill(unlimited, model.filled(last.layout) + 1)
}

// With a third rate, the only way there may be to empty a harsher position for a while.
test "given time, a site with two rates has as many harsh positions filled as it could" {
  request = lasting_site(u64(each(0..600)), [5, 5, 5, 1])
  unlimited = Request { ..request, swaps_per_service: Int.max_value() }
  last = try plan(request).periods.last()
  expect model.filled_rates(request, last.layout)
    == flow.harshest_rates(unlimited, model.filled(last.layout))
}
