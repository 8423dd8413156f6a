import time { Date }
import ../inputs { Position, Request, Unit }

// Tries giving these units to p, q and the standby, and returns the layout that results.
fn after_trying(units: [Int?]) -> Layout {
  request = Request {
    units: [
      Unit { name: "working", limit: 99 },
      Unit { name: "spare", limit: 99 },
      Unit { name: "narrow", limit: 99, fits: :only(["q"]) },
      Unit { name: "tired", limit: 2 },
      Unit { name: "worn out", limit: 1 },
      Unit { name: "on order", limit: 99, arrives: Date { year: 2027, month: 1, day: 2 } },
    ],
    positions: [
      Position { name: "p", rate: 5, holds: "working" },
      Position { name: "q", rate: 2 },
      Position { name: "standby", rate: 0 },
    ],
    swaps_per_service: 2,
    start: Date { year: 2027, month: 1, day: 1 },
    interval: :days(1),
    periods: 1,
  }

  (plant, state) = (Site.new(request), State.new(request))
  measure = Measure.as_given(plant)
  var service = Service.new(plant, state, state.lives, measure)
  placements = List.filled_by(units.size, position => Placement { position, unit: units[position] })
  is_placed = service.try_place(placements)
  expect is_placed == (service.layout == units)
  service.layout
}

test "a legal proposal is taken" {
  expect after_trying([1, 0, none]) == [1, 0, none]
  expect after_trying([0, 3, 1]) == [0, 3, 1]
}

test "a proposal that breaks a rule changes nothing" {
  unchanged: Layout = [0, none, none]
  expect after_trying([0, 0, none]) == unchanged     // A unit twice.
  expect after_trying([2, none, none]) == unchanged  // A misfit.
  expect after_trying([3, none, none]) == unchanged  // Past its limit.
  expect after_trying([0, none, 4]) == unchanged     // Worn out.
  expect after_trying([0, 5, none]) == unchanged     // Not there yet.
  expect after_trying([1, 2, 0]) == unchanged        // Three swaps.
}
