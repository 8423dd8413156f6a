import rotation { DateKind, Goal, Request, Stagger, Swap, Unit, plan }
import ./checks { expect_fullest_and_harshest, expect_fullest_legal_layout }
import ./helpers { daily, layouts, on, position, unit }
import ./model
import ./sites { random_site, with_arrivals }

fn awaiting_b(arrives: Str, swaps: Int = 1) -> Request {
  daily([Unit { name: "b", limit: 99, arrives: on(arrives) }], [position("p", 4)], swaps, 4)
}

test "a unit serves from the day that it arrives, and fitting it is a swap" {
  periods = plan(awaiting_b("01-03")).periods
  expect layouts(periods) == "- - b b"
  expect periods[2].swaps == [Swap { position: "p", unit: "b", replaces: none }]
  expect layouts(plan(awaiting_b("01-03", swaps: 0)).periods) == "- - - -"
  expect layouts(plan(awaiting_b("01-05")).periods) == "- - - -"
}

test "a unit that arrives between two services waits for the second" {
  monthly = Request {
    ..awaiting_b(each("02-01", "02-28")),
    start: on("01-31"),
    interval: :months(1),
  }

  expect layouts(plan(monthly).periods) == "- b b b"
}

test "a position can't start out holding a unit that arrives after the start" {
  var request = awaiting_b("01-02")
  request.positions[0].holds = "b"
  expect plan(request) fails :held_before_arrival("b")
  request.start = on(each("01-02", "01-03"))
  expect layouts(plan(request).periods) == "b b b b"
}

test "a stagger looks past a time when nothing is running, to the units that are on order" {
  units = ["a", "b", "c"].map(name => Unit { ..unit(name, 100), arrives: on("01-20") })
  var request = daily(units, [position("p", 2), position("q", 2)], 2, 130)
  expect plan(request).smallest_gap() is some(..=1)
  request.goal = :staggered(Stagger { gap: 10 })
  expect plan(request).replacements.size == 3 and plan(request).smallest_gap() is some(10..)
}

test "each service fills as many positions as it can with the units that have arrived" {
  seed = u64(each(0..300))
  for (now, layout) in model.services(with_arrivals(model.random_request(seed), seed)) {
    expect_fullest_legal_layout(now, layout)
  }
}

test "with arrivals, a larger site fills the most and harshest positions, under either goal" {
  seed = u64(each(0..100))
  var request = with_arrivals(random_site(seed, 12), seed)
  stagger = Stagger { gap: 2, look_ahead: 10, tries: 20, first: each(DateKind.all) }
  request.goal = each(Goal.even, :staggered(stagger))
  for (now, layout) in model.services(request) { expect_fullest_and_harshest(now, layout) }
}
