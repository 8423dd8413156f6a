import rotation { Goal, Removal, Stagger, Swap, plan }
import ./checks { expect_fullest, expect_fullest_legal_layout }
import ./helpers { daily, layouts, position, unit }
import ./model
import ./sites { random_site }

test "a unit runs exactly to its limit, and then a spare takes over" {
  periods = plan(daily([unit("a", 10), unit("b", 5)], [position("p", 5, "a")], 1, 4)).periods
  expect layouts(periods) == "a a b -"
  expect periods.map(period => period.wear) == [[5, 0], [10, 0], [10, 5], [10, 5]]
  expect periods[2].swaps == [Swap { position: "p", unit: "b", replaces: "a" }]
  expect periods[3].removals == [Removal { position: "p", unit: "b" }]
  expect periods.map(period => period.shortages) == [[], [], [], ["p"]]
}

test "a spent unit comes out even when no swaps are allowed" {
  request = daily([unit("a", 9), unit("b", 99)], [position("p", 5, "a")], 0, 2)
  expect layouts(plan(request).periods) == "a -"
}

test "a unit that starts past its limit, or where it doesn't fit, comes out at once" {
  units = [unit("a", 10, wear: 12), unit("b", 10, fits: :only([]))]
  [period] = plan(daily(units, [position("p", 0, "a"), position("q", 1, "b")], 2, 1)).periods
    else panic("one period")
  expect period.shortages == ["p", "q"] and period.removals.size == 2 and period.wear == [12, 0]
}

test "the harshest position is filled first, by the freshest spare" {
  request = daily([unit("a", 50), unit("b", 90)], [position("p", 1), position("q", 2)], 1, 2)
  expect layouts(plan(request).periods) == "-b ab"
}

test "working units move over to make room for a spare, as fast as the allowance lets them" {
  units = [
    unit("a", 9, fits: :only(["p", "q"])),
    unit("b", 9, fits: :only(["q", "r"])),
    unit("c", 9, fits: :only(["r"])),
  ]

  positions = [position("p", 1), position("q", 1, "a"), position("r", 1, "b")]
  expect layouts(plan(daily(units, positions, 3, 1)).periods) == "abc"
  expect layouts(plan(daily(units, positions, 2, 2)).periods) == "-bc abc"
}

test "there may be no units, no positions or no periods" {
  expect layouts(plan(daily([], [position("p", 1)], 1, 2)).periods) == "- -"
  expect plan(daily([unit("a", 9, wear: 2)], [], 1, 1)).periods[0].wear == [2]
  expect plan(daily([unit("a", 9)], [position("p", 1)], 1, 0)).periods == []
}

expect plan(daily([], [position("p", 1, "a")], 1, 1)) fails :unknown_unit("a")
expect plan(daily([], [], 1, 3_000_000)) fails :ends_too_late

test "each service fills as many positions as any legal layout does" {
  for (now, layout) in model.services(model.random_request(u64(each(0..500)))) {
    expect_fullest_legal_layout(now, layout)
  }
}

test "on larger sites of many shapes, each service fills all it can with units that have life" {
  var request = random_site(u64(each(0..300)), 24)
  request.goal = each(Goal.even, :staggered(Stagger { gap: 2, look_ahead: 10, tries: 8 }))
  for (now, layout) in model.services(request) { expect_fullest(now, layout) }
}
