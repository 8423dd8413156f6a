const new_year = Date { year: 2027, month: 1, day: 1 }

fn pumps(swaps_per_service: Int) -> Request {
  Request {
    units: [
      Unit { name: "a", limit: 20, wear: 5 },
      Unit { name: "b", limit: 20 },
      Unit { name: "c", limit: 20, fits: :only(["assist"]) },
    ],
    positions: [
      Position { name: "duty", rate: 10, holds: "a" },
      Position { name: "assist", rate: 3, holds: "b" },
    ],
    swaps_per_service,
    start: new_year,
    interval: :days(1),
    periods: 3,
  }
}

fn recorded(layouts: [List<Text?>], swaps_per_service: Int = 2) -> List<Period> {
  dates = List.filled_by(layouts.size + 1, day => Date { ..new_year, day: day + 1 })
  record(pumps(swaps_per_service), dates, layouts)
}

test "each period lists its work, its shortages and the wear so far" {
  periods = recorded([["a", "b"], ["b", "a"], [none, "c"]])
  expect periods.map(period => period.wear) == [[15, 3, 0], [18, 13, 0], [18, 13, 3]]
  expect periods.map(period => period.shortages) == [[], [], ["duty"]]
  expect periods.map(period => period.removals)
    == [[], [], [Removal { position: "duty", unit: "b" }]]
  expect periods[0].swaps == []
  expect periods[1].swaps == [
    Swap { position: "duty", unit: "b", replaces: "a" },
    Swap { position: "assist", unit: "a", replaces: "b" },
  ]

  expect periods[2].swaps == [Swap { position: "assist", unit: "c", replaces: "a" }]
  expect "{periods[2].start} {periods[2].end}" == "2027-01-03 2027-01-04"
}

expect recorded([["b", none], ["b", none]])[1].wear == [5, 20, 0]

test "a layout that breaks a rule never reaches the caller" {
  expect recorded([["a", "a"]]) fails :unit_twice
  expect recorded([["c", "b"]]) fails :misfit
  expect recorded([["a", "nobody"]]) fails :misfit
  expect recorded([["a"]]) fails :wrong_size
  expect recorded([["b", "a"]], swaps_per_service: 1) fails :too_many_swaps
  expect recorded([["a", "b"], ["a", "b"]]) fails :past_limit
}

test "a unit may stand by until it's worn out, and no longer" {
  var request = pumps(2)
  request.positions[1].rate = 0
  dates = List.filled_by(3, day => Date { ..new_year, day: day + 1 })
  expect record(request, dates, [["b", none], [none, "b"]]) succeeds
  expect record(request, dates, [["a", none], [none, "a"]]) fails :worn_out
}

test "a unit may serve from the day that it arrives, and no sooner" {
  var request = pumps(2)
  dates = List.filled_by(3, day => Date { ..new_year, day: day + 1 })
  request.units[2].arrives = dates[1]
  expect record(request, dates, [["a", "b"], ["b", "c"]]) succeeds
  expect record(request, dates, [["a", "c"], ["b", "c"]]) fails :not_arrived
}
