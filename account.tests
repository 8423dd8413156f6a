import ./inputs { Buying }
import ./tests/helpers { daily, on, position }

// The unit a falls due on the third day. The planner is supposed to have bought `new`.
fn recorded(new: [Unit]) -> Account {
  var request = daily([Unit { name: "a", limit: 10, price: 7 }], [position("p", 4, "a")], 1, 2)
  request.buying = Buying { lead_time: 1 }
  dates = ["01-01", "01-02", "01-03"].map(date => on(date))
  record(request, request.units + new, dates, [Milestone { unit: "a", date: dates[2] }])
}

test "a plan with the wrong new units never reaches the caller" {
  right = Unit { name: "new 1", limit: 10, price: 7, arrives: on("01-03") }
  expect recorded([right]).total_cost == 7
  expect recorded([]) fails :too_few
  expect recorded([right, Unit { ..right, name: "new 2" }]) fails :too_many
  expect recorded([Unit { ..right, arrives: on("01-02") }]) fails :wrong_unit
  expect recorded([Unit { ..right, limit: 11 }]) fails :wrong_unit
}
