import rotation { Buying, Plan, Request, Stagger, Unit, plan }
import ./helpers {
  car_with_buying, daily, dates, duty_and_standbys, layouts, on, position, priced, readme_car, unit,
}

// Writes each purchase as in "new 1, a, 01-02, 01-03".
fn bought(planned: Plan) -> List<Text> {
  planned.purchases.map(purchase => {
    "{purchase.name}, {purchase.for_unit}, {purchase.ordered}, {purchase.arrives}".replace(
      "2027-",
      "",
    )
  })
}

fn one_position(lead_time: Int) -> Request {
  priced(daily([unit("a", 10)], [position("p", 4, "a")], 1, 6), 100, Buying { lead_time })
}

test "a new unit arrives as each one falls due, up to the plan's end" {
  planned = plan(one_position(lead_time: 1))
  expect bought(planned)
    == ["new 1, a, 01-02, 01-03", "new 2, new 1, 01-04, 01-05", "new 3, new 2, 01-06, 01-07"]
  expect planned.total_cost == 300 and planned.purchases.all(purchase => purchase.price == 100)
  expect layouts(planned.periods) == "a a new 1 new 1 new 2 new 2"
  expect planned.periods[0].wear == [4, 0, 0, 0] and planned.periods[5].wear == [8, 8, 8, 0]
  expect planned.smallest_gap() == 2 and planned.smallest_step_down_gap() == 2
}

test "with buying off, a price changes nothing" {
  planned = plan(Request { ..one_position(lead_time: 1), buying: none })
  expect planned.purchases == [] and planned.total_cost == 0
  expect layouts(planned.periods) == "a a - - - -"
}

test "an order that would precede the start is placed on it, and arrives late" {
  request = one_position(lead_time: 3)
  planned = plan(request)
  expect bought(planned) == ["new 1, a, 01-01, 01-04", "new 2, new 1, 01-03, 01-06"]
  expect planned.total_cost == 200
  expect layouts(planned.periods) == "a a - new 1 new 1 new 2"
  expect bought(plan(Request { ..request, periods: 2 })) == ["new 1, a, 01-01, 01-04"]
}

test "a new unit that there's no swap to fit never falls due" {
  planned = plan(Request { ..one_position(lead_time: 3), swaps_per_service: 0 })
  expect bought(planned) == ["new 1, a, 01-01, 01-04"]
  expect layouts(planned.periods) == "a a - - - -"
}

test "a unit that the budget doesn't cover is passed over, and a cheaper one is still bought" {
  prices: List<(Text, Int?)> = [("a", 100), ("b", 80), ("c", 30), ("d", none)]
  units = prices.map(((name, price)) => Unit { name, limit: 4, fits: :only([name]), price })
  positions = units.map(held => position(held.name, 2, held.name))
  planned = plan(Request { ..daily(units, positions, 4, 5), buying: Buying { budget: 160 } })
  expect bought(planned)
    == ["new 1, a, 01-03, 01-03", "new 2, c, 01-03, 01-03", "new 3, new 2, 01-05, 01-05"]
  expect planned.total_cost == 160
  expect dates(planned.passed_over) == "b 2027-01-03, new 1 2027-01-05"
  expect planned.periods.map(period => period.shortages.join("")) == ["", "", "bd", "bd", "abd"]
}

test "a budget of 0 still buys what's free" {
  expect plan(priced(one_position(0), 0, Buying { budget: 0 })).purchases.size == 3
  expect dates(plan(priced(one_position(0), 1, Buying { budget: 0 })).passed_over) == "a 2027-01-03"
}

fn harsh_and_gentle(buying: Buying) -> Plan {
  plan(priced(daily([unit("a", 10)], [position("p", 4, "a"), position("q", 1)], 2, 4), 5, buying))
}

test "a unit that has had its new one serves on in a gentler position" {
  planned = harsh_and_gentle(Buying {})
  expect bought(planned) == ["new 1, a, 01-03, 01-03", "new 2, new 1, 01-05, 01-05"]
  expect planned.periods[2..].all(period => period.layout == ["new 1", "a"])
  expect dates(planned.replacements) == "a 2027-01-05"
}

test "buying at replacement dates waits until the old unit is worn out" {
  planned = harsh_and_gentle(Buying { due: :replacements })
  expect bought(planned) == ["new 1, a, 01-05, 01-05"]
  expect layouts(planned.periods[2..]) == "-a -a"
}

fn with_one_on_order(lead_time: Int) -> Request {
  units = [
    Unit { name: "new 1", limit: 10, wear: 10, price: 7 },
    Unit { name: "z", limit: 3, price: 9 },
    Unit { name: "b", limit: 10, arrives: on("02-15") },
  ]

  Request {
    ..daily(units, [position("p", 4)], 1, 2),
    start: on("01-31"),
    interval: :months(1),
    buying: Buying { lead_time },
  }
}

test "my names are skipped, and nothing is bought if a new one would already be due" {
  var request = with_one_on_order(lead_time: 2)
  planned = plan(request)
  expect bought(planned) == ["new 2, new 1, 01-31, 03-31"] and planned.total_cost == 7
  expect planned.passed_over == []
  expect layouts(planned.periods) == "- b" and planned.periods[1].start == on("02-28")
  request.positions[0].holds = "b"
  expect plan(request) fails :held_before_arrival("b")
}

test "new units are numbered in order, past each name that I've used" {
  var request = one_position(lead_time: 0)
  request.units.append(["new 2", "new 3", "new 5"].map(name => unit(name, 0)))
  expect plan(request).purchases.map(purchase => purchase.name) == ["new 1", "new 4", "new 6"]
}

test "a lead time can't run off the calendar" {
  expect plan(
    with_one_on_order(lead_time: each(100_000, 95_676, Int.max_value()))
  ) fails :ends_too_late
  expect "{plan(with_one_on_order(lead_time: 95_675)).purchases[0].arrives}" == "9999-12-31"
}

test "a car is kept running, with each tire ordered one service before it's needed" {
  planned = plan(car_with_buying(:even))
  expect planned.first_shortage() is none and 16 <= planned.purchases.size <= 20
  for purchase in planned.purchases {
    step_down = try planned.step_downs.first_where(due => due.unit == purchase.for_unit)
    expect purchase.arrives == step_down.date
    expect planned.periods.any(
      period => (period.start, period.end) == (purchase.ordered, purchase.arrives)
    )
  }
}

// This follows README.md's steps.
test "planning again with an order outstanding doesn't buy it twice" {
  request = Request {
    ..one_position(lead_time: 3),
    periods: 10,
    buying: Buying { lead_time: 3, budget: 300 },
  }

  first = plan(request)
  done = each(1..6)
  var again = Request { ..request, start: first.periods[done].start, periods: 10 - done }
  placed = first.purchases.filter(purchase => purchase.ordered < again.start)
  again.units = copy first.units[..1 + placed.size]
  for at, edit owned in again.units {
    owned.wear = first.periods[done - 1].wear[at]
    if placed.any(purchase => purchase.for_unit == owned.name) { owned.price = none }
  }

  again.positions[0].holds = first.periods[done - 1].layout[0]
  again.buying = Buying { lead_time: 3, budget: 300 - placed.sum(purchase => purchase.price) }
  second = plan(again)
  expect placed + second.purchases == first.purchases
  expect second.periods == first.periods[done..]
}

// Three months from January 31. The unit a lasts for two of them, and its new one takes two to
// come.
fn from_a_months_end() -> Request {
  request = daily([unit("a", 8)], [position("p", 4, "a")], 1, 3)
  priced(Request { ..request, start: on("01-31"), interval: :months(1) }, 100, Buying {
    lead_time: 2,
  })
}

// The same site a month later, with "new 1" on order and this price left on a.
fn from_february(price: Int?) -> Request {
  on_order = Unit { name: "new 1", limit: 8, price: 100, arrives: on("03-31") }
  units: List<Unit> = [Unit { name: "a", limit: 8, wear: 4, price }, on_order]
  Request { ..from_a_months_end(), start: on("02-28"), units }
}

// README.md gives this as a limit.
test "planning again from a short month's end makes an order miss its service" {
  first = plan(from_a_months_end())
  expect bought(first) == ["new 1, a, 01-31, 03-31"] and first.first_shortage() is none

  second = plan(from_february(price: none))
  expect second.purchases == [] and layouts(second.periods) == "a - new 1"
  expect second.first_shortage() == on("03-28") and second.periods[2].start == on("04-28")
}

test "planning again buys a second unit for one that keeps its price" {
  planned = plan(from_february(price: 100))
  expect bought(planned) == ["new 2, a, 02-28, 04-28"] and planned.total_cost == 100
}

test "nothing is ordered for a unit that falls due after the plan's end" {
  request = priced(readme_car(:even, 24), 150, Buying { lead_time: 6 })
  expect plan(Request { ..request, periods: 23 }).purchases == []

  planned = plan(request)
  expect planned.purchases.map(order => order.for_unit) == ["A", "B", "C", "D"]
  expect planned.purchases.all(
    order => "{order.ordered} {order.arrives}" == "2031-08-01 2033-02-01"
  )
  expect planned.total_cost == 600
}

test "with standbys, buying at replacement dates leaves duty empty, and at step-downs it doesn't" {
  pumps = Request { ..duty_and_standbys(400, Stagger { gap: 1 }), goal: :even }
  late = plan(priced(pumps, 100, Buying { due: :replacements }))
  expect "{try late.first_shortage()}" == "2036-10-01" and late.periods[117].shortages == ["duty"]
  expect "{late.purchases[0].ordered}" == "2058-03-01"
  expect plan(priced(pumps, 100, Buying { due: :step_downs })).first_shortage() is none
}
