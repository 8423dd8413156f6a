// Rotating only at every few services.

import rotation { Buying, Plan, Purchase, Request, Stagger, Swap, Unit, plan }
import ./helpers { daily, dates, layouts, on, position, readme_car, unit }

// Position p has a rate of 4 and holds a, and q has a rate of 1 and holds b. There are 2 swaps.
fn p_and_q(units: [Unit], periods: Int, rotate_every: Int) -> Request {
  positions = [position("p", 4, "a"), position("q", 1, "b")]
  Request { ..daily(copy units, positions, 2, periods), rotate_every }
}

// The services that have any work, counted from 1.
fn busy(planned: Plan) -> List<Int> {
  List.filled_by(planned.periods.size, at => at + 1).filter(number => {
    period = planned.periods[number - 1]
    not period.swaps.is_empty() or not period.removals.is_empty()
  })
}

fn final_wear(planned: Plan) -> List<Int> {
  planned.periods[planned.periods.size - 1].wear.map(wear => Int(wear))
}

fn swap_total(planned: Plan) -> Int { planned.periods.sum(period => period.swaps.size) }

test "units are only exchanged at rotations" {
  planned = plan(p_and_q([unit("a", 100), unit("b", 100)], 6, rotate_every: 3))
  expect layouts(planned.periods) == "ab ab ab ba ba ba"
  expect busy(planned) == [4] and final_wear(planned) == [15, 15]
}

test "every service is a rotation if they're 1 apart, or that's left out" {
  request = p_and_q([unit("a", 100), unit("b", 100)], 6, rotate_every: 1)
  expect layouts(plan(request).periods) == "ab ba ba ab ab ba" and busy(plan(request)) == [2, 4, 6]
  expect plan(daily(request.units, request.positions, 2, 6)) == plan(request)
}

test "the first service is a rotation" {
  planned =
    plan(p_and_q([unit("a", 100, wear: 20), unit("b", 100)], 6, each(1000, Int.max_value())))
  expect layouts(planned.periods) == "ba ba ba ba ba ba"
  expect busy(planned) == [1] and final_wear(planned) == [26, 24]
}

test "a fresher spare waits for a rotation" {
  request = daily([unit("a", 100), unit("s", 99)], [position("p", 4, "a")], 1, 6)
  planned = plan(Request { ..request, rotate_every: 2 })
  expect layouts(planned.periods) == "a a s s a a" and final_wear(planned) == [16, 8]
}

test "a unit that has just arrived waits until a position is empty" {
  spare = Unit { name: "s", limit: 100, arrives: on("01-02") }
  planned = plan(p_and_q([unit("a", 10), unit("b", 9), spare], 5, rotate_every: 5))
  expect busy(planned) == [3] and final_wear(planned) == [8, 5, 12]
  expect planned.periods[2].swaps == [Swap { position: "p", unit: "s", replaces: "a" }]
  expect dates(planned.step_downs) == "a 2027-01-03"
}

test "with no spare a unit moves up, and the one that came out takes its place" {
  planned = plan(p_and_q([unit("a", 10), unit("b", 9)], 3, rotate_every: 5))
  expect layouts(planned.periods) == "ab ab ba"
  expect busy(planned) == [3] and final_wear(planned) == [9, 6]
}

test "a new unit is bought on its date, and waits for a rotation" {
  units = [unit("a", 100), Unit { name: "b", limit: 5, price: 7 }]
  planned = plan(Request { ..p_and_q(units, 5, rotate_every: 4), buying: Buying {} })
  expect planned.purchases == [
    Purchase { name: "new 1", for_unit: "b", ordered: on("01-03"), arrives: on("01-03"), price: 7 },
  ]

  expect busy(planned) == [5] and final_wear(planned) == [20, 4, 1]
  expect planned.periods[4].swaps == [Swap { position: "q", unit: "new 1", replaces: "b" }]
}

test "empty positions are filled between rotations, within the allowance" {
  request = daily([unit("a", 100), unit("b", 50)], [position("p", 4), position("q", 1)], 1, 3)
  planned = plan(Request { ..request, rotate_every: 10 })
  expect layouts(planned.periods) == "a- ab ab" and final_wear(planned) == [12, 2]
  expect planned.periods.map(period => period.shortages) == [["q"], [], []]
}

test "a car that's rotated once a year takes under half the swaps" {
  yearly = plan(Request { ..readme_car(:even, 20), rotate_every: 4 })
  expect yearly.first_shortage() is none
  expect busy(yearly).all(number => number is 1 | 5 | 9 | 13 | 17)
  expect swap_total(yearly) <= 16 and swap_total(plan(readme_car(:even, 20))) == 35
}

test "a staggered car only has work at its rotations" {
  yearly = plan(Request { ..readme_car(:staggered(Stagger { gap: 2 }), 12), rotate_every: 4 })
  expect busy(yearly).all(number => number is 1 | 5 | 9)
}
