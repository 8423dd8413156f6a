import time { Date }
import ./inputs { Position, Unit }
import ./ledger

// The spare b only fits q, so it takes two swaps to fill p. Returns whether any evidence, in small
// numbers, excuses leaving things as they are.
fn can_excuse(swaps_per_service: Int, spare_limit: Int, rate_of_q: Int = 1) -> Bool {
  start = Date { year: 2027, month: 1, day: 1 }
  request = Request {
    units: [
      Unit { name: "a", limit: 9 },
      Unit { name: "b", limit: spare_limit, fits: :only(["q", "r"]) },
    ],
    positions: [
      Position { name: "p", rate: 1 },
      Position { name: "q", rate: rate_of_q, holds: "a" },
      Position { name: "r", rate: 50 },
    ],
    swaps_per_service,
    start,
    interval: :days(1),
    periods: 1,
  }

  periods = ledger.record(request, [start, Date { ..start, day: 2 }], [[none, "a", none]])
  any n in 0..125 {
    are_unavoidable(request, periods, [Evidence { reward: n / 25, rents: [n / 5 % 5, n % 5] }])
  }
    or are_unavoidable(request, periods, [none])
    or are_unavoidable(request, periods, [Evidence { reward: 9, rents: [] }])
}

test "no evidence excuses a shortage that the service could have filled" {
  expect not can_excuse(each(2, Int.max_value()), spare_limit: each(1, 9))
}

test "too few swaps, or a worn-out spare, excuse a shortage" {
  expect can_excuse(each(0, 1), spare_limit: 9)
  expect can_excuse(Int.max_value(), spare_limit: 0)
  expect can_excuse(2, spare_limit: 9, rate_of_q: 0)
}
