// Plans two large sites, and checks that each plan meets its goal.

import rotation { Fit, Plan, Position, Request, Stagger, Unit }
import time { Date }

// Every third unit fits only every other position.
fn site(units: Int, positions: Int, swaps: Int, periods: Int) -> Request {
  narrow: Fit = :only(List.filled_by(positions / 2, at => "p{at * 2}"))
  Request {
    units: List.filled_by(units, at => {
      Unit {
        name: "u{at}",
        limit: 4000,
        wear: at * 37 % 500,
        fits: if at % 3 == 2 { narrow } else { :anywhere },
      }
    }),
    positions: List.filled_by(positions, at => Position {
      name: "p{at}",
      rate: 10 + at % 7 * 3,
      holds: if at % 6 == 5 { none } else { "u{at}" },
    }),
    swaps_per_service: swaps,
    start: Date { year: 2027, month: 1, day: 4 },
    interval: :days(7),
    periods,
  }
}

fn timed(label: Str, request: Request) -> Plan {
  began = Clock.monotonic()
  plan = rotation.plan(request)
  Console.print("{label}: {Clock.monotonic() - began}")
  plan
}

fn main() {
  even = timed("even, 150 units", site(150, 100, 20, 350))
  wear = even.periods[200].wear.sorted()
  if wear[149] - wear[0] > 200 {
    panic("the wear wasn't evened out: {wear[0]} to {wear[149]}")
  }

  if even.periods[..260].any(period => not period.shortages.is_empty()) {
    panic("an early shortage")
  }

  if even.replacements.size != 150 { panic("some units were never used up") }

  goal = rotation.Goal.staggered(Stagger { gap: 2 })
  staggered = timed("staggered, 60 units", Request { ..site(60, 40, 8, 500), goal })
  if staggered.replacements.size != 60 { panic("some units were never used up") }
  if staggered.smallest_gap() is not some(2..) { panic("two units wear out too close together") }
}
