// Checks that a staggered year of 60 units with buying takes under a minute, for lives from 1 to 60
// periods. It takes a few minutes in all: run `stet build slow/lifetimes.stet -o tmp/lifetimes`,
// and then that.

import rotation { Buying, DateKind, Position, Request, Stagger, Unit }
import tasks
import time { Date }

fn main() {
  for life in [1, 2, 6, 24, 60] {
    check("one rate", List.filled(60, 1), life)
    check("two rates", List.filled(20, 2) + List.filled(20, 1), life)
    check("seven rates", List.filled_by(40, at => 10 + at % 7 * 3), life)

    // Units that have stepped down pile up as spares.
    check("one gentle position", List.filled(59, 5) + [1], life)
  }

  // New units have stepped down already, so it's only their replacements that crowd together.
  check("one position too harsh for any", List.filled(40, 1) + [10], 6, due: :replacements)
}

// A unit lasts for `life` periods in the first position.
fn check(label: Str, rates: [Int], life: Int, due: DateKind = :step_downs) {
  limit = (life + 1) * rates[0] - 1
  for rotate_every in [1, 6] {
    request = Request {
      units: List.filled_by(60, at => Unit { name: "u{at}", limit, price: 10 }),
      positions: List.filled_by(rates.size, at => Position {
        name: "p{at}",
        rate: rates[at],
        holds: "u{at}",
      }),
      swaps_per_service: rates.size,
      start: Date { year: 2027, month: 1, day: 1 },
      interval: :months(1),
      periods: 12,
      goal: :staggered(Stagger { gap: 1, first: :step_downs }),
      buying: Buying { due },
      rotate_every,
    }

    began = Clock.monotonic()
    _ = tasks.isolated(limits: tasks.Limits { cpu: :total(1m) }, () => rotation.plan(request))
    Console.print(
      "{label}, life {life}, rotations {rotate_every} apart: {Clock.monotonic() - began}"
    )
  }
}
