import rotation { Fit, Period, Position, Request, Stagger, Unit }
import time { Date }

pub fn unit(name: Str, limit: Int, wear: Int = 0, take fits: Fit = :anywhere) -> Unit {
  Unit { name, limit, wear, fits }
}

pub fn position(name: Str, rate: Int, take holds: Text? = none) -> Position {
  Position { name, rate, holds }
}

// A request with a service each day from 2027-01-01.
pub fn daily(
  take units: List<Unit>,
  take positions: List<Position>,
  swaps: Int,
  periods: Int,
) -> Request {
  start = Date { year: 2027, month: 1, day: 1 }
  Request { units, positions, swaps_per_service: swaps, start, interval: :days(1), periods }
}

// Writes each period's layout as a word, with "-" for an empty position, as in "ab b-".
pub fn layouts(periods: [Period]) -> Text {
  periods.map(period => period.layout.map(held => held else "-").join("")).join(" ")
}

// A front-wheel-drive car with new tires. Any beyond the fourth are spares.
pub fn car(tires: Int, swaps: Int, periods: Int) -> Request {
  names = ["a", "b", "c", "d", "e", "f"]
  positions = [
    position("front left", 10, "a"),
    position("front right", 10, "b"),
    position("rear left", 5, "c"),
    position("rear right", 5, "d"),
  ]

  daily(names[..tires].map(name => unit(name, 600)), positions, swaps, periods)
}

// README.md's car, and then two tires that are already at their limits.
pub fn car_with_scrap() -> Request {
  good = ["A", "B", "C", "D", "E"].map(name => unit(name, 60_000))
  scrap = ["X", "Y"].map(name => unit(name, 60_000, wear: 60_000))
  Request {
    units: good + scrap,
    positions: [
      position("front left", 4000, "A"),
      position("front right", 4000, "B"),
      position("rear left", 2000, "C"),
      position("rear right", 2000, "D"),
    ],
    swaps_per_service: 4,
    start: Date { year: 2027, month: 2, day: 1 },
    interval: :months(3),
    periods: 40,
    goal: :staggered(Stagger { gap: 2 }),
  }
}
