import rotation {
  Buying, DateKind, Fit, Goal, Period, Plan, Position, Replacement, Request, Stagger, Unit,
}
import time { Date }

const short_search = Stagger { gap: 2, look_ahead: 10, tries: 20 }

// Even wear, and a quick stagger with each kind of date first.
pub const goals: List<Goal> = [
  :even,
  :staggered(short_search),
  :staggered(Stagger { ..short_search, first: :step_downs }),
]

pub fn unit(name: Str, limit: Int, wear: Int = 0, take fits: Fit = :anywhere) -> Unit {
  Unit { name, limit, wear, fits }
}

pub fn position(name: Str, rate: Int, take holds: Text? = none) -> Position {
  Position { name, rate, holds }
}

// A date in 2027, written as in "01-31".
pub fn on(month_and_day: Str) -> Date {
  Date.parse("2027-{month_and_day}") else panic("that's a date")
}

// A request with a service each day from 2027-01-01.
pub fn daily(
  take units: List<Unit>,
  take positions: List<Position>,
  swaps: Int,
  periods: Int,
) -> Request {
  start = Date { year: 2027, month: 1, day: 1 }
  Request { units, positions, swaps_per_service: swaps, start, interval: :days(1), periods }
}

// Writes each period's layout as a word, with "-" for an empty position, as in "ab b-".
pub fn layouts(periods: [Period]) -> Text {
  periods.map(period => period.layout.map(held => held else "-").join("")).join(" ")
}

// Writes replacements or step-downs, as in "b 2027-01-02, a 2027-01-04".
pub fn dates(listed: [Replacement]) -> Text {
  listed.map(milestone => "{milestone.unit} {milestone.date}").join(", ")
}

// Writes the same with the number of periods before each date, as in "b 1, a 3".
pub fn periods_before(planned: Plan, listed: [Replacement]) -> Text {
  listed
    .map(milestone => {
      "{milestone.unit} {planned.periods.count(period => period.end <= milestone.date)}"
    })
    .join(", ")
}

// Returns the request with buying on, and this price for each unit.
pub fn priced(take request: Request, price: Int, buying: Buying = Buying {}) -> Request {
  for edit each_unit in request.units { each_unit.price = price }
  Request { ..request, buying }
}

// A front-wheel-drive car with new tires. Any beyond the fourth are spares.
pub fn car(tires: Int, swaps: Int, periods: Int) -> Request {
  names = ["a", "b", "c", "d", "e", "f"]
  positions = [
    position("front left", 10, "a"),
    position("front right", 10, "b"),
    position("rear left", 5, "c"),
    position("rear right", 5, "d"),
  ]

  daily(names[..tires].map(name => unit(name, 600)), positions, swaps, periods)
}

// A car with four tires, which each keep to their own side.
pub fn directional_car(periods: Int) -> Request {
  var request = car(4, 4, periods)
  for at, edit tire in request.units {
    side = if at % 2 == 0 { "left" } else { "right" }
    tire.fits = :only(["front {side}", "rear {side}"])
  }

  request
}

pub fn readme_car(goal: Goal, periods: Int) -> Request {
  Request {
    units: ["A", "B", "C", "D", "E"].map(name => unit(name, 60_000)),
    positions: [
      position("front left", 4000, "A"),
      position("front right", 4000, "B"),
      position("rear left", 2000, "C"),
      position("rear right", 2000, "D"),
    ],
    swaps_per_service: 4,
    start: Date { year: 2027, month: 2, day: 1 },
    interval: :months(3),
    periods,
    goal,
  }
}

// README.md's car, with each tire priced at 150, a lead time of 1 and 100 periods.
pub fn car_with_buying(goal: Goal) -> Request {
  priced(readme_car(goal, 100), 150, Buying { lead_time: 1 })
}

// New pumps, of which any beyond the positions are spares. If the first position is the duty, the
// plan lasts until all have stepped down.
pub fn pumps(lives: [Int], rates: [Int], swaps: Int) -> Request {
  units = List.filled_by(lives.size, at => unit("u{at}", lives[at]))
  positions = List.filled_by(rates.size, at => position("p{at}", rates[at], "u{at}"))
  daily(units, positions, swaps, lives.sum() / rates[0] + 1)
}

// Three new pumps, with A on duty and the others in lightly worn standbys. A period is a month.
pub fn duty_and_standbys(periods: Int, stagger: Stagger) -> Request {
  units = ["A", "B", "C"].map(name => unit(name, 20_000))
  positions = [position("duty", 500, "A"), position("p", 2, "B"), position("q", 2, "C")]
  Request { ..daily(units, positions, 2, periods), interval: :months(1), goal: :staggered(stagger) }
}

// The smallest gap between dates of one kind, up to `most`.
pub fn gap_within(most: Int, planned: Plan, kind: DateKind) -> Int {
  gap = match kind {
    :replacements => planned.smallest_gap()
    :step_downs => planned.smallest_step_down_gap()
  }

  min(gap else most, most)
}
