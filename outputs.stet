// What the planner returns.

import time { Date }
import ./gaps
import ./inputs { Price, Unit, Wear }

// Put `unit` into `position`. `replaces` is the unit that was there when the service began, which
// becomes a spare unless another swap puts it somewhere else.
pub data Swap { position: Text, unit: Text, replaces: Text? }

// Take `unit` out of `position`, and put nothing in its place. This doesn't count as a swap, though
// a swap may put the same unit somewhere else.
pub data Removal { position: Text, unit: Text }

// A service on the day `start`, and the running that follows it, up to the day before `end`.
pub data Period {
  start: Date,
  end: Date,
  swaps: List<Swap>,
  removals: List<Removal>,
  // The unit in each position after the service, in the order of the request's positions.
  layout: List<Text?>,
  // The names of the positions that stay empty.
  shortages: List<Text>,
  // Each unit's wear when the period ends, in the order of the plan's units.
  wear: List<Wear>,
}

// The first date on which a unit needs replacing, or on which it has stepped down.
pub data Milestone { unit: Text, date: Date }

// The new unit `name`, which is bought because `for_unit` falls due.
pub data Purchase { name: Text, for_unit: Text, ordered: Date, arrives: Date, price: Price }

pub data Plan {
  // The request's units as they were given, and then a new one for each purchase.
  units: List<Unit>,
  periods: List<Period>,
  // The units that are worn out by the end of the last period, earliest first.
  replacements: List<Milestone>,
  // The units that are too worn by then for the harshest positions that they fit, earliest first.
  step_downs: List<Milestone>,
  // In the order in which units fall due, with ties in the order of `units`.
  purchases: List<Purchase>,
  total_cost: Int,
  // The units that got no new one because too little of the budget was left, with their due dates.
  passed_over: List<Milestone>,
}

// The first day on which a position is empty. It may come before any unit is worn out, if those
// that are left only have life for gentler positions, or if there are too few swaps to put them in.
pub fn Plan.first_shortage(self) -> Date? {
  claim (result is none) == every period in @periods { period.shortages.is_empty() }
  claim every at, period in @periods {
    if not period.shortages.is_empty()
        and @periods[..at].all(earlier => earlier.shortages.is_empty()) {
      result == period.start
    }
  }

  @periods.first_where(period => not period.shortages.is_empty())?.start
}

// The fewest periods between two replacements after the start, or none if there aren't two. A
// staggered plan may fall short of the gap that was asked for, and this says what it reached.
pub fn Plan.smallest_gap(self) -> Int? { gaps.smallest(@periods, @replacements) }

// The same for step-downs. With a lightly worn standby, this can be far less than `smallest_gap`.
pub fn Plan.smallest_step_down_gap(self) -> Int? { gaps.smallest(@periods, @step_downs) }
