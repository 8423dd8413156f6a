// Measures how close together a plan's dates come.

import time { Date }
import ./outputs { Milestone, Period }
import ./rules

// Returns the fewest periods between two of the listed dates, or none if there aren't two. It
// leaves out those on the plan's start, since such a unit may have been that way for years.
pub fn smallest(periods: [Period], listed: [Milestone]) -> Int? {
  claim if periods.first() is some(first) {
    if rules.are_in_order(periods) and rules.are_earliest_first(listed) {
      rules.is_smallest_gap(first.start, periods, listed, result)
    }
  } else {
    result is none
  }

  start = try periods.first()?.start
  later = listed[listed.partition_point(milestone => milestone.date <= start)..]
  elapsed = later.map(milestone => periods_until(periods, milestone.date))
  List.filled_by(max(elapsed.size - 1, 0), at => elapsed[at + 1] - elapsed[at]).min()
}

fn periods_until(periods: [Period], date: Date) -> Size {
  claim if rules.are_in_order(periods) { result == rules.periods_until(periods, date) }

  periods.partition_point(period => period.end <= date)
}
