// Chooses a policy that makes the units wear out, and step down, at different times.
//
// It begins with a trial of even wear, and only gives that up for a better one. So the dates that
// come first are never spaced worse than in an even plan. search.stet looks for the better one, and
// this module settles two things for it:
// - How far to look. That's the plan and its look-ahead, but a site with more dates than periods is
//   searched over its first few generations first.
// - Which measure to use. Groups of units that share no position are converted to a common one.

import ../inputs { Stagger }
import ./groups { Groups }
import ./measure { Measure }
import ./policy { Policy }
import ./run { Run }
import ./search { best_trial }
import ./trial { Course, Trial }

// How many new units' dates a trial covers, besides the caller's, if they can't all be kept apart.
const sampled_purchases = 200

// `start` must be a new run, for even wear.
pub fn choose_policy(start: Run, stagger: Stagger, periods: Int) -> Policy {
  horizon = periods + min(stagger.look_ahead, Int.max_value() - periods)
  course = Course { start, stagger, horizon }
  sample = start.state.lives.size + sampled_purchases
  most_dates = max(horizon, sample)
  even = course.run(:even, most_dates: most_dates)
  best = if even.first.expiries.size > most_dates {
    search_early_dates_first(course, sample_end: even.first.expiries[sample].period)
  } else {
    search_in_one_measure(course, even)
  }

  best.policy
}

// With more dates than periods, some fall together, and long trials would be slow. If those up to
// `sample_end` can't be kept apart either, looking further won't widen the gap.
fn search_early_dates_first(course: Course, sample_end: Int) -> Trial {
  early = Course { ..course, horizon: sample_end }
  best = search_in_one_measure(early, early.run(:even))
  if best.first.gaps[0] == 0 { return best }

  // A stagger can have fewer dates, by using life that even wear leaves unused.
  search_in_one_measure(course, course.run(:even))
}

// Returns the best trial that's found, which may be `even`.
fn search_in_one_measure(course: Course, even: Trial) -> Trial {
  if (even.first.is_apart() and even.second.is_apart()) or course.stagger.tries == 0 { return even }
  groups = Groups.new(course.start.site)
  if groups.are_in_one_measure { return best_trial(course, groups, even) }

  // Even wear goes by the caller's numbers, so in this measure it may be another plan.
  converted = course.in_measure(Measure.common(course.start.site, groups))
  best = best_trial(converted, groups, converted.run(:even))
  if best.score() > even.score() { best } else { even }
}
