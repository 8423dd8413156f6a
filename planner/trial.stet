// Judges a policy by running the plan ahead, and seeing how far apart its dates come.
//
// What a bias does to a unit's date depends on the rates, the rules, the allowance and all the
// other units, so there's no shorter way to tell. A trial rotates and buys just as the plan will.

import ../inputs { DateKind, Stagger }
import ./measure { Measure }
import ./policy { Method, Policy }
import ./run { Run }
import ./step { next_layout }

// A unit has too little life left once `period` periods have passed. `origin` is the caller's unit
// that it descends from, or itself if it wasn't bought.
pub data Expiry { unit: Int, origin: Int, period: Int }

pub data Spacing {
  // Earliest first, with ties in the order of the units.
  expiries: List<Expiry>,
  // The gaps between neighboring expiries that are too narrow, smallest first, and then the gap
  // that was asked for. So a greater list is better, however many units each trial bought.
  gaps: List<Int>,
}

// What the trials of one search have in common. Each is judged over `horizon` periods, and only
// changes the method of the policy that the start has.
pub data Course { start: Run, stagger: Stagger, horizon: Int }

pub fn Course.measure(self) -> read Measure { @start.policy.measure }

pub fn Course.in_measure(take self, take measure: Measure) -> Course {
  @start.policy.measure = measure
  self
}

pub data Trial {
  policy: Policy,
  // The kind of date that comes first, and then the other. Units can step down together and still
  // wear out far apart, if they then queue for a much gentler position.
  first: Spacing,
  second: Spacing,
}

// A greater score is better.
pub fn Trial.score(self) -> (List<Int>, List<Int>) { (@first.gaps, @second.gaps) }

// Whether the search should move on to this trial. Taking a tie lets it cross biases that make no
// difference by themselves. The second dates wait their turn, since they'd break those ties.
pub fn Trial.is_no_worse(self, other: Trial) -> Bool {
  if @first.gaps != other.first.gaps { return @first.gaps > other.first.gaps }
  not @first.is_apart() or @second.gaps >= other.second.gaps
}

// Stops early if the trial falls behind `rival`, since more dates can only lower its score, or if
// it has more than `most_dates` of the first kind.
pub fn Course.run(
  self,
  take method: Method,
  rival: read Trial? = none,
  most_dates: Int = Int.max_value(),
) -> Trial {
  (start, stagger) = (@start, @stagger)
  policy = Policy { method, measure: @measure() }
  no_dates = Spacing { expiries: [], gaps: [stagger.gap] }
  var trial = Trial { policy, first: no_dates, second: no_dates }
  var run = Run { ..start, policy }, origins = List.filled_by(start.state.lives.size, unit => unit)
  for done in 0..@horizon {
    for worn in run.buyer.take_due(run.state.lives) {
      _ = run.renew(worn)
      origins.push(origins[worn])
    }

    before = copy run.state
    run.state.advance(run.site, next_layout(run.site, before, run.policy))
    (site, state) = (run.site, run.state)

    // This holds between rotations too. If nothing wears, any unit that could would be moved up.
    is_still = state.lives == before.lives and state.layout == before.layout
    if is_still and site.arrivals.all(arrival => arrival <= done) { break }

    // A unit that has expired already may have done so years ago. Keeping the next one a gap away
    // from today would only squeeze the rest together.
    for held in state.layout {
      unit = held else continue
      expiry = Expiry { unit, origin: origins[unit], period: done + 1 }
      life = state.lives[unit]
      if life < site.least_life[unit] <= before.lives[unit] {
        trial.add(:replacements, stagger, expiry)
      }

      if life < site.harshest_rate[unit] <= before.lives[unit] {
        trial.add(:step_downs, stagger, expiry)
      }
    }

    if rival is some(other) and not trial.is_no_worse(other) { break }
    if trial.first.expiries.size > most_dates { break }
  }

  trial
}

fn Trial.add(edit self, kind: DateKind, stagger: Stagger, expiry: Expiry) {
  edit spacing = if kind == stagger.first { @first } else { @second }
  if spacing.expiries.last() is some(last) and expiry.period - last.period < stagger.gap {
    apart = expiry.period - last.period
    spacing.gaps.insert(spacing.gaps.partition_point(other => other <= apart), apart)
  }

  at = spacing.expiries.partition_point(
    other => (other.period, other.unit) < (expiry.period, expiry.unit)
  )
  spacing.expiries.insert(at, expiry)
}

pub fn Spacing.is_apart(self) -> Bool { @gaps.size == 1 }
