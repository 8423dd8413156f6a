// Searches for a policy that makes the units wear out, and step down, at different times.
//
// The first trial has no biases, so the dates that come first are never spaced worse than in an
// even plan. Then come some plain staircases, then running the units in turn if step-downs come
// first, and then random variations on the best biases so far. With buying, most of the variations
// move single units.

import random
import ../inputs { Stagger }
import ./biases { Biases }
import ./measure { Measure }
import ./proposals { bias_per_period, nudged, staircase, staircase_steps, vary }
import ./run { Run }
import ./site { Site }
import ./step { Policy }
import ./trial { Trial, run_trial }
import ./turns { likely_orders }

// After this many tries that gain nothing, the search has probably met a dead end.
const patience = 250

// How many new units' dates a trial covers, besides the caller's, if they can't all be kept apart.
const sampled_purchases = 200

// Returns the policy, and the measure that it's to be run in.
pub fn choose_policy(start: Run, stagger: Stagger, periods: Int) -> (Policy, Measure) {
  horizon = periods + min(stagger.look_ahead, Int.max_value() - periods)
  best = best_trial(start, stagger, horizon)
  (best.policy, best.measure)
}

fn best_trial(start: Run, stagger: Stagger, horizon: Int) -> Trial {
  sample = start.state.lives.size + sampled_purchases
  most_dates = max(horizon, sample)
  even = run_trial(start, :even, stagger, horizon, none, most_dates)
  if even.first.expiries.size <= most_dates { return improve_on(even, start, stagger) }

  // There are more dates than periods, so some fall together, and long trials would be slow. If the
  // first few generations can't be kept apart either, looking further won't widen the gap.
  sample_end = even.first.expiries[sample].period
  best = improve_on(run_trial(start, :even, stagger, sample_end, none), start, stagger)
  if best.first.gaps[0] == 0 { return best }

  // A stagger can have fewer dates, by using life that even wear leaves unused.
  improve_on(run_trial(start, :even, stagger, horizon, none), start, stagger)
}

fn improve_on(even: Trial, start: Run, stagger: Stagger) -> Trial {
  if (even.first.is_apart() and even.second.is_apart()) or stagger.tries == 0 { return even }
  measure =
    Measure.common(start.site.rates, start.site.fits) else return search(even, start, stagger)

  // Even wear goes by the caller's numbers, so in this measure it may be another plan.
  converted = Run { ..start, site: Site { ..start.site, measure } }
  best = search(run_trial(converted, :even, stagger, even.horizon, none), converted, stagger)
  if best.score() > even.score() { best } else { even }
}

// Returns the best trial that it finds, which may be the even one.
fn search(even: Trial, start: Run, stagger: Stagger) -> Trial {
  (site, state, horizon) = (start.site, start.state, even.horizon)
  lives = site.measure.lives(state.lives)

  // The seed is fixed, so that the same request always gets the same plan.
  var rng = random.new(1)
  no_biases = Biases.new(List.filled(lives.size, i128(0)), 0)
  var current_biases = no_biases
  var best = even, current = even, last_gain = 0
  gap_in_sight = min(stagger.gap, best.first.expiries.last()?.period else 0)
  steps = staircase_steps(site, lives, gap_in_sight)
  orders = if stagger.first is :step_downs { likely_orders(site, state) } else { [] }
  tries = stagger.tries else default_tries(site)
  for attempt in 0..tries {
    // The second dates can't be kept apart if the new units alone have more than one a period.
    is_crowded = best.second.expiries.size - lives.size > horizon
    if best.first.is_apart() and (best.second.is_apart() or is_crowded) { break }

    // These come after the staircases, which may reach the gap without using any unit up so early.
    if orders.get(attempt - steps.size) is some(priorities) {
      in_turn = run_trial(start, :in_turn(priorities), stagger, horizon, current)
      if in_turn.score() > best.score() { best = in_turn }
      continue
    }

    // Units that share no positions leave the search many dead ends, so it may begin again.
    if site.measure.duties.size > 1 and attempt - last_gain > patience {
      current = even
      current_biases = no_biases
      last_gain = attempt
    }

    narrow = if current.first.is_apart() { current.second } else { current.first }
    biases = if attempt < steps.size {
      staircase(lives, steps[attempt])
    } else if start.buyer.may_buy() and attempt > tries / 4 {
      nudged(site, current_biases, narrow, stagger.gap, edit rng)
    } else {
      varied = vary(site, current_biases.by_unit, narrow, stagger.gap, edit rng)
      clearance = if start.buyer.may_buy() and rng.below(2) == 0 {
        bias_per_period(site) * gap_in_sight * rng.below(200) / 100
      } else {
        i128(current_biases.clearance)
      }

      Biases.new(varied, clearance)
    }

    tried = run_trial(start, :biased(biases), stagger, horizon, current)
    if tried.score() > best.score() { best = tried }
    if not current.is_no_worse(tried) { last_gain = attempt }
    if tried.is_no_worse(current) {
      current = tried
      current_biases = biases
    }
  }

  best
}

// A small site's trials are cheap, and it needs more of them, since it may have few good answers.
fn default_tries(site: Site) -> Int {
  pairs = site.fits.size * site.rates.size
  (100_000 / max(pairs, 1)).clamp(200, 2000)
}
