// Searches for a policy that makes the units wear out, and step down, at different times.
//
// What a bias does to a unit's date depends on the rates, the rules, the allowance and all the
// other units. So each policy is judged by running the plan ahead. The first trial has no biases,
// so the dates that come first are never spaced worse than in an even plan. Then come some plain
// staircases, then running the units in turn if step-downs come first, and then random variations
// on the best biases so far. A trial rotates and buys units just as the plan will, and with buying
// most of the variations move single units.

import random { Rng }
import ../inputs { DateKind, Stagger }
import ./biases { Biases }
import ./measure { Measure }
import ./run { Run }
import ./site { Site }
import ./step { Policy, next_layout }
import ./turns { likely_orders }

// After this many tries that gain nothing, the search has probably met a dead end.
const patience = 250

// How many new units' dates a trial covers, besides the caller's, if they can't all be kept apart.
const sampled_purchases = 200

// A unit has too little life left once `period` periods have passed. `origin` is the caller's unit
// that it descends from, or itself if it wasn't bought.
data Expiry { unit: Int, origin: Int, period: Int }

data Spacing {
  // Earliest first, with ties in the order of the units.
  expiries: List<Expiry>,
  // The gaps between neighboring expiries that are too narrow, smallest first, and then the gap
  // that was asked for. So a greater list is better, however many units each trial bought.
  gaps: List<Int>,
}

data Trial {
  policy: Policy,
  measure: Measure,
  // The number of periods that it's judged over.
  horizon: Int,
  // The kind of date that comes first, and then the other. Units can step down together and still
  // wear out far apart, if they then queue for a much gentler position.
  first: Spacing,
  second: Spacing,
}

// Returns the policy, and the measure that it's to be run in.
pub fn choose_policy(start: Run, stagger: Stagger, periods: Int) -> (Policy, Measure) {
  horizon = periods + min(stagger.look_ahead, Int.max_value() - periods)
  best = best_trial(start, stagger, horizon)
  (best.policy, best.measure)
}

fn best_trial(start: Run, stagger: Stagger, horizon: Int) -> Trial {
  sample = start.state.lives.size + sampled_purchases
  most_dates = max(horizon, sample)
  even = run_trial(start, :even, stagger, horizon, none, most_dates)
  if even.first.expiries.size <= most_dates { return improve_on(even, start, stagger) }

  // There are more dates than periods, so some fall together, and long trials would be slow. If the
  // first few generations can't be kept apart either, looking further won't widen the gap.
  sample_end = even.first.expiries[sample].period
  best = improve_on(run_trial(start, :even, stagger, sample_end, none), start, stagger)
  if best.first.gaps[0] == 0 { return best }

  // A stagger can have fewer dates, by using life that even wear leaves unused.
  improve_on(run_trial(start, :even, stagger, horizon, none), start, stagger)
}

fn improve_on(even: Trial, start: Run, stagger: Stagger) -> Trial {
  if (even.first.is_apart() and even.second.is_apart()) or stagger.tries == 0 { return even }
  measure =
    Measure.common(start.site.rates, start.site.fits) else return search(even, start, stagger)

  // Even wear goes by the caller's numbers, so in this measure it may be another plan.
  converted = Run { ..start, site: Site { ..start.site, measure } }
  best = search(run_trial(converted, :even, stagger, even.horizon, none), converted, stagger)
  if best.score() > even.score() { best } else { even }
}

// Returns the best trial that it finds, which may be the even one.
fn search(even: Trial, start: Run, stagger: Stagger) -> Trial {
  (site, state, horizon) = (start.site, start.state, even.horizon)
  lives = site.measure.lives(state.lives)

  // The seed is fixed, so that the same request always gets the same plan.
  var rng = random.new(1)
  no_biases = Biases.new(List.filled(lives.size, i128(0)), 0)
  var current_biases = no_biases
  var best = even, current = even, last_gain = 0
  gap_in_sight = min(stagger.gap, best.first.expiries.last()?.period else 0)
  steps = staircase_steps(site, lives, gap_in_sight)
  orders = if stagger.first is :step_downs { likely_orders(site, state) } else { [] }
  tries = stagger.tries else default_tries(site)
  for attempt in 0..tries {
    // The second dates can't be kept apart if the new units alone have more than one a period.
    is_crowded = best.second.expiries.size - lives.size > horizon
    if best.first.is_apart() and (best.second.is_apart() or is_crowded) { break }

    // These come after the staircases, which may reach the gap without using any unit up so early.
    if orders.get(attempt - steps.size) is some(priorities) {
      in_turn = run_trial(start, :in_turn(priorities), stagger, horizon, current)
      if in_turn.score() > best.score() { best = in_turn }
      continue
    }

    // Units that share no positions leave the search many dead ends, so it may begin again.
    if site.measure.duties.size > 1 and attempt - last_gain > patience {
      current = even
      current_biases = no_biases
      last_gain = attempt
    }

    narrow = if current.first.is_apart() { current.second } else { current.first }
    biases = if attempt < steps.size {
      staircase(lives, steps[attempt])
    } else if start.buyer.may_buy() and attempt > tries / 4 {
      nudged(site, current_biases, narrow, stagger.gap, edit rng)
    } else {
      varied = vary(site, current_biases.by_unit, narrow, stagger.gap, edit rng)
      clearance = if start.buyer.may_buy() and rng.below(2) == 0 {
        bias_per_period(site) * gap_in_sight * rng.below(200) / 100
      } else {
        i128(current_biases.clearance)
      }

      Biases.new(varied, clearance)
    }

    trial = run_trial(start, :biased(biases), stagger, horizon, current)
    if trial.score() > best.score() { best = trial }
    if not current.is_no_worse(trial) { last_gain = attempt }
    if trial.is_no_worse(current) {
      current = trial
      current_biases = biases
    }
  }

  best
}

// A small site's trials are cheap, and it needs more of them, since it may have few good answers.
fn default_tries(site: Site) -> Int {
  pairs = site.fits.size * site.rates.size
  (100_000 / max(pairs, 1)).clamp(200, 2000)
}

// A greater score is better.
fn Trial.score(self) -> (List<Int>, List<Int>) { (@first.gaps, @second.gaps) }

// Whether the search should move on to this trial. Taking a tie lets it cross biases that make no
// difference by themselves. The second dates wait their turn, since they'd break those ties.
fn Trial.is_no_worse(self, other: Trial) -> Bool {
  if @first.gaps != other.first.gaps { return @first.gaps > other.first.gaps }
  not @first.is_apart() or @second.gaps >= other.second.gaps
}

// Stops early if the trial falls behind `rival`, since more dates can only lower its score, or if
// it has more than `most_dates` of the first kind.
fn run_trial(
  start: Run,
  take policy: Policy,
  stagger: Stagger,
  horizon: Int,
  rival: read Trial?,
  most_dates: Int = Int.max_value(),
) -> Trial {
  no_dates = Spacing { expiries: [], gaps: [stagger.gap] }
  var trial = Trial {
    policy,
    measure: start.site.measure,
    horizon,
    first: no_dates,
    second: no_dates,
  }

  var run = Run { ..start, policy }, origins = List.filled_by(start.state.lives.size, unit => unit)
  for done in 0..horizon {
    for worn in run.buyer.take_due(run.state.lives) {
      _ = run.renew(worn)
      origins.push(origins[worn])
    }

    before = copy run.state
    run.state.advance(run.site, next_layout(run.site, before, run.policy))
    (site, state) = (run.site, run.state)

    // This holds between rotations too. If nothing wears, any unit that could would be moved up.
    is_still = state.lives == before.lives and state.layout == before.layout
    if is_still and site.arrivals.all(arrival => arrival <= done) { break }

    // A unit that has expired already may have done so years ago. Keeping the next one a gap away
    // from today would only squeeze the rest together.
    for held in state.layout {
      unit = held else continue
      expiry = Expiry { unit, origin: origins[unit], period: done + 1 }
      life = state.lives[unit]
      if life < site.least_life[unit] <= before.lives[unit] {
        trial.add(:replacements, stagger, expiry)
      }

      if life < site.harshest_rate[unit] <= before.lives[unit] {
        trial.add(:step_downs, stagger, expiry)
      }
    }

    if rival is some(other) and not trial.is_no_worse(other) { break }
    if trial.first.expiries.size > most_dates { break }
  }

  trial
}

fn Trial.add(edit self, kind: DateKind, stagger: Stagger, expiry: Expiry) {
  edit spacing = if kind == stagger.first { @first } else { @second }
  if spacing.expiries.last() is some(last) and expiry.period - last.period < stagger.gap {
    apart = expiry.period - last.period
    spacing.gaps.insert(spacing.gaps.partition_point(other => other <= apart), apart)
  }

  at = spacing.expiries.partition_point(
    other => (other.period, other.unit) < (expiry.period, expiry.unit)
  )
  spacing.expiries.insert(at, expiry)
}

fn Spacing.is_apart(self) -> Bool { @gaps.size == 1 }

// Returns biases that would set the units' lives `step` apart, in the order that they're in now.
//
// These are tried first because they build on the differences that are already there. Otherwise a
// caller who plans again at each service would get a new order each time, and so even wear.
fn staircase(lives: [Int], step: i128) -> Biases {
  var biases = List.filled(lives.size, i128(0))
  for rank, unit in List.filled_by(lives.size, at => at).sorted_by(at => lives[at]) {
    biases[unit] = -step * rank
  }

  Biases.new(biases, step)
}

// Returns steps that each grow by about an eighth, up to twice what a gap usually needs. The rates
// can make it need far more, so then they double, until the units would be used strictly in turn.
fn staircase_steps(site: Site, lives: [Int], gap: Int) -> List<i128> {
  mean_rate = bias_per_period(site)
  var steps = List<i128>(), step = mean_rate
  while step <= 2 * mean_rate * gap {
    steps.push(step)
    step += max(step / 8, max(mean_rate / 2, 1))
  }

  longest_life = lives.max() else 0
  while step <= 2 * longest_life {
    steps.push(step)
    step *= 2
  }

  steps
}

// Returns a variation on the biases that gave this spacing, which must have at least two expiries.
fn vary(site: Site, tried: [Int], spacing: Spacing, gap: Int, edit rng: Rng) -> List<i128> {
  // A gap that's out of reach pins the first units in the harshest positions, where those of equal
  // rate wear out together. So the aim only creeps up from one of the narrower gaps so far.
  reached = spacing.gaps.get(rng.below(spacing.expiries.size / 2)) else gap
  aim = min(reached + 1 + rng.below(reached + 2), gap)

  // Any of the units that tie may be the one to go first.
  var order = copy spacing.expiries
  rng.shuffle(edit order)
  order.sort_by(expiry => expiry.period)

  mean_rate = bias_per_period(site)
  var biases = tried.map(bias => i128(bias))
  if rng.below(3) == 0 {
    // Move one unit, by up to twice the aim in either direction.
    biases[order[rng.below(order.size)].origin] += mean_rate * aim * (rng.below(33) - 16) / 8
  } else {
    // Widen each narrow gap by hastening all the units before it, and perhaps narrow the wide ones.
    may_narrow = rng.below(2) == 0
    percent = 25 + rng.below(125)
    var haste: i128 = 0
    for at in reverse 1..order.size {
      lack = aim - (order[at].period - order[at - 1].period)
      if lack > 0 or may_narrow { haste += lack }
      biases[order[at - 1].origin] += haste * mean_rate * percent / 100
    }
  }

  biases
}

// Returns the biases that gave this spacing, with a few units moved out of its narrowest gaps.
//
// A change to one of the caller's units moves all of its later generations. That can't keep apart
// units that share no positions and wear at different paces, since they meet only now and then.
fn nudged(site: Site, take biases: Biases, spacing: Spacing, gap: Int, edit rng: Rng) -> Biases {
  aim = min(spacing.gaps[0] + 1 + rng.below(3), gap)
  too_close = List
    .filled_by(spacing.expiries.size - 1, at => (spacing.expiries[at], spacing.expiries[at + 1]))
    .filter(((earlier, later)) => later.period - earlier.period < aim)
  for _ in 0..=rng.below(3) {
    (earlier, later) = too_close[rng.below(too_close.size)]
    lack = aim - (later.period - earlier.period)

    // Sometimes it's easier to have the two change places.
    periods = if rng.below(4) == 0 { lack - 2 * aim } else { lack }
    haste = bias_per_period(site) * periods * rng.between(4, 32) / 8
    if rng.below(2) == 0 {
      biases.nudge(earlier.unit, haste)
    } else {
      biases.nudge(later.unit, -haste)
    }
  }

  biases
}

// About how much bias moves a unit's date by one period, which is the mean rate.
fn bias_per_period(site: Site) -> i128 {
  max(site.measure.rates.sum(rate => i128(rate)) / max(site.rates.size, 1), 1)
}
