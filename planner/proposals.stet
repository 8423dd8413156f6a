// Proposes biases for a stagger to try.

import random { Rng }
import ./biases { Biases }
import ./site { Site }
import ./trial { Spacing }

// Returns biases that would set the units' lives `step` apart, in the order that they're in now.
//
// These are tried first because they build on the differences that are already there. Otherwise a
// caller who plans again at each service would get a new order each time, and so even wear.
pub fn staircase(lives: [Int], step: i128) -> Biases {
  var biases = List.filled(lives.size, i128(0))
  for rank, unit in List.filled_by(lives.size, at => at).sorted_by(at => lives[at]) {
    biases[unit] = -step * rank
  }

  Biases.new(biases, step)
}

// Returns steps that each grow by about an eighth, up to twice what a gap usually needs. The rates
// can make it need far more, so then they double, until the units would be used strictly in turn.
pub fn staircase_steps(site: Site, lives: [Int], gap: Int) -> List<i128> {
  mean_rate = bias_per_period(site)
  var steps = List<i128>(), step = mean_rate
  while step <= 2 * mean_rate * gap {
    steps.push(step)
    step += max(step / 8, max(mean_rate / 2, 1))
  }

  longest_life = lives.max() else 0
  while step <= 2 * longest_life {
    steps.push(step)
    step *= 2
  }

  steps
}

// Returns a variation on the biases that gave this spacing, which must have at least two expiries.
pub fn vary(site: Site, tried: [Int], spacing: Spacing, gap: Int, edit rng: Rng) -> List<i128> {
  // A gap that's out of reach pins the first units in the harshest positions, where those of equal
  // rate wear out together. So the aim only creeps up from one of the narrower gaps so far.
  reached = spacing.gaps.get(rng.below(spacing.expiries.size / 2)) else gap
  aim = min(reached + 1 + rng.below(reached + 2), gap)

  // Any of the units that tie may be the one to go first.
  var order = copy spacing.expiries
  rng.shuffle(edit order)
  order.sort_by(expiry => expiry.period)

  mean_rate = bias_per_period(site)
  var biases = tried.map(bias => i128(bias))
  if rng.below(3) == 0 {
    // Move one unit, by up to twice the aim in either direction.
    biases[order[rng.below(order.size)].origin] += mean_rate * aim * (rng.below(33) - 16) / 8
  } else {
    // Widen each narrow gap by hastening all the units before it, and perhaps narrow the wide ones.
    may_narrow = rng.below(2) == 0
    percent = 25 + rng.below(125)
    var haste: i128 = 0
    for at in reverse 1..order.size {
      lack = aim - (order[at].period - order[at - 1].period)
      if lack > 0 or may_narrow { haste += lack }
      biases[order[at - 1].origin] += haste * mean_rate * percent / 100
    }
  }

  biases
}

// Returns the biases that gave this spacing, with a few units moved out of its narrowest gaps.
//
// A change to one of the caller's units moves all of its later generations. That can't keep apart
// units that share no positions and wear at different paces, since they meet only now and then.
pub fn nudged(
  site: Site,
  take biases: Biases,
  spacing: Spacing,
  gap: Int,
  edit rng: Rng,
) -> Biases {
  aim = min(spacing.gaps[0] + 1 + rng.below(3), gap)
  too_close = List
    .filled_by(spacing.expiries.size - 1, at => (spacing.expiries[at], spacing.expiries[at + 1]))
    .filter(((earlier, later)) => later.period - earlier.period < aim)
  for _ in 0..=rng.below(3) {
    (earlier, later) = too_close[rng.below(too_close.size)]
    lack = aim - (later.period - earlier.period)

    // Sometimes it's easier to have the two change places.
    periods = if rng.below(4) == 0 { lack - 2 * aim } else { lack }
    haste = bias_per_period(site) * periods * rng.between(4, 32) / 8
    if rng.below(2) == 0 {
      biases.nudge(earlier.unit, haste)
    } else {
      biases.nudge(later.unit, -haste)
    }
  }

  biases
}

// About how much bias moves a unit's date by one period, which is the mean rate.
pub fn bias_per_period(site: Site) -> i128 {
  max(site.measure.rates.sum(rate => i128(rate)) / max(site.rates.size, 1), 1)
}
