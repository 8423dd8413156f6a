// Proposes biases for a stagger to try.
//
// A bias only moves a date by about as much as intended, so the random proposals draw each size
// from a range around that estimate. Their odds and ranges are rules of thumb, and nothing depends
// on the exact numbers for being right. But changing one, or the order of the draws, changes
// callers' plans.

import random { Rng }
import ./biases { Biases }
import ./trial { Course, Expiry, Spacing }

type PositiveBias = i128 where it >= 1

pub type Proposer {
  lives: List<Int>,
  // About how much bias moves a unit's date by one period, which is the mean weight.
  bias_per_period: PositiveBias,
  gap: Int,
  // The gap, or the periods until the even plan's last date if that's less. A caller may ask for a
  // gap that's far out of reach, and biases on that scale would all give the same plan.
  gap_in_sight: Int,
  rng: Rng,
}

// `even` is how even wear spaces the dates that come first.
pub fn Proposer.new(course: Course, even: Spacing) -> Proposer {
  measure = course.measure()
  total_weight = measure.weights.sum(weight => i128(weight))
  Proposer {
    lives: measure.lives(course.start.state.lives),
    bias_per_period: max(total_weight / max(measure.weights.size, 1), 1),
    gap: course.stagger.gap,
    gap_in_sight: min(course.stagger.gap, even.expiries.last()?.period else 0),
    // The seed is fixed, so that the same request always gets the same plan.
    rng: random.new(1),
  }
}

// Returns biases that would set the units' lives `step` apart, in the order that they're in now.
//
// These are tried first because they build on the differences that are already there. Otherwise a
// caller who plans again at each service would get a new order each time, and so even wear.
pub fn Proposer.staircase(self, step: i128) -> Biases {
  var biases = List.filled(@lives.size, i128(0))
  for rank, unit in List.filled_by(@lives.size, at => at).sorted_by(at => @lives[at]) {
    biases[unit] = -step * rank
  }

  Biases.new(biases, step)
}

// Returns steps that each grow by about an eighth, up to twice what a gap usually needs. The rates
// can make it need far more, so then they double, until the units would be used strictly in turn.
pub fn Proposer.staircase_steps(self) -> List<i128> {
  var steps = List<i128>(), step: i128 = @bias_per_period
  while step <= 2 * @bias_per_period * @gap_in_sight {
    steps.push(step)
    step += max(step / 8, max(@bias_per_period / 2, 1))
  }

  longest_life = @lives.max() else 0
  while step <= 2 * longest_life {
    steps.push(step)
    step *= 2
  }

  steps
}

// Returns a variation on the biases that gave this spacing, which must have at least two expiries.
// It moves the caller's units, each with all of its later generations.
pub fn Proposer.varied(edit self, tried: Biases, spacing: Spacing, may_buy: Bool) -> Biases {
  aim = @creeping_aim(spacing)

  // Any of the units that tie may be the one to go first.
  var order = copy spacing.expiries
  @rng.shuffle(edit order)
  order.sort_by(expiry => expiry.period)

  // Widening works on all the narrow gaps at once, so it gets most of the tries. But it keeps the
  // units in order, and moving one unit is the way to find another.
  var biases = tried.by_unit.map(bias => i128(bias))
  if @one_in(3) { @move_one_unit(edit biases, order, aim) } else { @widen(edit biases, order, aim) }

  // Half of the variations keep the clearance, so that a good one isn't lost with each change.
  Biases.new(biases, if may_buy and @one_in(2) { @new_clearance() } else { i128(tried.clearance) })
}

// A gap that's out of reach pins the first units in the harshest positions, where those of equal
// rate wear out together. So the aim only creeps up from one of the narrower half of the gaps so
// far, to between one period more and twice that.
fn Proposer.creeping_aim(edit self, spacing: Spacing) -> Int {
  reached = spacing.gaps.get(@rng.below(spacing.expiries.size / 2)) else @gap
  least = reached + 1
  min(@rng.between(least, 2 * least), @gap)
}

// Moves it by up to twice the aim either way, which can take it past a neighbor and clear of it.
fn Proposer.move_one_unit(edit self, edit biases: [i128], order: [Expiry], aim: Int) {
  moved = order[@rng.below(order.size)].origin
  eighths = @rng.between(-16, 16)
  biases[moved] += @bias_per_period * aim * eighths / 8
}

// Widens each narrow gap by hastening all the units before it. Half of the time it narrows the wide
// ones too, since their room may be needed.
fn Proposer.widen(edit self, edit biases: [i128], order: [Expiry], aim: Int) {
  may_narrow = @one_in(2)

  // The shifts add up along the order, so it's more often under the estimate than over it.
  percent = @rng.between(25, 149)
  var haste: i128 = 0
  for at in reverse 1..order.size {
    lack = aim - (order[at].period - order[at - 1].period)
    if lack > 0 or may_narrow { haste += lack }
    biases[order[at - 1].origin] += haste * @bias_per_period * percent / 100
  }
}

// Anything under twice what the gap usually needs, as for a staircase's step.
fn Proposer.new_clearance(edit self) -> i128 {
  @bias_per_period * @gap_in_sight * @rng.below(200) / 100
}

// Returns the biases that gave this spacing, with a few units moved out of its narrowest gaps.
//
// A change to one of the caller's units moves all of its later generations. That can't keep apart
// units that share no positions and wear at different paces, since they meet only now and then.
pub fn Proposer.nudged(edit self, take biases: Biases, spacing: Spacing) -> Biases {
  // A trial is lost if any one nudge makes a narrower gap, so they're both small and few.
  aim = min(spacing.gaps[0] + @rng.between(1, 3), @gap)
  nudges = @rng.between(1, 3)

  too_close = List
    .filled_by(spacing.expiries.size - 1, at => (spacing.expiries[at], spacing.expiries[at + 1]))
    .filter(((earlier, later)) => later.period - earlier.period < aim)
  for _ in 0..nudges {
    (earlier, later) = too_close[@rng.below(too_close.size)]
    lack = aim - (later.period - earlier.period)

    // Sometimes it's easier to have the two change places. That's the longer way, so it's rarer.
    periods = if @one_in(4) { lack - 2 * aim } else { lack }

    // From half to four times the estimate. A small bias may not change any layout at all.
    haste = @bias_per_period * periods * @rng.between(4, 32) / 8
    if @one_in(2) { biases.nudge(earlier.unit, haste) } else { biases.nudge(later.unit, -haste) }
  }

  biases
}

fn Proposer.one_in(edit self, count: Int) -> Bool { @rng.below(count) == 0 }
