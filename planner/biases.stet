// How much sooner than the others each unit is to be used up.
//
// A unit's priority is its life plus its bias. Wear goes to the highest priorities and so evens
// them out, which means that a unit with a bias is used up that much ahead of one with none.

import ../inputs { max_wear }

// This is far more than any life, and keeps the sums of priorities times weights within an i128.
const max_bias = 100 * max_wear

pub type Biases {
  pub readonly by_unit: List<Int>,
  // How far a new unit's bias is kept from each of the others.
  pub readonly clearance: Int,
  // Further biases, by unit, which new units don't take over. Any that are left out are 0.
  nudges: List<Int> = [],
}

pub fn Biases.new(proposed: [i128], clearance: i128) -> Biases {
  Biases { by_unit: normalized(proposed), clearance: Int(min(clearance, max_bias)) }
}

// Adds a unit that's bought for `worn`, and has this much more life than it.
//
// It takes over the old unit's priority, so that like units keep their spacing from one generation
// to the next. Unlike ones would drift together, so it then moves to the nearest bias that's clear.
pub fn Biases.add_unit(edit self, worn: Int, extra_life: Int) {
  inherited = @by_unit[worn] - extra_life
  others = @by_unit.sorted()
  var lower = inherited, higher = inherited
  for _, other in reverse others {
    if (other - lower).abs() < @clearance { lower = other - @clearance }
  }

  for other in others {
    if (other - higher).abs() < @clearance { higher = other + @clearance }
  }

  nearest = if inherited - lower <= higher - inherited { lower } else { higher }
  @by_unit = normalized((@by_unit + [nearest]).map(bias => i128(bias)))
}

// Changes the bias of one unit alone, which may be one that's still to be bought.
pub fn Biases.nudge(edit self, unit: Int, amount: i128) {
  @nudges.grow_to(unit + 1, 0)
  @nudges[unit] = Int(max(-max_bias, min(amount + @nudges[unit], max_bias)))
}

pub fn Biases.priorities(self, lives: [Int]) -> List<Int> {
  least_nudge = min(@nudges.min() else 0, 0)
  List.filled_by(
    lives.size,
    unit => lives[unit] + @by_unit[unit] + (@nudges.get(unit) else 0) - least_nudge,
  )
}

// Makes the least bias 0. Only their differences matter, and with a negative priority a unit would
// prefer a gentle position to a harsh one that's empty.
fn normalized(biases: [i128]) -> List<Int> {
  least = biases.min() else return []
  biases.map(bias => Int(min(bias - least, max_bias)))
}
