// How much sooner than the others each unit is to be used up.
//
// A unit's priority is its life plus its bias. Wear goes to the highest priorities and so evens
// them out, which means that a unit with a bias is used up that much ahead of one with none.

import ../inputs { max_wear }

// This is far more than any life, and keeps the sums of priorities times rates within an i128.
const max_bias = 100 * max_wear

pub type Biases {
  pub readonly by_unit: List<Int>,
  // How far a new unit's bias is kept from each of the others.
  pub readonly clearance: Int,
}

// Makes the least bias 0. Only their differences matter, and with a negative priority a unit would
// prefer a gentle position to a harsh one that's empty.
pub fn Biases.new(proposed: [i128], clearance: i128) -> Biases {
  least = proposed.min() else 0
  Biases {
    by_unit: proposed.map(bias => Int(min(bias - least, max_bias))),
    clearance: Int(min(clearance, max_bias)),
  }
}

// Adds a unit that's bought for `worn`, and has this much more life than it.
//
// It takes over the old unit's priority, so that like units keep their spacing from one generation
// to the next. Unlike ones would drift together, so it then moves to the nearest bias that's clear.
pub fn Biases.add_unit(edit self, worn: Int, extra_life: Int) {
  inherited = @by_unit[worn] - extra_life
  others = @by_unit.sorted()
  var lower = inherited, higher = inherited
  for _, other in reverse others {
    if (other - lower).abs() < @clearance { lower = other - @clearance }
  }

  for other in others {
    if (other - higher).abs() < @clearance { higher = other + @clearance }
  }

  nearest = if inherited - lower <= higher - inherited { lower } else { higher }
  self = Biases.new((@by_unit + [nearest]).map(bias => i128(bias)), @clearance)
}
