// How a service chooses among units, once it has filled what it can.

import ./biases { Biases }
import ./measure { Measure }
import ./site { Site }
import ./turns { Turns }

pub type Method =
  // A unit's priority is its life, and wear goes to the highest priorities.
  | even
  // The same, with each unit's bias added.
  | biased(Biases)
  // The units take turns on duty.
  | in_turn(Turns)

// Lives and biases are in the policy's own measure.
pub data Policy { method: Method, measure: Measure }

// Even wear, by the caller's own numbers.
pub fn Policy.even(site: Site) -> Policy {
  Policy { method: :even, measure: Measure.as_given(site) }
}

// The higher a unit's priority, the more wear it should get.
pub fn Policy.priorities(self, lives: [Int]) -> List<Int> {
  match @method {
    :even => @measure.lives(lives)
    :biased(biases) => biases.priorities(@measure.lives(lives))
    :in_turn(turns) => copy turns.priorities
  }
}

// Covers a unit that's bought for `worn`, and has this much more life than it.
pub fn Policy.add_unit(edit self, worn: Int, extra_life: Int) {
  @measure.add_like(worn)
  match edit @method {
    :even => {}
    :biased(biases) => biases.add_unit(worn, @measure.life(worn, extra_life))
    :in_turn(turns) => turns.add_unit()
  }
}
