// The numbers by which a policy weighs one unit's wear against another's.
//
// A position's weight is what its rate counts for in that choice, and no other. What a unit can
// serve, and which positions are filled first, always go by the site's rates. For even wear the two
// are equal, but a stagger converts groups that may be in different measures to a common one.

import ../inputs { max_wear }
import ./groups { Groups, wears }
import ./site { Site }

// Each group's mean weight in the common measure. This makes rounding negligible, and `max_wear` is
// then more life than any plan can use.
const common_weight = 1_000_000

// A group's mean rate, as a fraction.
data MeanRate { total: i128, positions: Int }

pub type Measure {
  pub readonly weights: List<Int>,
  pub readonly heaviest_first: List<Int>,
  // For each unit, the mean rate of its group, or none if no position wears it. This is left out if
  // nothing is converted.
  means: List<MeanRate?>?,
}

pub fn Measure.as_given(site: Site) -> Measure {
  Measure {
    weights: site.rates.map(rate => Int(rate)),
    heaviest_first: site.harshest_first,
    means: none,
  }
}

// Returns a measure that's the same however each group is scaled.
pub fn Measure.common(site: Site, groups: Groups) -> Measure {
  rates = site.rates
  var weights = List.filled(rates.size, 0)
  var means: List<MeanRate?> = List.filled(site.fits.size, none)
  for group in groups.all {
    mean = MeanRate { total: group.sum(position => i128(rates[position])), positions: group.size }
    for position in group {
      // Rounding mustn't give two rates one weight, or a unit could leave the harsher position
      // empty.
      gentler = group.count(other => rates[other] < rates[position])
      weights[position] = mean.convert(rates[position]) + gentler
    }

    for unit, fitting in site.fits {
      if wears(group, fitting) { means[unit] = mean }
    }
  }

  heaviest_first = List.filled_by(weights.size, at => at).sorted_by(at => -weights[at])
  Measure { weights, heaviest_first, means }
}

// Rounds up, so that a unit that has any life keeps some.
fn MeanRate.convert(self, amount: Int) -> Int {
  scaled = i128(max(amount, 0)) * common_weight * @positions
  Int(min((scaled + @total - 1) / @total, max_wear))
}

// Converts an amount of one unit's life to this measure.
pub fn Measure.life(self, unit: Int, given: Int) -> Int {
  means = @means else return given
  means[unit]?.convert(given) else 0
}

pub fn Measure.lives(self, given: [Int]) -> List<Int> {
  List.filled_by(given.size, unit => @life(unit, given[unit]))
}

// Adds a unit that's in the same group as another.
pub fn Measure.add_like(edit self, unit: Int) {
  if edit @means is some(means) { means.push(means[unit]) }
}
