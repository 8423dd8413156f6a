// The numbers by which a goal weighs one unit's wear against another's.
//
// Positions that wear the same units form a group. Each group may be in a measure of its own, such
// as kilometers or quarters, so a stagger converts them all to one. What a unit can serve, and
// which positions are filled first, always go by the caller's numbers.

import ../inputs { Wear, max_wear }

// Each group's mean rate in the common measure. This makes rounding negligible, and `max_wear` is
// then more life than any plan can use.
const common_rate = 1_000_000

// A group's mean rate, as a fraction.
data MeanRate { total: i128, positions: Int }

pub type Measure {
  pub readonly rates: List<Int>,
  pub readonly harshest_first: List<Int>,
  // The harshest position of each group.
  pub readonly duties: List<Int>,
  // For each unit, the mean rate of its group, or none if no position wears it. This is left out if
  // nothing is converted.
  means: List<MeanRate?>?,
}

pub fn Measure.as_given(rates: [Wear], harshest_first: [Int]) -> Measure {
  Measure {
    rates: rates.map(rate => Int(rate)),
    harshest_first,
    duties: harshest_first.first_items(1),
    means: none,
  }
}

// Returns a measure that's the same however each group is scaled, or none if the units are all
// in one measure already.
pub fn Measure.common(given: [Wear], fits: [List<Bool>]) -> Measure? {
  groups = find_groups(given, fits)
  has_unworn =
    fits.any(fitting => fitting.has(true) and not groups.any(group => wears(group, fitting)))
  if groups.size < 2 and not has_unworn { return none }

  var rates = List.filled(given.size, 0), means: List<MeanRate?> = List.filled(fits.size, none)
  for group in groups {
    mean = MeanRate { total: group.sum(position => i128(given[position])), positions: group.size }
    for position in group {
      // Rounding mustn't make two rates equal, or a unit could leave the harsher position empty.
      gentler = group.count(other => given[other] < given[position])
      rates[position] = mean.convert(given[position]) + gentler
    }

    for unit, fitting in fits {
      if wears(group, fitting) { means[unit] = mean }
    }
  }

  Measure {
    rates,
    harshest_first: List.filled_by(rates.size, at => at).sorted_by(at => -rates[at]),
    duties: groups.filter_map(group => group.min_by(at => (-given[at], at))),
    means,
  }
}

// A position whose rate is 0 is in no group, since that's the same in any measure.
fn find_groups(rates: [Wear], fits: [List<Bool>]) -> List<List<Int>> {
  var groups = List<List<Int>>()
  for position, rate in rates {
    if rate > 0 and fits.any(fitting => fitting[position]) { groups.push([position]) }
  }

  for fitting in fits {
    joined = groups.filter(group => wears(group, fitting)).flat_map(group => group)
    groups.retain(group => not wears(group, fitting))
    if not joined.is_empty() { groups.push(joined) }
  }

  groups
}

fn wears(group: [Int], fitting: [Bool]) -> Bool { group.any(position => fitting[position]) }

// Rounds up, so that a unit that has any life keeps some.
fn MeanRate.convert(self, amount: Int) -> Int {
  scaled = i128(max(amount, 0)) * common_rate * @positions
  Int(min((scaled + @total - 1) / @total, max_wear))
}

// Converts an amount of one unit's life to this measure.
pub fn Measure.life(self, unit: Int, given: Int) -> Int {
  means = @means else return given
  means[unit]?.convert(given) else 0
}

pub fn Measure.lives(self, given: [Int]) -> List<Int> {
  List.filled_by(given.size, unit => @life(unit, given[unit]))
}

// Adds a unit that's in the same group as another.
pub fn Measure.add_like(edit self, unit: Int) {
  if edit @means is some(means) { means.push(means[unit]) }
}
