// Positions that wear the same units form a group, such as a car's wheels or its filter housings.
// Each group may have its wear in a measure of its own, such as kilometers or quarters.

import ./site { Site }

pub type Groups {
  // Each group's positions. One whose rate is 0 is in no group, since that's the same in any
  // measure.
  pub readonly all: List<List<Int>>,
  // This is false if there are several groups, or a unit only fits positions that are in none.
  pub readonly are_in_one_measure: Bool,
}

pub fn Groups.new(site: Site) -> Groups {
  var all = List<List<Int>>()
  for position, rate in site.rates {
    if rate > 0 and site.fits.any(fitting => fitting[position]) { all.push([position]) }
  }

  for fitting in site.fits {
    joined = all.filter(group => wears(group, fitting)).flat_map(group => group)
    all.retain(group => not wears(group, fitting))
    if not joined.is_empty() { all.push(joined) }
  }

  has_unworn =
    site.fits.any(fitting => fitting.has(true) and not all.any(group => wears(group, fitting)))
  Groups { all, are_in_one_measure: all.size < 2 and not has_unworn }
}

// Whether a group wears a unit that has these fits.
pub fn wears(group: [Int], fitting: [Bool]) -> Bool { group.any(position => fitting[position]) }

// The positions where units take their turns: the harshest of each group, or of the whole site if
// it's in one measure.
pub fn Groups.duties(self, site: Site) -> List<Int> {
  if @are_in_one_measure { return site.harshest_first.first_items(1) }
  @all.filter_map(group => group.min_by(at => (-site.rates[at], at)))
}
