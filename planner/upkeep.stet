// A service between rotations, which fills the empty positions and otherwise leaves things alone.
//
// It uses the same search as a rotation, on a copy of the site where each working unit only fits
// the positions that it may be moved to. That search takes the fewest swaps for the positions that
// it fills, so it never changes a working unit for a spare.

import ./fill { fill, fill_sparingly }
import ./service { Placement, Service }
import ./site { Layout, Site }

// The service must be a new one.
pub fn keep_up(edit service: Service) {
  if service.swaps_left == 0 or not service.layout.has(none) { return }

  var narrowed = upward_only(service)
  var layout = layout_on(narrowed, service)

  // No position is left empty that the swaps could fill, even if a unit has to move across or down.
  if fuller_than(layout, service) is some(fuller) {
    for position, held in fuller {
      if held is some(unit) { narrowed.fits[unit][position] = true }
    }

    layout = layout_on(narrowed, service)
  }

  _ = service.try_place(placements_for(layout))
}

// Returns the site with each working unit kept to its own position and the harsher ones.
fn upward_only(service: Service) -> Site {
  var narrowed = copy service.site
  for home, held in service.layout {
    unit = held else continue
    for position, rate in service.site.rates {
      if position != home and rate <= service.site.rates[home] {
        narrowed.fits[unit][position] = false
      }
    }
  }

  narrowed
}

fn layout_on(narrowed: Site, service: Service) -> Layout {
  var attempt = service.begun_on(narrowed)
  fill(edit attempt)
  attempt.layout
}

// Returns the fullest layout that moves the fewest working units, if it fills more than this one.
fn fuller_than(layout: Layout, service: Service) -> Layout? {
  if not layout.has(none) { return none }
  var attempt = service.begun_on(service.site)
  fill_sparingly(edit attempt)
  if shortages(attempt.layout) < shortages(layout) { attempt.layout } else { none }
}

fn shortages(layout: Layout) -> Int { layout.count(held => held is none) }

fn placements_for(layout: Layout) -> List<Placement> {
  List.filled_by(layout.size, position => Placement { position, unit: layout[position] })
}
