// A service between rotations, which fills the empty positions and otherwise leaves things alone.
//
// It uses the same search as a rotation, on a copy of the site where each working unit only fits
// the positions that it may be moved to. That search takes the fewest swaps for the positions that
// it fills, so it never changes a working unit for a spare.

import ./exchange { exchange }
import ./fill { fill, fill_most, fill_sparingly }
import ./service { Placement, Service }
import ./site { Layout, Site }

// The service must be a new one.
pub fn keep_up(edit service: Service) {
  claim if not (old service.layout).has(none) { service.layout == old service.layout }

  if service.swaps_left == 0 or not service.layout.has(none) { return }

  var narrowed = upward_only(service)
  var layout = layout_on(narrowed, service)

  // No position is left empty that the swaps could fill, even if a unit has to move across or down.
  if fuller_than(layout, service) is some(fuller) {
    narrowed = freed_to_match(fuller, narrowed, service)
    layout = layout_on(narrowed, service)
  }

  // The search would also move a unit up to save a spare for a gentler position. That's only for a
  // position that no spare can fill, unless it saves a shortage.
  var tried = Set<Int>()
  for _ in 0..layout.size {
    position = service.site.harshest_first.first_where(
      at => not tried.has(at) and passes_over_a_spare(service, layout, at)
    ) else break
    tried.add(position)
    reserved = kept_for_spares(narrowed, service, position)
    other = layout_on(reserved, service)
    if shortages(other) == shortages(layout) {
      narrowed = reserved
      layout = other
    }
  }

  _ = service.try_place(placements_for(layout))
}

// Returns the site with each working unit kept to its own position and the harsher ones.
fn upward_only(service: Service) -> Site {
  var narrowed = copy service.site
  for home, held in service.layout {
    unit = held else continue
    for position, rate in service.site.rates {
      if position != home and rate <= service.site.rates[home] {
        narrowed.fits[unit][position] = false
      }
    }
  }

  narrowed
}

// Returns the site with just enough units freed to fill as many positions as `fuller` does. A freed
// unit may go wherever it fits, since others that move up can leave it a harsher position.
fn freed_to_match(fuller: Layout, narrowed: Site, service: Service) -> Site {
  var freed = copy narrowed, moved = List<Int>()
  for position, held in fuller {
    if held is some(unit) and not narrowed.fits[unit][position] {
      freed.fits[unit] = service.site.fits[unit]
      moved.push(unit)
    }
  }

  // Some of them may only have been moved because that takes fewer swaps than moving others up.
  for unit in moved {
    freed.fits[unit] = narrowed.fits[unit]
    var attempt = service.begun_on(freed)
    fill_most(edit attempt)
    if shortages(attempt.layout) > shortages(fuller) { freed.fits[unit] = service.site.fits[unit] }
  }

  freed
}

// Whether a layout moves a working unit to a position, and gives a gentler one a spare that could
// have served there.
fn passes_over_a_spare(service: Service, layout: Layout, position: Int) -> Bool {
  moved = layout[position] else return false
  if service.layout[position] == moved or not service.layout.has(moved) { return false }
  service.spares().any(spare => {
    layout.find(spare) is some(other)
      and service.site.rates[other] < service.site.rates[position]
      and service.can_serve(spare, position)
  })
}

// Returns the site with no working unit allowed to move to this position.
fn kept_for_spares(take narrowed: Site, service: Service, position: Int) -> Site {
  for home, held in service.layout {
    if held is some(unit) and home != position { narrowed.fits[unit][position] = false }
  }

  narrowed
}

fn layout_on(narrowed: Site, service: Service) -> Layout {
  var attempt = service.begun_on(narrowed)
  fill(edit attempt)
  for position in narrowed.harshest_first {
    choose_who_moves(edit attempt, service.layout, position)
  }

  with_best_spares(attempt, service.layout)
}

// If a working unit was moved to this position, sends it back for one of higher priority that has
// stayed so far. That takes no more swaps, and serves the same rates.
fn choose_who_moves(edit attempt: Service, working: Layout, position: Int) {
  moved = attempt.layout[position] else return
  home = working.find(moved) else return
  if home == position { return }

  var best = home
  for other, held in working {
    if held == attempt.layout[other]
        and attempt.priority(held) > attempt.priority(working[best])
        and attempt.can_take(position, other)
        and attempt.can_take(other, home) {
      best = other
    }
  }

  if best == home { return }
  _ = attempt.try_place([
    Placement { position, unit: working[best] },
    Placement { position: best, unit: attempt.layout[home] },
    Placement { position: home, unit: moved },
  ])
}

// Lets the goal choose which spares go in, and where, with each working unit pinned where it is
// now.
fn with_best_spares(attempt: Service, working: Layout) -> Layout {
  var pinned = copy attempt.site
  for position, held in attempt.layout {
    unit = held else continue
    if not working.has(unit) { continue }
    for edit fits in pinned.fits { fits[position] = false }
    pinned.fits[unit] = List.filled_by(working.size, at => at == position)
  }

  var chosen = attempt.begun_on(pinned)
  if not chosen.try_place(placements_for(attempt.layout)) { panic("pinning keeps a layout legal") }
  exchange(edit chosen)
  chosen.layout
}

// Returns the fullest layout that moves the fewest working units, if it fills more than this one.
fn fuller_than(layout: Layout, service: Service) -> Layout? {
  if not layout.has(none) { return none }
  var attempt = service.begun_on(service.site)
  fill_sparingly(edit attempt)
  if shortages(attempt.layout) < shortages(layout) { attempt.layout } else { none }
}

fn shortages(layout: Layout) -> Int { layout.count(held => held is none) }

fn placements_for(layout: Layout) -> List<Placement> {
  List.filled_by(layout.size, position => Placement { position, unit: layout[position] })
}
