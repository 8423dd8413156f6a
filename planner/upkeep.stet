// A service between rotations, which fills the empty positions and otherwise leaves things alone.
//
// It makes a draft in three passes, each of which changes where the working units may go:
// 1. They may only move up, to harsher positions.
// 2. If that leaves a position empty that the swaps could fill, just enough of them may also move
//    across or down.
// 3. None may move to a position that a spare could fill, unless that saves a shortage.
//
// Each draft comes from the same search as a rotation's, on a copy of the site where a unit only
// fits where it may go. That search takes the fewest swaps for the positions that it fills, so it
// never changes a working unit for a spare.

import ./exchange { exchange }
import ./fill { fill_most_then_harshest, fill_most, fill_most_then_harshest_if_free }
import ./service { Placement, Service }
import ./site { Layout, Site }

// A copy of the site where units only fit where they may go, and the layout that's chosen there.
data Draft { allowed: Site, layout: Layout }

// The service must be a new one.
pub fn keep_up(edit service: Service) {
  claim if not (old service.layout).has(none) { service.layout == old service.layout }

  if service.swaps_left == 0 or not service.layout.has(none) { return }

  var draft = move_up_only(service)
  draft.make_room(service)
  draft.prefer_spares(service)
  _ = service.try_place(placements_for(draft.layout))
}

// The first pass keeps each working unit to its own position and the harsher ones.
fn move_up_only(service: Service) -> Draft {
  var allowed = copy service.site
  for home, held in service.layout {
    unit = held else continue
    for position, rate in service.site.rates {
      if position != home and rate <= service.site.rates[home] {
        allowed.fits[unit][position] = false
      }
    }
  }

  Draft.new(service, allowed)
}

// The second pass frees just enough units to fill as many positions as the swaps can. A freed unit
// may go wherever it fits, since others that move up can leave it a harsher position.
fn Draft.make_room(edit self, service: Service) {
  fuller = fuller_than(@layout, service) else return
  var allowed = copy @allowed, moved = List<Int>()
  for position, held in fuller {
    if held is some(unit) and not @allowed.fits[unit][position] {
      allowed.fits[unit] = service.site.fits[unit]
      moved.push(unit)
    }
  }

  // Some of them may only have been moved because that takes fewer swaps than moving others up.
  for unit in moved {
    allowed.fits[unit] = @allowed.fits[unit]
    var attempt = service.begun_on(allowed)
    fill_most(edit attempt)
    if empty_count(attempt.layout) > empty_count(fuller) {
      allowed.fits[unit] = service.site.fits[unit]
    }
  }

  self = Draft.new(service, allowed)
}

// Returns the fullest layout that moves the fewest working units, if it fills more than this one.
fn fuller_than(layout: Layout, service: Service) -> Layout? {
  if not layout.has(none) { return none }
  var attempt = service.begun_on(service.site)
  fill_most_then_harshest_if_free(edit attempt)
  if empty_count(attempt.layout) < empty_count(layout) { attempt.layout } else { none }
}

// The third pass is needed because the search would also move a unit up to save a spare for a
// gentler position. It closes each such position to the working units, if as many are still filled.
fn Draft.prefer_spares(edit self, service: Service) {
  var tried = Set<Int>()
  for _ in 0..@layout.size {
    position = service.site.harshest_first.first_where(
      at => not tried.has(at) and passes_over_a_spare(service, @layout, at)
    ) else return
    tried.add(position)

    var allowed = copy @allowed
    for home, held in service.layout {
      if held is some(unit) and home != position { allowed.fits[unit][position] = false }
    }

    other = Draft.new(service, allowed)
    if empty_count(other.layout) == empty_count(@layout) { self = other }
  }
}

// Whether a layout moves a working unit to a position, and gives a gentler one a spare that could
// have served there.
fn passes_over_a_spare(service: Service, layout: Layout, position: Int) -> Bool {
  moved = layout[position] else return false
  if service.layout[position] == moved or not service.layout.has(moved) { return false }
  service.spares().any(spare => {
    layout.find(spare) is some(other)
      and service.site.rates[other] < service.site.rates[position]
      and service.can_serve(spare, position)
  })
}

// Fills what it can, and then lets the goal choose which units move and which spares go in.
fn Draft.new(service: Service, take allowed: Site) -> Draft {
  var attempt = service.begun_on(allowed)
  fill_most_then_harshest(edit attempt)
  for position in allowed.harshest_first {
    choose_who_moves(edit attempt, service.layout, position)
  }

  layout = with_best_spares(attempt, service.layout)
  Draft { allowed, layout }
}

// If a working unit was moved to this position, sends it back for one of higher priority that has
// stayed so far. That takes no more swaps, and serves the same rates.
fn choose_who_moves(edit attempt: Service, working: Layout, position: Int) {
  moved = attempt.layout[position] else return
  home = working.find(moved) else return
  if home == position { return }

  var best = home
  for other, held in working {
    if held == attempt.layout[other]
        and attempt.priority(held) > attempt.priority(working[best])
        and attempt.can_take(position, other)
        and attempt.can_take(other, home) {
      best = other
    }
  }

  if best == home { return }
  _ = attempt.try_place([
    Placement { position, unit: working[best] },
    Placement { position: best, unit: attempt.layout[home] },
    Placement { position: home, unit: moved },
  ])
}

// Lets the goal choose which spares go in, and where, with each working unit only allowed where it
// is now.
fn with_best_spares(attempt: Service, working: Layout) -> Layout {
  var allowed = copy attempt.site
  for position, held in attempt.layout {
    unit = held else continue
    if not working.has(unit) { continue }
    for edit fits in allowed.fits { fits[position] = false }
    allowed.fits[unit] = List.filled_by(working.size, at => at == position)
  }

  var chosen = attempt.begun_on(allowed)
  if not chosen.try_place(placements_for(attempt.layout)) {
    panic("each unit is allowed where it is")
  }

  exchange(edit chosen)
  chosen.layout
}

fn empty_count(layout: Layout) -> Int { layout.count(held => held is none) }

fn placements_for(layout: Layout) -> List<Placement> {
  List.filled_by(layout.size, position => Placement { position, unit: layout[position] })
}
