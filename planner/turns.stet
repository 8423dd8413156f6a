// Runs the units in turn: each has its group's harshest position until it steps down, and the
// others stay where they are.
//
// Biases can't be relied on for this. Filling gives that position to any unit that takes the fewest
// swaps, and `exchange` may have too few left to put the right one there until a period later.

import ./measure { Measure }
import ./service { Placement, Service }
import ./site { Site, State }

// The units serve in each of the `duties` from the highest priority down.
pub data Turns { priorities: List<Int>, duties: List<Int> }

// A new unit's turn comes last.
pub fn Turns.add_unit(edit self) {
  @priorities = @priorities.map(priority => priority + 1) + [1]
}

// Returns the turns for each order that's worth trying. Units wear as they wait, so
// the one with the least life may have to go first, or the one that waits in the harshest position.
pub fn likely_orders(site: Site, state: State, measure: Measure, duties: [Int]) -> List<Turns> {
  lives = measure.lives(state.lives)
  listed = List.filled_by(state.lives.size, unit => unit)
  shortest_first = listed.sorted_by(unit => lives[unit])
  placed = measure.heaviest_first.filter_map(position => state.layout[position])
  harshest_first = placed + shortest_first.filter(unit => not placed.has(unit))
  [shortest_first, harshest_first, listed].map(order => {
    var priorities = List.filled(order.size, 0)
    for rank, unit in order { priorities[unit] = order.size - rank }

    // `hand_over` knows the first turn by its priority, so that mustn't go to scrap.
    present = order.filter(unit => site.has_arrived(unit, state.elapsed))
    for duty in duties {
      first =
        present.first_where(unit => site.can_serve(unit, state.lives[unit], duty)) else continue
      priorities[first] = order.size + 1
    }

    Turns { priorities, duties }
  })
}

// After filling, gives a duty to the unit of highest priority that can serve there, if the
// allowance permits. The same rates are served.
pub fn hand_over(edit service: Service, duty: Int) {
  stand_in = service.layout[duty] else return
  units =
    List.filled_by(service.site.fits.size, unit => unit).filter(unit => service.has_arrived(unit))
  next = service.best_spare(units, duty) else panic("the unit that's there can serve")
  if next == stand_in { return }

  // Only the very first turn may cut another short. One that began out of order runs its course.
  home = service.position_before(stand_in)
  if home == duty and units.any(unit => service.priority(unit) > service.priority(next)) { return }

  to_duty = Placement { position: duty, unit: next }
  vacated = service.layout.find(next) else {
    _ = service.try_place([to_duty])
    return
  }

  // If filling brought the stand-in from a third position, sending it back saves a swap.
  if home is some(third)
      and third != duty
      and third != vacated
      and service.can_take(vacated, third) {
    sent_back = Placement { position: third, unit: stand_in }
    passed_on = Placement { position: vacated, unit: service.layout[third] }
    if service.try_place([to_duty, sent_back, passed_on]) { return }
  }

  // Units that have had their turn rank highest, so they stand by and the rest are spared the wear.
  standby = service.best_spare(service.spares() + [stand_in], vacated) else return
  _ = service.try_place([to_duty, Placement { position: vacated, unit: standby }])
}
