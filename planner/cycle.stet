// Finds gains that take three or more positions at once, as when compatibility rules forbid each
// pair of units to trade places but let them all move round.
//
// The nodes are the positions, and one more for the store of spares. Going from one node to another
// means that the first takes what the second has. A layout has the best score for the rates that
// it serves exactly when no cycle gains, and Bellman-Ford finds one that does.

import ./service { Placement, Service }

// The best gain so far on a path to a node, and the node that takes from it on that path.
data Path { gain: i128, taker: Int? }

// Returns the placements of a cycle that raises the score, however many swaps it takes.
pub fn find_cycle(service: Service) -> List<Placement>? {
  store = service.store()
  best_spares = service.best_spares()
  var paths = List.filled(store + 1, Path { gain: 0, taker: none })
  for _ in 0..paths.size {
    changed = try extend_paths(edit paths, service, best_spares)
    on_cycle = cycle_behind(paths, changed) else continue
    return placements_around(paths, on_cycle, service.layout, best_spares)
  }

  panic("paths that are still growing after a pass for each node have a cycle")
}

// Makes one pass, and returns the last node that got a better path, if any did. Gains come from
// harsher positions taking from gentler ones, so in this order a few passes usually settle it.
fn extend_paths(edit paths: [Path], service: Service, best_spares: [Int?]) -> Int? {
  store = service.store()
  var changed: Int? = none
  for taker in service.measure.heaviest_first {
    for giver in 0..=store {
      unit = if giver == store { best_spares[taker] } else { service.layout[giver] }
      if giver == store and unit is none { continue }
      gain = paths[taker].gain + service.gain(taker, unit)
      if gain <= paths[giver].gain { continue }
      if giver != store and not service.can_take(taker, giver) { continue }
      paths[giver] = Path { gain, taker }
      changed = giver
    }
  }

  // The store takes only real units, so that a cycle keeps the number of filled positions.
  for giver, held in service.layout {
    if held is not none and paths[store].gain > paths[giver].gain {
      paths[giver] = Path { gain: paths[store].gain, taker: store }
      changed = giver
    }
  }

  changed
}

// Follows the takers back from a node, and returns a node on the cycle that they run into, if any.
fn cycle_behind(paths: [Path], start: Int) -> Int? {
  var node = start
  for _ in 0..paths.size { node = try paths[node].taker }
  node
}

fn placements_around(
  paths: [Path],
  start: Int,
  layout: [Int?],
  best_spares: [Int?],
) -> List<Placement> {
  store = layout.size
  var placements = List<Placement>(), giver = start
  for _ in 0..paths.size {
    taker = paths[giver].taker else panic("each node of a cycle has a taker")
    if taker != store {
      unit = if giver == store { best_spares[taker] } else { layout[giver] }
      placements.push(Placement { position: taker, unit })
    }

    if taker == start { break }
    giver = taker
  }

  placements
}
