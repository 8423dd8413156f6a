// Finds the fewest swaps that move a vacancy from an empty position to each of the others.
//
// An empty position takes a working unit, that unit's position takes another, and so on. The nodes
// are the positions, and one more for the store of spares. It uses Bellman-Ford, since sending a
// unit back where it began saves a swap.

import ./service { Placement, Service }

// How a node can be made vacant: by giving what it has to `taker`, which was made vacant in its
// turn. A node that the search starts from has no taker.
data Vacancy { swaps: Int, taker: Int? }

pub type Vacancies {
  cheapest: List<Vacancy?>,
  // Whether a node has got cheaper since the search last went on from it.
  is_pending: List<Bool>,
  spares: List<Int>,
}

pub fn Vacancies.new(service: Service) -> Vacancies {
  nodes = service.store() + 1
  Vacancies {
    cheapest: List.filled(nodes, none),
    is_pending: List.filled(nodes, false),
    spares: service.spares(),
  }
}

pub fn Vacancies.swaps_to(self, node: Int) -> Int? { @cheapest[node]?.swaps }

// Searches from each of these positions that's empty, keeping what it has found from any others.
pub fn Vacancies.search_from(edit self, service: Service, positions: [Int]) {
  for position in positions {
    if service.layout[position] is none { @offer(position, Vacancy { swaps: 0, taker: none }) }
  }

  @settle(service)
}

// Searches on as if a spare could be put in for this many swaps.
pub fn Vacancies.search_from_store(edit self, service: Service, swaps: Int) {
  @offer(service.store(), Vacancy { swaps, taker: none })
  @settle(service)
}

fn Vacancies.settle(edit self, service: Service) {
  for _ in 0..@cheapest.size {
    if not @is_pending.has(true) { return }
    for taker in service.site.harshest_first { @extend_from_position(service, taker) }
    @extend_from_store(service)
  }
}

fn Vacancies.extend_from_position(edit self, service: Service, taker: Int) {
  so_far = @take_pending(taker) else return
  for giver, held in service.layout {
    if service.can_take(taker, giver) {
      @offer(giver, Vacancy { swaps: so_far + service.extra_swaps(taker, held), taker })
    }
  }

  if service.best_spare(@spares, taker) is some(spare) {
    @offer(service.store(), Vacancy { swaps: so_far + service.extra_swaps(taker, spare), taker })
  }
}

// Once a spare has gone in, any working unit may come out, which takes no swap.
fn Vacancies.extend_from_store(edit self, service: Service) {
  swaps = @take_pending(service.store()) else return
  for giver, held in service.layout {
    if held is not none { @offer(giver, Vacancy { swaps, taker: service.store() }) }
  }
}

fn Vacancies.take_pending(edit self, node: Int) -> Int? {
  if replace(edit @is_pending[node], false) { @swaps_to(node) } else { none }
}

fn Vacancies.offer(edit self, node: Int, vacancy: Vacancy) {
  if @swaps_to(node) is some(known) and known <= vacancy.swaps { return }
  @cheapest[node] = vacancy
  @is_pending[node] = true
}

// Returns the placements that fill an empty position, and move its vacancy to `end`. If that's the
// store, they fill one more position than before. They're listed from `end` back to the empty one.
pub fn Vacancies.chain_to(self, service: Service, end: Int) -> List<Placement> {
  store = service.store()
  var chain = List<Placement>(), giver = end
  if end != store { chain.push(Placement { position: end, unit: none }) }
  for _ in 0..@cheapest.size {
    taker = @cheapest[giver]?.taker else break
    if taker != store {
      unit = if giver == store { service.best_spare(@spares, taker) } else { service.layout[giver] }
      chain.push(Placement { position: taker, unit })
    }

    giver = taker
  }

  chain
}
