// Fills as many empty positions as the allowance permits.
//
// This is minimum-cost matching by successive shortest paths, where the cost is the number of
// swaps. Always taking the cheapest way to fill one more position gives the fewest swaps for each
// number of filled positions, and so the most filled positions for any allowance.

import ./service { Placement, Service }

// Where there's a choice, the harshest position is filled first, by the unit of highest priority.
pub fn fill(edit service: Service) {
  // No way to fill a position is cheaper than one swap, so these need no search.
  for position in copy service.site.harshest_first {
    if service.swaps_left == 0 { return }
    if service.layout[position] is none
        and service.best_spare(service.spares(), position) is some(unit) {
      service.place([Placement { position, unit }])
    }
  }

  for _ in 0..service.layout.count(held => held is none) {
    chain = cheapest_chain(service) else return
    service.place(chain)
  }
}

// How a position can be made vacant: by moving its unit to the position `to`, which was made vacant
// in its turn. One that's empty already has no `to`.
data Vacancy { swaps: Int, to: Int? }

// Returns the cheapest affordable chain in which an empty position takes a working unit, that
// unit's position takes another, and so on until one takes a spare.
fn cheapest_chain(service: Service) -> List<Placement>? {
  spares = service.spares()
  if spares.is_empty() or service.swaps_left == 0 { return none }

  vacancies = cheapest_vacancies(service)
  var best: Placement? = none, best_swaps = 0
  for position in service.site.harshest_first {
    vacancy = vacancies[position] else continue
    unit = service.best_spare(spares, position) else continue
    swaps = vacancy.swaps + service.extra_swaps(position, unit)
    if swaps <= service.swaps_left and (best is none or swaps < best_swaps) {
      best = Placement { position, unit }
      best_swaps = swaps
    }
  }

  var chain: List<Placement> = [try best]
  for link in 0..vacancies.size {
    from = chain[link].position
    to = vacancies[from]?.to else break
    chain.push(Placement { position: to, unit: service.layout[from] })
  }

  chain
}

// Finds the fewest swaps that move a vacancy to each position. It uses Bellman-Ford, since sending
// a unit back where it began saves a swap.
fn cheapest_vacancies(service: Service) -> List<Vacancy?> {
  var vacancies: List<Vacancy?> = service.layout.map(held => {
    if held is none { some(Vacancy { swaps: 0, to: none }) } else { none }
  })

  for _ in 0..vacancies.size {
    var has_changed = false
    for to in service.site.harshest_first {
      so_far = vacancies[to]?.swaps else continue
      for from, held in service.layout {
        unit = held else continue
        if not service.can_serve(unit, to) { continue }
        swaps = so_far + service.extra_swaps(to, unit)
        if vacancies[from] is some(known) and known.swaps <= swaps { continue }
        vacancies[from] = Vacancy { swaps, to }
        has_changed = true
      }
    }

    if not has_changed { break }
  }

  vacancies
}
