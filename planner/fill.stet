// Fills as many positions as the allowance permits, and the harshest ones that it can.
//
// This is minimum-cost matching by successive shortest paths, where the cost is the number of
// swaps. Always taking the cheapest way to fill one more position gives the fewest swaps for each
// number of filled positions, and so the most filled positions for any allowance. The same goes for
// filling one more position of some rate in place of a gentler one.

import ../inputs { Count }
import ../shortages { Evidence }
import ./service { Placement, Service }
import ./vacancies { Vacancies }

// Fills as many positions as it can, though not always the harshest.
pub fn fill_most(edit service: Service) {
  fit_spares(edit service)
  for _ in 0..service.layout.count(held => held is none) {
    chain = cheapest_addition(service, service.swaps_left) else return
    if not service.try_place(chain) { return }
  }
}

// Fills as many, and then spends the swaps that are left on having the harshest ones filled.
pub fn fill_most_then_harshest(edit service: Service) {
  fill_most(edit service)
  promote(edit service, swaps_kept: 0)
}

// The same, but it takes no more swaps than `fill_most` does.
pub fn fill_most_then_harshest_if_free(edit service: Service) {
  fill_most(edit service)
  promote(edit service, swaps_kept: service.swaps_left)
}

// Moves the vacancies to gentler positions.
fn promote(edit service: Service, swaps_kept: Int) {
  // The rates are settled from the harshest down, so each position is promoted at most once.
  for _ in 0..service.layout.size {
    chain = cheapest_promotion(service, service.swaps_left - swaps_kept) else return
    if not service.try_place(chain) { return }
  }
}

// After filling, spends the swaps that are left on part of a chain that was too long, so that a
// later service can finish it. That serves the same rates. Returns false if there's none to begin.
pub fn begin_long_chain(edit service: Service) -> Bool {
  if service.swaps_left == 0 or not service.layout.has(none) { return false }
  part = part_of_addition(service) else part_of_promotion(service) else return false
  service.try_place(part)
}

// Begins at the spare's end. The last unit that's displaced waits as a spare, nearer the vacancy.
fn part_of_addition(service: Service) -> List<Placement>? {
  chain = try cheapest_addition(service, Int.max_value())
  copy chain[..service.swaps_left]
}

// Begins at the vacancy, and moves it along. It mustn't be left in a harsher position, so a chain
// that passes through one isn't begun.
fn part_of_promotion(service: Service) -> List<Placement>? {
  chain = try cheapest_promotion(service, Int.max_value())
  rates = chain[1..].map(placement => service.site.rates[placement.position])
  if rates.min() != rates.max() { return none }

  var part = copy chain[chain.size - service.swaps_left - 1..]
  part[0].unit = none
  part
}

// Returns evidence that a new service can't fill more positions than `fill_most` does.
//
// The reward is the swaps that one more would take. A working unit's rent is how many fewer than
// that it takes to move a vacancy to its position.
pub fn find_evidence(take service: Service) -> Evidence {
  fill_most(edit service)
  var vacancies = Vacancies.new(service)
  vacancies.search_from(service, service.site.harshest_first)

  // No real chain is this long, so it only sets the reward when there's none.
  out_of_reach = service.layout.size + 1
  vacancies.search_from_store(service, out_of_reach)

  reward = vacancies.swaps_to(service.store()) else panic("the search has reached the store")
  var rents: List<Count> = List.filled(service.site.fits.size, 0)
  for position, held in service.layout {
    if held is some(unit) and vacancies.swaps_to(position) is some(swaps) {
      rents[unit] = reward - swaps
    }
  }

  Evidence { reward, rents }
}

// No way to fill a position is cheaper than one swap, so these need no search.
fn fit_spares(edit service: Service) {
  for position in copy service.site.harshest_first {
    if service.swaps_left == 0 { return }
    if service.layout[position] is none
        and service.best_spare(service.spares(), position) is some(unit) {
      _ = service.try_place([Placement { position, unit }])
    }
  }
}

// Returns the cheapest chain that fills one more position, if it takes at most `budget` swaps.
fn cheapest_addition(service: Service, budget: Int) -> List<Placement>? {
  if budget == 0 or service.spares().is_empty() { return none }

  var vacancies = Vacancies.new(service)
  vacancies.search_from(service, service.site.harshest_first)
  swaps = try vacancies.swaps_to(service.store())
  if swaps > budget { return none }
  vacancies.chain_to(service, service.store())
}

// Returns the cheapest chain that fills a position and empties a gentler one, for the harshest rate
// that can afford it. One may be free, by taking back a swap that this service made elsewhere.
fn cheapest_promotion(service: Service, budget: Int) -> List<Placement>? {
  if not service.layout.has(none) { return none }

  // One search serves all the rates. What it found from harsher ones can't mislead it, since none
  // of those had an affordable chain to a gentler position.
  var vacancies = Vacancies.new(service), searched = 0
  harshest_first = service.site.harshest_first
  for equally_harsh in harshest_first.chunks_by(position => service.site.rates[position]) {
    searched += equally_harsh.size
    if equally_harsh.all(position => service.layout[position] is not none) { continue }
    gentler = harshest_first[searched..].filter(position => service.layout[position] is not none)
    if gentler.is_empty() { return none }

    vacancies.search_from(service, equally_harsh)
    if cheapest_to_empty(service, vacancies, gentler, budget) is some(end) {
      return vacancies.chain_to(service, end)
    }
  }

  none
}

// A tie goes to the gentlest position, and then to the unit of highest priority.
fn cheapest_to_empty(
  service: Service,
  vacancies: Vacancies,
  positions: [Int],
  budget: Int,
) -> Int? {
  affordable = positions.filter_map(position => {
    swaps = (try vacancies.swaps_to(position)) + service.extra_swaps(position, none)
    if swaps > budget { return none }
    priority = service.priority(service.layout[position])
    some((swaps, service.site.rates[position], -priority, position))
  })

  (_, _, _, position) = try affordable.min()
  position
}
