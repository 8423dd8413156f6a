// Confirms that no service leaves more positions empty than it has to, without a second search.
//
// Pretend that filling a position earns a reward, that each unit in use costs a rent, and that each
// swap costs 1. A layout's rewards go on its rents, its swaps and each position's profit. So if all
// the rents, the whole allowance and each position's best possible profit add up to less than the
// rewards for n positions, then no layout fills n. That's true of any prices, so the planner's
// needn't be trusted. (They're a solution to the dual of the assignment problem.)

import ./inputs { Count, Request, Wear }
import ./outputs { Period }

// `rents` is in the order of the request's units.
pub data Prices { reward: Count, rents: List<Count> }

// Whether each period either has no shortage, or has prices which show that it couldn't have fewer.
pub fn are_unavoidable(request: Request, periods: [Period], prices: [Prices?]) -> Bool {
  needed_lives = find_needed_lives(request)
  var before = request.positions.map(position => position.holds)
  var wear: List<Wear> = request.units.map(unit => unit.wear)
  for at, period in periods {
    filled = period.layout.count(held => held is not none)
    if filled < request.positions.size {
      offered = prices[at] else return false
      if not rules_out(request, needed_lives, before, wear, offered, filled + 1) { return false }
    }

    before = period.layout
    wear = period.wear
  }

  true
}

// For each unit, the life that it needs for a period in each position, or none if it doesn't fit.
fn find_needed_lives(request: Request) -> List<List<Wear?>> {
  request.units.map(unit => {
    least = unit.least_useful_life(request.positions)
    request.positions.map(position => {
      if unit.fits_in(position) { some(max(position.rate, least)) } else { none }
    })
  })
}

// Whether the prices show that no service can fill `target` positions, from this layout and wear.
fn rules_out(
  request: Request,
  needed_lives: [List<Wear?>],
  before: [Text?],
  wear: [Wear],
  prices: Prices,
  target: Int,
) -> Bool {
  if prices.rents.size != request.units.size { return false }
  profits =
    List.filled_by(before.size, at => best_profit(request, needed_lives, before, wear, prices, at))
  most_swaps = min(request.swaps_per_service, before.size)
  profits.sum() + prices.rents.sum() + most_swaps < prices.reward * target
}

// The most that the position `at` can earn with any unit. It earns 0 by staying empty.
fn best_profit(
  request: Request,
  needed_lives: [List<Wear?>],
  before: [Text?],
  wear: [Wear],
  prices: Prices,
  at: Int,
) -> Int {
  var best = 0
  for index, unit in request.units {
    needed = needed_lives[index][at] else continue
    after_rent = prices.reward - prices.rents[index]
    if after_rent > best and unit.limit - wear[index] >= needed {
      best = after_rent - Int(before[at] != unit.name)
    }
  }

  best
}
