// Random sites of many shapes, which are too large for the model to try every layout.

import random { Rng }
import rotation { Buying, DateKind, Fit, Position, Request, Unit }
import ./helpers { daily, position, unit }

type FitShape = anywhere | dense | sparse | ring | nested | zones
type RateShape = equal | few | distinct | standbys | steep
type LifeShape = identical | mixed | nearly_spent

// Returns a site with up to `most_positions`, and from half to twice as many units. Its units may
// start past their limits or where they don't fit, and most wear out during the plan.
pub fn random_site(seed: u64, most_positions: Int) -> Request {
  var rng = random.new(seed)
  size = 2 + rng.below(most_positions - 1)
  fit_shape = FitShape.all[rng.below(FitShape.all.size)]
  rate_shape = RateShape.all[rng.below(RateShape.all.size)]
  life_shape = LifeShape.all[rng.below(LifeShape.all.size)]

  // The larger scale brings the limits up to the most that Wear allows.
  scale = if rng.below(4) == 0 { 2_000_000_000_000 } else { 1 }
  var units = List<Unit>()
  for at in 0..rng.between(size / 2, size * 2) {
    (limit, wear) = limit_and_wear(life_shape, edit rng)
    units.push(unit("u{at}", limit * scale, wear * scale, fit(fit_shape, at, size, edit rng)))
  }

  var positions = List<Position>()
  percent_held = [0, 50, 90, 100][rng.below(4)]
  for at in 0..size {
    holds = if rng.below(100) < percent_held { units.get(at)?.name } else { none }
    positions.push(position("p{at}", rate(rate_shape, edit rng) * scale, holds))
  }

  rng.shuffle(edit units)
  rng.shuffle(edit positions)
  swaps = [0, 1, 1, 2, 2, 3, 5, size / 2, size, Int.max_value()][rng.below(10)]
  daily(units, positions, swaps, 4 + rng.below(12))
}

// Puts about half of the spares on order. They may arrive before, during or after the plan.
pub fn with_arrivals(take request: Request, seed: u64) -> Request {
  var rng = random.new(seed)
  for edit spare in request.units {
    if rng.below(2) == 0 and not request.positions.any(place => place.holds == spare.name) {
      spare.arrives = request.start.plus_days(rng.between(-1, 12))
    }
  }

  request
}

// Turns buying on, with prices for most units, and perhaps a lead time and a budget.
pub fn with_buying(take request: Request, seed: u64) -> Request {
  var rng = random.new(seed + 1000)
  for edit each_unit in request.units {
    if rng.below(5) > 0 { each_unit.price = rng.below(10) }
  }

  request.buying = Buying {
    lead_time: [0, 0, 1, 3, 20][rng.below(5)],
    budget: if rng.below(2) == 0 { some(rng.below(60)) } else { none },
    due: DateKind.all[rng.below(2)],
  }

  with_arrivals(request, seed)
}

fn fit(shape: FitShape, unit_at: Int, size: Int, edit rng: Rng) -> Fit {
  var names = List<Text>()
  for at in 0..size {
    fits = match shape {
      :anywhere => return :anywhere
      :dense => rng.below(3) > 0
      :sparse => at == unit_at or rng.below(size) < 2
      // A spare can only get in by moving a long chain of neighbors along.
      :ring => (at - unit_at).floor_mod(size) < 2
      :nested => at <= unit_at % size
      :zones => at % 3 == unit_at % 3 or unit_at % 7 == 0
    }

    if fits { names.push("p{at}") }
  }

  :only(names)
}

fn rate(shape: RateShape, edit rng: Rng) -> Int {
  match shape {
    :equal => 40
    :few => 20 * rng.between(1, 3)
    :distinct => rng.between(1, 100)
    :standbys => 30 * rng.below(3)
    :steep => 1 << rng.below(8)
  }
}

fn limit_and_wear(shape: LifeShape, edit rng: Rng) -> (Int, Int) {
  match shape {
    :identical => (200, 0)
    :mixed => (rng.between(50, 500), rng.below(100))
    :nearly_spent => (500, rng.between(380, 500))
  }
}
