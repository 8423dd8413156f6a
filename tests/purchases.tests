// The rules of buying, on random sites.

import rotation { Buying, DateKind, PassedOver, Plan, Purchase, Request, Unit, plan }
import ./checks { expect_fullest_and_harshest }
import ./helpers { goals, priced }
import ./model
import ./sites { random_site, with_buying }

fn is_due(request: Request, kind: DateKind, unit: Unit) -> Bool {
  match kind {
    :replacements => model.is_worn_out(request, unit)
    :step_downs => model.has_stepped_down(request, unit)
  }
}

// Goes through a daily plan's wear a day at a time, and buys as the rules say.
fn bought_by_hand(request: Request, buying: Buying, planned: Plan) -> Plan? {
  var hand = Plan { ..planned, units: request.units, purchases: [], total_cost: 0, passed_over: [] }
  var seen = Set<Text>()
  for day in 0..=request.periods {
    date = try request.start.plus_days(day)
    for at, unit in copy hand.units {
      wear = if day == 0 { unit.wear } else { planned.periods[day - 1].wear[at] }
      if seen.has(unit.name) or not is_due(request, buying.due, Unit { ..unit, wear }) { continue }
      seen.add(unit.name)
      price = unit.price else continue
      if is_due(request, buying.due, Unit { ..unit, wear: 0 }) { continue }
      if buying.budget is some(budget) and hand.total_cost + price > budget {
        hand.passed_over.push(PassedOver { unit: unit.name, date })
        continue
      }

      name = "new {hand.purchases.size + 1}"
      ordered = max(try date.plus_days(-buying.lead_time), request.start)
      arrives = try ordered.plus_days(buying.lead_time)
      hand.units.push(Unit { name, limit: unit.limit, fits: unit.fits, price, arrives })
      hand.purchases.push(Purchase { name, for_unit: unit.name, ordered, arrives, price })
      hand.total_cost += price
    }
  }

  hand
}

test "a plan buys just what the rules call for" {
  seed = u64(each(0..200))
  site = each(model.random_request(seed), random_site(seed, 8))
  request = Request { ..with_buying(site, seed), goal: each(goals) }
  for rotate_every in [1, 3] {
    planned = plan(Request { ..request, rotate_every })
    expect bought_by_hand(request, try request.buying, planned) == planned
  }
}

test "with buying, each service fills the most and the harshest positions that it can" {
  seed = u64(each(0..100))
  request = Request { ..with_buying(random_site(seed, 8), seed), goal: each(goals) }
  for (now, layout) in model.services(request) { expect_fullest_and_harshest(now, layout) }
}

test "a site that starts in good order is never short, with a swap for each position" {
  var request = priced(random_site(u64(each(0..150)), 8), 1)

  // Leaving out a position can only make the others' units fitter.
  request.positions = request.positions.filter(place => request.units.any(held => {
    place.holds == held.name
      and model.has_life_for(held, place)
      and not model.has_stepped_down(request, held)
  }))

  for edit each_unit in request.units {
    if edit each_unit.fits is :only(names) {
      names.retain(name => request.positions.any(place => place.name == name))
    }

    if not request.positions.any(place => place.holds == each_unit.name) { each_unit.price = none }
  }

  planned = plan(Request {
    ..request,
    swaps_per_service: request.positions.size,
    periods: 40,
    goal: each(goals),
    rotate_every: each(1, 6),
  })

  expect planned.first_shortage() is none
}

test "a plan for even wear is the one that I'd get by adding its purchases myself" {
  seed = u64(each(0..200))
  request = with_buying(random_site(seed, 8), seed)
  planned = plan(request)
  by_hand = plan(Request { ..request, units: planned.units, buying: none })
  expect by_hand == Plan { ..planned, purchases: [], total_cost: 0, passed_over: [] }
}
