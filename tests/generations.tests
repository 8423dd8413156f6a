// A stagger spaces the units that it buys, too.

import rotation { Buying, DateKind, Goal, Request, Stagger, plan }
import ./helpers {
  car, car_with_buying, directional_car, duty_and_standbys, layouts, periods_before, priced, pumps,
  readme_car,
}
import ./model
import ./sites { random_site, with_buying }

test "a car's new tires step down a gap apart" {
  planned = plan(car_with_buying(:staggered(Stagger { gap: 3, first: :step_downs })))
  expect planned.first_shortage() is none and planned.step_downs.size >= 16
  expect planned.smallest_step_down_gap() is some(3..)
}

test "new pumps step down a gap apart" {
  request = duty_and_standbys(400, Stagger { gap: 36, first: :step_downs })
  planned = plan(priced(request, 9000, Buying { lead_time: 6 }))
  expect planned.first_shortage() is none and planned.step_downs.size >= 9
  expect planned.smallest_step_down_gap() is some(36..)
}

// These tires can come off for good with a period's life left for the rear, and so never be listed
// as replacements.
fn car_with_shorter_lives(gap: Int, first: DateKind) -> Request {
  var request = readme_car(:staggered(Stagger { gap, first }), 40)
  for edit tire in request.units { tire.limit = 50_000 }
  request
}

test "tires that are bought at step-downs are bought one at a time, even with replacements first" {
  set_time_limit(120s)
  (gap, least) = each((4, 4), (5, 1), (12, 1))
  planned = plan(priced(car_with_shorter_lives(gap, :replacements), 150))
  expect (planned.smallest_step_down_gap() else 0) >= least
  expect Set.of(planned.purchases.map(order => "{order.ordered}")).size == planned.purchases.size
  expect planned.first_shortage() is none
  expect planned == plan(priced(car_with_shorter_lives(gap, :step_downs), 150))
}

test "tires that are bought at step-downs get these exact dates for a gap of 4" {
  planned = plan(priced(car_with_shorter_lives(4, :replacements), 150))
  expect periods_before(planned, planned.step_downs)
    == "A 12, B 16, C 20, D 24, E 29, new 1 33, new 2 37"
  expect periods_before(planned, planned.replacements)
    == "A 13, B 16, C 20, D 24, E 29, new 1 33, new 2 37"
}

test "replacements stay first if no tire has a price" {
  request = car_with_shorter_lives(4, :replacements)
  unpriced = Request { ..request, buying: Buying {} }
  expect layouts(plan(unpriced).periods) == layouts(plan(request).periods)
}

test "replacements stay first unless it's at step-downs that the budget buys something" {
  buying = Buying { budget: each(149, 150), due: each(DateKind.all) }
  plans = DateKind.all.map(first => plan(priced(car_with_shorter_lives(4, first), 150, buying)))
  expect (plans[0] == plans[1]) == (buying.budget == 150 and buying.due is :step_downs)
}

test "any site that buys at step-downs gets the same plan, whichever dates are put first" {
  seed = u64(each(0..300))
  request = Request { ..with_buying(random_site(seed, 5), seed), rotate_every: each(1, 3) }
  if not model.buys_at_step_downs(request) { return }
  plans = DateKind.all.map(first => {
    stagger = Stagger { gap: 3, look_ahead: 20, tries: 25, first }
    plan(Request { ..request, goal: :staggered(stagger) })
  })

  expect plans[0] == plans[1]
}

fn spaces_both_dates(request: Request, gap: Int, first: DateKind) -> Bool {
  planned = plan(Request { ..request, goal: :staggered(Stagger { gap, look_ahead: 0, first }) })
  planned.replacements.size >= 3 * request.units.size
    and (planned.smallest_gap() else 0) >= gap
    and (planned.smallest_step_down_gap() else 0) >= gap
}

test "later generations are spaced, whichever dates come first and whenever units fall due" {
  request = priced(car(each(4, 5, 6), each(2, 4), 500), 1, Buying { due: each(DateKind.all) })
  expect spaces_both_dates(request, each(4, 12), each(DateKind.all))
}

test "units with different lives don't drift together" {
  var request = priced(car(5, 4, 1000), 1)
  for at, limit in [600, 500, 900, 750, 420] { request.units[at].limit = limit }
  expect spaces_both_dates(request, each(4, 8, 14), each(DateKind.all))
}

test "units that can never share a position are spaced, though they wear at different paces" {
  var request = priced(directional_car(500), 1)
  request.positions[0].rate = each(10, 11, 13)
  goal = Goal.staggered(Stagger { gap: 8, look_ahead: 0, first: :step_downs })
  planned = plan(Request { ..request, goal })
  expect planned.step_downs.size >= 20 and planned.smallest_step_down_gap() is some(8..)
}

// Even wear puts these units aside with life left, and so buys more than one in a period.
test "short-lived units reach a gap that's in reach, through every generation" {
  (limits, rates) = each(([11, 11, 11, 11], [6, 1, 1, 1]), ([18, 18, 18, 18], [10, 3, 2, 1]))
  request = priced(Request { ..pumps(limits, rates, 4), periods: 400 }, 1)
  expect plan(request).step_downs.size > 400

  planned =
    plan(Request { ..request, goal: :staggered(Stagger { gap: 1, look_ahead: 0, tries: 30 }) })
  expect planned.smallest_step_down_gap() == 1 and planned.first_shortage() is none
}

test "the largest amounts don't overflow, over many generations" {
  most = 1_000_000_000_000_000
  var request = priced(car(5, 4, 400), 1_000_000_000_000)
  for edit tire in request.units { tire.limit = most }
  for edit place in request.positions { place.rate *= most / 20 }
  stagger = Stagger { gap: each(2, Int.max_value()), look_ahead: 0, tries: 16, first: :step_downs }
  planned = plan(Request { ..request, goal: :staggered(stagger) })
  expect planned.first_shortage() is none and planned.purchases.size > 500
  expect planned.total_cost == planned.purchases.size * 1_000_000_000_000
}
