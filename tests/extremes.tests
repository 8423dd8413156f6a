// Odd requests and large ones. No proof rules out a panic in the search, so these look for one.

import rotation { Buying, Count, DateKind, Goal, Positive, Price, Request, Stagger, Wear, plan }
import ./checks { expect_fullest, expect_fullest_and_harshest }
import ./helpers { daily, position, unit }
import ./model
import ./sites { random_site }

// Bit n of `fits` says whether the unit fits position n.
data DrawnUnit { limit: Wear, wear: Wear?, fits: u8, price: Price? }
data DrawnBuying { lead_time: u8, budget: Count?, due: DateKind }
data DrawnPosition { rate: Wear, is_held: Bool }
type DrawnUnits = List<DrawnUnit> where it.size <= 12
type DrawnPositions = List<DrawnPosition> where it.size <= 8

test "any amounts, allowance, gap, buying and rotations get the fullest plan" (
  drawn_units: DrawnUnits,
  drawn_positions: DrawnPositions,
  swaps: Count,
  gap: Positive?,
  first: DateKind,
  buying: DrawnBuying?,
  rotate_every: Positive,
) {
  positions = List.filled_by(drawn_positions.size, at => {
    is_held = drawn_positions[at].is_held and at < drawn_units.size
    position("p{at}", drawn_positions[at].rate, if is_held { "u{at}" } else { none })
  })

  units = List.filled_by(drawn_units.size, index => {
    drawn = drawn_units[index]
    fitting = List.filled_by(positions.size, at => at).filter(at => (drawn.fits >> at) & 1 == 1)
    unit("u{index}", drawn.limit, drawn.wear else 0, :only(fitting.map(at => "p{at}")))
  })

  var request = daily(units, positions, swaps, 6)
  for at, edit each_unit in request.units { each_unit.price = drawn_units[at].price }
  request.buying =
    buying.map(terms => Buying { lead_time: terms.lead_time, budget: terms.budget, due: terms.due })
  if gap is some(wanted) {
    request.goal = :staggered(Stagger { gap: wanted, look_ahead: 20, tries: 40, first })
  }

  for apart in [1, rotate_every] {
    for at, (now, layout) in model.services(Request { ..request, rotate_every: apart }) {
      if at % apart == 0 {
        expect_fullest_and_harshest(now, layout)
      } else {
        expect_fullest(now, layout)
      }
    }
  }
}

test "a stagger's random variations don't panic on sites of many shapes" {
  var request = random_site(u64(each(0..60)), 12)
  request.goal = Goal.staggered(Stagger {
    gap: each(3, Int.max_value()),
    look_ahead: 50,
    tries: 60,
    first: each(DateKind.all),
  })

  expect plan(request).periods.size == request.periods
}

test "sites of many shapes with up to 120 positions get the fullest plan" {
  for (now, layout) in model.services(random_site(u64(each(0..40)), 120)) {
    expect_fullest(now, layout)
  }
}
