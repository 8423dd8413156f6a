// Units that share no position may have their wear in different measures.

import rotation { Request, Stagger, plan }
import ./helpers { position, readme_car, unit }

// README.md's car, with five filters for four positions of their own. A filter lasts 40 periods.
fn car_with_filters(filter_rate: Int) -> Request {
  var request = readme_car(:staggered(Stagger { gap: 2 }), 130)
  wheels = request.positions.map(wheel => wheel.name)
  for edit tire in request.units { tire.fits = :only(wheels) }

  housings = List.filled_by(4, at => position("housing {at}", filter_rate, "filter {at}"))
  for at in 0..5 {
    fits = housings.map(housing => housing.name)
    request.units.push(unit("filter {at}", 40 * filter_rate, fits: :only(fits)))
  }

  Request { ..request, positions: request.positions + housings }
}

test "tires and filters are spaced apart, whatever the filters' wear is measured in" {
  planned = plan(car_with_filters(each(1, 1000, 1_000_000, 1_000_000_000)))
  expect planned.replacements.size == 10 and planned.smallest_gap() is some(2..)
}
