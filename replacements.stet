// Reads the dates on which units wear out from a plan's projected wear.

import time { Date }
import ./inputs { Request }
import ./outputs { Period, Replacement }
import ./rules

// Returns them earliest first, and in the request's order on the same date.
pub fn due(request: Request, periods: [Period]) -> List<Replacement> {
  require every period in periods { period.wear.size == request.units.size }
  claim rules.lists_replacements(request, periods, result)
  claim rules.are_earliest_first(result)
  claim if rules.are_units_distinct(request.units) { rules.are_listed_once(result) }

  var replacements = List<Replacement>()
  for index, unit in request.units {
    if worn_out_on(request, periods, index) is some(date) {
      replacements.push(Replacement { unit: unit.name, date })
    }
  }

  replacements.sorted_by(replacement => replacement.date)
}

fn worn_out_on(request: Request, periods: [Period], index: Size) -> Date? {
  require index < request.units.size
  require every period in periods { period.wear.size == request.units.size }
  claim every date: Date {
    (result == date) == rules.wears_out_on(request, periods, index, date)
  }

  unit = request.units[index]
  most_useful_wear = unit.limit - unit.least_useful_life(request.positions)
  if unit.wear > most_useful_wear { return request.start }
  periods.first_where(period => period.wear[index] > most_useful_wear)?.end
}
