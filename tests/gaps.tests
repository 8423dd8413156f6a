import rotation { Interval, Plan, Replacement, Request, Stagger, plan }
import time { Date }
import ./helpers { daily, position, readme_car, unit }
import ./sites { random_site }

fn gaps(planned: Plan) -> (Int?, Int?) {
  (planned.smallest_gap(), planned.smallest_step_down_gap())
}

test "the smallest gaps are counted in periods, between the dates after the start" {
  units = [unit("a", 0), unit("b", 5), unit("c", 7)]
  var request = daily(units, [position("p", 1, "b"), position("q", 1, "c")], 0, 7)
  request.interval = each(Interval.days(1), :months(3))
  expect gaps(plan(request)) == (2, 2)
  expect gaps(plan(Request { ..request, periods: each(6, 4) })) == (none, none)
}

test "old scrap is listed, but doesn't count toward either gap" {
  var request = readme_car(:staggered(Stagger { gap: 2 }), 40)
  request.units.append(["X", "Y"].map(name => unit(name, 60_000, wear: 60_000)))
  planned = plan(request)
  expect planned.replacements.map(milestone => milestone.unit).join("") == "XYABCDE"
  expect planned.replacements.map(milestone => milestone.date)
    == [0, 0, 18, 21, 23, 26, 28].filter_map(periods => request.start.plus_months(3 * periods))
  expect planned.step_downs.map(milestone => milestone.unit).join("") == "XYABCDE"
  expect planned.step_downs.map(milestone => milestone.date)
    == [0, 0, 17, 20, 23, 25, 27].filter_map(periods => request.start.plus_months(3 * periods))
  expect gaps(planned) == (2, 2)
}

fn fewest_days(start: Date, listed: [Replacement]) -> Int? {
  var days = List<Int>()
  for at, later in listed {
    for earlier in listed[..at] {
      if earlier.date != start {
        days.push(later.date.day_number() - earlier.date.day_number())
      }
    }
  }

  days.min()
}

test "with a service each day, each gap is the fewest days between two dates after the start" {
  request = random_site(u64(each(0..300)), 4)
  planned = plan(request)
  expect planned.smallest_gap() == fewest_days(request.start, planned.replacements)
  expect planned.smallest_step_down_gap() == fewest_days(request.start, planned.step_downs)
}
