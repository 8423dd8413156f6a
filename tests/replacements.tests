import rotation { Plan, Replacement, plan }
import ./helpers { daily, dates, layouts, position, unit }
import ./model
import ./sites { random_site }

fn replaced(planned: Plan) -> Text { dates(planned.replacements) }

test "replacements come earliest first, up to the day after the last period" {
  units = [unit("a", 12), unit("b", 2), unit("c", 99)]
  positions = [position("p", 4, "a"), position("q", 2, "b"), position("r", 2, "c")]
  expect replaced(plan(daily(units, positions, 0, 2))) == "b 2027-01-02"
  expect replaced(plan(daily(units, positions, 0, 3))) == "b 2027-01-02, a 2027-01-04"
}

test "replacements are in order across a new year, and in the request's order on one date" {
  units = [unit("z", 400), unit("b", 300), unit("a", 400)]
  positions = [position("p", 1, "a"), position("q", 1, "b"), position("r", 1, "z")]
  expect replaced(plan(daily(units, positions, 0, 400)))
    == "b 2027-10-28, z 2028-02-05, a 2028-02-05"
}

test "a unit that's worn out already is listed at the start" {
  units = [unit("a", 10, wear: 12), unit("b", 10, wear: 8), unit("c", 10, wear: 7)]
  expect replaced(plan(daily(units, [position("p", 3)], 1, 0))) == "a 2027-01-01, b 2027-01-01"
}

test "a unit lasts while a gentler position can use it, though a harsh one goes short" {
  planned = plan(daily([unit("a", 12)], [position("p", 10, "a"), position("q", 1)], 1, 4))
  expect layouts(planned.periods) == "a- -a -a --"
  expect replaced(planned) == "a 2027-01-04"
}

test "a worn-out unit isn't kept as a standby" {
  planned = plan(daily([unit("a", 5)], [position("duty", 5, "a"), position("standby", 0)], 1, 2))
  expect layouts(planned.periods) == "a- --" and replaced(planned) == "a 2027-01-02"
}

test "the first shortage has a date, if there is one" {
  units = [unit("a", 10)]
  expect plan(daily(units, [position("p", 5, "a")], 1, 2)).first_shortage() is none
  expect plan(daily(units, [position("p", 5, "a")], 1, 4)).first_shortage() is some(date)
    and "{date}" == "2027-01-03"
}

test "each unit is listed once, at the first service that finds it worn out" {
  seed = u64(each(0..500))
  request = each(model.random_request(seed), random_site(seed, 24))
  var expected = List<Replacement>()
  for day, (now, _) in model.services(rotation.Request {
    ..request,
    periods: request.periods + 1,
  }) {
    for each_unit in now.units {
      if model.is_worn_out(now, each_unit)
          and not expected.any(old_one => old_one.unit == each_unit.name) {
        expected.push(Replacement { unit: each_unit.name, date: try request.start.plus_days(day) })
      }
    }
  }

  expect plan(request).replacements == expected
}
