import rotation { Buying, Fit, Goal, Plan, Request, Stagger, StepDown, plan }
import ./helpers { car, daily, dates, duty_and_standbys, on, position, priced, unit }
import ./model
import ./sites { random_site }

test "pumps that become unfit for duty together are shown, though they wear out a year apart" {
  planned = plan(duty_and_standbys(500, Stagger { gap: 3 }))
  expect dates(planned.step_downs) == "A 2036-03-01, B 2036-09-01, C 2036-10-01"
  expect planned.smallest_step_down_gap() == 1
  expect dates(planned.replacements) == "A 2051-02-01, B 2052-02-01, C 2064-06-01"
  expect planned.smallest_gap() == 12
}

test "with step-downs first, three new pumps become unfit for duty a gap apart" {
  gap = each(3, 36, 39)
  planned = plan(duty_and_standbys(130, Stagger { gap, first: :step_downs }))
  expect planned.step_downs.size == 3
  expect planned.smallest_step_down_gap() is some(least) and least >= gap
}

test "with step-downs first, replacements are spaced too where that's possible" {
  tires = each(4, 5, 6)
  gap = each(1, 4, 8)
  goal = Goal.staggered(Stagger { gap, first: :step_downs })
  planned = plan(Request { ..car(tires, each(2, 4), 200), goal })
  expect planned.step_downs.size == tires and planned.replacements.size == tires
  expect planned.smallest_step_down_gap() is some(least) and least >= gap
  expect planned.smallest_gap() is some(fewest) and fewest >= gap
}

fn left_in_place(b_fits: Fit) -> Plan {
  units = [unit("a", 10), unit("b", 10, fits: b_fits)]
  plan(daily(units, [position("p", 4, "a"), position("q", 1, "b")], 0, 12))
}

test "a unit steps down by the harshest position that it fits, wherever it serves" {
  planned = left_in_place(:anywhere)
  expect dates(planned.step_downs) == "a 2027-01-03, b 2027-01-08"
  expect planned.smallest_step_down_gap() == 5
  expect dates(planned.replacements) == "b 2027-01-11" and planned.smallest_gap() is none
}

test "a unit that fits one position steps down on the day of its replacement" {
  planned = left_in_place(:only(["q"]))
  expect dates(planned.step_downs) == "a 2027-01-03, b 2027-01-11"
  expect planned.smallest_step_down_gap() == 8
  expect dates(planned.replacements) == "b 2027-01-11"
}

test "a unit has stepped down at the start if it would go over its limit, and not just reach it" {
  units = [
    unit("a", 10, wear: 7),
    unit("b", 10, wear: 6),
    unit("c", 10, wear: 10, fits: :only(["r"])),
    unit("d", 10, wear: 11, fits: :only(["r"])),
  ]

  planned = plan(daily(units, [position("p", 4), position("q", 1), position("r", 0)], 2, 0))
  expect dates(planned.step_downs) == "a 2027-01-01, d 2027-01-01"
  expect dates(planned.replacements) == "d 2027-01-01"
  expect planned.smallest_gap() is none and planned.smallest_step_down_gap() is none
}

test "a unit that's too worn before it arrives steps down on the start, be it mine or a new one" {
  positions = [position("p", 4), position("q", 1, "a")]
  var request = daily([unit("a", 3), unit("b", 10, wear: 7)], positions, 2, 3)
  request.units[1].arrives = on("01-20")
  planned = plan(priced(request, 7, Buying { due: :replacements }))
  expect planned.purchases.map(new => new.arrives) == [on("01-04")]
  expect dates(planned.step_downs) == "a 2027-01-01, b 2027-01-01, new 1 2027-01-01"
  expect planned.smallest_step_down_gap() is none
}

test "a unit that fits nowhere only steps down if it's past its limit" {
  units = [unit("a", 10, wear: 10, fits: :only([])), unit("b", 10, wear: 11, fits: :only([]))]
  expect dates(plan(daily(units, [position("p", 4)], 1, 3)).step_downs) == "b 2027-01-01"
}

test "each unit steps down once, on the first date that it's true, and ties keep their order" {
  seed = u64(each(0..200))
  var request = each(model.random_request(seed), random_site(seed, 12))
  request.goal = each(Goal.even, :staggered(Stagger { gap: 2, look_ahead: 10, tries: 4 }))
  planned = plan(request)
  var expected = List<StepDown>()
  for day in 0..=request.periods {
    for at, given in request.units {
      wear = if day == 0 { given.wear } else { planned.periods[day - 1].wear[at] }
      if model.has_stepped_down(request, rotation.Unit { ..given, wear })
          and not expected.any(earlier => earlier.unit == given.name) {
        expected.push(StepDown { unit: given.name, date: try request.start.plus_days(day) })
      }
    }
  }

  expect planned.step_downs == expected
}
