import rotation { Period, Request, plan }
import ./flow
import ./helpers { car, daily, directional_car, layouts, position, unit }
import ./model
import ./sites { random_site }

fn spread(period: Period) -> Int {
  wear = period.wear.sorted()
  wear[wear.size - 1] - wear[0]
}

test "the fresher of two units goes to the harsher position" {
  units = [unit("a", 100, wear: 30), unit("b", 100)]
  positions = [position("duty", 20, "a"), position("assist", 5, "b")]
  expect layouts(plan(daily(units, positions, 2, 4)).periods) == "ba ba ba ab"
}

test "an exchange takes two swaps" {
  units = [unit("a", 100, wear: 30), unit("b", 100)]
  positions = [position("duty", 20, "a"), position("assist", 5, "b")]
  expect layouts(plan(daily(units, positions, 1, 2)).periods) == "ab ab"
}

test "freshness is the life that's left, and not the wear so far" {
  units = [unit("a", 50), unit("b", 500, wear: 400)]
  positions = [position("duty", 2, "a"), position("assist", 1, "b")]
  expect layouts(plan(daily(units, positions, 2, 1)).periods) == "ba"
}

test "nothing moves when nothing would be gained" {
  units = [unit("a", 100, wear: 30), unit("b", 100)]
  request = daily(units, [position("p", 5, "a"), position("q", 5, "b")], 9, 3)
  expect layouts(plan(request).periods) == "ab ab ab"
}

test "a car's tires share the wear, and last to within a period of their total life" {
  tires = each(4, 5, 6)
  periods = plan(car(tires, each(4, Int.max_value()), tires * 20 - 1)).periods
  expect periods.all(period => spread(period) <= 10 and period.shortages.is_empty())
}

test "one swap at a time evens out the wear by way of the spare" {
  periods = plan(car(5, 1, 95)).periods
  expect periods.all(period => spread(period) <= 40 and period.shortages.is_empty())
}

test "one swap at a time frees a working unit for a position that the spare doesn't fit" {
  units = [unit("a", 99), unit("b", 99, fits: :only(["q"]))]
  request = daily(units, [position("p", 2), position("q", 1, "a")], 1, 2)
  expect plan(request).periods[1].layout == ["a", "b"]
}

test "a spare is brought in by way of an equally harsh position" {
  units = [
    unit("a", 900, fits: :only(["p", "q"])),
    unit("b", 400, fits: :only(["q", "r"])),
    unit("c", 100, fits: :only(["r"])),
    unit("d", 600, fits: :only(["p"])),
  ]

  positions = [position("p", 1, "a"), position("q", 1, "b"), position("r", 1, "c")]
  expect layouts(plan(daily(units, positions, 2, 3)).periods) == "dac dab dab"
}

test "one swap at a time rests a worn unit by way of an equally harsh position" {
  units = [unit("a", 100, fits: :only(["p"])), unit("b", 999), unit("c", 500, fits: :only(["q"]))]
  request = daily(units, [position("p", 1, "a"), position("q", 1, "b")], 1, 200)
  expect layouts(plan(request).periods[..3]) == "ac bc bc"
  expect plan(request).first_shortage() is none
}

test "directional tires stay on their own side" {
  expect layouts(plan(directional_car(2)).periods) == "abcd cdab"
}

test "when units are short, the gentlest position is the one left empty" {
  request = daily([unit("a", 99)], [position("standby", 0, "a"), position("duty", 4)], 1, 1)
  expect layouts(plan(request).periods) == "-a"
}

test "the largest amounts don't overflow in even wear" {
  most = 1_000_000_000_000_000
  units = [unit("a", most, wear: 1), unit("b", most), unit("c", 0, wear: most)]
  periods = plan(daily(units, [position("p", most - 1, "a"), position("q", 1, "b")], 2, 3)).periods
  expect layouts(periods) == "ba -a -a"
}

test "three units move round when no two of them may trade places" {
  units = [
    unit("a", 10, fits: :only(["p", "r"])),
    unit("b", 90, fits: :only(["q", "p"])),
    unit("c", 50, fits: :only(["r", "q"])),
  ]

  positions = [position("p", 3, "a"), position("q", 2, "b"), position("r", 1, "c")]
  expect layouts(plan(daily(units, positions, 3, 1)).periods) == "bca"
  expect layouts(plan(daily(units, positions, 2, 1)).periods) == "abc"
}

test "with a swap for each position, no layout sends fresher units to harsher positions" {
  var request = model.random_request(u64(each(0..1000)))
  request.swaps_per_service = request.positions.size
  for (now, layout) in model.services(request) {
    rates = model.filled_rates(now, layout)
    rivals = model.legal_layouts(now).filter(other => model.filled_rates(now, other) >= rates)
    expect rivals.map(other => model.life_times_rate(now, other)).max()
      == model.life_times_rate(now, layout)
  }
}

// Whether a service with any number of swaps could fill more positions, or harsher ones.
fn has_shortage_to_work_on(now: Request, layout: [Text?]) -> Bool {
  unlimited = Request { ..now, swaps_per_service: Int.max_value() }
  filled = model.filled(layout)
  flow.can_fill(unlimited, filled + 1)
    or flow.harshest_rates(unlimited, filled) != model.filled_rates(now, layout)
}

// With one swap for each service, a plan may take a loss now for a gain at the next.
test "with two swaps or more, no spare or trade that the service can afford would do better" {
  var request = random_site(u64(each(0..200)), 12)
  request.swaps_per_service = max(request.swaps_per_service, 2)
  for (now, layout) in model.services(request) {
    if has_shortage_to_work_on(now, layout) { continue }
    score = model.life_times_rate(now, layout)
    for moved in now.units.filter(candidate => not model.is_worn_out(now, candidate)) {
      for to, target in now.positions {
        if not model.has_life_for(moved, target) { continue }
        var other = copy layout
        other[to] = moved.name
        if layout.find(moved.name) is some(from) {
          displaced = now.units.first_where(candidate => layout[to] == candidate.name)
          if displaced is some(back) and not model.has_life_for(back, now.positions[from]) {
            continue
          }

          other[from] = layout[to]
        }

        expect model.swap_count(now, other) > now.swaps_per_service
          or model.life_times_rate(now, other) <= score
      }
    }
  }
}

// This tries every layout, so it knows nothing of the kinds of move that the planner looks for.
test "with two swaps or more, no affordable change to two positions would do better" {
  var request = random_site(u64(each(0..600)), 4)
  request.swaps_per_service = each(2, 3)
  for (now, layout) in model.services(request) {
    if has_shortage_to_work_on(now, layout) { continue }
    for other in model.legal_layouts(now) {
      changes = List.filled_by(layout.size, at => at).count(at => other[at] != layout[at])
      if changes <= 2 and other.map(held => held is none) == layout.map(held => held is none) {
        expect model.life_times_rate(now, other) <= model.life_times_rate(now, layout)
      }
    }
  }
}
