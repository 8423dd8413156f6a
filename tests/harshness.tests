// Which positions are filled, when not all of them can be.

import rotation { Goal, Position, Stagger, Unit, plan }
import ./checks { expect_fullest_and_harshest }
import ./helpers { daily, layouts, position, unit }
import ./model
import ./sites { random_site }

test "a harsher position isn't emptied to even out the wear" {
  units = [unit("a", 34), unit("b", 16, fits: :only(["q", "r"]))]
  positions = [position("p", 7, "a"), position("q", 6), position("r", 9, "b")]
  expect layouts(plan(daily(units, positions, 3, 1)).periods) == "a-b"
}

test "the one swap goes to the harsher position, though a fresher unit fits the other" {
  units = [unit("a", 50, fits: :only(["q"])), unit("b", 24, fits: :only(["p"]))]
  expect layouts(plan(daily(units, [position("p", 6), position("q", 4)], 1, 2)).periods) == "b- ba"
}

test "a position may be emptied for one that's just as harsh, to even out the wear" {
  units = [unit("a", 34), unit("b", 16, fits: :only(["q", "r"]))]
  positions = [position("p", 7, "a"), position("q", 7), position("r", 9, "b")]
  expect layouts(plan(daily(units, positions, 3, 1)).periods) == "-ba"
}

test "a swap that's left after filling moves a working unit to a harsher position" {
  units = [unit("a", 99, fits: :only(["p", "q"])), unit("b", 999, fits: :only(["q", "r"]))]
  positions = [position("p", 9), position("q", 5, "a"), position("r", 8)]
  expect layouts(plan(daily(units, positions, 1, 1)).periods) == "-ab"
  expect layouts(plan(daily(units, positions, 2, 1)).periods) == "a-b"
}

test "the swaps that would fill one position are taken back to fill a harsher one" {
  units = [
    unit("a", 99, fits: :only(["q", "r"])),
    unit("b", 99, fits: :only(["p", "s"])),
    unit("c", 99, fits: :only(["r", "s"])),
  ]

  positions = [position("p", 9), position("q", 8), position("r", 2, "a"), position("s", 1, "b")]
  expect layouts(plan(daily(units, positions, 2, 1)).periods) == "b-ac"
}

test "of two equally harsh positions, the one that leaves a gentler vacancy is filled" {
  units = [
    unit("a", 99, fits: :only(["p", "r"])),
    unit("b", 99, fits: :only(["q", "s"])),
    unit("c", 99, fits: :only(["s", "t"])),
  ]

  positions = [
    position("p", 9),
    position("q", 9),
    position("r", 2, "a"),
    position("s", 9, "b"),
    position("t", 1, "c"),
  ]

  var request = daily(units, positions, 2, 1)
  request.units[0].limit = each(99, 9999)
  expect layouts(plan(request).periods) == "-bac-"
}

test "one service may make many chains to harsher positions" {
  var units = List<Unit>(), positions = List<Position>()
  for n in 0..12 {
    units.push(unit("a{n}", 9, fits: :only(["p{n}", "q{n}"])))
    units.push(unit("b{n}", 999, fits: :only(["q{n}", "r{n}"])))
    units.push(unit("c{n}", 9, fits: :only(["r{n}", "s{n}"])))
    positions.append([
      position("p{n}", 2),
      position("q{n}", 3, "a{n}"),
      position("r{n}", 9, "b{n}"),
      position("s{n}", 1, "c{n}"),
    ])
  }

  expect plan(daily(units, positions, 36, 1)).periods[0].shortages
    == List.filled_by(12, n => "s{n}")
}

test "filling more positions comes before filling a harsher one" {
  units = [unit("a", 99), unit("b", 99, fits: :only(["r"]))]
  positions = [position("p", 50), position("q", 2, "a"), position("r", 1)]
  expect layouts(plan(daily(units, positions, 1, 2)).periods) == "-ab a-b"
}

test "the harshest position comes first, even if two others would add up to more" {
  units = [
    unit("a", 99, fits: :only(["p", "q"])),
    unit("b", 99, fits: :only(["q", "r", "t"])),
    unit("c", 99, fits: :only(["s", "u"])),
  ]

  positions = [
    position("p", 10),
    position("q", 10, "a"),
    position("r", 9),
    position("s", 9),
    position("t", 1, "b"),
    position("u", 1, "c"),
  ]

  expect layouts(plan(daily(units, positions, 2, 1)).periods) == "ab---c"
}

test "no legal layout that's as full serves harsher positions" {
  seed = u64(each(0..300))
  var request = each(model.random_request(seed), random_site(seed, 8), random_site(seed, 24))
  request.goal = each(Goal.even, :staggered(Stagger { gap: 2, look_ahead: 10, tries: 8 }))
  for (now, layout) in model.services(request) { expect_fullest_and_harshest(now, layout) }
}
