// Which positions are filled, when not all of them can be.

import rotation { plan }
import ./helpers { daily, layouts, position, unit }

test "a harsher position isn't emptied to even out the wear" {
  units = [unit("a", 34), unit("b", 16, fits: :only(["q", "r"]))]
  positions = [position("p", 7, "a"), position("q", 6), position("r", 9, "b")]
  expect layouts(plan(daily(units, positions, 3, 1)).periods) == "a-b"
}

test "the one swap goes to the harsher position, though a fresher unit fits the other" {
  units = [unit("a", 50, fits: :only(["q"])), unit("b", 24, fits: :only(["p"]))]
  expect layouts(plan(daily(units, [position("p", 6), position("q", 4)], 1, 2)).periods) == "b- ba"
}

test "a position may be emptied for one that's just as harsh, to even out the wear" {
  units = [unit("a", 34), unit("b", 16, fits: :only(["q", "r"]))]
  positions = [position("p", 7, "a"), position("q", 7), position("r", 9, "b")]
  expect layouts(plan(daily(units, positions, 3, 1)).periods) == "-ba"
}
