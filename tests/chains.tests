// Shortages that take more swaps to end than one service has.

import rotation { plan }
import ./helpers { daily, layouts, position, unit }

test "a spare that only fits one position frees its unit for the empty one" {
  units = [unit("a", 100), unit("b", 40, fits: :only(["q"]))]
  request = daily(units, [position("p", 1), position("q", 1, "a")], 1, 4)
  expect layouts(plan(request).periods) == "-b ab ab ab"
}

test "units move over one at a time, until the gentle position is the empty one" {
  units = [unit("a", 99, fits: :only(["p", "q"])), unit("b", 99, fits: :only(["q", "r"]))]
  request = daily(units, [position("p", 5), position("q", 5, "a"), position("r", 1, "b")], 1, 4)
  expect layouts(plan(request).periods) == "a-b ab- ab- ab-"
}
