fn unit(name: Str, take fits: Fit = :anywhere) -> Unit { Unit { name, limit: 10, fits } }
fn position(name: Str, take holds: Text? = none) -> Position { Position { name, rate: 1, holds } }

test "a unit and a position may share a name" {
  check_names([unit("1", :only(["1"])), unit("2")], [position("1", "2"), position("2")])
  check_names([], [])
}

test "a name that's repeated or unknown is refused" {
  expect check_names([unit("a"), unit("a")], []) fails :duplicate_unit("a")
  expect check_names([], [position("p"), position("p")]) fails :duplicate_position("p")
  expect check_names([unit("a")], [position("p", "b")]) fails :unknown_unit("b")
  expect check_names([unit("a", :only(["p", "q"]))], [position("p")]) fails :unknown_position("q")
}

test "a unit can't start in two positions" {
  expect check_names([unit("a")], [position("p", "a"), position("q", "a")]) fails :held_twice("a")
}

test "a unit fits only the positions that it lists" {
  expect unit("a").fits_in(position("p"))
  expect unit("a", :only(["q", "p"])).fits_in(position("p"))
  expect not unit("a", :only(["q"])).fits_in(position("p"))
  expect not unit("a", :only([])).fits_in(position("p"))
}

test "a refusal says what's wrong, and names the unit or the position at fault" {
  expect "{Problem.duplicate_unit("a")}" == `two units are named "a"`
  expect "{Problem.duplicate_position("p")}" == `two positions are named "p"`
  expect "{Problem.unknown_unit("a")}" == `a position holds "a", but no unit has that name`
  expect "{Problem.unknown_position("p")}" == `a unit fits "p", but no position has that name`
  expect "{Problem.held_twice("a")}" == `two positions hold "a"`
  expect "{Problem.held_before_arrival("a")}"
    == `a position holds "a", which arrives after the start`
  expect "{Problem.ends_too_late}" == "the plan or its lead time would end after the year 9999"
}
