fn unit(name: Str, take fits: Fit = :anywhere) -> Unit { Unit { name, limit: 10, fits } }
fn position(name: Str, take holds: Text? = none) -> Position { Position { name, rate: 1, holds } }

fn dates(start: Str, interval: Interval, periods: Count) -> Text {
  first = Date.parse(start) else panic("that's a date")
  service_dates(first, interval, periods).map(date => "{date}").join(" ")
}

test "a unit and a position may share a name" {
  check_names([unit("1", :only(["1"])), unit("2")], [position("1", "2"), position("2")])
  check_names([], [])
}

test "a name that's repeated or unknown is refused" {
  expect check_names([unit("a"), unit("a")], []) fails :duplicate_unit("a")
  expect check_names([], [position("p"), position("p")]) fails :duplicate_position("p")
  expect check_names([unit("a")], [position("p", "b")]) fails :unknown_unit("b")
  expect check_names([unit("a", :only(["p", "q"]))], [position("p")]) fails :unknown_position("q")
}

test "a unit can't start in two positions" {
  expect check_names([unit("a")], [position("p", "a"), position("q", "a")]) fails :held_twice("a")
}

test "a unit fits only the positions that it lists" {
  expect unit("a").fits_in(position("p"))
  expect unit("a", :only(["q", "p"])).fits_in(position("p"))
  expect not unit("a", :only(["q"])).fits_in(position("p"))
  expect not unit("a", :only([])).fits_in(position("p"))
}

expect dates("2027-12-20", :days(10), 2) == "2027-12-20 2027-12-30 2028-01-09"
expect dates("2028-01-31", :months(1), 2) == "2028-01-31 2028-02-29 2028-03-31"
expect dates("2027-01-07", :days(Int.max_value()), 0) == "2027-01-07"
expect dates("9999-12-30", :days(1), 1) == "9999-12-30 9999-12-31"

test "a plan can't run off the calendar" {
  expect dates("9999-12-30", :days(1), 2) fails :ends_too_late
  expect dates("2027-01-07", :months(12), Int.max_value()) fails :ends_too_late
  expect dates(
    "2027-01-07",
    each(:days(Int.max_value()), :months(Int.max_value())),
    2,
  ) fails :ends_too_late
}

expect "{Problem.held_twice("a")}" == `two positions hold "a"`
