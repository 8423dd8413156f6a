import rotation { Stagger, plan }
import ./helpers { dates, readme_car }

test "README.md's first example gets the swaps and the dates that it shows" {
  planned = plan(readme_car(:staggered(Stagger { gap: 2 }), 40))
  next = try planned.periods.first_where(period => not period.swaps.is_empty())
  expect "{next.start}" == "2028-05-01"
  expect next.swaps.map(swap => "{swap.unit} in {swap.position}").join(", ")
    == "C in front right, B in rear left, E in rear right"
  expect dates(planned.replacements)
    == "A 2031-08-01, B 2032-05-01, C 2032-11-01, D 2033-08-01, E 2034-02-01"
  expect "{try planned.first_shortage()}" == "2032-05-01"
}
