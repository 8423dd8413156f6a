# rotation

A Stet package that plans how interchangeable units, such as tires, pumps or filters, rotate through
positions that wear them at different rates. It can even out their wear, or stagger it so that they
don't wear out together. You get the swaps for each service, the projected wear, any shortages and
the dates when units become unfit for their harshest work and when they need replacing.

Add it to your project with `stet add PATH/TO/THIS/FOLDER parts/rotation`.

```stet
import parts/rotation { Position, Request, Stagger, Unit }
import time { Date }

fn main() {
  // Wear is in kilometers here. The front tires wear twice as fast, and E is the spare.
  car = Request {
    units: ["A", "B", "C", "D", "E"].map(name => Unit { name, limit: 60_000 }),
    positions: [
      Position { name: "front left", rate: 4000, holds: "A" },
      Position { name: "front right", rate: 4000, holds: "B" },
      Position { name: "rear left", rate: 2000, holds: "C" },
      Position { name: "rear right", rate: 2000, holds: "D" },
    ],
    swaps_per_service: 4,
    start: Date { year: 2027, month: 2, day: 1 },
    interval: :months(3),
    periods: 40,
    goal: :staggered(Stagger { gap: 2 }),  // Leave this out for even wear.
  }

  plan = rotation.plan(car)
  for period in plan.periods {
    for removal in period.removals { Console.print("{period.start}: empty {removal.position}") }
    for swap in period.swaps { Console.print("{period.start}: {swap.unit} to {swap.position}") }
  }

  for due in plan.replacements { Console.print("Replace {due.unit} on {due.date}") }
  if plan.first_shortage() is some(date) { Console.print("A position is empty from {date}") }
  if plan.smallest_gap() is some(gap) and gap < 2 { Console.print("Some are only {gap} apart") }
}
```

demo/main.stet plans a plant's pumps both ways, and prints each plan as a table.

## The request

Each period begins with a service. Wear is a whole number from 0 to 10^15, in any measure. Building
a request with a number that's out of range panics, so check one from outside first. Use
`Wear.of(n)` for wear, `Positive.of(n)` for an interval or a gap, and `Count.of(n)` for the others,
which may be 0.

| Field | Meaning |
|-|-|
| `units` | Each has a `name`, a `limit`, its `wear` so far, and where it `fits`: `:anywhere`, or `:only(["front left", "rear left"])`. |
| `positions` | Each has a `name`, the `rate` of wear for one period, and the unit that it `holds` now, if any. The other units are spares, which don't wear. |
| `swaps_per_service` | How many units may be put into a position. **Fitting a spare is one swap, and exchanging two working units is two.** Taking a unit out is free. |
| `start`, `interval`, `periods` | The first service's date, `:days(n)` or `:months(n)` between services, and how many periods to plan. |
| `goal` | `:even` sends the units with the most life left to the harshest positions. `:staggered(Stagger { gap })` aims for at least `gap` periods between one unit wearing out and the next. With `first: :step_downs`, it spaces the step-downs first. |

`plan` fails with a `Problem` if a name is repeated or unknown, if two positions hold the same unit,
or if the plan would end after the year 9999.

## The plan

| Field or method | Meaning |
|-|-|
| `periods` | Each has its `start` and `end`, its service's `swaps` and `removals`, the `layout` that results, the names of empty positions in `shortages`, and each unit's `wear` at its end. `layout` and `wear` are in the order of the request's positions and units. |
| `replacements` | Each unit that wears out during the plan, and the date. A unit is worn out when it can't serve another whole period in any wearing position that it fits. |
| `step_downs` | Each unit that steps down, and the date. That's when it can't serve another whole period in the harshest position that it fits. It still serves in gentler ones. Both lists come earliest first, with ties in the order of your units. |
| `first_shortage()` | The first date on which a position is empty. This can come before any replacement. |
| `smallest_gap()` | The fewest periods between two replacements, or none if there aren't two. A date on the plan's start doesn't count. |
| `smallest_step_down_gap()` | The same for step-downs. |

The plan uses only the units that you gave it. When you buy one, add it and plan again.

Both goals are best effort. Each service first fills as many positions as it can, then moves any
shortages to the gentlest positions that it can. If it would take more swaps to do better, it makes
a start for later services to finish, unless that would empty a harsher position. Otherwise it
spends the swaps that are left on the goal. So a plan isn't always the best possible over its whole
length.

A gap may be out of reach, so look at the one that the plan gives. Staggering spaces the dates that
you put `first`, which are `:replacements` unless you choose `:step_downs`, and then the others as
far as that allows. It looks 1,000 periods past the plan's end, which means that a short plan
already works toward the gap.

The plan knows nothing of units that wore out earlier. So if you plan again just after one does, the
next may come sooner than the gap. The same goes for step-downs.

A car's plan takes under a second. For even wear over 350 periods, 300 units take about 8 seconds
and 600 take a minute. Staggering runs the plan ahead up to 200 times on a large site, which for 60
units takes about 10 seconds. `Stagger`'s `tries` and `look_ahead` set how much work it does.

## If you have a standby

**Choose `Stagger { gap, first: :step_downs }`, and read `smallest_step_down_gap()`,** unless a unit
that's only fit to stand by is worth having to you. Then keep the default, and read
`smallest_gap()`.

A pump that's too worn for duty can last for years in a lightly worn standby, so its replacement
date says little about when duty goes uncovered. Take three new 20,000-hour pumps, with one on duty
at 500 hours a month and two standbys at 2, and ask for a gap of 3. By default `smallest_gap()` is
12, but they step down after 110, 116 and 117 months. With step-downs first, they do so at least 3
months apart, and you can ask for as many as 39.

With step-downs first, the search also tries running the units in turn, in three orders: least life
first, those in the harshest positions first, and as you listed them. It doesn't try every order,
and if the standbys' rates differ, another may do slightly better.

## What's proved

The claims are at the top of `plan` in rotation.stet, and rules.stet defines their terms.

For every plan that's returned:
- A unit's projected wear is exactly its starting wear plus the rates of the positions it served.
- The shortages are exactly the empty positions.
- The swaps and removals are exactly the changes from one layout to the next.
- It has the periods that you asked for. The first begins on `start`, and the nth ends, and the next
  begins, n intervals after `start`. This takes the standard library's calendar as given.
- The replacements are the units that are worn out at the start or at the end of some period, each
  with the first such date. They come earliest first, and no unit is listed twice.
- The same goes for the step-downs. Each unit that needs replacing is among them, on that date or an
  earlier one.
- `first_shortage` is the start of the first period that has one.
- `smallest_gap` is the fewest periods between any two replacements after the start, and
  `smallest_step_down_gap` is the same for step-downs. Each is none just when there aren't two.

It's also proved that `plan` refuses a request just when it has a naming problem or would end after
the year 9999, and that it never loops forever. That sets no limit on how long it takes, and doesn't
rule out a panic.

**Checked on every call,** with a proof that no plan is returned unless it passes:
- No unit is in two positions at once, or in one that it doesn't fit.
- No service has more swaps than the allowance.
- No unit serves past its limit, or is in any position on or after its replacement date.
- No service leaves more positions empty than any other layout that keeps those three rules would.
  This is about each service as it finds the units, and not about what earlier ones could have done.

The first three are checked on each move that the search proposes, and a move that breaks one is
dropped. It's proved that what's left passes a second check against your own request, so such a
move can't cause a panic there. The fourth is checked on the finished plan, from evidence that the
search supplies, and `plan` panics if that fails.

**Only tested:**
- That `plan` doesn't panic, which it would if the shortage check failed, or if the search had a bad
  index, an overflow or a broken assumption. The tests use extreme amounts, random sites of many
  shapes with up to 120 positions, and a few fixed ones with up to 500.
- That the positions left empty are the gentlest possible, under either goal. Random sites of up to
  24 positions are compared with a separate model, which is itself compared with every layout of
  small sites.
- That a plan with few swaps comes to fill as many positions as one with any number could, and with
  two rates the harshest ones too. This is tested on sites where nothing wears out.
- For even wear with a swap for each position, that no layout which serves the same rates gives
  fresher units harsher positions. This is compared with every layout of small sites.
- How even the wear is with fewer swaps, and how well replacements and step-downs are spaced.
- That the dates which you put first are never closer, up to the gap that you asked for, than in an
  even plan that runs until the last of them.
- That with step-downs first, one duty position and standbys, a plan reaches the gap that running
  the pumps in turn would. Random sites of up to 7 pumps, whose standbys have one rate, are compared
  with a separate model. Mixed rates, one swap and 20 pumps have a few fixed cases.
- Which naming problem is reported, and the order of units that are listed on one date.
