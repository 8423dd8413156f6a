# rotation

This is a Stet package that plans how interchangeable units, such as tires, pumps or filters, rotate
through positions that wear them at different rates. It can even out their wear, or stagger it so
that they don't wear out together. A plan tells you what to swap at each service, how worn each unit
will be, which positions will stand empty and when to replace each unit. It can also tell you what
to order, when to order it, and what that costs.

## An example

Add the package to your project with `stet add PATH/TO/THIS/FOLDER parts/rotation`. Then put this in
src/main.stet, and run it with `stet run`. It plans ten years for a car, so that its five tires wear
out at least two services apart.

```stet
import parts/rotation { Position, Request, Stagger, Unit }
import time { Date }

fn main() {
  // Wear is in kilometers here. The front tires wear twice as fast, and E is the spare.
  car = Request {
    units: ["A", "B", "C", "D", "E"].map(name => Unit { name, limit: 60_000 }),
    positions: [
      Position { name: "front left", rate: 4000, holds: "A" },
      Position { name: "front right", rate: 4000, holds: "B" },
      Position { name: "rear left", rate: 2000, holds: "C" },
      Position { name: "rear right", rate: 2000, holds: "D" },
    ],
    swaps_per_service: 4,
    start: Date { year: 2027, month: 2, day: 1 },
    interval: :months(3),
    periods: 40,
    goal: :staggered(Stagger { gap: 2 }),  // Leave this out for even wear.
  }

  plan = rotation.plan(car)

  // Each period lists its service's swaps. This shows the first that has any.
  if plan.periods.first_where(period => not period.swaps.is_empty()) is some(next) {
    for swap in next.swaps { Console.print("On {next.start}, put {swap.unit} in {swap.position}") }
  }

  for worn in plan.replacements { Console.print("Replace {worn.unit} on {worn.date}") }
  if plan.first_shortage() is some(date) { Console.print("A position is empty from {date}") }
}
```

It prints:

```text
On 2028-05-01, put C in front right
On 2028-05-01, put B in rear left
On 2028-05-01, put E in rear right
Replace A on 2031-08-01
Replace B on 2032-05-01
Replace C on 2032-11-01
Replace D on 2033-08-01
Replace E on 2034-02-01
A position is empty from 2032-05-01
```

For a longer example, `stet run demo/main.stet` plans a plant's pumps for both goals, and prints
each plan as a table. Before you rely on a plan, read about its [limits](#limits) and [what's
proved](#whats-proved-and-whats-only-tested).

## The request

A plan is made of periods, and each begins with a service, when units may be swapped. Wear is a
whole number from 0 to 10^15, in any measure. Building a request with a number that's out of range
panics, so check one from outside first. Use `Wear.of(n)` for wear, `Price.of(n)` for a price,
`Positive.of(n)` for an interval, a gap or `rotate_every`, and `Count.of(n)` for the others, which
may be 0.

| Field | Meaning |
|-|-|
| `units` | Each has a `name`, a `limit`, its `wear` so far, and where it `fits`: `:anywhere`, or `:only(["front left", "rear left"])`. It may have a `price`, from 0 to 10^12, and if it's on order, the date when it `arrives`. It can serve from the first service on or after that. |
| `positions` | Each has a `name`, the `rate` of wear for one period, and the unit that it `holds` now, if any. The other units are spares, which don't wear. |
| `swaps_per_service` | This is how many units may be put into a position. **Fitting a spare is one swap, and exchanging two working units is two.** Taking a unit out and leaving its position empty is free. |
| `start`, `interval`, `periods` | These give the first service's date, the `:days(n)` or `:months(n)` between services, and how many periods to plan. |
| `goal` | `:even` sends the units with the most life left, which is limit minus wear, to the harshest positions. `:staggered(Stagger { gap })` aims for at least `gap` periods between one unit wearing out and the next. With `first: :step_downs`, it spaces the step-downs first. |
| `buying` | Nothing is bought if this is left out. See [Buying](#buying). |
| `rotate_every` | This is how many services apart rotations are. See [Rotating less often](#rotating-less-often). |

`plan` fails with a `Problem` if a name is repeated or unknown, if two positions hold the same unit,
if one holds a unit that arrives after the start, or if the plan would end after the year 9999. So
does a lead time that would run from the start past that year.

## The plan

| Field or method | Meaning |
|-|-|
| `periods` | Each has its `start` and `end`, its service's `swaps` and `removals`, the `layout` that results, the names of empty positions in `shortages`, and each unit's `wear` at its end. `layout` is in the order of the request's positions, and `wear` in that of the plan's `units`. |
| `units` | These are your units as you gave them, and then any new ones, in the order bought. |
| `replacements` | This lists each unit that wears out during the plan, with the date. A unit is worn out when it can't serve another whole period in any wearing position that it fits. |
| `step_downs` | This lists each unit that steps down, with the date. That's when it can't serve another whole period in the harshest position that it fits. It still serves in gentler ones. Both lists come earliest first, with ties in the order of `units`. |
| `purchases`, `total_cost` | Each purchase has the new unit's `name`, the unit that it's for (`for_unit`), the dates when it's `ordered` and `arrives`, and its `price`. The total is their sum. |
| `passed_over` | This lists each unit that got no new one because too little of the budget was left, with its due date. |
| `first_shortage()` | This is the first date on which a position is empty. It can come before any replacement. |
| `smallest_gap()` | This is the fewest periods between two replacements, or none if there aren't two. A date on the plan's start doesn't count. |
| `smallest_step_down_gap()` | This is the same for step-downs. |

Each rotation first fills as many positions as it can, then moves any shortages to the gentlest
positions that it can. If it would take more swaps to do better, it makes a start for later services
to finish, unless that would empty a harsher position. Otherwise it spends the swaps that are left
on the goal.

## Staggering

A stagger spaces the dates that you put `first`, which are `:replacements` unless you choose
`:step_downs`, and then the others as far as that allows. It runs the plan ahead many times, with
different units favored for wear, and keeps the best. `Stagger`'s `tries` sets how many times, and
its `look_ahead` sets how far past the plan's end. That's 1,000 periods unless you change it, so a
short plan already works toward the gap.

**A gap may be out of reach, so read the one that the plan gives.** Which one to read depends on the
site:
- **If you buy at step-downs, read `smallest_step_down_gap()`.** Those are the dates when you really
  replace a unit. So if the budget covers any unit's price, a stagger puts them first, whatever
  `first` says. `smallest_gap()` may then be none even if four tires come off together, since a unit
  that's put aside with a little life left never wears out.
- **If you have a standby, choose `first: :step_downs` and read that gap,** unless a unit that's
  only fit to stand by is worth having to you. A pump that's too worn for duty can last for years in
  a lightly worn standby, so its replacement date says little about when duty goes uncovered.
- Otherwise, read the gap for the dates that you put first.

For example, take three new 20,000-hour pumps, with one on duty at 500 hours a month and two
standbys at 2, and ask for a gap of 3. By default `smallest_gap()` is 12, but they step down after
110, 116 and 117 months. With step-downs first, they do so at least 3 months apart, and you can ask
for as many as 39.

Units that share no wearing position may be in different measures, such as tires in kilometers and
filters in quarters. With a swap for each position, a stagger spaces them as well in any measure.

## Rotating less often

Every service is a rotation, unless you set `rotate_every`. To inspect monthly and rotate twice a
year, use `interval: :months(1)` and `rotate_every: 6`. The first service is a rotation, and then
the 7th, the 13th and so on. The car above is serviced each quarter, so this rotates it once a year:

```stet
yearly = rotation.plan(Request { ..car, goal: :even, periods: 20, rotate_every: 4 })
for period in yearly.periods {
  for swap in period.swaps { Console.print("{period.start}: {swap.unit} to {swap.position}") }
}
```

That takes no more than 16 swaps, all in February, where rotating at every service takes 35.

A service in between has no work if each position holds a unit that can serve there. Otherwise:
- A unit that can't serve another period where it is comes out, and is a spare at once.
- Empty positions are filled from the spares, harshest first, within `swaps_per_service`. The goal
  chooses among the spares.
- The other units stay where they are, and none is changed for a spare, even a newly arrived one.
  But a unit moves up to a harsher position that no spare can fill, as when a standby takes over
  duty.
- **No position is left empty that the service's swaps could fill.** So if the only way to fill one
  is to move a working unit to make room for a spare, it's moved, even across or down.
- No unit is put into a position while a harsher one where it could serve is left empty.

Wear, dates, gaps and lead times still go by periods. A stagger allows for the rotations, in its
look-ahead too.

## Buying

Give the units prices and turn on `buying`, and the site keeps running. With the car above, and
`Buying` added to the import:

```stet
var running = Request { ..car, buying: Buying { lead_time: 1, budget: 1000 } }
for edit tire in running.units { tire.price = 150 }

budgeted = rotation.plan(running)
for order in budgeted.purchases {
  Console.print("{order.ordered}: order {order.name} for {order.for_unit}, at {order.price}")
}

Console.print("That's {budgeted.total_cost} in all")
for due in budgeted.passed_over { Console.print("There's no money for {due.unit} on {due.date}") }
```

| `Buying`'s field | Meaning |
|-|-|
| `lead_time` | This is the number of periods from an order to its arrival, or 0 if it's left out. |
| `budget` | This is the most to spend over the whole plan. There's no limit if it's left out. |
| `due` | A unit falls due on its step-down date, unless this is `:replacements`. |

When a priced unit falls due, one new unit is bought for it, with the same limit, fit and price.
It's named "new 1", "new 2" and so on, skipping your names, and falls due in its turn. The old one
may serve on until it's worn out. Nothing is bought if a new one would already be due.

The order is placed one lead time ahead, so that it arrives on the due date. If that would be before
the start, it's placed on the start and arrives late. Units are taken as they fall due. One that the
remaining budget doesn't cover is passed over for good, though a cheaper one may still be bought.

**Nothing is ordered for a unit that falls due after the plan's end,** even if its order date would
be within the plan. To see every order that you'll place in five years, plan for five years and one
lead time.

**If you have a standby, don't buy with `due: :replacements`.** A pump that's only fit to stand by
may be decades from its replacement date, so nothing is bought while duty stands empty, even with no
budget. Price the three pumps above, and plan them for even wear from 2027-01-01. If you buy at
replacement dates, duty is empty from 2036-10-01, and nothing is bought until 2058-03-01. If you buy
at step-downs, no position is ever empty.

Both goals cover new units, and their dates count toward the gaps. A stagger goes on buying through
its look-ahead, so it spaces later generations too.

### Planning again with an order outstanding

1. Add the unit that's on order, with its `price` and the date when it `arrives`. The last plan's
   `units` has it in just that form. No position may hold it until then.
2. **Take the `price` off the unit that it's for,** or another will be bought for that one. Do so
   for any unit that has had its new one, for as long as you list it.
3. Take what you've ordered off the `budget`.

A unit that was passed over is due on the new plan's start, and is considered again if it keeps its
price.

## Limits

Both goals are best effort, so a plan isn't always the best possible over its whole length.

### When swaps are scarce
- Even wear favors the units whose wear is in larger numbers, and may never rotate the others. To
  avoid that, allow more swaps, or multiply the smaller rates, limits and wear until the rates are
  alike.
- Under either goal, the empty position with the largest rate is filled first, in whatever measure.
  That can change the gap that a stagger reaches.
- Between rotations with one swap, even wear can miss a fresher spare, which fits another empty
  position of the same rate.
- Under even wear with buying, a whole generation falls due at about the same time. If a service has
  too few swaps to fit all the new units, positions stay empty until later ones do.

### What narrows a gap
- Fewer rotations give a stagger fewer chances to act. Sixty units that reach a gap of 2 may only
  reach 1, or 0, with a rotation at every sixth service.
- With buying, units can't fall due further apart, on average, than the site uses them up. For the
  car above, that's every 5 periods. Units that share no positions are harder to keep apart, and may
  fall short of a gap that's possible.
- With step-downs first, a stagger also tries running the units in turn, but only in three orders:
  least life first, those in the harshest positions first, and as you listed them. If the standbys'
  rates differ, another order may do slightly better.

### When you plan again
- The new plan knows nothing of units that wore out earlier. So if you plan again just after one
  does, the next may come sooner than the gap. The same goes for step-downs.
- The count of rotations starts again, since a plan's first service is always a rotation. To keep to
  your rotation dates, start the new plan on one of them. If you plan again at every service and
  follow each new plan, you'll rotate at every service.
- Planning again from a short month's end moves later services to that day of the month, so an order
  can miss its service. Monthly services from January 31 fall on February 28 and March 31. If you
  plan again from February 28, they fall on the 28th, and a unit that arrives on March 31 waits
  until April 28.

### How long a plan takes
- A car's plan takes under a second. For even wear over 350 periods, 300 units take about 8 seconds
  and 600 take a minute. Staggering 60 units takes about 10 seconds.
- With buying, a staggered car takes under a second if its gap is easy to reach, and up to about 10
  seconds if it isn't. Sixty units usually take under a minute. Those that last 50 periods or more
  can take two, if nearly all of them are moved at every service.
- Short-lived units can also take over a minute if they're bought at replacement dates, with
  step-downs first, and new ones have stepped down before they arrive. Sixty of them have taken
  about two minutes.
- With buying, a site never runs down, so each of a stagger's tries may run for the whole
  `look_ahead`. Don't use a huge one to mean "forever".

## What's proved, and what's only tested

The claims are at the top of `plan` in rotation.stet, and the files in rules/ define their terms. To
check them, run `stet prove --thorough`. To run the tests, run `stet test --thorough --scripts`.

**These rules are proved** of every plan that's returned, with any new units counted like your own:
- A unit's projected wear is exactly its starting wear plus the rates of the positions it served.
- The shortages are exactly the empty positions.
- The swaps and removals are exactly the changes from one layout to the next.
- Between rotations, a service that finds every position holding a unit that can serve there has no
  swaps and no removals.
- It has the periods that you asked for. The first begins on `start`, and the nth ends, and the next
  begins, n intervals after `start`. This takes the standard library's calendar as given.
- The replacements are the units that are worn out at the start or at the end of some period, each
  with the first such date. They come earliest first, and no unit is listed twice.
- The same goes for the step-downs. Each unit that needs replacing is among them, on that date or an
  earlier one.
- `first_shortage` is the start of the first period that has one.
- `smallest_gap` is the fewest periods between any two replacements after the start, and
  `smallest_step_down_gap` is the same for step-downs. Each is none just when there aren't two.
- `units` begins with yours, unchanged, and no two units have the same name.
- The total is exactly the sum of the purchases, and never over budget. With buying off, nothing is
  bought or passed over.
- Each purchase is for a unit that falls due, and no two are for the same one. It's ordered one lead
  time before the due date, or on the start if that's later, and arrives one lead time after that.
- Each priced unit that falls due is either bought for or passed over, unless a new one would
  already be due. One that's passed over costs more than the finished plan leaves of the budget.

It's also proved that `plan` refuses a request just when it has a naming problem, a position holds a
unit that hasn't arrived, or the plan or its lead time would end after the year 9999, and that it
never loops forever. That sets no limit on how long it takes, and doesn't rule out a panic.

**These rules are checked on every move** that the planner considers. A move that breaks one is
dropped, and it's proved that the plan then keeps them:
- No unit is in two positions at once, or in one that it doesn't fit.
- No service has more swaps than the allowance.
- No unit serves past its limit, or is in any position before it arrives, or on or after its
  replacement date.

**These rules are checked on every call,** once the plan is finished. It's proved that no plan which
breaks one is returned, since `plan` would panic instead:
- Each service, even between rotations, leaves as few positions empty as the three rules above
  allow. That's about how many are empty, and not which ones, or whether an earlier service could
  have prevented it.
- There's one new unit for each purchase. It has no wear, that purchase's arrival date, and the
  limit, fit and price of the unit that it's for.
- Buying at step-downs, with no lead time, no budget and a swap for each position, no position is
  ever empty if each starts with a priced unit that fits it and hasn't stepped down. This is proved
  to follow from the other checks.

**The rest is only tested:**
- `plan` doesn't panic. It would if a finished plan failed its checks, or if the planner had a bad
  index, an overflow or a broken assumption. The tests use extreme amounts, random sites of many
  shapes with up to 120 positions, and a few fixed ones with up to 500.
- The positions that a rotation leaves empty are the gentlest possible, under either goal. Random
  sites of up to 24 positions are compared with a separate model, which is itself compared with
  every layout of small sites.
- A service between rotations that has work keeps the rules [above](#rotating-less-often). Which
  units move, the need for each move across or down, and which spares go where are compared with
  every layout of small sites, apart from the limit with one swap. Random sites of up to 12
  positions test that no unit is put in while a harsher position where it could serve stays empty.
- A plan with few swaps comes to fill as many positions as one with any number could, and with two
  rates the harshest ones too. This is tested on sites where nothing wears out, and every service is
  a rotation.
- For even wear with a swap for each position, no layout that serves the same rates gives fresher
  units harsher positions than a rotation does. This is compared with every layout of small sites.
- The tests check how even the wear is with fewer swaps, and how well replacements and step-downs
  are spaced.
- The dates that you put first are never closer, up to the gap that you asked for, than in an even
  plan that runs until the last of them. With buying, that's over the plan and its look-ahead
  together, against an even plan with the same buying. The even plan has the same rotations.
- A stagger reaches the same gap in any measures. Random sites with a swap for each position are
  planned in three, and fewer swaps have a few fixed cases.
- Buying at step-downs puts those first, and gives the same plan whichever dates you chose.
- With step-downs first, one duty position and standbys, a plan reaches the gap that running the
  pumps in turn would. Random sites of up to 7 pumps, whose standbys have one rate, are compared
  with a separate model, with and without buying. Mixed rates, one swap, 20 pumps and fewer
  rotations have a few fixed cases.
- The budget goes to units in the order that they fall due, the purchases and the units passed over
  are listed in that order, and the new units are named as above. Random sites are compared with a
  separate model.
- A refusal names the right problem, and units that are listed on one date are in the order of
  `units`. Only the refusal for ending too late is proved to be the right one.
- test/large.stet times large sites. slow/lifetimes.stet, which is run by hand, times 60 units with
  buying and lives of up to 60 periods.
