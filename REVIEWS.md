# Reviews

Bugs 1 to 4 below have been fixed. README.md now warns of buying at replacement dates with standbys,
and of even wear favoring larger numbers. The owner has kept the behavior in the other questions.

## 2027-01-08, at 7ebc41a

I called the package from a program of my own, and found two bugs. I tried:
- Over 600,000 random sites of up to 7 positions, mixing fits, arrivals, buying, both goals and
  rotations. Services between rotations were compared with a separate search. None panicked.
- 24,000 staggers against their even plans, some with the largest amounts, gaps, budgets and
  `rotate_every`. None was closer than the even plan.
- 1,500 sites with one duty pump and standbys, with rotations from 1 to 1,000 apart. Each reached
  the gap that running the pumps in turn would.
- Cars, trucks and filter banks, planning again at every service, empty sites, odd names and a leap
  day.

Below, units have no wear, and whatever isn't given is left out of the request.

### Bug 1: between rotations, a unit is sent to a gentle position while a harsher one stays empty
Plan 7 daily periods from 2027-01-01 for even wear, with 4 swaps and `rotate_every: 6`.

| Position | Rate | Holds |
|-|-|-|
| p | 8 | b |
| q | 5 | a |
| r | 5 | c |
| t | 0 | |

| Unit | Limit | Fits | Arrives |
|-|-|-|-|
| a | 100 | p, q | |
| b | 8 | p | |
| c | 100 | q, r, t | |
| s | 100 | r | 01-02 |

On 01-02, b is worn out, a moves up to p, and c leaves r to make room for s.

**Right answer:** c goes to q, and the standby t stays empty. The ticket and README.md say that
empty positions are filled harshest first. This takes the same 3 swaps, and moves the same units.

**What it does:** c goes to t, and q, which was running, is a shortage for that period. On 01-03 it
spends another swap to move c from t to q. It's the same with 99 swaps, and right with
`rotate_every: 1`. Of 50,000 random sites, 8 had a service that left a unit in a gentler position
than an empty one where it could serve, with a swap to spare.

### Bug 2: a staggered year with buying takes minutes when the units are short-lived
Take 60 filters that fit anywhere, each with a limit of 6 and a price of 10. The first 20 are in
positions of rate 2, the next 20 are in positions of rate 1, and the rest are spares. Plan 12
monthly periods with 40 swaps, `rotate_every: 6`, `Buying {}` and
`Stagger { gap: 1, first: :step_downs }`.

**Right answer:** README.md says that with buying, "60 units take up to a minute".

**What it does:** a release build takes 160 seconds, and reaches a gap of 0. With `look_ahead: 24`
it returns the same periods in 0.4 seconds. With all 60 filters in positions of rate 1, 60 swaps,
`Stagger { gap: 1 }` and a rotation at every service, those times are 121 and 0.3 seconds. The
machine wasn't slow: a car with buying and a gap that's out of reach took half a second.

### For the owner to decide
These follow the rules as they're written, but could hurt a user.
- **Buying at replacement dates can leave duty empty for decades.** Take README.md's three pumps,
  priced, with 2 swaps, even wear, no budget and `due: :replacements`. Duty is empty after 117
  months, and nothing is bought until month 374. If a better pump keeps the only standby, the worn
  one waits as a spare and gets no nearer its date. The shortages are reported, but README.md's
  advice on standbys doesn't mention `due`. Should it warn of this?
- **With one swap, a position can wait past the next rotation.** Positions p and q have a rate of 5.
  Unit a, in p, fits both, and q's unit wears out after one period, when a spare that only fits p
  arrives. With `rotate_every: 6`, q is empty for 6 periods, and with 1 it's empty for one. NOTES.md
  says that such a move is only begun at a rotation. Should ending a shortage be an exception?
- **Orders that fall inside the plan can be missing.** README.md's car, priced, with even wear and a
  lead time of 6, lists no purchases over 20 periods. Over 24, it orders four tires after 18.
  README.md warns of this, but nothing in the plan does.
- **Planning again can buy twice.** If you carry over the last plan's `units`, with their wear
  brought up to date, a second unit is ordered for one whose new unit is already on order. README.md
  says to take its price off, but nothing warns a caller who forgets.

## 2027-01-08, second review, at d4d1319

I looked where the review above didn't, mostly by changing one argument and comparing the plans, and
found two more bugs. Nothing panicked. I tried:
- Each of 15 gaps from 1 to 1,000, on cars, a truck and pumps, some of them with buying.
- 489 random staggers, each planned again with scrap added, another order, another scale, more
  swaps, a smaller gap, or an unrelated position.
- 10,000 even plans with buying, planned again at a rotation by README.md's three steps. Each went
  on with just the same layouts.
- 20,000 sites with tight fits, few swaps and rotations 2 to 5 apart. Each came to serve the rates
  that any number of swaps would.
- 20,000 sites for needless work. At 34 services, fewer swaps would have given each unit the same
  wear. No rule asks for the fewest, and such a move may begin a longer chain.
- 9,800 pump sites against running them in turn, with one swap, arrivals, lead times, budgets and
  standby-only pumps. 15 fell short by about a tenth or less, 14 of them with one swap. In the two
  that I followed up, my turns left a standby empty for a period, so I don't count this as a bug.
- The times for a fleet of 60 cars, 300 units with 200 swaps, and ten years of daily buying. The
  longest was 14 seconds.

Below, "the car" is README.md's, with its 4 swaps and quarterly services from 2027-02-01.

### Bug 3: with buying, asking for a wider gap can turn staggering off, with no warning
Take the car over 40 periods, with each tire's limit 50,000 and its price 150. Use `Buying {}` and
`Stagger { gap: 4 }`.

**Right answer:** tires that give out one at a time. SPEC.md says that staggered units "won't expire
together", and README.md that a stagger "spaces later generations too". With `gap: 3`, the plan has
seven replacements, each 4 periods after the last, and buys seven tires on seven dates.

**What it does:** it returns the even plan's layouts. All four tires come off for good on
2032-02-01, and the next four on 2036-02-01, and four are bought on each date. Only C is listed as a
replacement, since the others have a period's life left for the rear, though they never serve again.
So `smallest_gap()` is none, and the check in README.md's first example prints nothing. Only
`smallest_step_down_gap()`, which is 0, and the purchases and step-downs give it away.

This meets the letter of rule 10, since there are no two dates to compare. It's the same with 20,000
tries or 1,000 periods, and right with `first: :step_downs`. Of 54 cars with round limits and rates,
13 did this when asked for a gap of 12.

### Bug 4: a stagger bunches units whose wear is in much smaller numbers than the others'
Take the car, with its tires fitting only its four wheels. Add four positions of rate 1, and five
filters with a limit of 40 that fit only those. Four filters are in place, and one is a spare. So
tires wear in kilometers, and filters in quarters. Plan 130 periods with `Stagger { gap: 2 }`.

**Right answer:** a gap of 2. README.md says that wear may be "in any measure", and doesn't ask for
one measure among units that share no position. With the filters' rates and limits multiplied by
1,000, which is the same site, they wear out after 45, 47, 49, 51 and 53 periods, and the gap is 2.
They get those dates when they're planned alone, too. The tires are all gone by period 29.

**What it does:** the four filters in place all wear out on 2037-02-01, after 40 periods, and the
spare after 80. The gap is 0, and is still 0 with 100,000 tries, or when asked for 1 or 3. That's
worse than even wear, where they last 49 or 50 periods. `smallest_gap()` does report the 0.

### For the owner to decide
- **Planning again from a short month can lose a period to an order.** Unit a, with a limit of 8 and
  a price, is in the only position, of rate 4. With monthly services from 2027-01-31 and a lead time
  of 2, its new unit arrives on 03-31, and nothing is short. Plan again from 02-28 by README.md's
  steps, and services fall on the 28th, so the position is empty from 03-28 to 04-28. The shortage
  is reported, but there's no way to keep to the month's end. Should README.md warn of this?
- **Even wear can neglect units whose wear is in smaller numbers.** As in bug 4, but with 2 swaps,
  even wear, and two filters with a limit of 100, in positions of rates 3 and 1. Over 20 periods the
  filters are never exchanged, and end at 60 and 20. Multiplied by 1,000, they end at 44,000 and
  36,000. Should README.md ask for one measure in each plan?
