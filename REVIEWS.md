# Reviews

## 2027-01-08, at 7ebc41a

I called the package from a program of my own, and found two bugs. I tried:
- Over 600,000 random sites of up to 7 positions, mixing fits, arrivals, buying, both goals and
  rotations. Services between rotations were compared with a separate search. None panicked.
- 24,000 staggers against their even plans, some with the largest amounts, gaps, budgets and
  `rotate_every`. None was closer than the even plan.
- 1,500 sites with one duty pump and standbys, with rotations from 1 to 1,000 apart. Each reached
  the gap that running the pumps in turn would.
- Cars, trucks and filter banks, planning again at every service, empty sites, odd names and a leap
  day.

Below, units have no wear, and whatever isn't given is left out of the request.

### Bug 1: between rotations, a unit is sent to a gentle position while a harsher one stays empty
Plan 7 daily periods from 2027-01-01 for even wear, with 4 swaps and `rotate_every: 6`.

| Position | Rate | Holds |
|-|-|-|
| p | 8 | b |
| q | 5 | a |
| r | 5 | c |
| t | 0 | |

| Unit | Limit | Fits | Arrives |
|-|-|-|-|
| a | 100 | p, q | |
| b | 8 | p | |
| c | 100 | q, r, t | |
| s | 100 | r | 01-02 |

On 01-02, b is worn out, a moves up to p, and c leaves r to make room for s.

**Right answer:** c goes to q, and the standby t stays empty. The ticket and README.md say that
empty positions are filled harshest first. This takes the same 3 swaps, and moves the same units.

**What it does:** c goes to t, and q, which was running, is a shortage for that period. On 01-03 it
spends another swap to move c from t to q. It's the same with 99 swaps, and right with
`rotate_every: 1`. Of 50,000 random sites, 8 had a service that left a unit in a gentler position
than an empty one where it could serve, with a swap to spare.

### Bug 2: a staggered year with buying takes minutes when the units are short-lived
Take 60 filters that fit anywhere, each with a limit of 6 and a price of 10. The first 20 are in
positions of rate 2, the next 20 are in positions of rate 1, and the rest are spares. Plan 12
monthly periods with 40 swaps, `rotate_every: 6`, `Buying {}` and
`Stagger { gap: 1, first: :step_downs }`.

**Right answer:** README.md says that with buying, "60 units take up to a minute".

**What it does:** a release build takes 160 seconds, and reaches a gap of 0. With `look_ahead: 24`
it returns the same periods in 0.4 seconds. With all 60 filters in positions of rate 1, 60 swaps,
`Stagger { gap: 1 }` and a rotation at every service, those times are 121 and 0.3 seconds. The
machine wasn't slow: a car with buying and a gap that's out of reach took half a second.

### For the owner to decide
These follow the rules as they're written, but could hurt a user.
- **Buying at replacement dates can leave duty empty for decades.** Take README.md's three pumps,
  priced, with 2 swaps, even wear, no budget and `due: :replacements`. Duty is empty after 117
  months, and nothing is bought until month 374. If a better pump keeps the only standby, the worn
  one waits as a spare and gets no nearer its date. The shortages are reported, but README.md's
  advice on standbys doesn't mention `due`. Should it warn of this?
- **With one swap, a position can wait past the next rotation.** Positions p and q have a rate of 5.
  Unit a, in p, fits both, and q's unit wears out after one period, when a spare that only fits p
  arrives. With `rotate_every: 6`, q is empty for 6 periods, and with 1 it's empty for one. NOTES.md
  says that such a move is only begun at a rotation. Should ending a shortage be an exception?
- **Orders that fall inside the plan can be missing.** README.md's car, priced, with even wear and a
  lead time of 6, lists no purchases over 20 periods. Over 24, it orders four tires after 18.
  README.md warns of this, but nothing in the plan does.
- **Planning again can buy twice.** If you carry over the last plan's `units`, with their wear
  brought up to date, a second unit is ordered for one whose new unit is already on order. README.md
  says to take its price off, but nothing warns a caller who forgets.
