# Notes

## Rules that must always hold
1. A unit is never in two positions at once, or in a position that it doesn't fit.
2. No service asks for more swaps than I allowed.
3. No unit is run past its wear limit.
4. Every empty position is reported as a shortage, and no more are empty than that service's swaps
   and the units that have arrived make necessary.
5. A unit's projected wear is exactly its starting wear plus the rates of the positions it served.
6. If I do the listed work at each service, I get the layout that the plan shows.
7. I'm told to replace a unit on the first service date that it's worn out, and it isn't used after.
8. I'm told of each step-down once, on the first date that it's true, and never later than that
   unit's replacement.
9. Each gap is the true smallest between its listed dates after the start.
10. The dates that a stagger puts first are never closer, up to the gap that I asked for, than an
    even plan with the same buying and rotations would have them. That's in a plan that runs until
    the last of them, or with buying, over the plan and its look-ahead together. I choose which
    dates come first, unless I buy at step-downs and the budget covers some unit's price. Then
    step-downs do, and I get the same plan whichever I chose.
11. No unit serves before it arrives, and no purchase arrives sooner than the lead time after its
    order.
12. The total is exactly the sum of the purchases, and never over budget. Nothing is bought twice
    for one unit, or for one that isn't due.
13. Buying at step-downs, with no lead time, no budget and a swap for each position, I'm never short
    if each position starts with a priced unit that fits it and hasn't stepped down.
14. Between rotations, a service has no work at all if every position holds a unit that can serve
    there. Otherwise it moves a working unit across or down just where that's the only way to fill a
    position, as rules 4 and 13 ask. It puts no unit into a position while a harsher one where that
    unit could serve is left empty.

## Other rules

### Units and dates
- A unit that starts past its limit, or in a position that it doesn't fit, is taken out at the first
  service. Neither is an error.
- A position's rate may be 0, as for a standby. A worn-out unit isn't kept there.
- A unit that fits no position only steps down if it's past its limit.
- A unit that's too worn for its harshest position before it arrives steps down on the plan's start.
  That goes for one of mine that's on order, and for a new one that's bought at replacement dates.
- Monthly services count from the start date, so January 31 is followed by February 28 and March 31.
  A rate is for one period, whatever the month's length.

### At a rotation
- One harshest position is filled before two others whose rates would add up to more, and a working
  unit may be moved to it. A position is never left empty to save a unit for later.
- A service never makes its own period worse to help a later one. With one swap, and rates of 5
  (empty), 9 and 1, the unit at 9 isn't moved to 5 so that the one at 1 can follow it. That position
  stays empty until wear opens another way.
- With one swap and no spare, nothing is ever rotated.
- With fewer swaps than positions, a rotation of three or more units may be missed, and one that
  takes more swaps than a service has isn't spread over several just to even out the wear.

### Between rotations
- The unit that moves up is taken from the gentlest position if that will be left empty, and
  otherwise the goal chooses it. With even wear, the freshest standby takes over duty.
- A spare takes over duty before a standby does, even if a stagger is running the units in turn.
- A move that takes more swaps than a service has is only begun at a rotation. So with one swap, a
  fresh unit that's taken out to go somewhere harsher may wait as a spare until the next rotation.

### Staggering
- A stagger makes the narrowest gap as wide as it can, up to the gap asked for, and then the next
  narrowest. It ignores dates on the plan's start.
- It may bring the first shortage forward, since it uses some units up early, and a gap may come out
  wider than was asked for. Four tires that would all last 80 periods go short after 64 when they're
  spaced 8 apart.
- Whether buying puts step-downs first goes by prices alone, even if the only unit that the budget
  covers is never bought for.
- What a stagger buys in its look-ahead comes from what's left of the budget, but isn't listed or
  counted in the total.
- If an even plan would have more dates than periods, over the plan and its look-ahead, a stagger
  first tries to space just the earliest: one for each of my units, and 200 more. If it can't keep
  even those a period apart, it looks no further.
- A stagger may put a new unit to work ahead of older ones, which then go on waiting or standing by.

### Buying
- A unit that gets nothing because a new one would already be due isn't listed as passed over.
- Units that fall due on one date are taken in unit order: mine, and then the new ones as bought.
- A purchase is ordered and arrives on service dates. So with monthly services from January 31, an
  order on February 28 with a lead time of 1 arrives on March 31.
