# Notes

## Rules that must always hold
1. A unit is never in two positions at once, or in a position that it doesn't fit.
2. No service asks for more swaps than I allowed.
3. No unit is run past its wear limit.
4. Every empty position is reported as a shortage, and no more are empty than that service's swaps
   and the units that have arrived make necessary.
5. A unit's projected wear is exactly its starting wear plus the rates of the positions it served.
6. If I do the listed work at each service, I get the layout that the plan shows.
7. I'm told to replace a unit on the first service date that it's worn out, and it isn't used after.
8. I'm told of each step-down once, on the first date that it's true, and never later than that
   unit's replacement.
9. Each gap is the true smallest between its listed dates after the start.
10. Whichever dates I put first are never closer, up to the gap that I asked for, than an even plan
    would have them, in a plan that runs until the last of them. With buying, that's over the plan
    and its look-ahead together, against an even plan with the same buying. The even plan has the
    same rotations. Where rule 16 applies, it's about the step-downs.
11. No unit serves before it arrives, and no purchase arrives sooner than the lead time after its
    order.
12. The total is exactly the sum of the purchases, and never over budget. Nothing is bought twice for
    one unit, or for one that isn't due.
13. Buying at step-downs, with no lead time, no budget and a swap for each position, I'm never short
    if each position starts with a priced unit that fits it and hasn't stepped down.
14. Between rotations, a service that finds every position holding a unit that can serve there has no
    work at all.
15. With rotations 1 apart, every service is a rotation, and the setting costs no time.
16. If I buy at step-downs, and the budget covers some unit's price, a stagger puts step-downs first,
    and gives the same plan whichever dates I chose.
17. Between rotations, a working unit is moved across or down just where that's the only way to fill
    a position, as rules 4 and 13 ask.
18. Between rotations, no unit is put into a position while a harsher one where it could serve is
    left empty.

## Other rules
- Between rotations, the unit that moves up is taken from the gentlest position if that will be left
  empty, and otherwise the goal chooses it. With even wear, the freshest standby takes over duty.
- A move that takes more swaps than a service has is only begun at a rotation. So with one swap, a
  fresh unit that's taken out to go somewhere harsher may wait as a spare until the next rotation.
- One swap puts one unit into one position, so with one swap and no spare, nothing is ever rotated.
- Taking a unit out and leaving its position empty isn't a swap, however many reach their limits at
  once. Otherwise the allowance could force a unit past its limit.
- The fresher of two units is the one with more life left (limit minus wear), and not the one that
  has used the smaller share of its limit.
- A unit needs replacing when it can't serve one more whole period in any wearing position that it
  fits.
- A unit steps down when its wear, plus the highest rate among the positions that it fits (0 if it
  fits none), is over its limit. It still serves in gentler positions.
- A unit that's too worn for its harshest position before it arrives steps down on the plan's start.
  That goes for one of mine that's on order, and for a new one that's bought at replacement dates.
- Staggering spaces the dates that I put first, which are the replacements unless I choose the
  step-downs or rule 16 applies. It makes their narrowest gap as wide as it can, up to the gap asked
  for, and then the next narrowest. The other dates are spaced as far as that allows.
- Rule 16 goes by prices alone, even if the only unit that the budget covers is never bought for.
- With step-downs first, one duty position and standbys, staggering should reach any gap that running
  the pumps in turn would. Between rotations a spare takes over before a standby, even out of turn.
- A date on the plan's start is listed, but counts toward neither gap, and staggering ignores it.
- Staggering may bring the first shortage forward, since it uses some units up early, and a gap may
  come out wider than was asked for. Four tires that would all last 80 periods go short after 64 when
  they're spaced 8 apart.
- Under either goal, a rotation fills as many positions as it can, then as many as it can of the
  harshest rate, then of the next, and only then evens or staggers the wear. So one harshest position
  comes before two others whose rates would add up to more, and a working unit may be moved to it. A
  position is never left empty to save a unit for later.
- A service never makes its own period worse to help a later one. If the only way to fill a position
  is to leave a harsher one empty for a period, it stays empty until wear opens another way. With one
  swap, and rates of 5 (empty), 9 and 1, the unit at 9 isn't moved to 5 so that the one at 1 can
  follow it.
- A unit that starts past its limit, or in a position that it doesn't fit, is taken out at the first
  service. Neither is an error.
- A position's rate may be 0, as for a standby. A worn-out unit isn't kept there.
- Monthly services count from the start date, so January 31 is followed by February 28 and March 31.
  A rate is for one period, whatever the month's length.
- With fewer swaps than positions, a rotation of three or more units may be missed, and one that
  takes more swaps than a service has isn't spread over several just to even out the wear.
- A unit that gets nothing because a new one would already be due isn't listed as passed over.
- Units that fall due on one date are taken in unit order: mine, and then the new ones as bought.
- A purchase is ordered and arrives on service dates. So with monthly services from January 31, an
  order on February 28 with a lead time of 1 arrives on March 31.
- What a stagger buys in its look-ahead comes from what's left of the budget, but isn't listed or
  counted in the total.
- If an even plan would have more dates than periods, over the plan and its look-ahead, a stagger
  first tries to space just the earliest: one for each of my units, and 200 more. If it can't keep
  even those a period apart, it looks no further.
- A stagger may put a new unit to work ahead of older ones, which then go on waiting or standing by.
