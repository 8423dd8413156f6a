# Notes

## Open questions
SPEC.md doesn't settle these. Each has the answer that the package gives today.

- **What is one swap?** Putting one unit into one position. So fitting a spare is one swap, and
  exchanging two working units is two. This is the stricter reading: a plan also stays within the
  allowance if an exchange is meant to count as one. But with one swap and no
  spare, nothing is ever rotated.
- **What if more units reach their limits than the allowance can replace?** Taking a unit out and
  leaving its position empty isn't a swap. Otherwise the allowance could force a unit past its limit.
- **Which of two units with different limits is fresher?** The one with more life left (limit minus
  wear), and not the one that has used the smaller share of its limit.
- **When is a replacement needed?** When a unit can't serve one more whole period in any wearing
  position that it fits. A harsh position can go short before that, so a plan also gives the date of
  its first shortage.
- **Which dates does staggering space?** The replacement dates first. Then, as far as that allows,
  the dates on which units become too worn for the harshest positions that they fit. So with a
  lightly worn standby, pumps can still become unfit for duty together, above all if the gap is out
  of reach, and `smallest_gap` won't show it. The alternative is to put those dates first.
- **May staggering bring the first shortage forward?** Yes, since it uses some units up early, and a
  gap may come out wider than was asked for. Four tires that would all last 80 periods go short after
  64 when they're spaced 8 apart. The alternative is a limit on how early the first may go.
- **Does a unit that's already worn out count toward the gap?** Staggering ignores it, since it may
  have been so for years, but `smallest_gap` dates it at the start. So two such units make that 0.
  And a caller who plans again on the day that one wears out may get the next sooner than the gap.
  The alternative is for the request to say when the last one wore out.
- **Which positions go short?** The gentlest that can. A service fills as many positions as it can,
  then as many as it can of the harshest rate, then of the next, and only then evens or staggers the
  wear. So one harshest position comes before two others whose rates would add up to more.
- **May a service make its own period worse, to help a later one?** No. So if the only way to fill
  a position is to leave a harsher one empty for a period, it stays empty until wear opens another
  way. With one swap, and rates of 5 (empty), 9 and 1, the unit at 9 isn't moved to 5 so that the
  one at 1 can follow it. The alternative is a short gap in the harsher position.
- **Are replacements part of the plan?** No. It uses only the units that it was given, and says when
  each needs replacing. A caller who buys one plans again.

## Rules that must always hold
1. A unit is never in two positions at once, or in a position that it doesn't fit.
2. No service asks for more swaps than I allowed.
3. No unit is run past its wear limit.
4. Every empty position is reported as a shortage, and no more are empty than that service's units
   and swaps make necessary.
5. A unit's projected wear is exactly its starting wear plus the rates of the positions it served.
6. If I do the listed work at each service, I get the layout that the plan shows.
7. I'm told to replace a unit on the first service date that it's worn out, and it isn't used after.

## Other rules
- When not every position can be filled, harsher ones are preferred under either goal, and a working
  unit may be moved to one. A position is never left empty to save a unit for later.
- A unit that starts past its limit, or in a position that it doesn't fit, is taken out at the first
  service. Neither is an error.
- A position's rate may be 0, as for a standby. A worn-out unit isn't kept there.
- Monthly services count from the start date, so January 31 is followed by February 28 and March 31.
  A rate is for one period, whatever the month's length.
- Staggering makes the narrowest gap as wide as it can, up to the gap asked for, and then the next
  narrowest.
- With fewer swaps than positions, a rotation of three or more units may be missed, and one that takes
  more swaps than a service has isn't spread over several just to even out the wear.
