# Notes

## Open questions
None.

## What must always hold
1. A period's observed count is exactly what was reported for it in time.
2. Nothing that was accepted is lost or counted twice, and a refused report changes nothing.
3. A report beyond the longest delay goes in its own tally, and changes no period and no growth factor.
4. A projection is never below what has already arrived.
5. A growth factor uses only periods that are old enough to have shown both of its delays in full.
6. A period with too little evidence gets no projection.
7. A projection is scored as it was made at the time, with no hindsight.
8. No growth factor is steeper than the steepest growth that one of its own periods really showed between those two delays.
9. `usual_completeness()` describes all reports, including those of periods that started with nothing.
10. While every period that has a count had some of it at delay 0, the growth factors leave nothing out.

## Other rules
- Reports made in the period in progress are observed at once, but aren't evidence until it ends. They raise a projection only if they pass what was expected of that whole period, and never lower it.
- A projection is worked out with exact fractions, and rounded once to a whole count, with a half going up. Its completeness comes from before the rounding, so it can be under 1 when nothing more is expected.
- A report with a count of 0 doesn't give a period a count. If a backdated report gives a period an earlier count, the period joins the earlier factors too.
- The projection that's scored is the one at the moment a delay ends. A backdated report changes later projections and the final count, but not projections already made.
- Old periods don't fade. If reporting habits change for good, the caller starts a new tracker.
- A report that's both beyond the longest delay and from before the first period is tallied as too late.
- Advancing to a period that has already been reached does nothing.
