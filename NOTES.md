# Notes

## Open questions
- **Should reports made in the period in progress count as evidence?** Here they don't, since their delay is only partly reported. So if yesterday had none of its own and has 500 today, it's `too_few_reports` until today ends, and if nothing is ever reported at once, yesterday is never projected. The alternative is to project as if today's reports were all in, which would start too low.
- **Should a backdated report correct the forecasts that it missed?** Here it doesn't. So a caller who always advances first, and then adds yesterday's reports, can read exact estimates while `scores` says that they were 38% too low. The alternative is to score what would have been projected had each report been added when it was made, which a caller may never have seen.
- **Can a count be negative,** as a refund or a withdrawn fault would be? It's refused for now, since a total that can fall has no use for "never below what has already arrived".
- **How much evidence is too little?** The spec doesn't say, so the caller can set it. By default a growth factor needs 3 periods with a count of 10 between them, and a period needs a count of 1 to be projected.
- **Does a final count include reports beyond the longest delay?** Here it doesn't. They're only in their own tally, so "complete" means complete up to that delay.
- **Should old periods fade?** Here they don't. If reporting habits change for good, the caller starts a new tracker.

## What must always hold
1. A period's observed count is exactly what was reported for it in time.
2. Nothing that was accepted is lost or counted twice, and a refused report changes nothing.
3. A report beyond the longest delay goes in its own tally, and changes no period and no growth factor.
4. A projection is never below what has already arrived.
5. A growth factor uses only periods that are old enough to have shown both of its delays in full.
6. A period with too little evidence gets no projection.
7. A projection is scored as it was made at the time, with no hindsight.
8. No growth factor is steeper than the steepest growth that one of its own periods really showed between those two delays.
9. `usual_completeness()` describes all reports, including those of periods that started with nothing.
10. While every period that has a count had some of it at delay 0, the growth factors leave nothing out.

## Other rules
- Reports made in the period in progress are observed at once. They raise a projection only if they pass what was expected of that whole period, and never lower it.
- A projection is worked out with exact fractions, and rounded once to a whole count, with a half going up. Its completeness comes from before the rounding, so it can be under 1 when nothing more is expected.
- A report with a count of 0 doesn't give a period a count. If a backdated report gives a period an earlier count, the period joins the earlier factors too.
- The projection that's scored is the one at the moment a delay ends. A backdated report changes later projections and the final count, but not projections already made.
- A report that's both beyond the longest delay and from before the first period is tallied as too late.
- Advancing to a period that has already been reached does nothing.
