# Notes

## Open questions
- **Can a count be negative,** as a refund or a withdrawn fault would be? It's refused for now, since a total that can fall has no use for "never below what has already arrived".
- **How much evidence is too little?** The spec doesn't say, so the caller can set it. By default a growth factor needs 3 periods with a count of 10 between them, and a period needs a count of 1 to be projected.
- **Does a final count include reports beyond the longest delay?** Here it doesn't. They're only in their own tally, so "complete" means complete up to that delay.
- **Should old periods fade?** Here they don't. If reporting habits change for good, the caller starts a new tracker.

## What must always hold
1. A period's observed count is exactly what was reported for it in time.
2. Nothing that was accepted is lost or counted twice, and a refused report changes nothing.
3. A report beyond the longest delay goes in its own tally, and changes no period and no growth factor.
4. A projection is never below what has already arrived.
5. A growth factor uses only periods that are old enough to have shown both of its delays in full.
6. A period with too little evidence gets no projection.
7. A projection is scored as it was made at the time, with no hindsight.

## Other rules
- Reports made in the period in progress are observed at once. They raise a projection only if they pass what was expected of that whole period, and never lower it.
- A projection is worked out from shares with 18 decimal places, and rounded once to a whole count, with a half going up. Its completeness comes from before the rounding, so it can be under 1 when nothing more is expected.
- A projection is withheld as `too_large` if it wouldn't fit in an Int, or if its share comes to 0. Shares are rounded down at each delay, so that's always so for growth of over 10^18 times, and can be for growth of over 10^18 / `longest_delay` times.
- A period counts as evidence for a factor only if it had a count above 0 at the factor's earlier delay. Its later reports are in the factor either way.
- The projection that's scored is the one at the moment a delay ends. A backdated report changes later projections and the final count, but not projections already made.
- A report that's both beyond the longest delay and from before the first period is tallied as too late.
- Advancing to a period that has already been reached does nothing.
