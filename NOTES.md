# Notes

## Open questions
None.

## What must always hold
1. A period's observed count is exactly what was reported for it in time, less what was withdrawn. Its count at each delay is never below 0.
2. Nothing that was accepted is lost or counted twice: each tally is exactly what was added to it, less what was withdrawn. A refused report, withdrawal or replay changes nothing.
3. A report beyond the longest delay goes in its own tally, and changes no period and no growth factor.
4. A projection is never below what has already arrived.
5. A growth factor uses only periods that are old enough to have shown both of its delays in full.
6. A period with too little evidence gets no projection.
7. A forecast is the projection at the moment that a delay ends, and is scored as it was made, against its period's final count. Backdated reports and withdrawals change that count and later projections, but no forecast already made. Nor does evidence that its place gains later.
8. No growth factor is steeper than the steepest growth that one of its own periods really showed between those two delays.
9. `usual_completeness()` describes all reports, including those of periods that started with nothing.
10. While every period that has a count had some of it at delay 0, the growth factors leave nothing out.
11. A projection that borrows nothing depends only on reports for periods of its own place.
12. The places' factors add up exactly to the overall factors, field by field, and their scores to the overall scores.
13. A cycle changes no count, tally, refusal, overall factor or overall usual completeness, nor which periods are withheld and why, apart from those that are too large. With a cycle of 1, projections use the overall factors, and nothing is borrowed.
14. Apart from rule 7, a withdrawal leaves the tracker as if that count had never been added, overall and by place.
15. `catch_up` leaves a tracker exactly as `replay` would, with the same scores and the same forecasts still to be scored, overall and by place. It refuses in just the same cases.

Rules 3, 5, 8, 9 and 10 also hold for each place, of its own periods.

## Other rules
- Reports made in the period in progress are observed at once, but aren't evidence until it ends. When they raise a projection, the factor that they passed still counts toward `borrowed`, if it was borrowed.
- A projection is worked out with exact fractions, and rounded once, with a half going up. Its completeness comes from before the rounding, so it can be under 1 when nothing more is expected.
- A report with a count of 0 doesn't give a period a count. If a backdated report gives a period an earlier count, the period joins the earlier factors too.
- A withdrawal of 0 is refused where a report of 0 would be. Otherwise it's accepted, even for periods whose counts would be too late or before the start.
- A report that's both beyond the longest delay and from before the first period is tallied as too late.
- A refused replay names the first bad report in the order that they were made, and of those made in one period, the first in the list.
