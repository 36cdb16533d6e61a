# Notes

## Open questions
None.

## What must always hold
1. A period's observed count is exactly what was reported for it in time, less what was withdrawn. Its count at each delay is never below 0.
2. Nothing that was accepted is lost or counted twice: each tally is exactly what was added to it, less what was withdrawn. A refused report, withdrawal or replay changes nothing.
3. A report beyond the longest delay goes in its own tally, and changes no period and no growth factor.
4. A projection is never below what has already arrived.
5. A growth factor uses only periods that are old enough to have shown both of its delays in full.
6. A period with too little evidence gets no projection.
7. A projection is scored as it was made at the time, with no hindsight.
8. No growth factor is steeper than the steepest growth that one of its own periods really showed between those two delays.
9. `usual_completeness()` describes all reports, including those of periods that started with nothing.
10. While every period that has a count had some of it at delay 0, the growth factors leave nothing out.
11. A projection that borrows nothing depends only on reports for periods of its own place.
12. The places' factors add up exactly to the overall factors, field by field, and their scores to the overall scores.
13. A cycle changes no count, tally, refusal, overall factor or overall usual completeness, nor which periods are withheld and why, apart from those that are too large. With a cycle of 1, projections use the overall factors, and nothing is borrowed.
14. After a withdrawal, the tracker works as if that count had never been added, overall and by place, apart from the forecasts already made. Those stay as they were (rule 7), and are scored against the corrected final counts.
15. `catch_up` leaves a tracker exactly as `replay` would, with the same scores and the same forecasts still to be scored, overall and by place. It refuses in just the same cases.

Rules 3, 5, 8, 9 and 10 also hold for each place, of its own periods.

## Other rules
- Two periods have the same place when they're a whole number of cycles apart. A report goes by the period that it happened in.
- For each delay still to come, a period uses its place's factor if that has enough evidence, and otherwise borrows the overall one for that delay alone. A place's usual completeness never borrows.
- Borrowed factors are counted from the period's last ended delay on, even when reports in the period in progress have raised the projection.
- A place's scores have all of its periods' forecasts, whether or not they borrowed. A forecast doesn't change when its place later gains evidence.
- Reports made in the period in progress are observed at once, but aren't evidence until it ends. They raise a projection only if they pass what was expected of that whole period, and never lower it.
- A projection is worked out with exact fractions, and rounded once to a whole count, with a half going up. Its completeness comes from before the rounding, so it can be under 1 when nothing more is expected.
- A report with a count of 0 doesn't give a period a count. If a backdated report gives a period an earlier count, the period joins the earlier factors too.
- The projection that's scored is the one at the moment a delay ends. A backdated report changes later projections and the final count, but not projections already made.
- A period whose whole count was withdrawn settles at 0, so it isn't returned as settled. Any forecasts that were made for it are still scored, against 0.
- The error without projecting counts an observed count that was too high as a miss, just like one that was too low.
- A withdrawal of 0 is refused where a report of 0 would be. Otherwise it's accepted, even for periods whose counts would be too late or before the start.
- A report that's both beyond the longest delay and from before the first period is tallied as too late.
- A refused replay names the first bad report in the order that they were made, and of those made in one period, the first in the list.
- Advancing to a period that has already been reached does nothing.
