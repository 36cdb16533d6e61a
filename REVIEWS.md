# Reviews

## 2027-01-08, of 8e80cb5
**No bug found.**

### What was tried
All of it went through a separate program that added the package with `stet add`.
- 5,000 random histories of 200 steps, against a new model with exact fractions. They mixed reports, withdrawals, advances and replays, with backdated and bad reports, triangles withdrawn whole, gaps of 10^12 periods, periods at both ends of an Int, counts up to the largest Int, longest delays from 0 to 8 and cycles up to 24. Every count, refusal, factor, estimate, forecast and score agreed, overall and by place, as did the floats. Each refusal and each reason to withhold came up over 1,000 times.
- Histories with a known answer: steady sales with one mistake, and random counts with known delays.
- Times for up to a million reports, changing one setting at a time. A cycle's memory is as README.md gives it.
- README.md's three examples print what it shows, and the demo runs.

### For the owner to decide
These are gaps that README.md or NOTES.md names, and that could hurt a user. For 1 and 2, the longest delay is 2, each day has 50, 30 and 20 at delays 0, 1 and 2, day 6's 30 is typed as 3,000 on day 7, and the figures are read on day 67.

1. **A mistake that has settled goes on spoiling projections.** Withdrawing the 2,970 on day 9, two days after it was typed, is refused as `already_settled`. Day 66 is then projected at 145 and day 65 at 93, where both end at 100. The ticket asks for that refusal, but also says that mistakes are noticed "a day or two later". The only cure is to replay everything.
2. **A mistake that's withdrawn in time still spoils the scores.** Withdrawn on day 8, it leaves every projection right again, but `scores[1]` has an error and a bias of 60%, and `scores[0]` of 9%. Withdrawn on day 7, they're all 0. README.md tells users to judge the method by these scores. This is the open question in NOTES.md.
3. **Hourly data with a weekly cycle takes minutes to replay,** and since a tracker can't be saved, that's paid at every start. A year of hours with 100 reports each, a longest delay of 720 (30 days) and a cycle of 168 took 4 minutes, against under 30 s with no cycle. That's within README.md's bound. An earlier ticket said that very long delays needn't be faster, but that was before cycles.
4. **An empty stretch isn't always "skipped at once",** as README.md says it is. On a new tracker with no reports, a longest delay of 2,160 and a cycle of 168, `advance_to(1_000_000)` took 18 s, and so did `advance_to(2160)`. With 4,380 and 168 it took 100 s, with 8,760 and no cycle about 5 minutes, and with 365 and 7 under 0.1 s. It isn't counted as a bug, since only very long delays show it and the stretch's length adds nothing after the first `longest_delay` periods.
5. **Reports that trickle in are projected high at ordinary sizes too,** and not just at README.md's 2,160 delays. With 10 reports a period, a mean delay of 48 and a longest delay of 168, the bias at delay 0 was +47%. With 5, 10 and 30, it was +18%. Only `scores` shows it. The projections were still closer than the observed counts.
6. **One odd day skews a place that has just enough evidence.** With a longest delay of 1, a cycle of 7 and 80 of each day's 100 reported at once, let day 14 have just 1 at once. Day 35 is then projected at 125, with nothing borrowed to mark it as rough.
