# Reviews

## 2027-01-08, of 8e80cb5
**No bug found.**

### What was tried
All of it went through a separate program that added the package with `stet add`.
- 5,000 random histories of 200 steps, against a new model with exact fractions. They mixed reports, withdrawals, advances and replays, with backdated and bad reports, triangles withdrawn whole, gaps of 10^12 periods, periods at both ends of an Int, counts up to the largest Int, longest delays from 0 to 8 and cycles up to 24. Every count, refusal, factor, estimate, forecast and score agreed, overall and by place, as did the floats. Each refusal and each reason to withhold came up over 1,000 times.
- Histories with a known answer: steady sales with one mistake, and random counts with known delays.
- Times for up to a million reports, changing one setting at a time. A cycle's memory is as README.md gives it.
- README.md's three examples print what it shows, and the demo runs.

### For the owner to decide
These are gaps that README.md or NOTES.md names, and that could hurt a user. For 1 and 2, the longest delay is 2, each day has 50, 30 and 20 at delays 0, 1 and 2, day 6's 30 is typed as 3,000 on day 7, and the figures are read on day 67.

1. **A mistake that has settled goes on spoiling projections.** Withdrawing the 2,970 on day 9, two days after it was typed, is refused as `already_settled`. Day 66 is then projected at 145 and day 65 at 93, where both end at 100. The ticket asks for that refusal, but also says that mistakes are noticed "a day or two later". The only cure is to replay everything.
2. **A mistake that's withdrawn in time still spoils the scores.** Withdrawn on day 8, it leaves every projection right again, but `scores[1]` has an error and a bias of 60%, and `scores[0]` of 9%. Withdrawn on day 7, they're all 0. README.md tells users to judge the method by these scores. This is the open question in NOTES.md.
3. **Hourly data with a weekly cycle takes minutes to replay,** and since a tracker can't be saved, that's paid at every start. A year of hours with 100 reports each, a longest delay of 720 (30 days) and a cycle of 168 took 4 minutes, against under 30 s with no cycle. That's within README.md's bound. An earlier ticket said that very long delays needn't be faster, but that was before cycles.
4. **An empty stretch isn't always "skipped at once",** as README.md says it is. On a new tracker with no reports, a longest delay of 2,160 and a cycle of 168, `advance_to(1_000_000)` took 18 s, and so did `advance_to(2160)`. With 4,380 and 168 it took 100 s, with 8,760 and no cycle about 5 minutes, and with 365 and 7 under 0.1 s. It isn't counted as a bug, since only very long delays show it and the stretch's length adds nothing after the first `longest_delay` periods.
5. **Reports that trickle in are projected high at ordinary sizes too,** and not just at README.md's 2,160 delays. With 10 reports a period, a mean delay of 48 and a longest delay of 168, the bias at delay 0 was +47%. With 5, 10 and 30, it was +18%. Only `scores` shows it. The projections were still closer than the observed counts.
6. **One odd day skews a place that has just enough evidence.** With a longest delay of 1, a cycle of 7 and 80 of each day's 100 reported at once, let day 14 have just 1 at once. Day 35 is then projected at 125, with nothing borrowed to mark it as rough.

## 2027-01-08, a second review, of f47a00f
**No bug found.** The code is the same as in the review above, so this one looked elsewhere.

### What was tried
Apart from the release, all of it went through a separate program that added the package with `stet add`.
- The peak memory of `replay` as the history grows, against adding the same reports live, and the time of a replay that's refused.
- 300 random histories, built natively, for development and as JavaScript. They had withdrawals, refusals, longest delays up to 39, cycles up to 9, counts past 2^53 and periods near both ends of an Int. All three printed the same 296,347 lines, with the floats compared bit for bit.
- Seven ways for a caller to change a tracker's fields or scores, none of which compiles. A copy of a tracker is independent, a setting that's out of range stops the program where it's made, and an uncaught refusal prints a clear message.
- Ten tasks sharing a tracker, each withdrawing the same mistake. Just one succeeded, and the estimates were right.
- README.md's figures. First projections come after `longest_delay + 3` periods, and borrowing stops after `3 * cycle + longest_delay`, for five pairs of settings. Its biases for rare faults came out much as given (+16%, -17% and +2% with a longest delay of 7).
- `stet release` of a fresh clone, which passes.

### For the owner to decide
These follow on from the six above. Gaps 7 to 9 are ones that README.md doesn't warn of.

7. **`replay`'s peak memory grows with the history,** though README.md says that memory doesn't, and two tickets require that. Ten years of hours with 4 reports each and a longest delay of 720 took 2.7 GB to replay, and 22 MB through `add` and `advance_to`, with the same tally and `scores[0]`. With a longest delay of 168, one year took 37 MB and ten took 373 MB. The caller ignored `replay`'s result each time. It isn't counted as a bug, since `replay` is meant to return every settled period with its forecasts, and the tracker itself stays small. But replaying is the only way to restart, so a program that runs well for years could run out of memory as it starts.
8. **A mistyped future date is only refused once the whole replay has been worked through.** Take a year of hours with 4 reports each and a longest delay of 720, and put a report that's dated after `now` first in the list. The refusal came after 13 s with no cycle, and 140 s with a cycle of 168. It names just one report, so each such typo costs another run. It isn't counted as a bug, since it takes no longer than the good replay of gap 3.
9. **A mistyped `advance_to` can't be taken back.** With a longest delay of 2, 50, 30 and 20 a day, and `now` at 30, call `advance_to(300)` in place of 31. Days 28 and 29 settle at 80 and 50, and go into the factors like that. `advance_to(31)` then does nothing, and day 31's own report is refused as `already_settled`. The only cure is to replay everything.
10. **When reporting gets faster for good, projections stay wrong for years, and the scores are slow to show it.** With a longest delay of 1 and 100 a day, let 30 be reported at once for two years, and 90 from then on. A day is projected at 279 a month later, 180 a year later and 150 two years later. After that first month, in which each projection was nearly three times its total, `scores[0]` has an error of just 7%. The owner has settled that old periods don't fade, but only NOTES.md says to start a new tracker, and nothing tells a user when to.
11. **A batch that's sent twice is counted twice, with no warning.** With a longest delay of 3 and 50, 30 and 20 a day, replay 30 days, and then the last day's reports again, as a job might after a retry. Day 29 is projected at 204, and its true total is 100. README.md says to send each report once.
12. **A holiday is projected far too low, with nothing to mark it.** With a longest delay of 1, a cycle of 7 and 80 of each day's 100 reported at once, let day 70 have just 10 at once. It's projected at 13, as 80% complete with nothing borrowed, and day 77 at 109.
13. **A longest delay that's too short looks perfect in the scores.** With 30, 20, 10 and 40 a day at delays 0 to 3, and a longest delay of 2, a day of 100 is projected at 60 with an error of 0. Only `tally.too_late` shows it, as README.md says.
