# nowcast
Yesterday's sales or fault counts always look low, because some reports haven't arrived. This Stet package learns how late reports usually are, and estimates what recent days will add up to. It keeps what has arrived apart from what's still expected, and tells you how well its earlier estimates held up.

## A first example
Add the package to your project with `stet add PATH/TO/nowcast local/nowcast`. Save this program as src/main.stet, and run it with `stet run src/main.stet`. Each day has 100 sales, of which 50 are reported that day, 30 the next day and 20 the day after.

```stet
import local/nowcast { Report, Settings, Tracker }

fn main() {
  // Days are numbered from 0 here, and reports may be up to 2 days late.
  var sales = Tracker.new(0, Settings { longest_delay: 2 })
  for day in 0..7 {
    sales.add(Report { happened: day, reported: day, count: 50 })
    if day >= 1 { sales.add(Report { happened: day - 1, reported: day, count: 30 }) }
    if day >= 2 { sales.add(Report { happened: day - 2, reported: day, count: 20 }) }
    sales.advance_to(day + 1)  // All of this day's reports are in.
  }

  for estimate in sales.estimates() {
    outlook = match estimate.outlook {
      :projected(p) => "{p.still_expected} to come, {p.final} in all ({p.completeness} complete)"
      :withheld(reason) => "no projection ({reason})"
    }

    Console.print("day {estimate.period}: {estimate.observed} so far, {outlook}")
  }
}
```
```
day 5: 80 so far, 20 to come, 100 in all (0.8 complete)
day 6: 50 so far, 50 to come, 100 in all (0.5 complete)
day 7: 0 so far, no projection (in_progress)
```
demo/main.stet is a longer example, with real dates and quiet weekends. Run it with `stet run demo/main.stet`.

## Using it
### Adding reports
A *period* is a day, an hour or any other unit that you number consecutively, as `Date.day_number()` does. A *report* says that some count happened in one period and was reported in the same or a later one. Its *delay* is `reported - happened`. A *tracker* collects reports and learns from them.

1. Make a tracker with `Tracker.new(first_period, settings)`. The first period is the first for which you have every report, and the setting `longest_delay` says how long to wait for a period's reports.
2. Give it each report with `add(report)`. Counts add up, so send each report only once.
3. When a period's reports are all in, call `advance_to` with the next period. The tracker reads no clock, so this is how you move `now`, the period in progress. Advancing to a period that it has already reached does nothing.

The *recent* periods are `now` and the `longest_delay` periods before it. An older period is *settled*, which means that its count is final. `advance_to` returns the periods that it settles with a count above 0.

The field `tally` has four totals: `recent`, `settled`, `too_late` for reports beyond the longest delay, and `before_start` for periods before the first.

### Reading estimates
A period's *observed* count is what has arrived for it, and `observed(period)` returns that for a recent period. `estimates()` returns all of the recent periods, oldest first, each with its observed count and usually a *projection*. A projection gives the likely `final` count, how much is `still_expected`, and the `completeness`, which is the share that has likely arrived.

Projections use the chain-ladder method. For each delay, the tracker learns a *growth factor*, which is the total count by the end of the next delay over the total by the end of this one. A factor uses the periods that have finished both delays and had a count by the end of the earlier one, and `growth_factors()` returns them all. A period's count is multiplied by each factor that's still to come. Reports made during `now` never lower a projection, and raise it only once they pass what was expected of that whole period.

A projection is *withheld*, with a reason, until its period has ended and there's enough *evidence*. By default, the period needs a count of 1 that was reported before `now`, and each factor that it uses needs 3 periods with a count of 10 between them. So the first projections come after `longest_delay + 3` periods. To ask for more, add a setting such as `min_evidence: Evidence { periods: 14, count: 200, observed: 5 }`.

`usual_completeness()` returns the share of all reports that has usually arrived by the end of each delay. It includes the periods that started with nothing, so it can be lower than a projection's completeness.

### Checking the projections
Whenever one of a period's delays ends, the tracker notes its projection as a *forecast*. When the period settles, it's returned with its forecasts, and they're compared with its final count. The results add up to a *score* for each delay, which you read as `scores[delay]`.

A score's `error()` says how far off the forecasts were, as a share of the final counts. Its `bias()` is positive if they ran high, and negative if they ran low. Compare them with `error_without_projecting()`, which is the error of just using the observed counts.

### Loading a history
`catch_up(reports, now: today)` adds a list of reports in any order, as if each had come in live, and then advances to that period. A tracker can't be saved, so keep your reports, and restart by giving them to a new tracker this way.

`replay(reports, now: today)` does the same, and also returns the periods that settle, so you can see how past projections would have done. Use it only if you want those, since it takes far more memory, even if you ignore its result.

### Weekly patterns
If a Saturday's reports arrive differently from a Tuesday's, use `Settings { longest_delay: 2, cycle: 7 }`. The *cycle* is the number of periods after which the pattern repeats, and is 1 by default. Periods that are a whole number of cycles apart have the same *place*, as all Saturdays do. A report goes by the period that it happened in.

Each place learns its own growth factors. Where one of those has too little evidence, a projection *borrows* the *overall* factor for that delay, which comes from all periods. Its field `borrowed` counts these, from its last ended delay on, so you can mark the rougher projections. With the default evidence, borrowing stops after `3 * cycle + longest_delay` periods, or later if counts are small.

To ask about a place, pass any period that has it, past or future:
- `place_growth_factors(period)` returns its factors as learned, with or without enough evidence.
- `place_usual_completeness(period)` never borrows, so it's none where the place has too little evidence.
- `place_scores(period)` covers all of the place's forecasts, even those that borrowed.

`growth_factors()`, `usual_completeness()` and `scores` still cover all periods, so an overall bias near 0 can hide places that miss in opposite directions.

## When something goes wrong
### A report is refused
`add`, `replay` and `catch_up` fail with `Refused`, and change nothing, if any report:
- has a negative count.
- was reported before it happened.
- was reported after `now`. For `replay` and `catch_up`, that's the later of the tracker's `now` and the one that you pass.
- is within the longest delay, but for a period that has settled. To have it tallied as too late, add it with `reported: tracker.now`.
- would make the total of all counts too large for an Int.

### You advanced before adding a period's reports
A *backdated* report, which is one that was reported before `now`, is still accepted for a recent period. It corrects the estimates, but not the forecasts that were made without it, so `scores` makes the projections look too low. Add each period's reports before you advance past it.

### You added the wrong count
If it was too little, `add` the rest. If it was too much, `withdraw` all or part of it, with the same two periods as it was added with, and not today's. For example, `sales.withdraw(Report { happened: 0, reported: 1, count: 2970 })` corrects a 3,000 that should have been 30. From then on, it's as if that much had never been added. If you keep your reports to restart from, correct those too, since a negative count is refused.

Three things can't be taken back. To be rid of them, restart from your corrected reports.
- A count in a settled period is refused as `already_settled`, so withdraw it before you advance past `happened + longest_delay`.
- A count that was too late or before the start is refused as `more_than_held`, as is any more than is left for those two periods.
- The forecasts that were made while the mistake was in, for any period, are still scored against the corrected final counts. That's so even for a period that's left with 0, though it isn't returned as settled. A score's `overcount` adds up how far the observed counts were above the final ones, and `error_without_projecting()` counts that as a miss.

A withdrawal is also refused if its count is negative, or if it's reported before it happened or after `now`. A refused one fails with `WithdrawalRefused`. It changes nothing, and nor does one of 0.

### You advanced too far
Advancing can't be undone, whether by `advance_to`, `replay` or `catch_up`. If on day 30 you advance to 300 in place of 31, the recent days settle with just what had arrived, and go into the factors and scores like that. Day 31's report is then refused as `already_settled`. So if the period comes from someone's typing, check it against your own clock first.

To recover, make a new tracker with the same first period and settings, and `catch_up` to the right period with all of your reports, even those that were just refused. Throw away the settled periods that the mistaken call returned, since their counts may be short. Use `replay` instead if you need those that really have settled.

## Limits
The method assumes that periods grow at about the same pace once they have a count. Nothing here shows that this suits your data, so check `scores`.

**Reports beyond the longest delay are left out** of final counts and completeness. Raise `longest_delay` if `tally.too_late` is large.

**Small counts give rough projections,** which may be no closer than the observed counts. Rounding matters then, since a 1 that should grow to 1.6 is always projected at 2. In simulations with 30% of faults reported at once, yesterday's projections averaged about 17% too high at one fault a day, 17% too low at one in three days, and 2% too high at ten a day. Check `scores[delay].bias()`, and use longer periods if it's large.

**Reports that trickle in over many delays are projected high,** even at ordinary sizes, since periods that start late and small steepen the later factors. Only `scores` shows it, so here too, check the bias and use longer periods. Asking for a larger `observed` in the evidence can push projections higher, since then only the periods that started well are projected. These are the results of three simulations. In the first two, the projections were still closer than the observed counts.

| Reports in a period | Delays | Bias at delay 0 |
|-|-|-|
| 5 | A mean of 10, and a longest of 30 | +18% |
| 10 | A mean of 48, and a longest of 168 | +47% |
| About 100 | A longest of 2,160 | +42% |

**A cycle only covers a fixed pattern.** Without one, the tracker knows nothing of weekends. With one, a holiday Monday is still projected like any other Monday, and what it shows is learned for all Mondays. Months and years differ in length, so a cycle of 30 or 365 drifts away from them. Three periods are also thin evidence for a place, so compare the scores with and without the cycle.

**Old periods don't fade, so a lasting change in reporting spoils projections for years.** Say that for two years 30 of each day's 100 were reported at once, and since then 90 have been. A month later a day is projected at 279, and a year later at 180. `scores` is slow to show it: after that month its error is 0.07, though the month's own is 1.83.
- To see the recent error, keep an earlier score and subtract its fields from today's, as in `Score { missed_by: today.missed_by - before.missed_by, final: today.final - before.final }.error()`. That works for `place_scores` too. After a restart, get the earlier score by catching up in two parts: first the reports made before that period, and then the rest.
- To start afresh, make a new tracker whose first period is that of the change, and give it your reports. Those for earlier periods are only tallied. Like any new tracker, it has no projections until it has enough evidence.

## Costs
**Adding and withdrawing** take constant time, with any settings.

**The longest delay sets most of the cost.** A tracker's memory, and the time for `estimates` or for advancing one period, grow with the square of `longest_delay`, and not with the length of the history. So don't use a huge one to mean no limit, since the program can run out of memory.

**A cycle** takes about 140 bytes for each place and delay, all when the tracker is made, so a huge cycle can run the program out of memory too. Estimating and advancing can take up to `min(cycle, longest_delay)` times as long, though usually much less. With a longest delay of 365, a cycle of 7 took twice as long as none. With one of 168, a cycle of 24 took 4 times as long, and a cycle of 168 took 20 times.

**Loading a history** takes the time to sort its reports and advance through its periods, and room for a sorted copy of the reports. `catch_up` needs nothing else that grows with the history. `replay` also takes 24 to 48 bytes for each forecast, and a period can have `longest_delay` of those. Both check every report first, so a refusal takes only about as long as the sort. These are a whole program's figures, with 4 reports an hour:

| History | `longest_delay` | Peak with `catch_up` | Peak with `replay` | Time for either |
|-|-|-|-|-|
| A year of hours | 168 | 3 MB | 40 MB | 2 s |
| Ten years | 168 | 27 MB | 380 MB | 18 s |
| Ten years | 720 | 36 MB | 2.8 GB | 4 minutes |

A million reports over ten years of days took about 1.2 s with a longest delay of 365, but a year of hours took 80 s with one of 2,160.

**An empty stretch** is skipped at once, even within a history or with a cycle. While no recent period has a count or a forecast, advancing any distance takes no longer than making one empty set of recent periods, which is a few milliseconds with a longest delay of 2,160. A gap that follows a report has the usual cost until that report's period has settled, which can take `longest_delay + 1` periods.

## What's proved
These rules hold after any series of calls, with any cycle and with counts of any size. Those about floats allow for rounding, of at most 1 part in 10^12.

- **Counts.** A period's observed count is exactly what was reported for it in time, less what was withdrawn. So is its count at each delay, which is never below 0. Every accepted count is in exactly one tally until it's withdrawn. A report beyond the longest delay changes nothing but `too_late`.
- **Refusals.** `add`, `replay`, `catch_up` and `withdraw` refuse in just the cases listed above, and then change nothing. A refusal names a report or withdrawal that you gave, and its reason is true.
- **Withdrawals.** A withdrawal lowers just the count that it names and `tally.recent`, and allocates no memory. The factors, usual completeness and estimates are then as if that count had never been added, overall and by place. Forecasts that were already made don't change, so the mistake can stay in the scores.
- **Replay.** Each report is counted once, as if you had added it in the period that it was reported in. If that period had already ended, it's added as a backdated report.
- **Catching up.** `catch_up` leaves a tracker exactly as `replay` would, with the same scores and the same forecasts still to be scored, overall and by place. It refuses in the same cases, and names the same report and reason.
- **Settling.** `advance_to` and `replay` return each period that they settle with a count above 0, once, oldest first and with its exact count.
- **Growth factors.** A factor uses exactly the periods that have finished both of its delays and had a count by the end of the earlier one. So if every period with a count had some of it at delay 0, nothing is left out for starting late. A factor is never steeper than the steepest growth that one of its periods showed between those delays, and `ratio()` is its later total over its earlier one. The same goes for a place's factors, which use just its own periods.
- **Evidence.** A recent period gets a projection exactly when it has ended, it has the evidence that the settings ask for, and the projection fits in an Int. Otherwise it gets the right reason.
- **Projections.** A projection is the observed count plus what's still expected, so it's never below what has arrived. It's the count reported before `now`, times the factors still to come, rounded to the nearest whole number. If reports made in `now` have already passed what was expected of it, the observed count is scaled up instead. Each factor is the place's own if that has enough evidence, or else the overall one, and `borrowed` counts the overall ones.
- **Completeness.** A projection's completeness is from 0 to 1, and multiplying the final count by it gives the observed count, to within a half.
- **Usual completeness.** It's 1 over the product of the factors still to come, to 18 decimal places, except that here the factors also take in the periods that had no count yet. It's none exactly when one of them has too little evidence. A place's comes from just its own periods.
- **No hindsight.** A settled period has one forecast for each delay at whose end it could be projected, and no others. Each uses only the reports and withdrawals that had been accepted by then. A score's six fields are the exact sums for those forecasts and their periods' final counts, even a final count of 0. A place's scores have just its own periods.
- **Places.** Two periods have the same place exactly when they're a whole number of cycles apart. The places' factors and scores add up to the overall ones, field by field. If a projection borrows nothing, other places' reports make no difference to it.
- **Choosing a cycle.** The cycle changes no count, tally, refusal, overall factor or overall usual completeness. Nor does it change which periods are withheld or why, apart from projections too large for an Int. With a cycle of 1, projections use the overall factors and borrow nothing.
- **No overflow.** No index or sum goes out of range, apart from the scores' fields. Those are checked at run time, and would take over 2^56 periods to fill.

The proofs compare a tracker with a plain list of every report and withdrawal that it has accepted.

## What's only tested
- A projection's completeness is only proved to "within a half", which is loose for small counts. Its exact value is tested, as is the rule that withdrawn counts and other places make no difference to it.
- The sums in a score are proved, but the floats that `error()`, `bias()` and `error_without_projecting()` work out from them are tested.
- When a refusal could name several reports or reasons, tests check which it names. They also check its wording, and the default evidence and cycle.
- The limits on a restart's memory, and on the cost of a refused history or an empty stretch, are tested. The other figures for speed, memory and simulated bias were only measured by hand.

Besides worked examples, the tests compare the tracker with a slow model that keeps every report and uses exact fractions, on random histories with longest delays up to 12 and cycles up to 7. They compare everything for counts up to 100,000, and the counts, factors and projections for counts of any size.

## Working on the package
nowcast.stet has the public types and calls, and tracker/ has their private workings. The claims use terms from terms.stet and history.stet. laws.stet has the rules that compare two trackers, and the lemmas are in proofs/. The tests are in nowcast.tests, tests/ and test/.

To check a change, run `stet prove --thorough`, and then `stet test --thorough --scripts`.
