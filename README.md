# nowcast
Yesterday's sales or fault counts always look low, because some reports haven't arrived. This Stet package learns how late reports usually are, and estimates what recent periods will add up to. What was observed is kept apart from what's still expected, and each projection is scored once its period's real total is known.

Add it to your project with `stet add PATH/TO/nowcast local/nowcast`.

```stet
import local/nowcast { Report, Settings, Tracker }

fn main() {
  // Days are numbered from 0 here, and reports may be up to 2 days late.
  var sales = Tracker.new(0, Settings { longest_delay: 2 })
  for day in 0..7 {
    sales.add(Report { happened: day, reported: day, count: 50 })
    if day >= 1 { sales.add(Report { happened: day - 1, reported: day, count: 30 }) }
    if day >= 2 { sales.add(Report { happened: day - 2, reported: day, count: 20 }) }
    sales.advance_to(day + 1)  // All of this day's reports are in.
  }

  for estimate in sales.estimates() {
    outlook = match estimate.outlook {
      :projected(p) => "{p.still_expected} to come, {p.final} in all ({p.completeness} complete)"
      :withheld(reason) => "no projection ({reason})"
    }

    Console.print("day {estimate.period}: {estimate.observed} so far, {outlook}")
  }
}
```
```
day 5: 80 so far, 20 to come, 100 in all (0.8 complete)
day 6: 50 so far, 50 to come, 100 in all (0.5 complete)
day 7: 0 so far, no projection (in_progress)
```
demo/main.stet is a longer example, with dates, a stored history, quiet weekends, and scores with and without a weekly cycle. Build it with `stet build demo/main.stet -o tmp/demo`.

## Using it
A *period* is a day, a week or any other unit that you number consecutively, as `Date.day_number()` does. A report's *delay* is `reported - happened`. The tracker reads no clock: `now` is the period in progress, and you move it on. The *triangle* has `now` and the `longest_delay` periods before it. An older period is *settled*, and is folded into the growth factors.

| Call or field | What it does |
|-|-|
| `Tracker.new(first_period, settings)` | Starts at the first period for which you have every report. |
| `add(report)` | Counts a report, or fails with `Refused`. Counts add up, so send each one once. |
| `withdraw(report)` | Takes back all or part of what was added for those two periods, or fails with `WithdrawalRefused`. |
| `advance_to(period)` | Ends reporting for the periods before this one, so add their reports first. It can't be undone. Returns those that settle with a count above 0, each with its final count and the projections that were made for it. |
| `replay(reports, now: today)` | Adds a history in any order, as if it had come in live, so it's also a backtest. Returns the periods that settle, as `advance_to` does. If one report is refused, nothing changes. |
| `catch_up(reports, now: today)` | Does just what `replay` does, but returns nothing, so it needs far less memory. Use it to restart. |
| `estimates()` | Returns each period in the triangle, with its observed count, and a projection or the reason that it has none. |
| `observed(period)` | Returns one such period's count. |
| `scores[delay]` | Says how the projections made at that delay held up. Compare its `error()` and `bias()` with `error_without_projecting()`. |
| `tally` | Has the totals that are `recent`, `settled`, `too_late` (beyond the longest delay) and `before_start`. |
| `growth_factors()` | Returns the factors of all periods together, by delay. With no cycle, projections use these. |
| `usual_completeness()` | Returns the share of all reports that has usually arrived by the end of each delay. |
| `place_growth_factors(period)`, `place_usual_completeness(period)`, `place_scores(period)` | Return the factors, usual completeness and scores of one place in a cycle. |

A report is refused if its count is negative, if it was reported before it happened or after `now`, or if the total of all counts would overflow an Int. For `replay` and `catch_up`, `now` is the later of the tracker's and the one that you pass. A report that's backdated is accepted, unless it's within the longest delay for a period that has settled, whose final count has been given. To have that one tallied as too late, add it with `reported: tracker.now`.

Add a period's reports before you advance past it. A backdated report doesn't correct the forecasts that were made without it, so if you advance first, `scores` makes the projections look too low, even when the estimates that you read afterward were right.

## Restarting
A tracker can't be saved, so keep your reports, and give them to a new tracker with `catch_up`. Use `replay` only if you want the settled periods back, since it keeps them all, with their forecasts, even if you ignore its result. Both leave the tracker exactly the same, with the same scores and the same forecasts still to be scored.

Both need room for a sorted copy of the reports. Beyond that, `catch_up`'s memory doesn't grow with the history, while `replay` takes 24 to 48 bytes for each forecast, of which a period can have `longest_delay`. They take the same time, which is that of sorting the reports and advancing through each period. These are a whole program's figures, with 4 reports an hour:

| History | `longest_delay` | Peak with `catch_up` | Peak with `replay` | Time for either |
|-|-|-|-|-|
| A year of hours | 168 | 3 MB | 40 MB | 2 s |
| Ten years | 168 | 27 MB | 380 MB | 18 s |
| Ten years | 720 | 36 MB | 2.8 GB | 4 minutes |

Both check every report before they advance, so a refusal takes about as long as sorting the reports, however many periods they span.

## Correcting a mistake
To take back a count, `withdraw` it with the same `happened` and `reported` as it was added with, and not with today's date. It can be all or part of what was added for those two periods, by one report or several. If you typed too little, `add` the rest.

```stet
import local/nowcast { Report, Settings, Tracker }

fn main() {
  var sales = Tracker.new(0, Settings { longest_delay: 3 })
  sales.add(Report { happened: 0, reported: 0, count: 50 })
  sales.advance_to(1)
  sales.add(Report { happened: 0, reported: 1, count: 3000 })  // This should have been 30.
  sales.advance_to(2)

  sales.withdraw(Report { happened: 0, reported: 1, count: 3000 - 30 })
  Console.print("day 0: {sales.estimates()[0].observed} so far")
}
```
```
day 0: 80 so far
```

From then on, the counts, tallies, factors, usual completeness and estimates are as if that count had never been added, overall and by place. `withdraw` takes constant time and no memory, and doesn't move `now`. `add`, `replay` and `catch_up` refuse a negative count, so if you keep your reports to replay them, correct those too.

**What can't be taken back:**
- A count in a period that has settled. That's refused as `already_settled`, so withdraw it before you advance past `happened + longest_delay`.
- A count that was too late or before the start, since those aren't kept by period. That's refused as `more_than_held`, as is any more than is left for just those two periods.
- The forecasts that were made while the mistake was in, for its own period or any other. They're scored as they were made, against the corrected final counts, so `scores` still shows what the mistake cost. A period that's left with 0 is scored too, though it isn't returned as settled. A score's `overcount` adds up how far the observed counts were above the final ones, and `error_without_projecting()` counts that as a miss.

To be rid of any of these, restart from your corrected reports.

A withdrawal is also refused if its count is negative, or if it's reported before it happened or after `now`. Any other is accepted. One that's refused changes nothing, and nor does one of 0.

## Advancing too far
**Advancing can't be undone,** whether by `advance_to` or by the `now` of `replay` or `catch_up`. The tracker can't tell a typo from a real gap. If on day 30 you advance to 300 in place of 31, the recent days settle with just what had arrived, and go into the factors and scores like that. Advancing to 31 then does nothing, and day 31's report is refused as `already_settled`.

To recover, make a new tracker with the same first period and settings, and `catch_up` on all of your reports, even those that were just refused, with the right `now`. Throw away the settled periods that the mistaken call returned, since their counts may be short. Use `replay` instead if you need those that really have settled. If the period comes from someone's typing, check it against your own clock before you advance.

## How it projects
It uses the chain-ladder method. A delay's growth factor is the total count by the end of the next delay over the total by the end of that one, for the periods that have finished both and had a count above 0 by the end of the earlier one. So a period that starts late is in the factors from its first count on. A period's count is multiplied by each factor that's still to come. This assumes that periods grow at about the same pace once they have a count, and it knows nothing of weekends unless you set a cycle. "Final" and "complete" leave out reports beyond the longest delay, so raise that setting if `tally.too_late` is large.

A period gets no projection until it has ended. By default, it also needs a count of 1 that was reported before `now`, and each factor that it uses needs 3 periods with a count of 10 between them. So the first projections come after `longest_delay + 3` periods. To ask for more, set `min_evidence`, as in `Settings { longest_delay: 7, min_evidence: Evidence { periods: 14, count: 200, observed: 5 } }`.

`usual_completeness()` can be lower than a projection's completeness. It says how soon your reports arrive, so it takes in the periods that started with nothing. A projection is only made for a period that has a count, and is learned from others that had one. If each day has 100 reports that come a day late, and every 30th also has 1 on time, then 1 in 3,001 usually arrives at once, but a day that has that 1 is 1/101 complete.

With counts as small as rare faults, projections are rough, and may be no closer than the observed counts. Rounding to a whole count matters then, since a 1 that should grow to 1.6 is always projected at 2. In simulations with 30% of faults reported at once, yesterday's projections averaged about 17% too high at one fault a day, 17% too low at one in three days, and 2% too high at ten a day. Projections also run high if a period's reports trickle in over many delays, since periods that start late and small then steepen the later factors. In one simulation, with about 100 reports a period over 2,160 delays, those made at delay 0 were 42% too high. Asking for a larger `observed` can push them higher, since then only the periods that started well are projected. Check `scores[delay].bias()`, and use longer periods if it's large.

A tracker's memory, and the time for `estimates` or for advancing one period, grow with the square of `longest_delay`, and not with the length of the history. `add` takes constant time. Replaying a million reports over ten years of days took about 1.2 s with a longest delay of 365, but a year of hours took 80 s with a longest delay of 2,160. So don't use a huge `longest_delay` to mean no limit: the program can run out of memory.

An empty stretch is skipped at once, with or without a cycle, and within a replay too. While the triangle has no count, and no forecast waiting to be scored, advancing any distance takes no longer than making an empty triangle once, which is a few milliseconds with a longest delay of 2,160. Until then each period has its usual cost, so a gap that follows a report is worked through until that report's period has settled, which can take `longest_delay + 1` periods.

## When reporting habits change
**Old periods don't fade, so a lasting change spoils projections for years.** Say that for two years 30 of each day's 100 were reported at once, and since then 90 have been. A month later a day is projected at 279, and a year later at 180. `scores` is slow to show it, since it covers the whole history too.

To get the error of just the recent periods, keep a score from earlier, and subtract its fields from today's. That leaves the periods that settled in between, and works for `place_scores` too. After a restart, get the earlier score by catching up in two parts: first the reports made before that period, and then the rest.

To start afresh, make a new tracker whose first period is that of the change, and give it your reports. Any for earlier periods are only tallied. Like any new tracker, it has no projections until it has enough evidence.

```stet
import local/nowcast { Report, Score, Settings, Tracker }

fn main() {
  var reports = List<Report>()
  for day in 0..760 {
    at_once = if day < 730 { 30 } else { 90 }
    reports.push(Report { happened: day, reported: day, count: at_once })
    if day < 759 { reports.push(Report { happened: day, reported: day + 1, count: 100 - at_once }) }
  }

  var sales = Tracker.new(0, Settings { longest_delay: 1 })
  sales.catch_up(reports.filter(report => report.reported < 730), now: 730)
  before = sales.scores[0]
  sales.catch_up(reports.filter(report => report.reported >= 730), now: 760)
  today = sales.scores[0]

  recent = Score { missed_by: today.missed_by - before.missed_by, final: today.final - before.final }
  if today.error() is some(overall) and recent.error() is some(lately) {
    Console.print("error: {overall.to_fixed(2)} overall, {lately.to_fixed(2)} in the last 30 days")
  }

  var afresh = Tracker.new(730, sales.settings)
  afresh.catch_up(reports, now: 760)
  if afresh.estimates()[0].outlook is :projected(p) { Console.print("day 759: {p.final} in all") }
}
```
```
error: 0.07 overall, 1.83 in the last 30 days
day 759: 100 in all
```

## Weekly patterns and other cycles
If a Saturday grows differently from a Tuesday, set `cycle` to the pattern's length in periods, such as 7 for days or 24 for hours. It's 1 by default. Periods that are a whole number of cycles apart have the same *place*, and a report goes by the period that it happened in.

```stet
import local/nowcast { Report, Settings, Tracker }

fn main() {
  // Day 0 is a Monday. Of each day's 100 sales, 80 are reported at once, or just 10 at a weekend.
  var sales = Tracker.new(0, Settings { longest_delay: 1, cycle: 7 })
  var unreported = 0
  for day in 0..=26 {
    at_once = if day % 7 >= 5 { 10 } else { 80 }
    sales.add(Report { happened: day, reported: day, count: at_once })
    sales.add(Report { happened: day - 1, reported: day, count: unreported })
    unreported = 100 - at_once
    sales.advance_to(day + 1)

    if day % 7 == 5 and sales.estimates()[0].outlook is :projected(p) {
      Console.print("Saturday, day {day}: {p.final} in all ({p.borrowed} borrowed)")
    }
  }
}
```
```
Saturday, day 5: 13 in all (1 borrowed)
Saturday, day 12: 15 in all (1 borrowed)
Saturday, day 19: 15 in all (1 borrowed)
Saturday, day 26: 100 in all (0 borrowed)
```

Each place learns growth factors from its own periods. For each delay still to come, a period uses its place's factor if that has the evidence that `min_evidence` asks for. Otherwise it *borrows* the overall factor for that delay alone. A projection's `borrowed` counts those, from its last ended delay on, so you can mark the rougher ones. A cycle doesn't change which periods are withheld, apart from those that are too large.

To ask about a place, name any period that has it, past or future. Its factors are given as learned, with or without enough evidence. Its usual completeness never borrows, so it's none where the place has too little. Its scores have all of its periods' forecasts, even those that borrowed. `growth_factors()`, `usual_completeness()` and `scores` cover all periods, so an overall bias near 0 can hide places that miss in opposite directions.

**How much history it needs.** By default, a place stops borrowing a factor once 3 of its own periods have finished both delays, each with a count at the earlier one and with 10 between them. With counts that large, no place borrows after `3 * cycle + longest_delay` periods, which is 26 days for a week and a longest delay of 5. Small counts take longer. Three periods are thin evidence, so compare the scores with and without the cycle.

**Holidays and month ends aren't a fixed cycle of days.** Months and years differ in length, so a cycle of 30 or 365 drifts away from them. A holiday Monday is projected like any other Monday, and what it shows is learned for all Mondays.

**Cost.** With no cycle, it's as given above. A cycle takes about 140 bytes for each place and delay, however long the history, and all of it when the tracker is made, so a huge cycle can run the program out of memory. `estimates` and advancing one period can take up to `min(cycle, longest_delay)` times as long, though usually much less. With a longest delay of 365, a cycle of 7 took twice as long as none. With one of 168, a cycle of 24 took 4 times as long, and a cycle of 168 took 20 times. `add` still takes constant time.

## What's proved
These rules hold after any series of calls, with any cycle and with counts of any size. Those about floats allow for rounding, of at most 1 part in 10^12.

- **Counts.** A period's observed count is exactly what was reported for it in time, less what was withdrawn. So is its count at each delay, which is never below 0. Every accepted count is in exactly one tally until it's withdrawn. A report beyond the longest delay changes nothing but `too_late`.
- **Refusals.** `add`, `replay`, `catch_up` and `withdraw` refuse in just the cases listed above, and then change nothing. A refusal names a report or withdrawal that you gave, and its reason is true.
- **Withdrawals.** A withdrawal lowers just the count that it names and `tally.recent`, and allocates no memory. The factors, usual completeness and estimates are then as if that count had never been added, overall and by place. Forecasts that were already made don't change, so the mistake can stay in the scores.
- **Replay.** Each report is counted once, as if you had added it in the period that it was reported in. If that period had already ended, it's added as a backdated report.
- **Catching up.** `catch_up` leaves a tracker exactly as `replay` would, with the same scores and the same forecasts still to be scored, overall and by place. It refuses in the same cases, and names the same report and reason.
- **Settling.** `advance_to` and `replay` return each period that they settle with a count above 0, once, oldest first and with its exact count.
- **Growth factors.** A factor uses exactly the periods that have finished both of its delays and had a count by the end of the earlier one. So if every period with a count had some of it at delay 0, nothing is left out for starting late. A factor is never steeper than the steepest growth that one of its periods showed between those delays, and `ratio()` is its later total over its earlier one. The same goes for a place's factors, which use just its own periods.
- **Evidence.** A period in the triangle gets a projection exactly when it has ended, it has the evidence that the settings ask for, and the projection fits in an Int. Otherwise it gets the right reason.
- **Projections.** A projection is the observed count plus what's still expected, so it's never below what has arrived. It's the count reported before `now`, times the factors still to come, rounded to the nearest whole number. If reports made in `now` have already passed what was expected of it, the observed count is scaled up instead. Each factor is the place's own if that has enough evidence, or else the overall one, and `borrowed` counts the overall ones.
- **Completeness.** A projection's completeness is from 0 to 1, and multiplying the final count by it gives the observed count, to within a half.
- **Usual completeness.** It's 1 over the product of the factors still to come, to 18 decimal places, except that here the factors also take in the periods that had no count yet. It's none exactly when one of them has too little evidence. A place's comes from just its own periods.
- **No hindsight.** A settled period has one forecast for each delay at whose end it could be projected, and no others. Each uses only the reports and withdrawals that had been accepted by then. A score's six fields are the exact sums for those forecasts and their periods' final counts, even a final count of 0. A place's scores have just its own periods.
- **Places.** Two periods have the same place exactly when they're a whole number of cycles apart. The places' factors and scores add up to the overall ones, field by field. If a projection borrows nothing, other places' reports make no difference to it.
- **Choosing a cycle.** The cycle changes no count, tally, refusal, overall factor or overall usual completeness. Nor does it change which periods are withheld or why, apart from projections too large for an Int. With a cycle of 1, projections use the overall factors and borrow nothing.
- **No overflow.** No index or sum goes out of range, apart from the scores' fields. Those are checked at run time, and would take over 2^56 periods to fill.

The proofs compare a tracker with a plain list of every report and withdrawal that it has accepted, which history.stet describes. laws.stet says what a cycle, a withdrawal or the way of replaying may change, and the lemmas are in proofs/.

## What's only tested
- The exact value of a projection's completeness. "Within a half" is all that's proved of it, which is loose for small counts. So where the rules above say that withdrawn counts or other places make no difference, that's only tested for this one field.
- The floats that `error()`, `bias()` and `error_without_projecting()` work out from the proved sums.
- Which reason and report a refusal names, when several would do.
- The default evidence and cycle, and the wording of refusals.
- The limits on a restart's memory, and on the cost of a refused replay or an empty stretch.

tests/model.tests compares the tracker with a slow model that keeps every report and uses exact fractions. It tries longest delays up to 12, cycles up to 7, first periods across nearly the whole range of an Int, withdrawals, and replays in batches, with counts up to 100,000. With counts of any size, it compares the counts, factors and projections. tests/late_starts.tests checks that periods which grow alike are projected exactly, however late they start. tests/cycles.tests has worked examples of places and borrowing, and tests/withdrawals.tests of mistakes that are taken back. tests/costs.tests tries those three limits on drawn histories, tests/limits.tests has the change of habits and the mistyped advance, and test/ten_years.stet restarts from ten years of hours.

The figures for speed, memory and rare faults were only measured by hand, and nothing here shows that the chain-ladder method suits your data. That's what `scores` is for.
