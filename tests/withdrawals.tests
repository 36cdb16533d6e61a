// Histories with a mistake that's taken back.
import nowcast {
  Forecast, GrowthFactor, Projection, Refusal, Refused, Score, Settings, Settled, Tally, Tracker,
  WithdrawalRefused,
}
import ./helpers { factor, projection_for, report, reports_of }
import ./histories { the_days }

// Carries on until `now`, with each day getting 50, 30 and 20 at delays 0, 1 and 2.
fn sell_until(edit tracker: Tracker, now: Int) {
  reports = the_days(now).filter(each => each.reported >= tracker.now)
  tracker.replay(reports, now)
}

fn the_week() -> Tracker {
  var tracker = Tracker.new(0, Settings { longest_delay: 2 })
  sell_until(edit tracker, 7)
  tracker
}

test "a mistyped count is corrected, and isn't learned from" {
  var tracker = the_week()
  tracker.add(report(6, 7, 3000))
  expect tracker.observed(6) == 3050
  expect projection_for(tracker, 6)?.final == 3813

  tracker.withdraw(report(6, 7, 2970))
  expect tracker.observed(6) == 80 and tracker.now == 7
  expect projection_for(tracker, 6)
    == Projection { final: 100, still_expected: 20, completeness: 0.8 }
  expect tracker.tally == Tally { recent: 160, settled: 500 }

  tracker.add(report(5, 7, 20))
  expect tracker.advance_to(8).map(settled => (settled.period, settled.count)) == [(5, 100)]
  expect tracker.growth_factors() == [factor(350, 560, 7), factor(480, 600, 6)]
  expect tracker.usual_completeness() == [0.5, 0.8, 1.0]
}

test "a withdrawal is refused as a report would be, or for more than its two periods hold" {
  var tracker = the_week()
  (withdrawal, reason) = each(
    (report(5, 6, 31), Refusal.more_than_held),
    (report(4, 4, 1), Refusal.already_settled),
    (report(6, 6, -1), Refusal.negative_count),
    (report(6, 5, 1), Refusal.reported_too_soon),
    (report(6, 8, 1), Refusal.in_the_future),
  )

  expect tracker.withdraw(withdrawal) fails WithdrawalRefused { withdrawal, reason }
  tracker.withdraw(report(7, 7, 0))
  expect tracker.observed(5) == 80 and tracker.tally == Tally { recent: 130, settled: 500 }
}

expect "{WithdrawalRefused { withdrawal: report(5, 6, 31), reason: :more_than_held }}"
  == "can't make the withdrawal of 31 for period 5, reported in 6: "
    + "it's more than the tracker holds for those two periods"

test "counts that were before the start or too late can't be taken back" {
  var tracker = Tracker.new(0, Settings { longest_delay: 2 })
  (early, late) = (report(-1, 0, 5), report(-3, 0, 7))
  tracker.add(early)
  tracker.add(late)
  expect tracker.withdraw(each(early, late)) fails WithdrawalRefused { reason: :more_than_held, .. }
  expect tracker.tally == Tally { before_start: 5, too_late: 7 }
}

test "a period leaves a factor when its earlier count is withdrawn, overall and by place" {
  var tracker = Tracker.new(0, Settings { longest_delay: 3, cycle: 2 })
  even = [report(0, 0, 1), report(0, 0, 3), report(0, 1, 6)]
  tracker.replay(even + [report(1, 1, 10), report(1, 2, 5)], now: 3)
  expect tracker.growth_factors()[..2] == [factor(14, 25, 2), factor(10, 10, 1)]

  tracker.withdraw(report(0, 0, 4))
  expect tracker.observed(0) == 6
  expect tracker.growth_factors()[..2] == [factor(10, 15, 1), factor(6, 6, 1)]
  expect tracker.place_growth_factors(0)[..2] == [factor(0, 0, 0), factor(6, 6, 1)]
  expect tracker.withdraw(report(0, 0, 4)) fails WithdrawalRefused { reason: :more_than_held, .. }
}

test "a withdrawal makes room in the total" {
  var tracker = Tracker.new(0, Settings { longest_delay: 2 })
  tracker.add(report(0, 0, Int.max_value()))
  expect tracker.add(report(0, 0, 1)) fails Refused { reason: :total_too_large, .. }
  tracker.withdraw(report(0, 0, Int.max_value()))
  tracker.add(report(0, 0, 1))
  expect tracker.observed(0) == 1
}

test "a mistake that's noticed a day later stays only in the forecasts already made" {
  var tracker = the_week(), faultless = the_week()
  tracker.add(report(6, 7, 2970))
  sell_until(edit tracker, 8)
  tracker.withdraw(report(6, 7, 2970))

  var next_day = copy tracker
  expect next_day.replay([report(6, 8, 20)], now: 9) == [
    Settled {
      period: 6,
      count: 100,
      forecasts: [
        Forecast { delay: 0, observed: 50, projected: 100 },
        Forecast { delay: 1, observed: 3050, projected: 3813 },
      ],
    },
  ]

  now = each(8, 9, 70)
  sell_until(edit tracker, now)
  sell_until(edit faultless, now)
  expect tracker.estimates() == faultless.estimates() and tracker.tally == faultless.tally
  expect tracker.growth_factors() == faultless.growth_factors()
}

test "a period that's withdrawn whole is scored against 0, even if nothing else is recent" {
  var tracker = Tracker.new(0, Settings { longest_delay: 1, cycle: 7 })
  tracker.replay(reports_of([0, 1, 2], [50, 50]), now: 4)
  tracker.replay([report(4, 4, 10)], now: 5)
  tracker.withdraw(report(4, 4, 10))
  expect tracker.tally.recent == 0 and tracker.scores == [Score {}]

  expect tracker.advance_to(each(6, Int.max_value())).is_empty()
  expect tracker.scores
    is [Score { periods: 1, observed: 10, projected: 20, final: 0, missed_by: 20, .. }]
  expect tracker.place_scores(4) == tracker.scores and tracker.scores[0].error() is none
}

test "an observed count that was too high is a miss, and doesn't cancel one that was too low" {
  var tracker = the_week()
  tracker.add(report(6, 7, 80))
  sell_until(edit tracker, 8)
  tracker.withdraw(report(6, 7, 80))
  sell_until(edit tracker, 9)

  // By the end of delay 1, days 3 to 5 each had 80 of their 100, and day 6 had 160.
  score = tracker.scores[1]
  expect score == Score {
    periods: 4,
    observed: 400,
    projected: 500,
    final: 400,
    missed_by: 100,
    overcount: 60,
  }

  expect score.error() == 0.25 and score.error_without_projecting() == 0.3
}
