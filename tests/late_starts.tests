// Histories in which many periods start with nothing, as rare counts do.
import nowcast { Forecast, Report, Settings, Settled, Tracker }
import random
import ./helpers { estimate_for, factor, outlook_for, projection_for, replayed }

// A day's observed count, what's still expected and its final count, if it's projected.
fn projected_counts(tracker: Tracker, day: Int) -> (Int, Int, Int)? {
  estimate = try estimate_for(tracker, day)
  :projected(made) = estimate.outlook else return none
  (estimate.observed, made.still_expected, made.final)
}

// A share is cut off at 18 places, and is then a float.
fn expect_near(shares: [F64?], expected: [F64]) {
  expect shares.size == expected.size
  for at, share in shares {
    expect share is some(known) and (known - expected[at]).abs() < 1e-15
  }
}

// Each day has 100 that are reported a day late, and every 30th also has 1 that's reported at once.
fn seldom_on_time() -> Tracker {
  var reports = List.filled_by(300, day => Report { happened: day, reported: day + 1, count: 100 })
  for day in 0..=300 by 30 {
    reports.push(Report { happened: day, reported: day, count: 1 })
  }

  replayed(0, Settings { longest_delay: 1 }, reports, now: 301)
}

test "a day with an early report is projected from the other days that had one" {
  tracker = seldom_on_time()
  expect projected_counts(tracker, 300) == (1, 100, 101)
  expect projection_for(tracker, 300)?.completeness == 1.0 / 101.0
  expect tracker.growth_factors() == [factor(10, 1010, 10)]
}

test "that day is scored as having been projected exactly" {
  var tracker = seldom_on_time()
  tracker.add(Report { happened: 300, reported: 301, count: 100 })
  forecast = Forecast { delay: 0, observed: 1, projected: 101 }
  expect tracker.advance_to(302) == [Settled { period: 300, count: 101, forecasts: [forecast] }]
  score = tracker.scores[0]
  expect score.periods == 1 and score.error() == 0.0 and score.bias() == 0.0
}

// Days 0 to 7 start at each of the delays, or not at all, and day 8 is in progress.
fn mixed_starts() -> Tracker {
  days = [[4, 2, 2], [4, 2, 2], [4, 2, 2], [0, 10, 5], [0, 10, 5], [0, 0, 7], [0, 0, 0], [6, 0, 0]]
  var reports = List<Report>()
  for day, counts in days {
    for delay, count in counts {
      if count > 0 {
        reports.push(Report { happened: day, reported: day + delay, count })
      }
    }
  }

  replayed(0, Settings { longest_delay: 2 }, reports, now: 8)
}

test "a day that starts late is in the factors from its first count on" {
  tracker = mixed_starts()
  expect tracker.growth_factors() == [factor(12, 18, 3), factor(38, 54, 5)]
  expect projected_counts(tracker, 7) == (6, 7, 13)
  expect_near([projection_for(tracker, 7)?.completeness], [38.0 / 81.0])
  expect outlook_for(tracker, 6) == :withheld(:too_few_reports)
}

test "the usual completeness describes every report, even on days that started with nothing" {
  expect_near(seldom_on_time().usual_completeness(), [1.0 / 3001.0, 1.0])
  expect_near(mixed_starts().usual_completeness(), [12.0 / 61.0, 38.0 / 61.0, 1.0])
}

test "today's reports raise a projection by the same factors" {
  var tracker = mixed_starts()
  tracker.add(Report { happened: 7, reported: 8, count: 13 })
  expect projected_counts(tracker, 7) == (19, 8, 27)
}

test "a backdated report brings a day into an earlier factor, unless its count is 0" {
  var tracker = mixed_starts()
  tracker.add(Report { happened: 6, reported: 7, count: 20 })
  tracker.add(Report { happened: 6, reported: 6, count: 0 })
  expect tracker.growth_factors() == [factor(12, 18, 3), factor(38, 54, 5)]
  expect projected_counts(tracker, 6) == (20, 8, 28) and projected_counts(tracker, 7) == (6, 7, 13)

  tracker.add(Report { happened: 6, reported: 6, count: 2 })
  expect tracker.growth_factors() == [factor(14, 40, 4), factor(38, 54, 5)]
  expect projected_counts(tracker, 6) == (22, 9, 31) and projected_counts(tracker, 7) == (6, 18, 24)
}

test "a large count that comes late is projected, and isn't in the factor before it" {
  var tracker = mixed_starts()
  tracker.advance_to(9)
  tracker.add(Report { happened: 8, reported: 9, count: 500 })
  expect tracker.observed(8) == 500 and outlook_for(tracker, 8) == :withheld(:too_few_reports)

  forecasts: List<Forecast> = [
    Forecast { delay: 0, observed: 6, projected: 13 },
    Forecast { delay: 1, observed: 6, projected: 9 },
  ]

  expect tracker.advance_to(10) == [Settled { period: 7, count: 6, forecasts }]
  expect tracker.growth_factors() == [factor(18, 24, 4), factor(44, 60, 6)]
  expect projected_counts(tracker, 8) == (500, 182, 682)
}

type Multiple = Int where 1 <= it <= 5

// Each day starts at a delay of its own, or never does. From then on, its count is multiplied at
// each delay by the same amount as any other day's.
test "days that grow alike are projected exactly, however late they start" (
  seed: u64,
  multiples: [Multiple; 4],
) {
  var rng = random.new(seed), reports = List<Report>()
  for day in 0..100 {
    start = rng.below(multiples.size + 2)
    if start > multiples.size { continue }
    var so_far = rng.between(1, 20)
    reports.push(Report { happened: day, reported: day + start, count: so_far })
    for delay in start..multiples.size {
      count = so_far * (multiples[delay] - 1)
      reports.push(Report { happened: day, reported: day + delay + 1, count })
      so_far += count
    }
  }

  var tracker = Tracker.new(0, Settings { longest_delay: multiples.size })
  for settled in tracker.replay(reports, now: 100 + multiples.size) {
    for forecast in settled.forecasts { expect forecast.projected == settled.count }
  }

  expect tracker.scores.any(score => score.periods > 0)
}
