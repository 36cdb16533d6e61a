// Worked examples of odd settings, and of calls that come in an odd order.
import nowcast {
  Estimate, Forecast, Refusal, Refused, Report, Settings, Settled, Tally, Tracker,
  WithdrawalRefused,
}
import ./helpers { projection_for, replayed, report, reports_of }

type Way = replay | catch_up

fn add_history(edit tracker: Tracker, way: Way, reports: [Report], now: Int) {
  match way {
    :replay => { tracker.replay(reports, now) }
    :catch_up => tracker.catch_up(reports, now)
  }
}

test "with a longest delay of 0, a period settles as soon as it ends" {
  var tracker = Tracker.new(0, Settings { longest_delay: 0 })
  tracker.add(report(0, 0, 5))
  expect tracker.estimates()
    == [Estimate { period: 0, observed: 5, outlook: :withheld(:in_progress) }]
  expect tracker.growth_factors().is_empty() and tracker.scores.is_empty()
  expect tracker.usual_completeness() == [1.0]

  expect tracker.advance_to(1) == [Settled { period: 0, count: 5, forecasts: [] }]
  tracker.add(report(0, 1, 2))
  backdated = report(0, 0, 1)
  expect tracker.add(backdated) fails Refused { report: backdated, reason: :already_settled }
  expect tracker.tally == Tally { settled: 5, too_late: 2 }
}

test "a refused replay names the bad report that was made first, and then listed first" {
  (too_soon, negative) = (report(2, 1, 5), report(1, 1, -4))
  (first, second, reason) = each(
    (too_soon, negative, Refusal.reported_too_soon),
    (negative, too_soon, Refusal.negative_count),
  )

  var tracker = Tracker.new(0, Settings { longest_delay: 2 })
  reports = [report(3, 3, -1), first, second]
  way = each(Way.all)
  expect add_history(edit tracker, way, reports, now: 5) fails Refused { report: first, reason }
}

test "a report or withdrawal that makes no sense is refused for that, even if it's in the future" {
  var tracker = Tracker.new(0, Settings { longest_delay: 2 })
  (bad, reason) =
    each((report(9, 8, -1), Refusal.negative_count), (report(9, 8, 1), Refusal.reported_too_soon))

  expect tracker.add(bad) fails Refused { report: bad, reason }
  expect tracker.withdraw(bad) fails WithdrawalRefused { withdrawal: bad, reason }
}

test "a replay goes by the tracker's `now`, if that's later than its own" {
  way = each(Way.all)
  var tracker = Tracker.new(0, Settings { longest_delay: 2 })
  tracker.advance_to(5)
  add_history(edit tracker, way, [report(4, 5, 7), report(3, 3, 2)], now: 1)
  expect tracker.now == 5 and tracker.observed(3) == 2 and tracker.observed(4) == 7

  future = report(5, 6, 1)
  reason = Refusal.in_the_future
  expect add_history(edit tracker, way, [future], now: 1) fails Refused { report: future, reason }
}

test "a projection can be incomplete when nothing more is expected" {
  reports = reports_of([0, 1, 2], [10, 1]) + reports_of([3], [4])
  tracker = replayed(0, Settings { longest_delay: 1 }, reports, now: 4)
  expect projection_for(tracker, 3) is some(made)
    and made.final == 4
    and made.still_expected == 0
    and (made.completeness - 10.0 / 11.0).abs() < 1e-15
}

test "a backdated report corrects the projection, but not the forecast that's scored" {
  reports = reports_of([0, 1, 2], [50, 50]) + reports_of([3], [20])
  var tracker = replayed(0, Settings { longest_delay: 1 }, reports, now: 4)
  tracker.add(report(3, 3, 30))
  expect tracker.observed(3) == 50 and projection_for(tracker, 3)?.final == 100

  tracker.add(report(3, 4, 50))
  forecast = Forecast { delay: 0, observed: 20, projected: 40 }
  expect tracker.advance_to(5) == [Settled { period: 3, count: 100, forecasts: [forecast] }]
  score = tracker.scores[0]
  expect score.error() == 0.6 and score.bias() == -0.6 and score.error_without_projecting() == 0.8
}

test "a batch that's replayed twice is counted twice, until its period settles" {
  way = each(Way.all)
  batch = [report(0, 0, 5), report(0, 1, 3)]
  var tracker = Tracker.new(0, Settings { longest_delay: 2 })
  for _ in 0..2 { add_history(edit tracker, way, batch, now: 2) }
  expect tracker.observed(0) == 16
  expect tracker.advance_to(3) == [Settled { period: 0, count: 16, forecasts: [] }]

  (first, reason) = (batch[0], Refusal.already_settled)
  expect add_history(edit tracker, way, batch, now: 3) fails Refused { report: first, reason }
}
