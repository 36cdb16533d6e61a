// Histories whose periods grow differently at each place in a cycle.
import nowcast { Cycle, Forecast, Report, Score, Settings, Settled, Tracker }
import random
import ./helpers { factor, outlook_for, projection_for, replayed, reports_of }

// Day 0 is a Monday, and the fourth Saturday has just ended.
fn weekly_sales() -> List<Report> {
  weekends = [5, 6, 12, 13, 19, 20]
  weekdays = List.filled_by(26, day => day).filter(day => not weekends.has(day))
  reports_of(weekends, [10, 90]) + reports_of(weekdays, [80, 20]) + reports_of([26], [10])
}

fn quiet_weekends(cycle: Cycle) -> Tracker {
  replayed(0, Settings { longest_delay: 1, cycle }, weekly_sales(), now: 27)
}

// Each place has enough evidence for just one of its two factors.
fn odd_and_even() -> Tracker {
  odd = reports_of([-5, -3], [5, 15, 20]) + reports_of([-1], [0, 20, 20]) + reports_of([1], [6])
  even = reports_of([-4, -2], [10, 2, 0]) + reports_of([0], [10, 2])
  replayed(-5, Settings { longest_delay: 2, cycle: 2 }, odd + even, now: 2)
}

expect Settings { longest_delay: 1 }.cycle == 1

test "a place learns from its own periods, and any of them names it" {
  tracker = quiet_weekends(7)
  saturday = each(26, -2, 705)
  expect tracker.place_growth_factors(saturday) == [factor(30, 300, 3)]
  expect tracker.place_usual_completeness(saturday) == [0.1, 1.0]
  expect tracker.place_growth_factors(0) == [factor(320, 400, 4)]
  expect tracker.growth_factors() == [factor(1660, 2600, 26)]
}

test "a place that hasn't come round again has learned nothing" {
  tracker = quiet_weekends(30)
  expect tracker.place_growth_factors(26) == [factor(0, 0, 0)]
  expect tracker.place_usual_completeness(26) == [none, 1.0]
}

test "a place's factors are given as learned, and its usual completeness never borrows" {
  tracker = odd_and_even()
  expect tracker.place_growth_factors(1) == [factor(10, 40, 2), factor(60, 120, 3)]
  expect tracker.place_growth_factors(0) == [factor(30, 36, 3), factor(24, 24, 2)]
  expect tracker.growth_factors() == [factor(40, 76, 5), factor(84, 144, 5)]
  expect tracker.place_usual_completeness(1) == [none, 0.5, 1.0]
  expect tracker.place_usual_completeness(0) == [none, none, 1.0]
}

// They're 2^64 - 1 apart, which is a multiple of 5 and not of 7.
test "the first and last Ints share a place only if they're whole cycles apart" {
  (first, last) = (Int.min_value(), Int.max_value())
  (cycle, expected) = each((5, factor(1, 3, 1)), (7, factor(0, 0, 0)))
  tracker = replayed(first, Settings { longest_delay: 1, cycle }, reports_of([first], [1, 2]), last)
  expect tracker.place_growth_factors(first) == [factor(1, 3, 1)]
  expect tracker.place_growth_factors(last) == [expected]
}

fn final_and_borrowed(tracker: Tracker, period: Int) -> (Int, Int)? {
  made = try projection_for(tracker, period)
  (made.final, made.borrowed)
}

fn expect_completeness(tracker: Tracker, period: Int, expected: F64) {
  expect projection_for(tracker, period) is some(made)
    and (made.completeness - expected).abs() < 1e-15
}

test "a Saturday is projected from the other Saturdays" {
  expect final_and_borrowed(quiet_weekends(7), 26) == (100, 0)
  expect_completeness(quiet_weekends(7), 26, 0.1)
  expect final_and_borrowed(quiet_weekends(1), 26) == (16, 0)
}

test "its forecast is that projection, and its place outlasts a long empty stretch" {
  var tracker = quiet_weekends(7)
  tracker.add(Report { happened: 26, reported: 27, count: 90 })
  forecast = Forecast { delay: 0, observed: 10, projected: 100 }
  expect tracker.advance_to(28) == [Settled { period: 26, count: 100, forecasts: [forecast] }]

  saturday = 7_000_000_000_005
  tracker.advance_to(saturday)
  tracker.add(Report { happened: saturday, reported: saturday, count: 12 })
  tracker.advance_to(saturday + 1)
  expect final_and_borrowed(tracker, saturday) == (120, 0)
}

test "a place's scores have its own forecasts, even those that borrowed" {
  var tracker = Tracker.new(0, Settings { longest_delay: 1, cycle: 7 })
  saturdays = tracker.replay(weekly_sales(), now: 27).filter(settled => settled.period % 7 == 5)
  expect saturdays.map(settled => settled.forecasts[0].projected) == [13, 15, 15]

  tracker.add(Report { happened: 26, reported: 27, count: 90 })
  tracker.advance_to(28)
  expect tracker.place_scores(26)
    == [Score { periods: 4, observed: 40, projected: 143, final: 400, missed_by: 257 }]
  expect tracker.scores
    == [Score { periods: 24, observed: 1430, projected: 2156, final: 2400, missed_by: 776 }]
}

test "a place with no evidence borrows the overall factor" {
  expect final_and_borrowed(quiet_weekends(30), 26) == (16, 1)
}

test "a period borrows for just the delays where its place lacks evidence" {
  tracker = odd_and_even()
  expect final_and_borrowed(tracker, 1) == (23, 1) and final_and_borrowed(tracker, 0) == (21, 1)
  expect_completeness(tracker, 1, 5.0 / 19.0)
}

test "a factor still counts as borrowed when today's reports have passed it" {
  var tracker = odd_and_even()
  tracker.add(Report { happened: 1, reported: 2, count: 14 })
  expect tracker.observed(1) == 20 and final_and_borrowed(tracker, 1) == (40, 1)
}

test "a place stops borrowing when it gains evidence, but its forecasts stay as they were" {
  reports = reports_of([0, 2], [4, 4])
    + reports_of([1, 3, 5], [10])
    + reports_of([4, 6], [0, 8])
    + reports_of([8], [5])
  var tracker = replayed(0, Settings { longest_delay: 3, cycle: 2 }, reports, now: 9)
  expect outlook_for(tracker, 7) == :withheld(:too_few_reports)
  expect final_and_borrowed(tracker, 8) == (6, 1)
  expect tracker.place_growth_factors(8)[0] == factor(8, 16, 2)

  tracker.add(Report { happened: 6, reported: 6, count: 2 })
  expect tracker.place_growth_factors(8)[0] == factor(10, 26, 3)
  expect final_and_borrowed(tracker, 8) == (13, 0)

  settled = tracker.advance_to(12)
  expect settled.last() is some(last)
    and last.period == 8
    and last.count == 5
    and last.forecasts[0] == Forecast { delay: 0, observed: 5, projected: 6 }
}

type ShortCycle = Int where 2 <= it <= 5

// Reports for periods 0 to 59 that have been made by period 60.
fn drawn_reports(edit rng: random.Rng) -> List<Report> {
  List.filled_by(600, _ => {
    happened = rng.below(60)
    Report { happened, reported: min(happened + rng.below(5), 60), count: rng.below(50) }
  })
}

test "other places' reports don't change a projection that borrows nothing" (
  seed: u64,
  cycle: ShortCycle,
) {
  var rng = random.new(seed)
  settings = Settings { longest_delay: 3, cycle }
  reports = drawn_reports(edit rng)
  tracker = replayed(0, settings, reports, now: 60)
  for estimate in tracker.estimates() {
    if estimate.outlook is :projected(made) and made.borrowed == 0 {
      period = estimate.period
      own = reports.filter(report => (report.happened - period) % cycle == 0)
      others = drawn_reports(edit rng).filter(report => (report.happened - period) % cycle != 0)
      expect outlook_for(replayed(0, settings, own + others, now: 60), period) == estimate.outlook
    }
  }
}
