// Histories whose periods grow differently at each place in a cycle.
import nowcast { GrowthFactor, Report, Settings, Tracker }

fn factor(earlier: Size, later: Size, periods: Size) -> GrowthFactor {
  GrowthFactor { earlier, later, periods }
}

// Gives each of the periods these counts, by delay.
fn reports_of(periods: [Int], counts: [Int]) -> List<Report> {
  periods.flat_map(happened => List.filled_by(counts.size, delay => {
    Report { happened, reported: happened + delay, count: counts[delay] }
  }))
}

fn replayed(first: Int, settings: Settings, reports: [Report], now: Int) -> Tracker {
  var tracker = Tracker.new(first, settings)
  tracker.replay(reports, now)
  tracker
}

// Day 0 is a Monday, and the fourth Saturday has just ended.
fn quiet_weekends(cycle: nowcast.Cycle) -> Tracker {
  weekends = [5, 6, 12, 13, 19, 20]
  weekdays = List.filled_by(26, day => day).filter(day => not weekends.has(day))
  reports = reports_of(weekends, [10, 90]) + reports_of(weekdays, [80, 20]) + reports_of([26], [10])
  replayed(0, Settings { longest_delay: 1, cycle }, reports, now: 27)
}

// Each place has enough evidence for just one of its two factors.
fn odd_and_even() -> Tracker {
  odd = reports_of([-5, -3], [5, 15, 20]) + reports_of([-1], [0, 20, 20]) + reports_of([1], [6])
  even = reports_of([-4, -2], [10, 2, 0]) + reports_of([0], [10, 2])
  replayed(-5, Settings { longest_delay: 2, cycle: 2 }, odd + even, now: 2)
}

expect Settings { longest_delay: 1 }.cycle == 1

test "a place learns from its own periods, and any of them names it" {
  tracker = quiet_weekends(7)
  saturday = each(26, -2, 705)
  expect tracker.place_growth_factors(saturday) == [factor(30, 300, 3)]
  expect tracker.place_usual_completeness(saturday) == [0.1, 1.0]
  expect tracker.place_growth_factors(0) == [factor(320, 400, 4)]
  expect tracker.growth_factors() == [factor(1660, 2600, 26)]
}

test "a place that hasn't come round again has learned nothing" {
  tracker = quiet_weekends(30)
  expect tracker.place_growth_factors(26) == [factor(0, 0, 0)]
  expect tracker.place_usual_completeness(26) == [none, 1.0]
}

test "a place's factors are given as learned, and its usual completeness never borrows" {
  tracker = odd_and_even()
  expect tracker.place_growth_factors(1) == [factor(10, 40, 2), factor(60, 120, 3)]
  expect tracker.place_growth_factors(0) == [factor(30, 36, 3), factor(24, 24, 2)]
  expect tracker.growth_factors() == [factor(40, 76, 5), factor(84, 144, 5)]
  expect tracker.place_usual_completeness(1) == [none, 0.5, 1.0]
  expect tracker.place_usual_completeness(0) == [none, none, 1.0]
}

// They're 2^64 - 1 apart, which is a multiple of 5 and not of 7.
test "the first and last Ints share a place only if they're whole cycles apart" {
  (first, last) = (Int.min_value(), Int.max_value())
  (cycle, expected) = each((5, factor(1, 3, 1)), (7, factor(0, 0, 0)))
  tracker = replayed(first, Settings { longest_delay: 1, cycle }, reports_of([first], [1, 2]), last)
  expect tracker.place_growth_factors(first) == [factor(1, 3, 1)]
  expect tracker.place_growth_factors(last) == [expected]
}
