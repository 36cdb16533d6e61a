fn report(happened: Int, reported: Int, count: Int) -> Report {
  Report { happened, reported, count }
}

test "a period's reports add up, in whatever order they come" {
  var tracker = Tracker.new(10, Settings { longest_delay: 2 })
  tracker.add(report(10, 10, 5))
  tracker.advance_to(12)
  tracker.add(report(10, 12, 1))
  tracker.add(report(10, 11, 3))
  tracker.add(report(10, 11, 3))
  expect [9, 10, 11, 12, 13].map(period => tracker.observed(period)) == [none, 12, 0, 0, none]
}

test "a period settles once its longest delay has ended" {
  var tracker = Tracker.new(0, Settings { longest_delay: 2 })
  tracker.add(report(0, 0, 5))
  expect tracker.advance_to(2).is_empty()
  tracker.add(report(0, 2, 1))
  expect tracker.advance_to(3).map(settled => (settled.period, settled.count)) == [(0, 6)]
  expect tracker.observed(0) is none and tracker.tally == Tally { settled: 6 }
}

test "reports beyond the longest delay, or from before the start, have their own tallies" {
  var tracker = Tracker.new(0, Settings { longest_delay: 2 })
  tracker.add(report(-2, 0, 1))
  tracker.add(report(-3, 0, 20))
  tracker.advance_to(3)
  tracker.add(report(0, 3, 300))
  expect tracker.tally == Tally { too_late: 320, before_start: 1 }
}

test "a refused report changes nothing" {
  var tracker = Tracker.new(0, Settings { longest_delay: 2 })
  tracker.advance_to(3)
  tracker.add(report(3, 3, 1))
  (bad, reason) = each(
    (report(3, 3, -1), Refusal.negative_count),
    (report(3, 2, 1), Refusal.reported_too_soon),
    (report(3, 4, 1), Refusal.in_the_future),
    (report(0, 2, 1), Refusal.already_settled),
    (report(0, 3, Int.max_value()), Refusal.total_too_large),
  )

  before = copy tracker
  expect tracker.add(bad) fails Refused { report: bad, reason }
  expect tracker == before
}

expect "{Refused { report: report(3, 2, 1), reason: :reported_too_soon }}"
  == "can't add the report for period 3, made in 2: it was reported before it happened"

test "the clock never goes back" {
  var tracker = Tracker.new(5, Settings { longest_delay: 2 })
  expect tracker.advance_to(4).is_empty()
  expect tracker.now == 5
}

test "periods can be any Ints, and a gap can be any length" {
  (first, last) = (Int.min_value(), Int.max_value())
  var tracker = Tracker.new(first, Settings { longest_delay: each(0, 3) })
  tracker.add(report(first, first, 7))
  expect tracker.advance_to(last).map(settled => (settled.period, settled.count)) == [(first, 7)]
  tracker.add(report(first, last, 2))
  tracker.add(report(last, last, 1))
  expect tracker.tally == Tally { recent: 1, settled: 7, too_late: 2 }
  expect tracker.observed(first) is none and tracker.observed(last) == 1
}

test "a growth factor waits until its later delay has ended" {
  var tracker = Tracker.new(0, Settings { longest_delay: 2 })
  tracker.add(report(0, 0, 10))
  tracker.advance_to(1)
  tracker.add(report(0, 1, 5))
  tracker.add(report(1, 1, 100))
  expect tracker.growth_factors().map(factor => factor.ratio()) == [none, none]
  tracker.advance_to(2)
  tracker.add(report(0, 2, 3))
  expect tracker.growth_factors().map(factor => factor.ratio()) == [1.5, none]

  // Period 0 is now folded, and period 1 is still in the triangle.
  tracker.advance_to(3)
  expect tracker.growth_factors() == [
    GrowthFactor { earlier: 110, later: 115, periods: 2 },
    GrowthFactor { earlier: 15, later: 18, periods: 1 },
  ]
}
