import random
import ./tests/helpers { outlook_for, report }
import ./tests/histories { the_days }

// A Tracker has a field that's only for proofs, so it has no `==`. This returns all of the others,
// and stops compiling if one is added.
fn Tracker.state(self) -> (Settings, Int, Int, Tally, List<Row>, Bool, Place, List<Place>) {
  Tracker {
    settings,
    first_period,
    now,
    tally,
    scores,
    rows,
    has_unscored,
    folded,
    places,
    accepted: _,
  } = self

  overall = Place { folded, scores }
  (settings, first_period, now, tally, rows, has_unscored, overall, places)
}

test "a period's reports add up, in whatever order they come" {
  var tracker = Tracker.new(10, Settings { longest_delay: 2 })
  tracker.add(report(10, 10, 5))
  tracker.advance_to(12)
  tracker.add(report(10, 12, 1))
  tracker.add(report(10, 11, 3))
  tracker.add(report(10, 11, 3))
  expect [9, 10, 11, 12, 13].map(period => tracker.observed(period)) == [none, 12, 0, 0, none]
}

test "a period settles once its longest delay has ended" {
  var tracker = Tracker.new(0, Settings { longest_delay: 2 })
  tracker.add(report(0, 0, 5))
  expect tracker.advance_to(2).is_empty()
  tracker.add(report(0, 2, 1))
  expect tracker.advance_to(3).map(settled => (settled.period, settled.count)) == [(0, 6)]
  expect tracker.observed(0) is none and tracker.tally == Tally { settled: 6 }
}

test "reports beyond the longest delay, or from before the start, have their own tallies" {
  var tracker = Tracker.new(0, Settings { longest_delay: 2 })
  tracker.add(report(-2, 0, 1))
  tracker.add(report(-3, 0, 20))
  tracker.advance_to(3)
  tracker.add(report(0, 3, 300))
  expect tracker.tally == Tally { too_late: 320, before_start: 1 }
}

test "a refused report changes nothing" {
  var tracker = Tracker.new(0, Settings { longest_delay: 2 })
  tracker.advance_to(3)
  tracker.add(report(3, 3, 1))
  (bad, reason) = each(
    (report(3, 3, -1), Refusal.negative_count),
    (report(3, 2, 1), Refusal.reported_too_soon),
    (report(3, 4, 1), Refusal.in_the_future),
    (report(0, 2, 1), Refusal.already_settled),
    (report(0, 3, Int.max_value()), Refusal.total_too_large),
  )

  before = tracker.state()
  expect tracker.add(bad) fails Refused { report: bad, reason }
  expect tracker.state() == before
}

expect "{Refused { report: report(3, 2, 1), reason: :reported_too_soon }}"
  == "can't add the report for period 3, made in 2: it was reported before it happened"

test "a refused withdrawal changes nothing" {
  var tracker = Tracker.new(0, Settings { longest_delay: 2 })
  tracker.replay([report(-1, 0, 5), report(0, 2, 5), report(0, 3, 5), report(2, 3, 5)], now: 3)
  (withdrawal, reason) = each(
    (report(2, 3, Int.min_value()), Refusal.negative_count),
    (report(3, 2, 0), Refusal.reported_too_soon),
    (report(3, 4, 0), Refusal.in_the_future),
    (report(0, 2, 0), Refusal.already_settled),
    (report(0, 2, 6), Refusal.already_settled),
    (report(2, 3, 6), Refusal.more_than_held),
    (report(2, 3, Int.max_value()), Refusal.more_than_held),
    (report(2, 2, 1), Refusal.more_than_held),
    (report(0, 3, 1), Refusal.more_than_held),
    (report(-1, 0, 1), Refusal.more_than_held),
    (report(Int.min_value(), 3, 1), Refusal.more_than_held),
  )

  before = tracker.state()
  expect tracker.withdraw(withdrawal) fails WithdrawalRefused { withdrawal, reason }
  expect tracker.state() == before
}

test "a withdrawal of 0 changes nothing, even where nothing is held" {
  var tracker = trained([50, 30, 20])
  before = tracker.state()
  (happened, reported) = each((5, 5), (3, 4), (0, 3), (-1, 0), (Int.min_value(), 5))
  tracker.withdraw(report(happened, reported, 0))
  expect tracker.state() == before
}

test "the clock never goes back" {
  var tracker = Tracker.new(5, Settings { longest_delay: 2 })
  expect tracker.advance_to(4).is_empty()
  expect tracker.now == 5
}

test "periods can be any Ints, and a gap can be any length" {
  (first, last) = (Int.min_value(), Int.max_value())
  var tracker = Tracker.new(first, Settings { longest_delay: each(0, 3) })
  tracker.add(report(first, first, 7))
  expect tracker.advance_to(last).map(settled => (settled.period, settled.count)) == [(first, 7)]
  tracker.add(report(first, last, 2))
  tracker.add(report(last, last, 1))
  expect tracker.tally == Tally { recent: 1, settled: 7, too_late: 2 }
  expect tracker.observed(first) is none and tracker.observed(last) == 1
}

test "a growth factor waits until its later delay has ended" {
  var tracker = Tracker.new(0, Settings { longest_delay: 2 })
  tracker.add(report(0, 0, 10))
  tracker.advance_to(1)
  tracker.add(report(0, 1, 5))
  tracker.add(report(1, 1, 100))
  expect tracker.growth_factors().map(factor => factor.ratio()) == [none, none]
  tracker.advance_to(2)
  tracker.add(report(0, 2, 3))
  expect tracker.growth_factors().map(factor => factor.ratio()) == [1.5, none]

  // Period 0 is now folded, and period 1 is still in the triangle.
  tracker.advance_to(3)
  expect tracker.growth_factors() == [
    GrowthFactor { earlier: 110, later: 115, periods: 2 },
    GrowthFactor { earlier: 15, later: 18, periods: 1 },
  ]
}

// Returns a tracker whose first `periods` periods each got these counts, by delay, and settled.
fn trained(counts: [Int], periods: Int = 3, min_evidence: Evidence = Evidence {}) -> Tracker {
  var tracker = Tracker.new(0, Settings { longest_delay: Size(counts.size - 1), min_evidence })
  for now in 0..periods + counts.size - 1 {
    for delay, count in counts {
      if 0 <= now - delay < periods { tracker.add(report(now - delay, now, count)) }
    }

    tracker.advance_to(now + 1)
  }

  tracker
}

// Reports a count for the period in progress, and ends that period.
fn Tracker.end_period_with(edit self, count: Int) {
  @add(report(@now, @now, count))
  @advance_to(@now + 1)
}

fn projected(final: Count, still_expected: Count, completeness: F64) -> Outlook {
  :projected(Projection { final, still_expected, completeness })
}

test "recent periods are scaled up by how reports usually arrive" {
  var tracker = trained([50, 30, 20])
  expect tracker.usual_completeness() == [0.5, 0.8, 1.0]
  tracker.end_period_with(100)
  tracker.add(report(5, 6, 60))
  tracker.end_period_with(20)
  tracker.add(report(7, 7, 4))
  expect tracker.estimates() == [
    Estimate { period: 5, observed: 160, outlook: projected(200, 40, 0.8) },
    Estimate { period: 6, observed: 20, outlook: projected(40, 20, 0.5) },
    Estimate { period: 7, observed: 4, outlook: :withheld(:in_progress) },
  ]
}

test "today's reports only raise a projection once they pass what was expected" {
  var tracker = trained([50, 30, 20])
  tracker.end_period_with(100)
  tracker.add(report(5, 6, 50))
  expect outlook_for(tracker, tracker.now - 1) == projected(200, 50, 0.75)
  tracker.add(report(5, 6, 250))
  expect outlook_for(tracker, tracker.now - 1) == projected(500, 100, 0.8)
}

test "each kind of evidence is needed, and just enough of it will do" {
  (least, expected) = each(
    (Evidence { periods: 3, count: 150, observed: 10 }, projected(20, 10, 0.5)),
    (Evidence { periods: 4, count: 150, observed: 10 }, Outlook.withheld(:too_little_history)),
    (Evidence { periods: 3, count: 151, observed: 10 }, Outlook.withheld(:too_little_history)),
    (Evidence { periods: 3, count: 150, observed: 11 }, Outlook.withheld(:too_few_reports)),
  )

  var tracker = trained([50, 50], min_evidence: least)
  tracker.end_period_with(10)
  expect outlook_for(tracker, tracker.now - 1) == expected
}

test "by default, a factor needs a count of 10 and a period needs a count of 1" {
  (periods, expected) = each((9, Outlook.withheld(:too_little_history)), (10, projected(2, 1, 0.5)))

  var tracker = trained([1, 1], periods)
  expect tracker.settings == Settings { longest_delay: 1 }
  tracker.end_period_with(1)
  expect outlook_for(tracker, tracker.now - 1) == expected
}

test "today's reports aren't evidence until today has ended" {
  var tracker = trained([50, 30, 20])
  tracker.end_period_with(0)
  tracker.add(report(5, 6, 400))
  expect outlook_for(tracker, tracker.now - 1) == :withheld(:too_few_reports)
  tracker.advance_to(7)
  expect outlook_for(tracker, tracker.now - 2) == projected(500, 100, 0.8)
}

test "empty periods aren't evidence" {
  var tracker = trained([50, 50], periods: 2)
  tracker.advance_to(100)
  tracker.end_period_with(10)
  expect outlook_for(tracker, tracker.now - 1) == :withheld(:too_little_history)
}

test "a period with nothing yet isn't projected to end with nothing" {
  var tracker = trained([50, 50])
  tracker.end_period_with(0)
  expect outlook_for(tracker, tracker.now - 1) == :withheld(:too_few_reports)
}

test "older periods are projected even if nothing is ever reported at once" {
  var tracker = trained([0, 60, 40])
  expect tracker.usual_completeness() == [none, 0.6, 1.0]
  tracker.advance_to(6)
  tracker.add(report(5, 6, 30))
  tracker.advance_to(7)
  expect outlook_for(tracker, tracker.now - 2) == projected(50, 20, 0.6)
}

test "small growth isn't rounded away at each delay, and a half rounds up" {
  var tracker = trained([10, 1, 1, 1, 1, 1])
  tracker.end_period_with(3)
  expect outlook_for(tracker, tracker.now - 1) is :projected(Projection { final: 5, .. })
}

test "a count too large for a float keeps all of its digits" {
  var tracker = trained([50, 50])
  tracker.end_period_with((1 << 60) + 1)
  expect outlook_for(tracker, tracker.now - 1) == projected((1 << 61) + 2, (1 << 60) + 1, 0.5)
}

test "steep growth is projected exactly" {
  growth = each(3_000_000_000, 600_000_000_000_000_000)
  var tracker = trained([1, growth - 1], periods: 10)
  tracker.end_period_with(1)
  expect outlook_for(tracker, tracker.now - 1) is :projected(made) and made.final == growth
}

test "a projection that's too large is withheld" {
  var tracker = trained([50, 50])
  tracker.end_period_with(1 << 62)
  expect outlook_for(tracker, tracker.now - 1) == :withheld(:too_large)

  var sudden = trained([50, 25, 25])
  sudden.end_period_with(1)
  sudden.add(report(5, 6, 7 << 60))
  expect outlook_for(sudden, sudden.now - 1) == :withheld(:too_large)

  var steep = trained([1, 1 << 62], periods: 1, min_evidence: Evidence { periods: 1, count: 1 })
  steep.end_period_with(1)
  expect outlook_for(steep, steep.now - 1) is :projected(made) and made.final == (1 << 62) + 1
  steep.add(report(2, 2, 1))
  expect outlook_for(steep, steep.now - 1) == :withheld(:too_large)
}

test "very steep growth and the largest count that fits are still projected" {
  least = Evidence { periods: 1, count: 1 }
  growth = Int(10).pow(18)
  var steep = trained([1, growth - 1], periods: 1, min_evidence: least)
  steep.end_period_with(1)
  expect outlook_for(steep, steep.now - 1) == projected(growth, growth - 1, 1e-18)

  half = Int.max_value() / 2
  var large = trained([50, 50])
  large.end_period_with(half)
  expect outlook_for(large, large.now - 1) == projected(2 * half, half, 0.5)
}

test "projections are scored as they were made, once their periods settle" {
  var tracker = trained([50, 50])
  expect tracker.scores == [Score {}] and tracker.scores[0].error() is none

  // This one is projected to reach 200, and reaches 150.
  tracker.end_period_with(100)
  tracker.add(report(4, 5, 50))
  expect tracker.scores == [Score {}]

  // The factor is then 450 / 250, so this one is projected to reach 180. It reaches 250.
  tracker.add(report(5, 5, 100))
  expect tracker.advance_to(6) == [
    Settled {
      period: 4,
      count: 150,
      forecasts: [Forecast { delay: 0, observed: 100, projected: 200 }],
    },
  ]

  tracker.add(report(5, 6, 150))
  tracker.advance_to(7)
  score = tracker.scores[0]
  expect score == Score { periods: 2, observed: 200, projected: 380, final: 400, missed_by: 120 }
  expect score.error() == 0.3 and score.bias() == -0.05 and score.error_without_projecting() == 0.5
}

test "scores hold projections that add up to more than an Int" {
  var tracker = trained([1, 999_999], periods: 10)
  for _ in 0..2 {
    tracker.add(report(tracker.now, tracker.now, 9_000_000_000_000))
    tracker.advance_to(tracker.now + 1)
    tracker.add(report(tracker.now - 1, tracker.now, 4_000_000_000_000_000_000))
  }

  tracker.advance_to(100)
  expect tracker.scores[0].projected > Int.max_value()
}

test "a small miss still shows in the scores of a count too large for a float" {
  var tracker = trained([50, 0])
  tracker.end_period_with((1 << 60) - 1)
  tracker.add(report(4, 5, 1))
  tracker.advance_to(6)
  score = tracker.scores[0]
  miss = 1.0 / F64(1 << 60)
  expect [score.error(), score.bias(), score.error_without_projecting()] == [miss, -miss, miss]
}

test "replaying shuffled reports is the same as having added them as they came" (seed: u64) {
  var rng = random.new(seed), reports = List<Report>(), settled = List<Settled>()
  var live = Tracker.new(0, Settings { longest_delay: 3, cycle: each(1, 3) })
  var replayed = copy live, caught_up = copy live
  for now in 0..20 {
    for _ in 0..rng.below(8) {
      next = report(now - rng.below(5), now, rng.below(30))
      live.add(next)
      reports.push(next)
    }

    settled.append(live.advance_to(now + 1))
  }

  rng.shuffle(edit reports)
  expect replayed.replay(reports, now: 20) == settled
  expect replayed.state() == live.state()
  caught_up.catch_up(reports, now: 20)
  expect caught_up.state() == live.state()
}

test "catching up keeps the forecasts that are still to be scored" {
  var tracker = Tracker.new(0, Settings { longest_delay: 2 })
  tracker.catch_up(the_days(7), now: 7)
  tracker.add(report(5, 7, 20))
  expect tracker.advance_to(8) == [
    Settled {
      period: 5,
      count: 100,
      forecasts: [
        Forecast { delay: 0, observed: 50, projected: 100 },
        Forecast { delay: 1, observed: 80, projected: 100 },
      ],
    },
  ]
}

test "a replay with one bad report changes nothing" {
  var tracker = trained([50, 50])
  before = tracker.state()
  mistyped = report(5, 5000, 1)
  reports = [report(4, 4, 9), mistyped, report(4, 5, 9)]
  expect tracker.replay(reports, now: 6) fails Refused { report: mistyped, reason: :in_the_future }
  expect tracker.catch_up(reports, now: 6) fails Refused {
    report: mistyped,
    reason: :in_the_future,
  }

  expect tracker.state() == before
}
