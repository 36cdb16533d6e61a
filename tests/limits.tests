// What README.md warns of, and the ways out that it gives.
import nowcast { Refused, Report, Score, Settings, Tracker }
import ./helpers { projection_for }
import ./histories { the_days }

// The reports made in `from..to`. Of each day's 100, 30 come at once until day 730, and then 90.
fn changing_habits(from: Int, to: Int) -> List<Report> {
  var reports = List<Report>()
  for day in 0..to {
    at_once = if day < 730 { 30 } else { 90 }
    reports.push(Report { happened: day, reported: day, count: at_once })
    reports.push(Report { happened: day, reported: day + 1, count: 100 - at_once })
  }

  reports.filter(report => from <= report.reported < to)
}

test "a change of habits spoils projections for years, which only the recent scores show" {
  var tracker = Tracker.new(0, Settings { longest_delay: 1 })
  tracker.catch_up(changing_habits(0, 730), now: 730)
  before = tracker.scores[0]
  expect before == Score { periods: 726, observed: 21_780, projected: 72_600, final: 72_600 }

  tracker.catch_up(changing_habits(730, 760), now: 760)
  after = tracker.scores[0]
  expect after
    == Score { periods: 756, observed: 24_420, projected: 81_090, final: 75_600, missed_by: 5490 }
  recent = Score {
    missed_by: after.missed_by - before.missed_by,
    final: after.final - before.final,
  }

  expect recent.final == 3000 and recent.error() == 1.83
  expect projection_for(tracker, 759)?.final == 279

  tracker.catch_up(changing_habits(760, 1095), now: 1095)
  expect projection_for(tracker, 1094)?.final == 180
}

test "a tracker that starts at the change learns just the new habits, even from all reports" {
  var tracker = Tracker.new(730, Settings { longest_delay: 1 })
  since = each(730, 0)
  tracker.catch_up(changing_habits(0, 760).filter(report => report.happened >= since), now: 760)
  expect projection_for(tracker, 759)?.final == 100
}

test "a mistyped advance can't be undone, but a restart recovers from it" {
  reports = the_days(30)
  var tracker = Tracker.new(0, Settings { longest_delay: 2 })
  tracker.replay(reports, now: 30)
  var intended = copy tracker
  intended.advance_to(31)

  settled = tracker.advance_to(300)
  expect settled.map(day => (day.period, day.count)) == [(28, 80), (29, 50)]
  expect tracker.advance_to(31).is_empty() and tracker.now == 300
  next = Report { happened: 31, reported: 31, count: 50 }
  expect tracker.add(next) fails Refused { report: next, reason: :already_settled }

  tracker = Tracker.new(tracker.first_period, tracker.settings)
  tracker.catch_up(reports, now: 31)
  expect tracker.estimates() == intended.estimates() and tracker.scores == intended.scores
  expect tracker.add(next) succeeds
}
