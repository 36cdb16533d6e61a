// How much time and memory a call may take.
import nowcast { Refusal, Refused, Report, Settings, Tally, Tracker }
import tasks

const one_second = tasks.Limits { cpu: :total(1s) }

fn report(happened: Int, reported: Int, count: Int) -> Report {
  Report { happened, reported, count }
}

// Each period has 40, 30, 20 and 10 at delays 0, 1, 24 and 168, as far as they come before `now`.
fn the_hours(now: Int) -> List<Report> {
  var reports = List<Report>()
  for hour in 0..now {
    for (delay, count) in [(0, 40), (1, 30), (24, 20), (168, 10)] {
      if hour + delay < now { reports.push(report(hour, hour + delay, count)) }
    }
  }

  reports
}

test "a year of hours with a mistyped report is refused in under a second" {
  future = report(5, 9000, 1)
  (bad, reason) = each(
    (future, Refusal.in_the_future),
    (report(8759, 8759, -1), Refusal.negative_count),
    (report(8759, 8759, Int.max_value()), Refusal.total_too_large),
  )

  var reports = the_hours(8760) + [future]
  reports.push_unique(bad)
  tasks.isolated(limits: one_second, () => {
    var tracker = Tracker.new(0, Settings { longest_delay: 720, cycle: 168 })
    expect tracker.replay(reports, now: 8760) fails Refused { report: bad, reason }
    expect tracker.now == 0 and tracker.tally == Tally {}
  })
}
