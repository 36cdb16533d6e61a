// Made-up reports. They are in a module of their own so that test/ten_years.stet can use them too.
import nowcast { Report }

// Gives each period from 0 on the same counts, each written (delay, count), and returns the reports
// that are made before `now`.
fn steady_reports(pattern: [(Int, Int)], now: Int) -> List<Report> {
  var reports = List<Report>()
  for happened in 0..now {
    for (delay, count) in pattern {
      reported = happened + delay
      if reported < now { reports.push(Report { happened, reported, count }) }
    }
  }

  reports
}

pub fn the_days(now: Int) -> List<Report> { steady_reports([(0, 50), (1, 30), (2, 20)], now) }

pub fn the_hours(now: Int) -> List<Report> {
  steady_reports([(0, 40), (1, 30), (24, 20), (168, 10)], now)
}
