// What the worked tests share. The slow model uses none of it.
import nowcast { Estimate, GrowthFactor, Outlook, Projection, Report, Settings, Tracker }

pub fn report(happened: Int, reported: Int, count: Int) -> Report {
  Report { happened, reported, count }
}

pub fn factor(earlier: Size, later: Size, periods: Size) -> GrowthFactor {
  GrowthFactor { earlier, later, periods }
}

// Gives each of the periods these counts, by delay.
pub fn reports_of(periods: [Int], counts: [Int]) -> List<Report> {
  periods.flat_map(happened => List.filled_by(counts.size, delay => {
    report(happened, happened + delay, counts[delay])
  }))
}

pub fn replayed(first: Int, settings: Settings, reports: [Report], now: Int) -> Tracker {
  var tracker = Tracker.new(first, settings)
  tracker.replay(reports, now)
  tracker
}

pub fn estimate_for(tracker: Tracker, period: Int) -> Estimate? {
  tracker.estimates().first_where(each => each.period == period)
}

pub fn outlook_for(tracker: Tracker, period: Int) -> Outlook? {
  estimate_for(tracker, period)?.outlook
}

pub fn projection_for(tracker: Tracker, period: Int) -> Projection? {
  if outlook_for(tracker, period) is some(:projected(made)) { made } else { none }
}
