// Estimates a shop's last few days of sales, from three months of made-up reports. A period is a
// day, numbered by `day_number`.
import nowcast { Estimate, Report, Settings, Tracker }
import random
import time { Date }

const longest_delay = 5

// Returns the reports that have come in by today, one for each sale.
fn made_up_reports(first_day: Int, today: Int) -> List<Report> {
  var rng = random.new(7), reports = List<Report>()
  for happened in first_day..=today {
    for _ in 0..150 + rng.below(150) {
      // On each day, a sale that's still unreported has a 55% chance of being reported.
      var reported = happened
      while rng.below(100) >= 55 { reported += 1 }
      if reported < today { reports.push(Report { happened, reported, count: 1 }) }
    }
  }

  reports
}

fn percent(share: F64?) -> Text {
  if share is some(known) { "{(known * 100.0).to_fixed(1)}%" } else { "-" }
}

fn columns(cells: [Text]) -> Text { cells.map(cell => cell.pad_start(11)).join("") }

fn describe(estimate: Estimate) -> Text {
  known = columns(["{Date.from_day_number(estimate.period)}", "{estimate.observed}"])
  known + match estimate.outlook {
    :projected(made) =>
      columns(["+{made.still_expected}", "{made.final}", percent(made.completeness)])
    :withheld(reason) => "   no projection: {reason.name.replace("_", " ")}"
  }
}

fn main() {
  today = (Date.of(2026, 4, 1) else panic("that's a date")).day_number()
  first_day = today - 90
  var sales = Tracker.new(first_day, Settings { longest_delay })
  sales.replay(made_up_reports(first_day, today), now: today)

  Console.print(columns(["day", "observed", "to come", "final", "complete"]))
  for estimate in sales.estimates() { Console.print(describe(estimate)) }
  Console.print("\nReported over {longest_delay} days late: {sales.tally.too_late}\n")

  Console.print(columns(["delay", "scored", "error", "bias", "raw error"]))
  for delay, score in sales.scores {
    shares = [score.error(), score.bias(), score.error_without_projecting()]
    Console.print(columns(["{delay}", "{score.periods}"]) + columns(shares.map(percent)))
  }
}
