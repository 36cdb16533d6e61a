// Estimates a shop's last few days of sales, from a year of made-up reports, few of which come in
// at weekends. A period is a day, numbered by `day_number`.
import nowcast { Estimate, Report, Score, Settings, Tracker }
import random
import time { Date }

const longest_delay = 5

// The percentage chance that a sale that's still unreported is reported on this day.
fn chance_on(day: Int) -> Int {
  is_weekend = Date.from_day_number(day).weekday() >= 6
  if is_weekend { 10 } else { 55 }
}

// Returns the reports that have come in by today, one for each sale.
fn made_up_reports(first_day: Int, today: Int, chance: fn(Int) -> Int) -> List<Report> {
  var rng = random.new(7), reports = List<Report>()
  for happened in first_day..=today {
    for _ in 0..150 + rng.below(150) {
      var reported = happened
      while rng.below(100) >= chance(reported) { reported += 1 }
      if reported < today { reports.push(Report { happened, reported, count: 1 }) }
    }
  }

  reports
}

fn percent(share: F64?) -> Text {
  if share is some(known) { "{(known * 100.0).to_fixed(1)}%" } else { "-" }
}

fn columns(cells: [Text]) -> Text { cells.map(cell => cell.pad_start(11)).join("") }

fn describe(estimate: Estimate) -> Text {
  known = columns(["{Date.from_day_number(estimate.period)}", "{estimate.observed}"])
  known + match estimate.outlook {
    :projected(made) => columns([
      "+{made.still_expected}",
      "{made.final}",
      percent(made.completeness),
      "{made.borrowed}",
    ])
    :withheld(reason) => "   no projection: {reason.name.replace("_", " ")}"
  }
}

fn print_scores(title: Str, scores: [Score]) {
  Console.print("\n{title}")
  Console.print(columns(["delay", "scored", "error", "bias", "raw error"]))
  for delay, score in scores {
    shares = [score.error(), score.bias(), score.error_without_projecting()]
    Console.print(columns(["{delay}", "{score.periods}"]) + columns(shares.map(percent)))
  }
}

fn main() {
  today = (Date.of(2026, 4, 1) else panic("that's a date")).day_number()
  first_day = today - 365
  reports = made_up_reports(first_day, today, chance_on)
  var weekly = Tracker.new(first_day, Settings { longest_delay, cycle: 7 })
  weekly.catch_up(reports, now: today)

  Console.print(columns(["day", "observed", "to come", "final", "complete", "borrowed"]))
  for estimate in weekly.estimates() { Console.print(describe(estimate)) }
  Console.print("\nReported over {longest_delay} days late: {weekly.tally.too_late}")

  var plain = Tracker.new(first_day, Settings { longest_delay })
  plain.catch_up(reports, now: today)
  print_scores("With a weekly cycle:", weekly.scores)
  print_scores("With no cycle:", plain.scores)
}
