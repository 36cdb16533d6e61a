// What a tracker should know, defined from a plain list of every report that it has accepted. This
// is only for claims, and the list is never built.

part proofs/history

import ./nowcast { Report }
import ./triangle { Row }

// `added` is the period that was in progress when the report was accepted.
pub spec data Entry { report: Report, added: Int }

// Whether each report makes sense, and had been made and added by `now`.
pub spec fn is_well_formed(entries: [Entry], now: Int) -> Bool {
  every entry in entries {
    entry.report.count >= 0 and entry.report.happened <= entry.report.reported <= entry.added <= now
  }
}

// What was reported for a period at just this delay.
pub spec fn count_at(entries: [Entry], period: Int, delay: Int) -> Int {
  entries.sum(entry => entry.report.count_at(period, delay))
}

// What was reported for a period by the end of this delay.
pub spec fn count_by(entries: [Entry], period: Int, delay: Int) -> Int {
  total_by(entries, period, period + 1, delay)
}

// The same, for all of the periods in `from..to`.
pub spec fn total_by(entries: [Entry], from: Int, to: Int, delay: Int) -> Int {
  entries.sum(entry => if from <= entry.report.happened < to and entry.report.delay() <= delay {
    entry.report.count
  } else {
    0
  })
}

pub spec fn too_late(entries: [Entry], longest: Int) -> Int {
  entries.sum(entry => if entry.report.delay() > longest { entry.report.count } else { 0 })
}

pub spec fn before_start(entries: [Entry], first: Int, longest: Int) -> Int {
  entries.sum(entry => if entry.report.happened < first and entry.report.delay() <= longest {
    entry.report.count
  } else {
    0
  })
}

// Whether the rows have just what was reported for their periods, each under its own delay.
pub spec fn fills(entries: [Entry], rows: [Row], now: Int) -> Bool {
  every age, row in rows {
    every delay, count in row.counts { count == count_at(entries, now - age, delay) }
  }
}
